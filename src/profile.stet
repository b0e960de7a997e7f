// One solver's results on every problem.

part changes, curves, proofs/curves, rows, samples

import ./fractions { is_fraction, rounded }
import ./numerators { Numerator, Scale }
import ./refusals { Pairing, Refusal, cover, have_own_names }
import ./runs { Effort, Outcome, Run }
import ./shares { any_unit_gives_the_share, is_unit_for, numerator_of, part_of, share_of }
import ./targets { Gap, Problem, Targets }
import ./trials { Trials, View, is_success_by, is_undecided_by }

pub type Profile {
  pub readonly solver: Text,

  // One for each problem, in the order that they were given.
  pub readonly summaries: List<Summary>,

  // One for each problem and gap, in the order that they were given.
  pub readonly trials: List<Trials>,
} where trials.size > 0
  claim are_in_rows(@trials, @summaries)

// How a solver's runs on a problem ended, and how many of their points didn't count.
pub data Summary {
  problem: Text,
  runs: Size,
  cut_off: Size,
  failed: Size,
  invalid_points: Int,
  late_points: Int,
}

// Where a solver stands at some budget. An attempt is one run's try at one target.
pub data Tally {
  budget: Effort,
  attempts: Int,
  reached: Int,
  undecided: Int,  // Attempts that were cut off short of both their target and the budget.

  // From 0 to 1. Each problem weighs the same, so this is `reached` over `attempts` if the solver
  // has as many runs on one problem as on another.
  share: F64,

  // What the share would be if every undecided attempt had succeeded.
  best_case_share: F64,
}

// The runs are this solver's alone.
internal fn Profile.new(
  solver: Str,
  runs: [Run],
  problems: [Problem],
  targets: Map<Text, Targets>,
  gaps: [Gap],
) -> Profile fails Refusal {
  proved require have_own_names(problems)

  claim succeeds == cover(runs, problems)
  claim if succeeds {
    result.solver == solver and result.tells_of(runs, problems, targets, gaps)
  }

  claim if succeeds { result.summarizes(runs, problems) }

  by_problem = runs.group_by(run => run.problem)
  var summaries = List<Summary>(), trials = List<Trials>()
  for done, problem in problems {
    invariant are_summaries_of(summaries, runs, problems[..done])
    invariant trials.size == done * gaps.size
    invariant are_in_place(trials, runs, problems, targets, gaps)

    repeats = by_problem.get(problem.name)
      else fail :missing_runs(Pairing { solver, problem: problem.name })

    summaries.push(summarize(problem.name, repeats))
    for at, gap in gaps {
      // Each problem fills a row of the trials, with a column for each gap.
      invariant trials.size == done * gaps.size + at

      target = targets.get(problem.name).map(derived => derived.values[at])
      trials.push(Trials(problem.name, problem.goal, gap, target, repeats))
    }
  }

  Profile { solver, summaries, trials }
}

internal fn Profile.from_rows(
  solver: Str,
  take summaries: List<Summary>,
  take trials: List<Trials>,
) -> Profile {
  proved require are_in_rows(trials, summaries)

  claim result.solver == solver
  claim identical(result.summaries, summaries) and identical(result.trials, trials)

  Profile { solver, summaries, trials }
}

fn summarize(problem: Str, runs: [Run]) -> Summary {
  claim result.problem == problem and result.tells_of(runs)

  Summary {
    problem,
    runs: runs.size,
    cut_off: runs.count(run => run.ending is :cut_off),
    failed: runs.count(run => run.ending is :failed),
    invalid_points: runs.sum(run => run.history.count(point => not point.is_usable())),
    late_points: runs.sum(run => run.history.count(point => point.effort > run.spent)),
  }
}

// Counts the targets that were reached with no more than this much effort in each run.
pub fn Profile.tally(self, budget: Effort) -> Tally {
  claim result.budget == budget
  claim result.attempts == @trials.sum(trials => trials.outcomes.size)
  claim result.reached == @successes_by(budget)
  claim result.reached + result.undecided <= result.attempts
  claim result.undecided == @undecided_by(budget)
  claim result.share == @share_by(budget)
  claim result.best_case_share == @best_case_share_by(budget)

  proof attempts_are_counted_once(self, budget)

  scale = @scale()
  reached = numerators.total(@numerators_at(budget, scale))
  undecided = numerators.total(
    @trials.map(trials => scale.worth(trials).mul_int(trials.undecided_at(budget)))
  )

  spec unit = scale.target.value()
  prove reached.value() == numerator_of(@trials, unit, budget, :recorded)
  prove undecided.value()
    == @trials.sum(trials => unit / trials.outcomes.size * trials.undecided_by(budget))
  proof shares.best_case_adds_the_undecided(@trials, unit, budget)
  proof any_unit_gives_the_share(@trials, unit, budget, :recorded)
  proof any_unit_gives_the_share(@trials, unit, budget, :best_case)

  Tally {
    budget,
    attempts: @attempts(),
    reached: @trials.sum(trials => trials.reached_by(budget)),
    undecided: @trials.sum(trials => trials.undecided_at(budget)),
    share: scale.share(reached),
    best_case_share: scale.share(reached.add(undecided)),
  }
}

internal fn Profile.attempts(self) -> Int { @trials.sum(trials => trials.outcomes.size) }

internal fn Profile.run_counts(self) -> List<Int> { @trials.map(trials => trials.outcomes.size) }

// The least effort that reaches all that this budget does, or none if it reaches nothing.
internal fn Profile.last_success_by(self, budget: Effort) -> Effort? {
  claim (result else 0) <= budget
  claim every trials in @trials {
    every outcome in trials.outcomes {
      not is_success_by(outcome, budget)
        or (result is some(enough) and is_success_by(outcome, enough))
    }
  }

  var last: Effort? = none
  for trials in @trials {
    for outcome in trials.outcomes {
      if outcome is :reached(effort) and effort <= budget { last = max(last else 0, effort) }
    }
  }

  last
}

internal fn Profile.scale(self) -> Scale {
  claim is_unit_for(@trials, result.target.value())
  claim result.whole.value() == result.target.value() * @trials.size

  Scale(@run_counts(), @trials.size)
}

// What the solver's successes on each target are worth by this budget.
internal fn Profile.numerators_at(self, budget: Effort, scale: Scale) -> List<Numerator> {
  claim result.size == @trials.size
  claim if scale.target.value() > 0 {
    every at, trials in @trials {
      result[at].value() == part_of(trials, scale.target.value(), budget, :recorded)
    }
  }

  @trials.map(trials => scale.worth(trials).mul_int(trials.reached_by(budget)))
}

// What they would be worth if every undecided attempt had succeeded.
internal fn Profile.best_case_numerators_at(self, budget: Effort, scale: Scale) -> List<Numerator> {
  claim result.size == @trials.size
  claim if scale.target.value() > 0 {
    every at, trials in @trials {
      result[at].value() == part_of(trials, scale.target.value(), budget, :best_case)
    }
  }

  @trials.map(
    trials => scale.worth(trials).mul_int(trials.reached_by(budget) + trials.undecided_at(budget))
  )
}

pub proof fn more_budget_never_reaches_less(profile: Profile, less: Effort, more: Effort) {
  require less <= more

  claim profile.successes_by(less) <= profile.successes_by(more)
}

pub proof fn more_budget_never_shares_less(profile: Profile, less: Effort, more: Effort) {
  require less <= more

  claim profile.share_by(less) <= profile.share_by(more)
  claim profile.best_case_share_by(less) <= profile.best_case_share_by(more)
  claim profile.share_by(more) <= profile.best_case_share_by(more)

  shares.more_credit_never_shares_less(profile.trials, less, :recorded, more, :recorded)
  shares.more_credit_never_shares_less(profile.trials, less, :best_case, more, :best_case)
  shares.more_credit_never_shares_less(profile.trials, more, :recorded, more, :best_case)
}

// However well the solver does elsewhere, each run that fell short of a target takes its whole part
// off the share.
pub proof fn falling_short_lowers_the_share(profile: Profile, target: Size, budget: Effort) {
  require target < profile.trials.size

  spec outcomes = profile.trials[target].outcomes
  spec parts = outcomes.size * profile.trials.size

  claim profile.share_by(budget)
    <= rounded(parts - outcomes.count(outcome => not is_success_by(outcome, budget)), parts)

  shares.falling_short_costs_its_part(profile.trials, target, budget)
}

pub proof fn only_a_success_gives_a_share(profile: Profile, budget: Effort) {
  claim (profile.share_by(budget) > 0.0) == (profile.successes_by(budget) > 0)

  shares.only_a_success_gives_a_share(profile.trials, budget)
}

proof fn attempts_are_counted_once(profile: Profile, budget: Int) {
  claim profile.successes_by(budget) + profile.undecided_by(budget)
    <= profile.trials.sum(trials => trials.outcomes.size)
}

// The claims are written in terms of these definitions.

// For each problem and gap in turn, the profile has the true outcome of every run on that problem.
pub spec fn Profile.tells_of(
  self,
  runs: [Run],
  problems: [Problem],
  targets: Map<Text, Targets>,
  gaps: [Gap],
) -> Bool {
  @trials.size == problems.size * gaps.size and are_in_place(@trials, runs, problems, targets, gaps)
}

spec fn are_in_place(
  all: [Trials],
  runs: [Run],
  problems: [Problem],
  targets: Map<Text, Targets>,
  gaps: [Gap],
) -> Bool {
  every at, trials in all {
    gaps.size > 0
      and at / gaps.size < problems.size
      and identical(trials.gap, gaps[at % gaps.size])
      and belongs_at(trials, problems[at / gaps.size], at % gaps.size, runs, targets)
  }
}

spec fn belongs_at(
  trials: Trials,
  problem: Problem,
  gap_at: Int,
  runs: [Run],
  targets: Map<Text, Targets>,
) -> Bool {
  opaque

  trials.problem == problem.name
    and trials.tells_of(runs.filter(run => run.problem == problem.name), problem.goal)
    and if targets.get(problem.name) is some(derived) {
      0 <= gap_at < derived.values.size and identical(trials.target, some(derived.values[gap_at]))
    } else {
      trials.target is none
    }
}

// It has all that the whole profile has on these problems, unchanged, and nothing else.
pub spec fn Profile.is_part_of(self, whole: Profile, problems: [Str]) -> Bool {
  @solver == whole.solver
    and identical(@summaries, whole.summaries.filter(summary => problems.has(summary.problem)))
    and identical(@trials, whole.trials.filter(trials => problems.has(trials.problem)))
}

pub spec fn Profile.summarizes(self, runs: [Run], problems: [Problem]) -> Bool {
  are_summaries_of(@summaries, runs, problems)
}

spec fn are_summaries_of(summaries: [Summary], runs: [Run], problems: [Problem]) -> Bool {
  summaries.size == problems.size and every at, problem in problems {
    summaries[at].problem == problem.name
      and summaries[at].tells_of(runs.filter(run => run.problem == problem.name))
  }
}

spec fn Summary.tells_of(self, runs: [Run]) -> Bool {
  opaque

  @runs == runs.size
    and @cut_off == runs.count(run => run.ending is :cut_off)
    and @failed == runs.count(run => run.ending is :failed)
    and @invalid_points == runs.sum(
      run => run.history.count(point => not (point.is_valid and point.value.is_finite()))
    )
    and @late_points == runs.sum(run => run.history.count(point => point.effort > run.spent))
}

pub spec fn Profile.successes_by(self, budget: Int) -> Int {
  @trials.sum(trials => trials.successes_by(budget))
}

pub spec fn Profile.undecided_by(self, budget: Int) -> Int {
  @trials.sum(trials => trials.undecided_by(budget))
}

pub spec fn Profile.share_by(self, budget: Int) -> F64 { share_of(@trials, budget, :recorded) }

pub spec fn Profile.best_case_share_by(self, budget: Int) -> F64 {
  share_of(@trials, budget, :best_case)
}
