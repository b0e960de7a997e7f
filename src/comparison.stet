// Every solver's results, against the same targets.

part clear_leads
part complements
part contests
part division
part leads
part narrowing
part proofs/complements
part proofs/contests
part proofs/division
part proofs/leads
part proofs/narrowing

import ./fractions { is_fraction, rounded, rounding_keeps_order }
import ./greedy { Plan, Turn, effort_in }
import ./margins {
  Margin, Strictness, a_margin_gives_the_verdict, default_strictness, is_clearly_ahead,
}
import ./numerators { Numerator, Scale }
import ./profile { Profile, Standing, Summary, Tally, are_in_rows, start_of, width_of }
import ./races { Race }
import ./refusals { Refusal, can_be_compared, check_goals, check_input, cover, have_own_names }
import ./runs { Effort, Run, counts, is_no_worse }
import ./shares {
  is_unit_for, numerator_of, part_is_exact, part_of, product_is_a_unit, product_of_runs,
}
import ./targets { Gap, Problem, Targets, are_sound, derive, leave_room }
import ./trials { Trials, View, is_success_by }

pub type Comparison {
  // By the problem's name. A problem has none if nobody found a valid solution to it.
  pub readonly targets: Map<Text, Targets>,

  // In the order of the solvers' names.
  pub readonly profiles: List<Profile>,

  // Where each problem comes in the profiles, so that narrowing needn't look at the others.
  positions: Map<Text, Size>,
} where profiles.size > 0
  claim are_in_order(@profiles)
  claim every profile in @profiles { profile.has_the_rows_of(@profiles[0]) }
  claim is_index_of(@positions, @profiles[0].summaries)

Comparison is Equal

fn Comparison.new(take targets: Map<Text, Targets>, take profiles: List<Profile>) -> Comparison {
  proved require profiles.size > 0 and are_in_order(profiles)
  proved require every profile in profiles { profile.has_the_rows_of(profiles[0]) }

  claim identical(result.targets, targets) and identical(result.profiles, profiles)

  var positions = Map<Text, Size>()
  for at, summary in profiles[0].summaries {
    invariant is_index_of(positions, profiles[0].summaries[..at])

    positions[summary.problem] = at
  }

  Comparison { targets, profiles, positions }
}

pub fn compare(problems: [Problem], runs: [Run], gaps: [Gap]) -> Comparison fails Refusal {
  claim succeeds == can_be_compared(problems, runs, gaps)
  claim if succeeds { result.has_sound_targets(problems, runs) }
  claim if succeeds { result.records_every_run(problems, runs, gaps) }
  claim if succeeds { result.never_rewards_going_backward(problems) }

  check_input(problems, runs, gaps)
  targets = derive_all(problems, runs, gaps)

  profiles = profile_all(problems, runs, targets, gaps)

  // This comes last, so that every other refusal goes first, including one for missing runs.
  check_goals(problems)
  Comparison(targets, profiles)
}

fn profile_all(
  problems: [Problem],
  runs: [Run],
  targets: Map<Text, Targets>,
  gaps: [Gap],
) -> List<Profile> fails Refusal {
  proved require have_own_names(problems)

  claim succeeds == every run in runs {
    cover(runs.filter(other => other.solver == run.solver), problems)
  }

  claim if succeeds { are_in_order(result) }
  claim if succeeds {
    every run in runs { result.any(profile => profile.solver == run.solver) }
  }

  claim if succeeds {
    every profile in result { is_from_its_runs(profile, problems, runs, targets, gaps) }
  }

  var profiles = List<Profile>()
  for solver, its_runs in runs.group_by(run => run.solver) {
    profiles.push(Profile(solver, its_runs, problems, targets, gaps))
  }

  profiles.sort_by(profile => profile.solver[..])
  profiles
}

fn derive_all(problems: [Problem], runs: [Run], gaps: [Gap]) -> Map<Text, Targets> {
  proved require have_own_names(problems)

  claim are_derived(result, problems, runs)

  by_problem = runs.group_by(run => run.problem)
  var targets = Map<Text, Targets>()
  for problem in problems {
    its_runs = by_problem.get(problem.name) else continue
    if derive(problem, its_runs, gaps) is some(derived) { targets[problem.name] = derived }
  }

  targets
}

// Returns none if no run was by this solver.
pub fn Comparison.profile(self, solver: Str) -> read Profile? {
  from self
  claim (result is not none) == @profiles.any(profile => profile.solver == solver)
  claim if result is some(found) {
    found.solver == solver and any profile in @profiles { identical(profile, found) }
  }

  @profiles.first_where(profile => profile.solver == solver)
}

// Every profile lists the same targets, in the same order.
fn Comparison.target_count(self) -> Size { @profiles[0].trials.size }

// One scale for all the solvers, so that their numerators can be compared.
fn Comparison.scale(self) -> Scale {
  claim result.target.value() > 0
    and result.whole.value() == result.target.value() * @target_count()
  claim every profile in @profiles { is_unit_for(profile.trials, result.target.value()) }

  Scale(@profiles.flat_map(profile => profile.run_counts()), @target_count())
}

// The claims are written in terms of these definitions.

pub spec fn Comparison.has_sound_targets(self, problems: [Problem], runs: [Run]) -> Bool {
  are_derived(@targets, problems, runs)
}

// Every run is on a listed problem and by a listed solver, whose profile tells of just its own
// runs.
pub spec fn Comparison.records_every_run(
  self,
  problems: [Problem],
  runs: [Run],
  gaps: [Gap],
) -> Bool {
  (every run in runs { problems.any(problem => problem.name == run.problem) })
    and (every run in runs { @profiles.any(profile => profile.solver == run.solver) })
    and every profile in @profiles { is_from_its_runs(profile, problems, runs, @targets, gaps) }
}

// Whichever goal was given, no value reaches a target from the side of the user's baseline that's
// away from their best known value.
pub spec fn Comparison.never_rewards_going_backward(self, problems: [Problem]) -> Bool {
  every problem in problems {
    if @targets.get(problem.name) is some(derived)
        and problem.best_known is some(known)
        and problem.baseline is some(baseline) {
      every target in derived.values {
        every value: F64 {
          if value < baseline < known or known < baseline < value {
            not is_no_worse(problem.goal, value, target)
          }
        }
      }
    }
  }
}

spec fn is_from_its_runs(
  profile: Profile,
  problems: [Problem],
  runs: [Run],
  targets: Map<Text, Targets>,
  gaps: [Gap],
) -> Bool {
  opaque

  its_runs = runs.filter(run => run.solver == profile.solver)
  profile.tells_of(its_runs, problems, targets, gaps) and profile.summarizes(its_runs, problems)
}

// In byte order, with no name twice.
spec fn are_in_order(profiles: [Profile]) -> Bool {
  every at, profile in profiles {
    every earlier in profiles[..at] { earlier.solver < profile.solver }
  }
}

spec fn is_index_of(positions: Map<Text, Size>, summaries: [Summary]) -> Bool {
  (every at, summary in summaries { positions.get(summary.problem) == at })
    and every name, at in positions { summaries.get(at)?.problem == name }
}

// A problem has sound targets, from its own runs alone, unless none of those has a valid solution.
spec fn are_derived(targets: Map<Text, Targets>, problems: [Problem], runs: [Run]) -> Bool {
  every problem in problems {
    is_derived(targets.get(problem.name), problem, runs.filter(run => run.problem == problem.name))
  }
}

spec fn is_derived(targets: Targets?, problem: Problem, runs: [Run]) -> Bool {
  is_solved = runs.any(run => run.history.any(point => counts(run, point)))
  if targets is some(derived) {
    is_solved and are_sound(derived, problem, runs) and leave_room(derived, problem, runs)
  } else {
    not is_solved
  }
}
