import profiles { Division, Pair, Tally }
import ./helpers { compared }
import ./model { Study, Target, has_reached, is_undecided }
import ./studies { horizon, lumpy_study_from, racing_study_from, study_from, tied_study_from }

fn tally_of(study: Study, targets: [Target], solver: Str, budget: profiles.Effort) -> Tally {
  var attempts = 0, reached = 0, undecided = 0, score = 0, open_score = 0
  for target in targets {
    runs = study.runs_at(solver, target)
    attempts += runs.size
    reached += runs.count(run => has_reached(run, target, budget))
    undecided += runs.count(run => is_undecided(run, target, budget))
    score += study.score(solver, target, run => has_reached(run, target, budget))
    open_score += study.score(solver, target, run => is_undecided(run, target, budget))
  }

  share = study.share_of(score)
  Tally {
    budget,
    attempts,
    reached,
    undecided,
    share,
    best_case_share: study.share_of(score + open_score),
  }
}

test "the solvers, their summaries and each problem's ends match the model" (seed: u64) {
  study = study_from(seed)
  comparison = compared(study)
  expect comparison.profiles.map(profile => profile.solver) == study.solvers
  for problem in study.problems {
    expect comparison.targets.get(problem.name) == study.targets_of(problem)
  }

  for profile in comparison.profiles {
    expect profile.summaries
      == study.problems.map(problem => study.summary(profile.solver, problem.name))
  }
}

test "targets and the efforts to reach them match the model" (seed: u64) {
  study = study_from(seed)
  for profile in compared(study).profiles {
    for at, target in study.targets() {
      trials = profile.trials[at]
      runs = study.runs_at(profile.solver, target)
      expect (trials.problem, trials.gap) == (target.problem.name, target.gap)
      expect trials.target == target.value

      budgets = List.filled_by(horizon + 1, budget => budget)
      expect trials.median_effort() == budgets.find_where(budget => {
        2 * runs.count(run => has_reached(run, target, budget)) >= runs.size
      })

      successes = runs.count(run => has_reached(run, target, horizon))
      spent = runs.sum(
        run => budgets.find_where(budget => has_reached(run, target, budget)) else run.spent
      )
      expect trials.expected_effort()
        == if successes > 0 { F64(spent) / F64(successes) } else { none }
    }
  }
}

test "tallies and curves match the model at every budget" (seed: u64) {
  study = study_from(seed)
  targets = study.targets()
  for profile in compared(study).profiles {
    var steps = List<Tally>()
    for budget in 0..=horizon + 1 {
      tally = tally_of(study, targets, profile.solver, budget)
      expect profile.tally(budget) == tally
      if steps.last().map(last => Tally { ..last, budget }) != tally { steps.push(tally) }
    }

    expect profile.curve() == steps
  }
}

fn leaders_by(solvers: [Text], shares: [F64]) -> List<Text> {
  var leaders = List<Text>()
  for at, share in shares {
    if share > 0.0 and shares.all(other => other <= share) { leaders.push(solvers[at]) }
  }

  leaders
}

test "leads match the model at every budget" (seed: u64) {
  study = study_from(seed)
  targets = study.targets()
  comparison = compared(study)
  var leads = List<profiles.Lead>()
  for budget in 0..=horizon + 1 {
    tallies = study.solvers.map(solver => tally_of(study, targets, solver, budget))
    leaders = leaders_by(study.solvers, tallies.map(tally => tally.share))
    expect comparison.leaders_at(budget) == leaders
    if leads.last()?.leaders != leaders {
      leads.push(profiles.Lead { start: budget, leaders, in_doubt_from: none })
    }

    // Each bit of `lucky` says whether one solver's undecided attempts all succeed.
    for lucky in 0..1 << tallies.size {
      shares = List.filled_by(tallies.size, at => {
        if ((lucky >> at) & 1) == 1 { tallies[at].best_case_share } else { tallies[at].share }
      })

      edit lead = leads[leads.size - 1]
      if leaders_by(study.solvers, shares) != leaders {
        lead.in_doubt_from = lead.in_doubt_from else budget
      }
    }
  }

  expect comparison.leads() == leads
}

test "pairs match the model" (seed: u64) {
  study = study_from(seed)
  targets = study.targets()
  budget = Int(seed % 14)
  pairs = compared(study).complements(budget)
  expect pairs.size == study.solvers.size * (study.solvers.size - 1) / 2
  expect pairs.map(pair => -pair.gain).is_sorted()

  for at, second in study.solvers {
    for first in study.solvers[..at] {
      scores = targets.map(
        target => (
          study.score(first, target, run => has_reached(run, target, budget)),
          study.score(second, target, run => has_reached(run, target, budget)),
        )
      )

      together = scores.sum(both => max(both.0, both.1))
      alone = max(scores.sum(both => both.0), scores.sum(both => both.1))
      expect pairs.has(Pair {
        first,
        second,
        share: study.share_of(together),
        gain: study.share_of(together - alone),
        sure_gain: study.least_gain(targets, first, second, budget),
      })
    }
  }
}

// The model multiplies floats, where the package's share is exact.
const rounding = 1e-12

test "a division keeps to its budget, matches any one solver, and is greedy or better" (seed: u64) {
  study = study_from(seed)
  targets = study.targets()
  comparison = compared(study)
  for budget in [0, 3, 7, horizon, 3 * horizon] {
    division = comparison.divide(budget)
    var efforts = Map<Text, Int>()
    for turn in division.turns { efforts.get_or_insert(turn.solver, 0) += turn.effort }
    expect efforts.values().sum() + division.unspent == budget
    expect (division.share - study.joint_share(targets, efforts)).abs() < rounding

    plain = study.divide(targets, budget, horizon, takes_shortcuts: false)
    expect division == plain or division.share > plain.share

    for solver in study.solvers {
      expect division.effort_for(solver) == efforts.get(solver)
      expect division.share >= tally_of(study, targets, solver, budget).share

      // Nothing follows a shortcut, even if it would be useful.
      if division != plain { continue }
      var more = copy efforts
      more.get_or_insert(solver, 0) += division.unspent
      expect study.joint_share(targets, more) < division.share + rounding
    }
  }
}

// The best gain in share for each unit of effort, from taking one solver further.
fn best_rate(
  study: Study,
  targets: [Target],
  efforts: Map<Text, Int>,
  solver: Str,
  most: Int,
) -> F64 {
  before = study.joint_share(targets, efforts)
  var best = 0.0
  for extra in 0..=most {
    var more = copy efforts
    more.get_or_insert(solver, 0) += extra
    gain = study.joint_share(targets, more) - before
    if gain > rounding { best = max(best, gain / F64(extra)) }
  }

  best
}

test "with effort to spare, each turn goes to a solver with the best rate" (seed: u64) {
  study = study_from(seed)
  targets = study.targets()
  var efforts = Map<Text, Int>()
  for turn in compared(study).divide(3 * horizon).turns {
    rate = best_rate(study, targets, efforts, turn.solver, turn.effort)
    expect rate > 0.0
    for solver in study.solvers {
      expect best_rate(study, targets, efforts, solver, horizon) <= rate + rounding
    }

    efforts.get_or_insert(turn.solver, 0) += turn.effort
  }
}

test "a division has the model's turns, however tight the budget" (seed: u64) {
  for study in [study_from(seed), lumpy_study_from(seed)] {
    targets = study.targets()
    comparison = compared(study)
    for budget in 0..=2 * horizon {
      expect comparison.divide(budget) == study.divide(targets, budget, horizon)
    }
  }
}

test "rounding never chooses between plans that the model finds equally good" (seeds: [u64; 5]) {
  for seed in seeds {
    study = tied_study_from(seed)
    targets = study.targets()
    comparison = compared(study)

    // At these budgets, the quick turns can crowd out a slow one.
    for budget in horizon - 1..=horizon + 1 {
      expect comparison.divide(budget) == study.divide(targets, budget, horizon)
    }
  }
}

test "more budget never gives a division a smaller share" (seeds: [u64; 10]) {
  for seed in seeds {
    for study in [study_from(seed), lumpy_study_from(seed)] {
      comparison = compared(study)
      expect List.filled_by(3 * horizon, budget => comparison.divide(budget).share).is_sorted()
    }
  }
}

// Some are past every success, so that no turn can stop short of the horizon.
fn minimum_from(seed: u64) -> profiles.Effort { 1 + Int(seed % (horizon + 2)) }

test "a division with a minimum turn has the model's turns, at every budget" (seed: u64) {
  minimum = minimum_from(seed)
  for study in [study_from(seed), lumpy_study_from(seed)] {
    targets = study.targets()
    comparison = compared(study)
    for budget in 0..=3 * horizon {
      expect comparison.divide(budget, minimum) == study.divide(targets, budget, horizon, minimum)
    }
  }
}

test "rounding never chooses between equally good plans of lengthened steps" (seed: u64) {
  study = tied_study_from(seed)
  targets = study.targets()
  comparison = compared(study)
  for minimum in [2, horizon / 2, horizon] {
    for budget in [horizon, horizon + minimum] {
      expect comparison.divide(budget, minimum) == study.divide(targets, budget, horizon, minimum)
    }
  }
}

test "at any minimum, nobody is paused early, and the other rules of a division hold" (seed: u64) {
  for study in [study_from(seed), lumpy_study_from(seed), racing_study_from(seed)] {
    comparison = compared(study)
    for minimum in 0..=horizon + 1 {
      var last_share = 0.0
      for budget in 0..=3 * horizon {
        Division { turns, unspent, share } = comparison.divide(budget, minimum)
        for at in 1..turns.size {
          expect turns[at - 1].effort >= minimum and turns[at - 1].solver != turns[at].solver
        }

        expect turns.sum(turn => turn.effort) + unspent == budget
        expect comparison.profiles.all(profile => share >= profile.tally(budget).share)
        expect share >= last_share
        last_share = share
      }
    }
  }
}

test "removing the invalid solutions changes no target and no outcome" (seed: u64) {
  study = study_from(seed)
  var cleaned = copy study
  for edit run in cleaned.runs {
    run.history.retain(point => point.is_valid and point.value.is_finite())
  }

  (before, after) = (compared(study), compared(cleaned))
  expect before.targets == after.targets
  for at, profile in before.profiles {
    expect profile.trials.map(trials => trials.outcomes)
      == after.profiles[at].trials.map(trials => trials.outcomes)
  }
}

test "narrowing to any of the problems is like comparing only their runs" (seed: u64) {
  study = study_from(seed)
  comparison = compared(study)

  // Each bit of `kept` says whether one problem stays.
  for kept in 1..1 << study.problems.size {
    var names = List<Str>()
    for at, problem in reverse study.problems {
      if ((kept >> at) & 1) == 1 { names.push(problem.name) }
    }

    var smaller = copy study
    smaller.problems.retain(problem => names.has(problem.name))
    smaller.runs.retain(run => names.has(run.problem))
    expect comparison.only(names) == compared(smaller)
    expect comparison.only(names + names) == compared(smaller)

    // `==` ignores the order of a Map.
    narrowed = try comparison.only(names)
    expect narrowed.targets.keys() == compared(smaller).targets.keys()

    for problem in study.problems {
      expect narrowed.only([problem.name])
        == if names.has(problem.name) { comparison.only([problem.name]) } else { none }
    }
  }
}
