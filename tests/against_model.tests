// Checks the package's answers against the model's, on drawn studies.

import profiles { Tally }
import ./helpers { compared }
import ./model { expected_effort, median_effort, rounding }
import ./studies {
  budget_from, horizon, lumpy_study_from, minimum_from, study_from, tied_study_from,
}

test "the solvers, their summaries and each problem's ends match the model" (seed: u64) {
  study = study_from(seed)
  comparison = compared(study)
  expect comparison.profiles.map(profile => profile.solver) == study.solvers
  for problem in study.problems {
    expect comparison.targets.get(problem.name) == study.targets_of(problem)
  }

  for profile in comparison.profiles {
    expect profile.summaries
      == study.problems.map(problem => study.summary(profile.solver, problem.name))
  }
}

test "targets and the efforts to reach them match the model" (seed: u64) {
  study = study_from(seed)
  for profile in compared(study).profiles {
    for at, target in study.targets() {
      trials = profile.trials[at]
      runs = study.runs_at(profile.solver, target)
      expect (trials.problem, trials.gap) == (target.problem.name, target.gap)
      expect trials.target == target.value
      expect trials.median_effort() == median_effort(runs, target, horizon)
      expect trials.expected_effort() == expected_effort(runs, target, horizon)
    }
  }
}

test "tallies and curves match the model at every budget" (seed: u64) {
  study = study_from(seed)
  targets = study.targets()
  for profile in compared(study).profiles {
    var steps = List<Tally>()
    for budget in 0..=horizon + 1 {
      tally = study.tally(targets, profile.solver, budget)
      expect profile.tally(budget) == tally
      if steps.last().map(last => Tally { ..last, budget }) != tally { steps.push(tally) }
    }

    expect profile.curve() == steps
  }
}

test "leads match the model at every budget" (seed: u64) {
  study = study_from(seed)
  targets = study.targets()
  comparison = compared(study)
  for budget in 0..=horizon + 1 {
    expect comparison.leaders_at(budget) == study.leaders_at(targets, budget)
  }

  expect comparison.leads() == study.leads(targets, horizon)
}

test "pairs match the model" (seed: u64) {
  study = study_from(seed)
  targets = study.targets()
  budget = budget_from(seed)
  pairs = compared(study).complements(budget)
  expect pairs.size == study.solvers.size * (study.solvers.size - 1) / 2
  expect pairs.map(pair => -pair.gain).is_sorted()

  for at, second in study.solvers {
    for first in study.solvers[..at] {
      expect pairs.has(study.pair(targets, first, second, budget))
    }
  }
}

test "a division keeps to its budget, matches any one solver, and is greedy or better" (seed: u64) {
  study = study_from(seed)
  targets = study.targets()
  comparison = compared(study)
  for budget in [0, 3, 7, horizon, 3 * horizon] {
    division = comparison.divide(budget)
    var efforts = Map<Text, Int>()
    for turn in division.turns { efforts.get_or_insert(turn.solver, 0) += turn.effort }
    expect efforts.values().sum() + division.unspent == budget
    expect (division.share - study.joint_share(targets, efforts)).abs() < rounding

    plain = study.divide(targets, budget, horizon, takes_shortcuts: false)
    expect division == plain or division.share > plain.share

    for solver in study.solvers {
      expect division.effort_for(solver) == efforts.get(solver)
      expect division.share >= study.tally(targets, solver, budget).share

      // Nothing follows a shortcut, even if it would be useful.
      if division != plain { continue }
      var more = copy efforts
      more.get_or_insert(solver, 0) += division.unspent
      expect study.joint_share(targets, more) < division.share + rounding
    }
  }
}

test "with effort to spare, each turn goes to a solver with the best rate" (seed: u64) {
  study = study_from(seed)
  targets = study.targets()
  var efforts = Map<Text, Int>()
  for turn in compared(study).divide(3 * horizon).turns {
    rate = study.best_rate(targets, efforts, turn.solver, turn.effort)
    expect rate > 0.0
    for solver in study.solvers {
      expect study.best_rate(targets, efforts, solver, horizon) <= rate + rounding
    }

    efforts.get_or_insert(turn.solver, 0) += turn.effort
  }
}

test "a division has the model's turns, however tight the budget" (seed: u64) {
  for study in [study_from(seed), lumpy_study_from(seed)] {
    targets = study.targets()
    comparison = compared(study)
    for budget in 0..=2 * horizon {
      expect comparison.divide(budget) == study.divide(targets, budget, horizon)
    }
  }
}

test "rounding never chooses between plans that the model finds equally good" (seeds: [u64; 5]) {
  for seed in seeds {
    study = tied_study_from(seed)
    targets = study.targets()
    comparison = compared(study)

    // At these budgets, the quick steps can crowd out a slow one.
    for budget in horizon - 1..=horizon + 1 {
      expect comparison.divide(budget) == study.divide(targets, budget, horizon)
    }
  }
}

test "a division with a minimum turn has the model's turns, at every budget" (seed: u64) {
  minimum = minimum_from(seed)
  for study in [study_from(seed), lumpy_study_from(seed)] {
    targets = study.targets()
    comparison = compared(study)
    for budget in 0..=3 * horizon {
      expect comparison.divide(budget, minimum) == study.divide(targets, budget, horizon, minimum)
    }
  }
}

test "rounding never chooses between equally good plans of lengthened steps" (seed: u64) {
  study = tied_study_from(seed)
  targets = study.targets()
  comparison = compared(study)
  for minimum in [2, horizon / 2, horizon] {
    for budget in [horizon, horizon + minimum] {
      expect comparison.divide(budget, minimum) == study.divide(targets, budget, horizon, minimum)
    }
  }
}
