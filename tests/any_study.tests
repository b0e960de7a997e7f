// Rules that hold for every drawn study, and that take no model to check.

import profiles { Division }
import ./helpers { compared }
import ./studies { horizon, lumpy_study_from, racing_study_from, study_from }

test "more budget never gives a division a smaller share" (seeds: [u64; 10]) {
  for seed in seeds {
    for study in [study_from(seed), lumpy_study_from(seed)] {
      comparison = compared(study)
      expect List.filled_by(3 * horizon, budget => comparison.divide(budget).share).is_sorted()
    }
  }
}

test "at any minimum, nobody is paused early, and the other rules of a division hold" (seed: u64) {
  for study in [study_from(seed), lumpy_study_from(seed), racing_study_from(seed)] {
    comparison = compared(study)
    for minimum in 0..=horizon + 1 {
      var last_share = 0.0
      for budget in 0..=3 * horizon {
        Division { turns, unspent, share } = comparison.divide(budget, minimum)
        for at in 1..turns.size {
          expect turns[at - 1].effort >= minimum and turns[at - 1].solver != turns[at].solver
        }

        expect turns.sum(turn => turn.effort) + unspent == budget
        expect comparison.profiles.all(profile => share >= profile.tally(budget).share)
        expect share >= last_share
        last_share = share
      }
    }
  }
}

test "removing the invalid solutions changes no target and no outcome" (seed: u64) {
  study = study_from(seed)
  var cleaned = copy study
  for edit run in cleaned.runs {
    run.history.retain(point => point.is_valid and point.value.is_finite())
  }

  (before, after) = (compared(study), compared(cleaned))
  expect before.targets == after.targets
  for at, profile in before.profiles {
    expect profile.trials.map(trials => trials.outcomes)
      == after.profiles[at].trials.map(trials => trials.outcomes)
  }
}

test "narrowing to any of the problems is like comparing only their runs" (seed: u64) {
  study = study_from(seed)
  comparison = compared(study)

  // Each bit of `kept` says whether one problem stays.
  for kept in 1..1 << study.problems.size {
    var names = List<Str>()
    for at, problem in reverse study.problems {
      if ((kept >> at) & 1) == 1 { names.push(problem.name) }
    }

    var smaller = copy study
    smaller.problems.retain(problem => names.has(problem.name))
    smaller.runs.retain(run => names.has(run.problem))
    expect comparison.only(names) == compared(smaller)
    expect comparison.only(names + names) == compared(smaller)

    // `==` ignores the order of a Map.
    narrowed = try comparison.only(names)
    expect narrowed.targets.keys() == compared(smaller).targets.keys()

    for problem in study.problems {
      expect narrowed.only([problem.name])
        == if names.has(problem.name) { comparison.only([problem.name]) } else { none }
    }
  }
}
