// When each of a solver's attempts starts to count. Curves and races both follow these.

part of profile

// From this budget on, one run's attempt at one target counts as reached, or else as undecided.
internal data Change { budget: Effort, is_success: Bool, trials_at: Size, run: Size }

// In the order of the trials, and then of the runs.
internal fn Profile.changes(self) -> List<Change> {
  claim identical(result, changes_of(@trials))
  claim every change in result { change.trials_at < @trials.size }

  var changes = List<Change>()
  for trials_at, trials in @trials {
    invariant identical(changes, changes_of(@trials[..trials_at]))

    for run, outcome in trials.outcomes {
      invariant identical(
        changes,
        changes_of(@trials[..trials_at]) + changes_for(trials.outcomes[..run], trials_at),
      )

      if change_of(outcome, trials_at, run) is some(change) { changes.push(change) }
    }
  }

  changes
}

fn change_of(outcome: Outcome, trials_at: Size, run: Size) -> Change? {
  match outcome {
    :reached(effort) => Change { budget: effort, is_success: true, trials_at, run }

    // No budget is past a cutoff at the largest Int.
    :cut_off(cutoff) => Change {
      budget: try cutoff.checked_add(1),
      is_success: false,
      trials_at,
      run,
    }
    :missed(_) => none
  }
}

// The claims are written in terms of these definitions.

spec fn changes_of(all: [Trials]) -> [Change] {
  last = all.last() else return []
  changes_of(all[..all.size - 1]) + changes_for(last.outcomes, all.size - 1)
}

spec fn changes_for(outcomes: [Outcome], trials_at: Int) -> [Change] {
  last = outcomes.last() else return []
  run = outcomes.size - 1
  if not (0 <= trials_at <= Size.max_items() and run <= Size.max_items()) { return [] }
  changes_for(outcomes[..run], trials_at)
    + if change_of(last, trials_at, run) is some(change) { [change] } else { [] }
}
