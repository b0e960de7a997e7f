// A solver's tally at every budget, worked out in one pass over its attempts.

part of profile

// The least budget at which an attempt counts as reached, or as undecided.
type Event { budget: Effort, is_success: Bool, trials_at: Size }

// Returns the tally at a budget of 0, and then at each budget where it changes. Each one holds
// until the next, so draw them as steps.
pub fn Profile.curve(self) -> List<Tally> {
  scale = Scale(@run_counts(), @trials.size)
  worths = @trials.map(trials => scale.worth(trials))
  var tally = @empty_tally(), score = scores.zero(), best_case = scores.zero()
  var curve = List<Tally>()

  for event in @events() {
    if event.budget > tally.budget {
      curve.push(tally)
      tally.budget = event.budget
    }

    worth = worths[event.trials_at]
    if event.is_success {
      tally.reached += 1
      score = score.add(worth)
      tally.share = scale.share(score)
    } else {
      tally.undecided += 1
    }

    best_case = best_case.add(worth)
    tally.best_case_share = scale.share(best_case)
  }

  curve.push(tally)
  curve
}

fn Profile.empty_tally(self) -> Tally {
  Tally {
    budget: 0,
    attempts: @attempts(),
    reached: 0,
    undecided: 0,
    share: 0.0,
    best_case_share: 0.0,
  }
}

// In order of budget.
fn Profile.events(self) -> List<Event> {
  var events = List<Event>()
  for trials_at, trials in @trials {
    events.append(trials.outcomes.filter_map(outcome => event_of(outcome, trials_at)))
  }

  events.sort_by_int(event => event.budget)
  events
}

fn event_of(outcome: Outcome, trials_at: Size) -> Event? {
  match outcome {
    :reached(effort) => Event { budget: effort, is_success: true, trials_at }

    // No budget is past a cutoff at the largest Int.
    :cut_off(cutoff) => Event { budget: try cutoff.checked_add(1), is_success: false, trials_at }
    :missed(_) => none
  }
}
