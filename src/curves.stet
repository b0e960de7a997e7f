// A solver's tally at every budget, worked out in one pass over its attempts.

part of profile

// The least budget at which an attempt counts as reached, or as undecided.
type Event { budget: Effort, is_success: Bool, trials_at: Size }

// Returns the tally at a budget of 0, and then at each budget where it changes. Each one holds
// until the next, so draw them as steps.
pub fn Profile.curve(self) -> List<Tally> {
  claim result.size > 0 and result[0].budget == 0
  claim every step in result { step.attempts == @trials.sum(trials => trials.outcomes.size) }
  claim every step in result { step.reached == @successes_by(step.budget) }
  claim every at in 1..result.size {
    result[at - 1].budget < result[at].budget and result[at - 1].reached <= result[at].reached
  }

  scale = @scale()
  worths = @trials.map(trials => scale.worth(trials))
  var tally = @empty_tally(), score = scores.zero(), best_case = scores.zero()
  var curve = List<Tally>()

  events = @events()
  for at, event in events {
    invariant tally.reached == events[..at].count(each => each.is_success)

    if event.budget > tally.budget {
      proof count_up_to(events, at, tally.budget)
      curve.push(tally)
      tally.budget = event.budget
    }

    worth = worths[event.trials_at]
    if event.is_success {
      tally.reached += 1
      score = score.add(worth)
      tally.share = scale.share(score)
    } else {
      tally.undecided += 1
    }

    best_case = best_case.add(worth)
    tally.best_case_share = scale.share(best_case)
  }

  proof count_up_to(events, events.size, tally.budget)
  curve.push(tally)
  curve
}

fn Profile.empty_tally(self) -> Tally {
  Tally {
    budget: 0,
    attempts: @attempts(),
    reached: 0,
    undecided: 0,
    share: 0.0,
    best_case_share: 0.0,
  }
}

// In order of budget.
fn Profile.events(self) -> List<Event> {
  claim result.sorted((a, b) => a.budget < b.budget)
  claim every budget: Int {
    result.count(event => event.is_success and event.budget <= budget) == @successes_by(budget)
  }

  var events = List<Event>()
  for trials_at, trials in @trials {
    // The proof can do without this, but takes much longer.
    invariant every budget: Int {
      events.count(event => event.is_success and event.budget <= budget)
        == @trials[..trials_at].sum(
          done => done.outcomes.count(outcome => is_success_by(outcome, budget))
        )
    }

    events.append(trials.outcomes.filter_map(outcome => event_of(outcome, trials_at)))
  }

  events.sort_by_int(event => event.budget)
  events
}

fn event_of(outcome: Outcome, trials_at: Size) -> Event? {
  match outcome {
    :reached(effort) => Event { budget: effort, is_success: true, trials_at }

    // No budget is past a cutoff at the largest Int.
    :cut_off(cutoff) => Event { budget: try cutoff.checked_add(1), is_success: false, trials_at }
    :missed(_) => none
  }
}

// If the events up to a budget are just those before `at`, then so are the successes.
proof fn count_up_to(events: [Event], at: Int, budget: Int) {
  require 0 <= at <= events.size
  require every event in events[..at] { event.budget <= budget }
  require every event in events[at..] { event.budget > budget }

  claim events.count(event => event.is_success and event.budget <= budget)
    == events[..at].count(event => event.is_success)
}
