// Why one pass over the sorted events gives the tally at every budget.

part of profile

spec fn events_of(all: [Trials]) -> [Event] {
  last = all.last() else return []
  events_of(all[..all.size - 1]) + events_for(last.outcomes, all.size - 1)
}

spec fn events_for(outcomes: [Outcome], trials_at: Int) -> [Event] {
  if not (0 <= trials_at <= Size.max_items()) { return [] }
  outcomes.filter_map(outcome => event_of(outcome, trials_at))
}

// What an event adds to the score.
spec fn Profile.credit_for(self, event: Event, unit: Int, view: View) -> Int {
  trials = @trials.get(event.trials_at) else return 0
  if event.is_success or view is :best_case { unit / trials.outcomes.size } else { 0 }
}

spec fn Profile.credit_by(self, event: Event, budget: Int, unit: Int, view: View) -> Int {
  if event.budget <= budget { @credit_for(event, unit, view) } else { 0 }
}

proof fn one_target_counts(outcomes: [Outcome], trials_at: Int, budget: Int) {
  require 0 <= trials_at <= Size.max_items(), budget <= Int.max_value()

  spec events = events_for(outcomes, trials_at)

  claim every event in events { event.trials_at == trials_at }
  claim events.count(event => event.is_success and event.budget <= budget)
    == outcomes.count(outcome => is_success_by(outcome, budget))
  claim events.count(event => not event.is_success and event.budget <= budget)
    == outcomes.count(outcome => is_undecided_by(outcome, budget))

  if outcomes.size > 0 {
    one_target_counts(outcomes[..outcomes.size - 1], trials_at, budget)
  }
}

proof fn one_target_scores(
  profile: Profile,
  events: [Event],
  trials_at: Int,
  budget: Int,
  unit: Int,
  view: View,
) {
  require 0 <= trials_at < profile.trials.size
  require every event in events { event.trials_at == trials_at }

  spec reached = events.count(event => event.is_success and event.budget <= budget)
  spec undecided = events.count(event => not event.is_success and event.budget <= budget)

  claim events.sum(event => profile.credit_by(event, budget, unit, view))
    == unit / profile.trials[trials_at].outcomes.size
      * (reached + if view is :best_case { undecided } else { 0 })

  if events.size > 0 {
    one_target_scores(profile, events[..events.size - 1], trials_at, budget, unit, view)
  }
}

proof fn events_count(all: [Trials], budget: Int) {
  require all.size <= Size.max_items(), budget <= Int.max_value()

  claim events_of(all).count(event => event.is_success and event.budget <= budget)
    == all.sum(trials => trials.successes_by(budget))
  claim events_of(all).count(event => not event.is_success and event.budget <= budget)
    == all.sum(trials => trials.undecided_by(budget))

  if all.last() is some(last) {
    events_count(all[..all.size - 1], budget)
    one_target_counts(last.outcomes, all.size - 1, budget)
  }
}

proof fn events_score(profile: Profile, done: Int, budget: Int, unit: Int, view: View) {
  require 0 <= done <= profile.trials.size, budget <= Int.max_value()

  claim events_of(profile.trials[..done]).sum(event => profile.credit_by(event, budget, unit, view))
    == score_of(profile.trials[..done], unit, budget, view)

  if done > 0 {
    last = profile.trials[done - 1]
    events = events_for(last.outcomes, done - 1)
    events_score(profile, done - 1, budget, unit, view)
    one_target_counts(last.outcomes, done - 1, budget)
    one_target_scores(profile, events, done - 1, budget, unit, view)
  }
}

// The events up to a budget are just those before `at`.
spec fn splits_at(profile: Profile, events: [Event], at: Int, budget: Int) -> Bool {
  is_permutation(events, events_of(profile.trials))
    and 0 <= at <= events.size
    and budget <= Int.max_value()
    and (every event in events[..at] { event.budget <= budget })
    and every event in events[at..] { event.budget > budget }
}

proof fn count_up_to(profile: Profile, events: [Event], at: Int, budget: Int) {
  require splits_at(profile, events, at, budget)

  claim events[..at].count(event => event.is_success) == profile.successes_by(budget)
  claim events[..at].count(event => not event.is_success) == profile.undecided_by(budget)

  events_count(profile.trials, budget)
  prove events.count(event => event.is_success and event.budget <= budget)
    == events[..at].count(event => event.is_success)
  prove events.count(event => not event.is_success and event.budget <= budget)
    == events[..at].count(event => not event.is_success)
}

proof fn score_up_to(
  profile: Profile,
  events: [Event],
  at: Int,
  budget: Int,
  unit: Int,
  view: View,
) {
  require splits_at(profile, events, at, budget)

  claim events[..at].sum(event => profile.credit_for(event, unit, view))
    == score_of(profile.trials, unit, budget, view)

  events_score(profile, profile.trials.size, budget, unit, view)
  permutation_sum(
    events,
    events_of(profile.trials),
    event => profile.credit_by(event, budget, unit, view),
  )

  prove events[at..].sum(event => profile.credit_by(event, budget, unit, view)) == 0
  prove events[..at].sum(event => profile.credit_by(event, budget, unit, view))
    == events[..at].sum(event => profile.credit_for(event, unit, view))
}

spec fn Profile.is_share_of(self, share: F64, events: [Event], unit: Int, view: View) -> Bool {
  (score, whole) = (events.sum(event => @credit_for(event, unit, view)), unit * @trials.size)
  not is_fraction(score, whole) or identical(share, rounded(score, whole))
}

spec fn Profile.sums_up(self, step: Tally, events: [Event], unit: Int) -> Bool {
  step.attempts == @trials.sum(trials => trials.outcomes.size)
    and step.reached == events.count(event => event.is_success)
    and step.undecided == events.count(event => not event.is_success)
    and @is_share_of(step.share, events, unit, :recorded)
    and @is_share_of(step.best_case_share, events, unit, :best_case)
}

proof fn step_tells(
  profile: Profile,
  events: [Event],
  at: Int,
  unit: Int,
  step: Tally,
  budget: Int,
) {
  require is_unit_for(profile.trials, unit), splits_at(profile, events, at, budget)
  require profile.sums_up(step, events[..at], unit)

  claim profile.is_told_by(step, budget)

  count_up_to(profile, events, at, budget)
  score_up_to(profile, events, at, budget, unit, :recorded)
  score_up_to(profile, events, at, budget, unit, :best_case)
  any_unit_gives_the_share(profile.trials, unit, budget, :recorded)
  any_unit_gives_the_share(profile.trials, unit, budget, :best_case)
}

proof fn step_holds(profile: Profile, events: [Event], at: Int, unit: Int, step: Tally, end: Int) {
  require is_unit_for(profile.trials, unit), is_permutation(events, events_of(profile.trials))
  require 0 <= at <= events.size, step.budget < end <= Int.max_value() + 1
  require every event in events[..at] { event.budget <= step.budget }
  require every event in events[at..] { event.budget >= end }
  require profile.sums_up(step, events[..at], unit)

  claim profile.holds_until(step, end)

  prove every budget in step.budget..end { profile.is_told_by(step, budget) } by {
    step_tells(profile, events, at, unit, step, budget)
  }
}

proof fn one_more_step(profile: Profile, curve: [Tally], step: Tally, end: Int) {
  require profile.is_traced_up_to(curve, step.budget), profile.holds_until(step, end)

  claim profile.is_traced_up_to(curve + [step], end)
}

proof fn a_curve_never_falls(profile: Profile, curve: [Tally]) {
  require profile.is_traced_by(curve)

  claim every at in 1..curve.size {
    curve[at - 1].reached <= curve[at].reached and curve[at - 1].share <= curve[at].share
  }

  prove every step in curve { profile.is_told_by(step, step.budget) }
  prove every at in 1..curve.size {
    curve[at - 1].reached <= curve[at].reached and curve[at - 1].share <= curve[at].share
  } by {
    more_budget_never_reaches_less(profile, curve[at - 1].budget, curve[at].budget)
    more_budget_never_shares_less(profile, curve[at - 1].budget, curve[at].budget)
  }
}
