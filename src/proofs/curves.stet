// Why one pass over the sorted changes gives the tally at every budget.

part of profile

// What a change adds to the numerator.
spec fn Profile.credit_for(self, change: Change, unit: Int, view: View) -> Int {
  trials = @trials.get(change.trials_at) else return 0
  if change.is_success or view is :best_case { unit / trials.outcomes.size } else { 0 }
}

spec fn Profile.credit_by(self, change: Change, budget: Int, unit: Int, view: View) -> Int {
  if change.budget <= budget { @credit_for(change, unit, view) } else { 0 }
}

proof fn one_target_counts(outcomes: [Outcome], trials_at: Int, budget: Int) {
  require outcomes.size <= Size.max_items()
  require 0 <= trials_at <= Size.max_items(), budget <= Int.max_value()

  spec changes = changes_for(outcomes, trials_at)

  claim every change in changes { change.trials_at == trials_at }
  claim changes.count(change => change.is_success and change.budget <= budget)
    == outcomes.count(outcome => is_success_by(outcome, budget))
  claim changes.count(change => not change.is_success and change.budget <= budget)
    == outcomes.count(outcome => is_undecided_by(outcome, budget))

  if outcomes.size > 0 {
    one_target_counts(outcomes[..outcomes.size - 1], trials_at, budget)
  }
}

proof fn one_target_adds_up(
  profile: Profile,
  changes: [Change],
  trials_at: Int,
  budget: Int,
  unit: Int,
  view: View,
) {
  require 0 <= trials_at < profile.trials.size
  require every change in changes { change.trials_at == trials_at }

  spec reached = changes.count(change => change.is_success and change.budget <= budget)
  spec undecided = changes.count(change => not change.is_success and change.budget <= budget)

  claim changes.sum(change => profile.credit_by(change, budget, unit, view))
    == unit / profile.trials[trials_at].outcomes.size
      * (reached + if view is :best_case { undecided } else { 0 })

  if changes.size > 0 {
    one_target_adds_up(profile, changes[..changes.size - 1], trials_at, budget, unit, view)
  }
}

proof fn changes_count(all: [Trials], budget: Int) {
  require all.size <= Size.max_items(), budget <= Int.max_value()

  claim changes_of(all).count(change => change.is_success and change.budget <= budget)
    == all.sum(trials => trials.successes_by(budget))
  claim changes_of(all).count(change => not change.is_success and change.budget <= budget)
    == all.sum(trials => trials.undecided_by(budget))

  if all.last() is some(last) {
    changes_count(all[..all.size - 1], budget)
    one_target_counts(last.outcomes, all.size - 1, budget)
  }
}

proof fn changes_add_up(profile: Profile, done: Int, budget: Int, unit: Int, view: View) {
  require 0 <= done <= profile.trials.size, budget <= Int.max_value()

  claim changes_of(profile.trials[..done])
      .sum(change => profile.credit_by(change, budget, unit, view))
    == numerator_of(profile.trials[..done], unit, budget, view)

  if done > 0 {
    last = profile.trials[done - 1]
    changes = changes_for(last.outcomes, done - 1)
    changes_add_up(profile, done - 1, budget, unit, view)
    one_target_counts(last.outcomes, done - 1, budget)
    one_target_adds_up(profile, changes, done - 1, budget, unit, view)
  }
}

// The changes up to a budget are just those before `at`.
spec fn splits_at(profile: Profile, changes: [Change], at: Int, budget: Int) -> Bool {
  is_permutation(changes, changes_of(profile.trials))
    and 0 <= at <= changes.size
    and budget <= Int.max_value()
    and (every change in changes[..at] { change.budget <= budget })
    and every change in changes[at..] { change.budget > budget }
}

proof fn count_up_to(profile: Profile, changes: [Change], at: Int, budget: Int) {
  require splits_at(profile, changes, at, budget)

  claim changes[..at].count(change => change.is_success) == profile.successes_by(budget)
  claim changes[..at].count(change => not change.is_success) == profile.undecided_by(budget)

  changes_count(profile.trials, budget)
  a_split_keeps_the_counts(changes, at, budget)
}

proof fn a_split_keeps_the_counts(changes: [Change], at: Int, budget: Int) {
  require 0 <= at <= changes.size
  require every change in changes[..at] { change.budget <= budget }
  require every change in changes[at..] { change.budget > budget }

  claim changes.count(change => change.is_success and change.budget <= budget)
    == changes[..at].count(change => change.is_success)
  claim changes.count(change => not change.is_success and change.budget <= budget)
    == changes[..at].count(change => not change.is_success)
}

proof fn numerator_up_to(
  profile: Profile,
  changes: [Change],
  at: Int,
  budget: Int,
  unit: Int,
  view: View,
) {
  require splits_at(profile, changes, at, budget)

  claim changes[..at].sum(change => profile.credit_for(change, unit, view))
    == numerator_of(profile.trials, unit, budget, view)

  changes_add_up(profile, profile.trials.size, budget, unit, view)
  permutation_sum(
    changes,
    changes_of(profile.trials),
    change => profile.credit_by(change, budget, unit, view),
  )

  prove changes[at..].sum(change => profile.credit_by(change, budget, unit, view)) == 0
  prove changes[..at].sum(change => profile.credit_by(change, budget, unit, view))
    == changes[..at].sum(change => profile.credit_for(change, unit, view))
}

spec fn Profile.is_share_of(self, share: F64, changes: [Change], unit: Int, view: View) -> Bool {
  (numerator, whole) = (changes.sum(change => @credit_for(change, unit, view)), unit * @trials.size)
  not is_fraction(numerator, whole) or identical(share, rounded(numerator, whole))
}

spec fn Profile.sums_up(self, tally: Tally, changes: [Change], unit: Int) -> Bool {
  tally.attempts == @trials.sum(trials => trials.outcomes.size)
    and tally.reached == changes.count(change => change.is_success)
    and tally.undecided == changes.count(change => not change.is_success)
    and @is_share_of(tally.share, changes, unit, :recorded)
    and @is_share_of(tally.best_case_share, changes, unit, :best_case)
}

proof fn tally_tells(
  profile: Profile,
  changes: [Change],
  at: Int,
  unit: Int,
  tally: Tally,
  budget: Int,
) {
  require is_unit_for(profile.trials, unit), splits_at(profile, changes, at, budget)
  require profile.sums_up(tally, changes[..at], unit)

  claim profile.is_told_by(tally, budget)

  count_up_to(profile, changes, at, budget)
  numerator_up_to(profile, changes, at, budget, unit, :recorded)
  numerator_up_to(profile, changes, at, budget, unit, :best_case)
  any_unit_gives_the_share(profile.trials, unit, budget, :recorded)
  any_unit_gives_the_share(profile.trials, unit, budget, :best_case)
}

proof fn tally_holds(
  profile: Profile,
  changes: [Change],
  at: Int,
  unit: Int,
  tally: Tally,
  end: Int,
) {
  require is_unit_for(profile.trials, unit), is_permutation(changes, changes_of(profile.trials))
  require 0 <= at <= changes.size, tally.budget < end <= Int.max_value() + 1
  require every change in changes[..at] { change.budget <= tally.budget }
  require every change in changes[at..] { change.budget >= end }
  require profile.sums_up(tally, changes[..at], unit)

  claim profile.holds_until(tally, end)

  prove every budget in tally.budget..end { profile.is_told_by(tally, budget) } by {
    tally_tells(profile, changes, at, unit, tally, budget)
  }
}

proof fn one_more_tally(profile: Profile, curve: [Tally], tally: Tally, end: Int) {
  require profile.is_traced_up_to(curve, tally.budget), profile.holds_until(tally, end)

  claim profile.is_traced_up_to(curve + [tally], end)
}

proof fn a_curve_never_falls(profile: Profile, curve: [Tally]) {
  require profile.is_traced_by(curve)

  claim every at in 1..curve.size {
    curve[at - 1].reached <= curve[at].reached and curve[at - 1].share <= curve[at].share
  }

  prove every tally in curve { profile.is_told_by(tally, tally.budget) }
  prove every at in 1..curve.size {
    curve[at - 1].reached <= curve[at].reached and curve[at - 1].share <= curve[at].share
  } by {
    more_budget_never_reaches_less(profile, curve[at - 1].budget, curve[at].budget)
    more_budget_never_shares_less(profile, curve[at - 1].budget, curve[at].budget)
  }
}
