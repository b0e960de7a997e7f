// What a share is, for the claims to refer to, and what follows from that. None of this runs.

import ./fractions { is_fraction, rounded, rounding_keeps_order, rounding_keeps_the_ends }
import ./trials { Trials, View }

// The mean, over the targets, of the part of the runs that are credited with each. The denominator
// of that part is all the runs, however they ended.
pub spec fn share_of(all: [Trials], budget: Int, view: View) -> F64 {
  opaque

  claim 0.0 <= result <= 1.0

  unit = product_of_runs(all)
  rounded(numerator_of(all, unit, budget, view), unit * all.size)
}

// The sum of those parts, where a whole target is worth `unit`.
pub spec fn numerator_of(all: [Trials], unit: Int, budget: Int, view: View) -> Int {
  all.sum(trials => part_of(trials, unit, budget, view))
}

pub spec fn part_of(trials: Trials, unit: Int, budget: Int, view: View) -> Int {
  unit / trials.outcomes.size * trials.credited(budget, view)
}

// With such a unit, no part is rounded.
pub spec fn is_unit_for(all: [Trials], unit: Int) -> Bool {
  unit > 0 and every trials in all { unit % trials.outcomes.size == 0 }
}

pub spec fn product_of_runs(all: [Trials]) -> Int {
  last = all.last() else return 1
  product_of_runs(all[..all.size - 1]) * last.outcomes.size
}

pub proof fn product_is_a_unit(all: [Trials]) {
  claim is_unit_for(all, product_of_runs(all))

  if all.last() is some(last) {
    others = all[..all.size - 1]
    product_is_a_unit(others)
  }
}

pub proof fn part_is_exact(trials: Trials, unit: Int, budget: Int, view: View) {
  require unit > 0, unit % trials.outcomes.size == 0

  claim part_of(trials, unit, budget, view) * trials.outcomes.size
    == unit * trials.credited(budget, view)
  claim 0 <= part_of(trials, unit, budget, view) <= unit
}

pub proof fn best_case_adds_the_undecided(all: [Trials], unit: Int, budget: Int) {
  claim numerator_of(all, unit, budget, :best_case)
    == numerator_of(all, unit, budget, :recorded)
      + all.sum(trials => unit / trials.outcomes.size * trials.undecided_by(budget))

  if all.size > 0 {
    best_case_adds_the_undecided(all[..all.size - 1], unit, budget)
  }
}

pub proof fn numerator_is_a_fraction(all: [Trials], unit: Int, budget: Int, view: View) {
  require is_unit_for(all, unit)

  claim 0 <= numerator_of(all, unit, budget, view) <= unit * all.size

  prove every trials in all { 0 <= part_of(trials, unit, budget, view) <= unit }
}

pub proof fn parts_are_in_proportion(
  trials: Trials,
  unit: Int,
  other: Int,
  budget: Int,
  view: View,
) {
  require unit % trials.outcomes.size == 0, other % trials.outcomes.size == 0

  claim part_of(trials, unit, budget, view) * other == part_of(trials, other, budget, view) * unit
}

pub proof fn equal_means_round_alike(
  numerator: Int,
  unit: Int,
  other: Int,
  other_unit: Int,
  size: Int,
) {
  require unit > 0, other_unit > 0, size > 0, 0 <= other <= other_unit * size
  require numerator * other_unit == other * unit

  claim is_fraction(numerator, unit * size)
  claim rounded(numerator, unit * size) == rounded(other, other_unit * size)

  rounding_keeps_order(numerator, unit * size, other, other_unit * size)
  rounding_keeps_order(other, other_unit * size, numerator, unit * size)
}

pub proof fn numerators_are_in_proportion(
  all: [Trials],
  unit: Int,
  other: Int,
  budget: Int,
  view: View,
) {
  require is_unit_for(all, unit), is_unit_for(all, other)

  claim numerator_of(all, unit, budget, view) * other
    == numerator_of(all, other, budget, view) * unit

  if all.last() is some(last) {
    numerators_are_in_proportion(all[..all.size - 1], unit, other, budget, view)
    parts_are_in_proportion(last, unit, other, budget, view)
  }
}

pub proof fn any_unit_gives_the_share(all: [Trials], unit: Int, budget: Int, view: View) {
  require all.size > 0, is_unit_for(all, unit)

  claim is_fraction(numerator_of(all, unit, budget, view), unit * all.size)
  claim rounded(numerator_of(all, unit, budget, view), unit * all.size)
    == share_of(all, budget, view)

  product = product_of_runs(all)
  product_is_a_unit(all)
  numerator_is_a_fraction(all, unit, budget, view)
  numerators_are_in_proportion(all, unit, product, budget, view)
  (ours, theirs) = (numerator_of(all, unit, budget, view), numerator_of(all, product, budget, view))
  equal_means_round_alike(ours, unit, theirs, product, all.size)
}

// A share doesn't fall unless some target is credited to fewer runs.
pub proof fn more_credit_never_shares_less(
  all: [Trials],
  less: Int,
  view: View,
  more: Int,
  other_view: View,
) {
  require all.size > 0
  require every trials in all {
    trials.credited(less, view) <= trials.credited(more, other_view)
  }

  claim share_of(all, less, view) <= share_of(all, more, other_view)

  unit = product_of_runs(all)
  product_is_a_unit(all)
  any_unit_gives_the_share(all, unit, less, view)
  prove every trials in all {
    part_of(trials, unit, less, view) <= part_of(trials, unit, more, other_view)
  }

  (lower, higher) = (numerator_of(all, unit, less, view), numerator_of(all, unit, more, other_view))
  rounding_keeps_order(lower, unit * all.size, higher, unit * all.size)
}

// However well the solver does elsewhere, it loses the whole part of each run that fell short of
// this target.
pub proof fn falling_short_costs_its_part(all: [Trials], at: Int, budget: Int) {
  require 0 <= at < all.size

  spec runs = all[at].outcomes.size
  spec short = runs - all[at].successes_by(budget)

  claim share_of(all, budget, :recorded) <= rounded(runs * all.size - short, runs * all.size)

  unit = product_of_runs(all)
  product_is_a_unit(all)
  numerator_is_a_fraction(all.without(at), unit, budget, :recorded)
  part_is_exact(all[at], unit, budget, :recorded)  // This target adds just its successes' parts.
  (numerator, part) =
    (numerator_of(all, unit, budget, :recorded), part_of(all[at], unit, budget, :recorded))

  // Each of the other targets adds at most one unit.
  prove numerator <= unit * (all.size - 1) + part
  rounding_keeps_order(numerator, unit * all.size, runs * all.size - short, runs * all.size)
}

pub proof fn only_a_success_gives_a_share(all: [Trials], budget: Int) {
  require all.size > 0

  claim (share_of(all, budget, :recorded) > 0.0)
    == all.any(trials => trials.successes_by(budget) > 0)

  unit = product_of_runs(all)
  product_is_a_unit(all)
  any_unit_gives_the_share(all, unit, budget, :recorded)
  rounding_keeps_the_ends(numerator_of(all, unit, budget, :recorded), unit * all.size)
  prove every trials in all {
    part_of(trials, unit, budget, :recorded) >= 0
      and (part_of(trials, unit, budget, :recorded) > 0) == (trials.successes_by(budget) > 0)
  }
}
