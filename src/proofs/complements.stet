// Why two of the ways that a pair's undecided attempts could end are enough to find its least gain.

part of comparison

spec fn values_of(all: [Numerator]) -> [Int] { all.map(numerator => numerator.value()) }

// How far ours are above theirs, on the first `done` targets.
spec fn excess_of(ours: [Int], theirs: [Int], done: Int) -> Int {
  claim result >= 0

  if done <= 0 or done > ours.size or done > theirs.size { return 0 }
  excess_of(ours, theirs, done - 1) + max(ours[done - 1] - theirs[done - 1], 0)
}

proof fn the_better_ones_add_an_excess(ours: [Int], theirs: [Int], done: Int) {
  require 0 <= done <= ours.size, ours.size == theirs.size

  spec together = range_list(0, done).sum(at => max(ours[at], theirs[at]))

  claim together == theirs[..done].sum() + excess_of(ours, theirs, done)
  claim together == ours[..done].sum() + excess_of(theirs, ours, done)

  if done > 0 { the_better_ones_add_an_excess(ours, theirs, done - 1) }
}

proof fn a_gain_is_the_lesser_excess(ours: [Int], theirs: [Int]) {
  require ours.size == theirs.size

  claim gain_of(ours, theirs)
    == min(excess_of(ours, theirs, ours.size), excess_of(theirs, ours, ours.size))

  the_better_ones_add_an_excess(ours, theirs, ours.size)
}

proof fn an_excess_is_least_at_the_ends(
  least: [Int],
  ours: [Int],
  theirs: [Int],
  most: [Int],
  done: Int,
) {
  require least.size == ours.size, ours.size == theirs.size, theirs.size == most.size
  require every at in 0..ours.size { least[at] <= ours[at] and theirs[at] <= most[at] }

  claim excess_of(least, most, done) <= excess_of(ours, theirs, done)

  if done > 0 {
    an_excess_is_least_at_the_ends(least, ours, theirs, most, done - 1)
  }
}

proof fn an_excess_is_at_most_the_whole(ours: [Int], theirs: [Int], unit: Int, done: Int) {
  require 0 <= done <= ours.size, ours.size == theirs.size, unit >= 0
  require every at in 0..ours.size { ours[at] <= unit and theirs[at] >= 0 }

  claim excess_of(ours, theirs, done) <= unit * done

  if done > 0 { an_excess_is_at_most_the_whole(ours, theirs, unit, done - 1) }
}

proof fn excesses_are_in_proportion(
  ours: [Int],
  theirs: [Int],
  unit: Int,
  our_others: [Int],
  their_others: [Int],
  other: Int,
  done: Int,
) {
  require unit > 0, other > 0
  require are_in_proportion(ours, unit, our_others, other),
    are_in_proportion(theirs, unit, their_others, other)

  claim excess_of(ours, theirs, done) * other == excess_of(our_others, their_others, done) * unit

  if done > 0 {
    excesses_are_in_proportion(ours, theirs, unit, our_others, their_others, other, done - 1)
  }
}

spec fn are_in_proportion(parts: [Int], unit: Int, others: [Int], other: Int) -> Bool {
  parts.size == others.size and every at in 0..parts.size { parts[at] * other == others[at] * unit }
}

// The least and the most that a solver's successes on each target could be worth.
spec type Bounds { least: [Int], most: [Int] }

spec fn bounds_of(all: [Trials], unit: Int, budget: Int) -> Bounds {
  Bounds {
    least: all.map(trials => part_of(trials, unit, budget, :recorded)),
    most: all.map(trials => part_of(trials, unit, budget, :best_case)),
  }
}

spec fn lesser_excess(first: [Trials], second: [Trials], unit: Int, budget: Int) -> Int {
  (ours, theirs) = (bounds_of(first, unit, budget), bounds_of(second, unit, budget))
  min(
    excess_of(ours.least, theirs.most, first.size),
    excess_of(theirs.least, ours.most, first.size),
  )
}

proof fn bounds_are_in_proportion(all: [Trials], unit: Int, other: Int, budget: Int) {
  require is_unit_for(all, unit), is_unit_for(all, other)

  claim are_in_proportion(
    bounds_of(all, unit, budget).least,
    unit,
    bounds_of(all, other, budget).least,
    other,
  )
  claim are_in_proportion(
    bounds_of(all, unit, budget).most,
    unit,
    bounds_of(all, other, budget).most,
    other,
  )
}

proof fn any_unit_gives_the_lesser_excess(
  first: [Trials],
  second: [Trials],
  unit: Int,
  other: Int,
  budget: Int,
) {
  require is_unit_for(first, unit), is_unit_for(second, unit)
  require is_unit_for(first, other), is_unit_for(second, other)

  claim lesser_excess(first, second, unit, budget) * other
    == lesser_excess(first, second, other, budget) * unit

  (ours, theirs) = (bounds_of(first, unit, budget), bounds_of(second, unit, budget))
  (our_others, their_others) = (bounds_of(first, other, budget), bounds_of(second, other, budget))
  bounds_are_in_proportion(first, unit, other, budget)
  bounds_are_in_proportion(second, unit, other, budget)
  excesses_are_in_proportion(
    ours.least, theirs.most, unit, our_others.least, their_others.most, other, first.size,
  )
  excesses_are_in_proportion(
    theirs.least, ours.most, unit, their_others.least, our_others.most, other, first.size,
  )
}

proof fn parts_are_within_bounds(all: [Trials], counts: [Int], unit: Int, budget: Int) {
  require is_unit_for(all, unit), could_succeed(all, counts, budget)

  spec bounds = bounds_of(all, unit, budget)
  spec parts = parts_of(all, counts, unit)

  claim parts.size == all.size
  claim every at in 0..all.size {
    0 <= bounds.least[at] <= parts[at] <= bounds.most[at] <= unit
  }

  prove every at, trials in all {
    0
      <= part_of(trials, unit, budget, :recorded)
      <= unit / trials.outcomes.size * counts[at]
      <= part_of(trials, unit, budget, :best_case)
      <= unit
  }
}

proof fn no_ending_gains_less(
  first: [Trials],
  ours: [Int],
  second: [Trials],
  theirs: [Int],
  unit: Int,
  budget: Int,
) {
  require first.size > 0,
    first.size == second.size,
    is_unit_for(first, unit),
    is_unit_for(second, unit)
  require could_succeed(first, ours, budget), could_succeed(second, theirs, budget)

  spec our_parts = parts_of(first, ours, unit)
  spec their_parts = parts_of(second, theirs, unit)
  spec least = lesser_excess(first, second, unit, budget)
  spec whole = unit * first.size

  claim 0 <= least <= gain_of(our_parts, their_parts) <= whole
  claim rounded(least, whole) <= rounded(gain_of(our_parts, their_parts), whole)

  (our_bounds, their_bounds) = (bounds_of(first, unit, budget), bounds_of(second, unit, budget))
  parts_are_within_bounds(first, ours, unit, budget)
  parts_are_within_bounds(second, theirs, unit, budget)
  a_gain_is_the_lesser_excess(our_parts, their_parts)
  an_excess_is_least_at_the_ends(
    our_bounds.least, our_parts, their_parts, their_bounds.most, first.size,
  )
  an_excess_is_least_at_the_ends(
    their_bounds.least, their_parts, our_parts, our_bounds.most, first.size,
  )
  an_excess_is_at_most_the_whole(our_parts, their_parts, unit, first.size)
  rounding_keeps_order(least, whole, gain_of(our_parts, their_parts), whole)
}

proof fn the_bounds_are_endings(all: [Trials], unit: Int, budget: Int) {
  claim could_succeed(all, credits(all, budget, :recorded), budget)
  claim could_succeed(all, credits(all, budget, :best_case), budget)
  claim identical(
    parts_of(all, credits(all, budget, :recorded), unit),
    bounds_of(all, unit, budget).least,
  )
  claim identical(
    parts_of(all, credits(all, budget, :best_case), unit),
    bounds_of(all, unit, budget).most,
  )
}

proof fn the_lesser_excess_is_sure(first: [Trials], second: [Trials], budget: Int) {
  require first.size > 0, first.size == second.size

  spec unit = product_of_runs(first + second)
  spec least = lesser_excess(first, second, unit, budget)

  claim is_unit_for(first, unit) and is_unit_for(second, unit)
  claim is_fraction(least, unit * first.size)
  claim is_least_gain(rounded(least, unit * first.size), first, second, budget)

  product_is_a_unit(first + second)
  (our_bounds, their_bounds) = (bounds_of(first, unit, budget), bounds_of(second, unit, budget))
  the_bounds_are_endings(first, unit, budget)
  the_bounds_are_endings(second, unit, budget)
  no_ending_gains_less(
    first,
    credits(first, budget, :recorded),
    second,
    credits(second, budget, :best_case),
    unit,
    budget,
  )
  no_ending_gains_less(
    first,
    credits(first, budget, :best_case),
    second,
    credits(second, budget, :recorded),
    unit,
    budget,
  )
  a_gain_is_the_lesser_excess(our_bounds.least, their_bounds.most)
  a_gain_is_the_lesser_excess(our_bounds.most, their_bounds.least)  // The other way around.

  // It's the gain when one solver's undecided attempts all succeed, and the other's all miss.
  prove least == gain_of(our_bounds.least, their_bounds.most)
    or least == gain_of(our_bounds.most, their_bounds.least)

  prove every ours: [Int] {
    every theirs: [Int] {
      if could_succeed(first, ours, budget) and could_succeed(second, theirs, budget) {
        rounded(least, unit * first.size) <= gain_with(first, ours, second, theirs)
      }
    }
  } by {
    no_ending_gains_less(first, ours, second, theirs, unit, budget)
  }
}

proof fn the_sure_gain_is_true(
  comparison: Comparison,
  pair: Pair,
  first: Int,
  second: Int,
  unit: Int,
  budget: Int,
  sure: Int,
) {
  require 0 <= first < comparison.profiles.size, 0 <= second < comparison.profiles.size

  spec ours = comparison.profiles[first]
  spec theirs = comparison.profiles[second]
  spec whole = unit * ours.trials.size

  require pair.first == ours.solver, pair.second == theirs.solver
  require is_unit_for(ours.trials, unit), is_unit_for(theirs.trials, unit)
  require sure == lesser_excess(ours.trials, theirs.trials, unit, budget)
  require if is_fraction(sure, whole) { identical(pair.sure_gain, rounded(sure, whole)) }

  claim comparison.has_true_sure_gain(pair, budget)

  product = product_of_runs(ours.trials + theirs.trials)
  least = lesser_excess(ours.trials, theirs.trials, product, budget)
  the_lesser_excess_is_sure(ours.trials, theirs.trials, budget)
  any_unit_gives_the_lesser_excess(ours.trials, theirs.trials, unit, product, budget)
  shares.equal_means_round_alike(sure, unit, least, product, ours.trials.size)
}
