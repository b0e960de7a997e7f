// Why a margin between two standings says who is clearly ahead, and what follows from that.

part of comparison

proof fn the_verdict_is_true(
  comparison: Comparison,
  standings: [Standing],
  first: Int,
  second: Int,
  margin: Margin,
  scale: Scale,
  budget: Int,
  strictness: F64,
) {
  require standings.size == comparison.profiles.size
  require 0 <= first < standings.size, 0 <= second < standings.size

  spec unit = scale.target.value()
  spec ours = standings[first]
  spec theirs = standings[second]
  spec our_profile = comparison.profiles[first]
  spec their_profile = comparison.profiles[second]

  require is_unit_for(our_profile.trials, unit), is_unit_for(their_profile.trials, unit)
  require ours.tells_of(our_profile, unit, budget), theirs.tells_of(their_profile, unit, budget)
  require margin.is_for(ours.samples, theirs.samples, strictness)

  claim margin.is_passed_by(ours.recorded.value() - theirs.best_case.value())
    == is_clearly_ahead(our_profile, their_profile, budget, strictness)

  a_margin_gives_the_verdict(
    margin, ours, our_profile, theirs, their_profile, unit, budget, strictness,
  )
}

proof fn an_ending_is_within_bounds(all: [Trials], counts: [Int], unit: Int, budget: Int) {
  require is_unit_for(all, unit), could_succeed(all, counts, budget)

  claim numerator_of(all, unit, budget, :recorded)
    <= parts_of(all, counts, unit).sum()
    <= numerator_of(all, unit, budget, :best_case)

  parts_are_within_bounds(all, counts, unit, budget)
}

proof fn a_clear_winner_is_ahead(first: Profile, second: Profile, budget: Int, strictness: F64) {
  require first.trials.size == second.trials.size

  claim if is_clearly_ahead(first, second, budget, strictness) {
    is_exactly_ahead(first, second, budget) and first.share_by(budget) >= second.share_by(budget)
  }

  unit = product_of_runs(first.trials + second.trials)
  product_is_a_unit(first.trials + second.trials)
  an_ending_is_within_bounds(second.trials, credits(second.trials, budget, :recorded), unit, budget)
  shares.any_unit_gives_the_share(first.trials, unit, budget, :recorded)
  shares.any_unit_gives_the_share(second.trials, unit, budget, :recorded)
  (ours, theirs) = (
    numerator_of(first.trials, unit, budget, :recorded),
    numerator_of(second.trials, unit, budget, :recorded),
  )
  whole = unit * first.trials.size
  if ours > theirs { rounding_keeps_order(theirs, whole, ours, whole) }
}
