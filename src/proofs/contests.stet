// Why a margin between two standings says who is clearly ahead.

part of comparison

proof fn the_verdict_is_true(
  comparison: Comparison,
  standings: [Standing],
  first: Int,
  second: Int,
  margin: Margin,
  scale: Scale,
  budget: Int,
  strictness: F64,
) {
  require standings.size == comparison.profiles.size
  require 0 <= first < standings.size, 0 <= second < standings.size

  spec unit = scale.target.value()
  spec ours = standings[first]
  spec theirs = standings[second]
  spec our_trials = comparison.profiles[first].trials
  spec their_trials = comparison.profiles[second].trials

  require is_unit_for(our_trials, unit), is_unit_for(their_trials, unit)
  require ours.tells_of(our_trials, unit, budget), theirs.tells_of(their_trials, unit, budget)
  require margin.is_for(ours.samples, theirs.samples, strictness)

  claim margin.is_passed_by(ours.score.value() - theirs.best_case.value())
    == is_clearly_ahead(our_trials, their_trials, budget, strictness)

  a_margin_gives_the_verdict(
    margin, ours, our_trials, theirs, their_trials, unit, budget, strictness,
  )
}
