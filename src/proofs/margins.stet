// Why a Margin's sum of whole numbers decides just as the fractions in the definition do.

part of margins

spec fn total_of(terms: [Term]) -> Int { terms.sum(term => term.weight.value() * term.spread) }

spec fn Term.is_for(self, ours: Sample, theirs: Sample, strictness: Ratio, divisor: Int) -> Bool {
  (size, sum) = (ours.runs + theirs.runs, ours.reached + theirs.reached)
  square = squared(strictness)
  @spread == size * (ours.squares + theirs.squares) - sum * sum
    and @weight.value() * (size - 1) * square.below
      == ours.worth.value() * theirs.worth.value() * square.above * divisor
}

internal spec fn Margin.is_for(self, ours: [Sample], theirs: [Sample], strictness: F64) -> Bool {
  @terms.size == ours.size
    and ours.size == theirs.size
    and @divisor.value() > 0
    and @total.value() == total_of(@terms)
    and every at, term in @terms {
      term.is_for(ours[at], theirs[at], as_decimal(strictness), @divisor.value())
    }
}

internal spec fn Margin.is_passed_by(self, lead: Int) -> Bool {
  lead > 0 and lead * lead * @divisor.value() > @total.value()
}

proof fn a_weight_is_exact(
  worths: Int,
  common: Int,
  degrees: Int,
  quotient: Int,
  remainder: Int,
  strictness: Ratio,
) {
  require 0 <= remainder < degrees, common % degrees == 0
  require quotient * degrees + remainder == common * strictness.above * strictness.above

  claim worths * quotient * degrees * squared(strictness).below
    == worths * squared(strictness).above * (common * strictness.below * strictness.below)

  exact = common / degrees * strictness.above * strictness.above
  prove exact == quotient
}

proof fn deviations_expand(scores: [Int], size: Int, sum: Int) {
  claim deviations_of(scores, size, sum)
    == size * size * scores.sum(score => score * score)
      - 2 * size * sum * scores.sum()
      + scores.size * sum * sum

  if scores.size > 0 { deviations_expand(scores[..scores.size - 1], size, sum) }
}

proof fn a_variance_is_a_spread(ours: [Int], theirs: [Int], spread: Int) {
  spec size = ours.size + theirs.size
  spec sum = ours.sum() + theirs.sum()
  spec variance = variance_of(ours, theirs)

  require spread
    == size * (ours.sum(score => score * score) + theirs.sum(score => score * score)) - sum * sum

  claim variance.above == size * size * spread
  claim variance.below == size * size * (size - 1) * ours.size * theirs.size

  deviations_expand(ours + theirs, size, sum)
}

// A whole number stands for a ratio, multiplied by a factor.
spec fn stands_for(whole: Int, ratio: Ratio, factor: Ratio) -> Bool {
  ratio.below > 0 and whole * ratio.below * factor.below == ratio.above * factor.above
}

spec fn factor_of(strictness: Ratio, unit: Int, divisor: Int) -> Ratio {
  times(squared(strictness), Ratio { above: unit * unit * divisor, below: 1 })
}

proof fn a_term_stands_for_a_variance(
  term: Term,
  ours: Sample,
  our_row: [Trials],
  theirs: Sample,
  their_row: [Trials],
  unit: Int,
  budget: Int,
  strictness: Ratio,
  divisor: Int,
) {
  require ours.tells_of(our_row, unit, budget), theirs.tells_of(their_row, unit, budget)
  require unit % ours.runs == 0, unit % theirs.runs == 0
  require term.is_for(ours, theirs, strictness, divisor)

  claim stands_for(
    term.weight.value() * term.spread,
    variance_of(scores_of(our_row, budget), scores_of(their_row, budget)),
    factor_of(strictness, unit, divisor),
  )

  a_variance_is_a_spread(scores_of(our_row, budget), scores_of(their_row, budget), term.spread)
  a_weight_cancels_the_runs(
    term.weight.value(),
    ours.runs,
    theirs.runs,
    ours.worth.value(),
    theirs.worth.value(),
    unit,
    squared(strictness),
    divisor,
  )
  a_weighted_spread_stands_for_a_variance(
    term.weight.value(),
    term.spread,
    ours.runs,
    theirs.runs,
    variance_of(scores_of(our_row, budget), scores_of(their_row, budget)),
    factor_of(strictness, unit, divisor),
  )
}

proof fn a_weight_cancels_the_runs(
  weight: Int,
  m: Int,
  n: Int,
  our_worth: Int,
  their_worth: Int,
  unit: Int,
  square: Ratio,
  divisor: Int,
) {
  require our_worth * m == unit, their_worth * n == unit
  require weight * (m + n - 1) * square.below == our_worth * their_worth * square.above * divisor

  claim weight * (m + n - 1) * square.below * m * n == square.above * (unit * unit * divisor)
}

proof fn a_weighted_spread_stands_for_a_variance(
  weight: Int,
  spread: Int,
  m: Int,
  n: Int,
  variance: Ratio,
  factor: Ratio,
) {
  require m > 0, n > 0, weight * (m + n - 1) * factor.below * m * n == factor.above
  require variance.above == (m + n) * (m + n) * spread
  require variance.below == (m + n) * (m + n) * (m + n - 1) * m * n

  claim stands_for(weight * spread, variance, factor)

  equals_have_equal_products(
    variance.above,
    (m + n) * (m + n) * spread,
    factor.above,
    weight * (m + n - 1) * factor.below * m * n,
  )
  equals_have_equal_products(
    variance.below,
    (m + n) * (m + n) * (m + n - 1) * m * n,
    weight * spread * factor.below,
    weight * spread * factor.below,
  )
}

proof fn equals_have_equal_products(a: Int, same_as_a: Int, b: Int, same_as_b: Int) {
  require a == same_as_a, b == same_as_b

  claim a * b == same_as_a * same_as_b
}

proof fn a_total_stands_for_a_sum(terms: [Term], ratios: [Ratio], factor: Ratio) {
  require terms.size == ratios.size
  require every at, term in terms {
    stands_for(term.weight.value() * term.spread, ratios[at], factor)
  }

  claim stands_for(total_of(terms), sum_of(ratios), factor)

  if terms.size > 0 {
    a_total_stands_for_a_sum(terms[..terms.size - 1], ratios[..ratios.size - 1], factor)
  }
}

proof fn any_unit_gives_the_verdict(
  lead: Int,
  unit: Int,
  other_lead: Int,
  other_unit: Int,
  total: Int,
  divisor: Int,
  variance: Ratio,
  strictness: Ratio,
) {
  require unit > 0, other_unit > 0, divisor > 0, strictness.below > 0
  require lead * other_unit == other_lead * unit
  require stands_for(total, variance, factor_of(strictness, unit, divisor))

  spec limit = times(squared(strictness), variance)

  claim (lead > 0) == (other_lead > 0)
  claim (lead * lead * divisor > total)
    == is_above(squared(Ratio { above: other_lead, below: other_unit }), limit)

  prove total * limit.below == limit.above * unit * unit * divisor
  scaling_keeps_order(lead * lead * divisor, total, limit.below)
  scaling_keeps_order(lead * lead * limit.below, limit.above * unit * unit, other_unit * other_unit)
  scaling_keeps_order(
    other_lead * other_lead * limit.below,
    limit.above * other_unit * other_unit,
    unit * unit,
  )
  prove lead * lead * limit.below * (other_unit * other_unit)
    == other_lead * other_lead * limit.below * (unit * unit)
}

proof fn scaling_keeps_order(a: Int, b: Int, factor: Int) {
  require factor > 0

  claim (a > b) == (a * factor > b * factor)
}

proof fn rows_share_the_unit(profile: Profile, unit: Int, budget: Int) {
  require is_unit_for(profile.trials, unit)

  claim every at in 0..profile.summaries.size {
    runs = scores_of(profile.row_at(at), budget).size
    runs > 0 and unit % runs == 0
  }
}

internal proof fn a_margin_gives_the_verdict(
  margin: Margin,
  ours: Standing,
  first: Profile,
  theirs: Standing,
  second: Profile,
  unit: Int,
  budget: Int,
  strictness: F64,
) {
  require is_unit_for(first.trials, unit), is_unit_for(second.trials, unit)
  require ours.tells_of(first, unit, budget), theirs.tells_of(second, unit, budget)
  require margin.is_for(ours.samples, theirs.samples, strictness)

  spec lead = ours.recorded.value() - theirs.best_case.value()

  claim margin.is_passed_by(lead) == is_clearly_ahead(first, second, budget, strictness)

  (ratios, decimal) = (variances(first, second, budget), as_decimal(strictness))
  divisor = margin.divisor.value()
  rows_share_the_unit(first, unit, budget)
  prove every at, term in margin.terms {
    stands_for(term.weight.value() * term.spread, ratios[at], factor_of(decimal, unit, divisor))
  } by {
    a_term_stands_for_a_variance(
      term,
      ours.samples[at],
      first.row_at(at),
      theirs.samples[at],
      second.row_at(at),
      unit,
      budget,
      decimal,
      divisor,
    )
  }

  a_total_stands_for_a_sum(margin.terms, ratios, factor_of(decimal, unit, divisor))

  product = product_of_runs(first.trials + second.trials)
  shares.product_is_a_unit(first.trials + second.trials)
  shares.numerators_are_in_proportion(first.trials, unit, product, budget, :recorded)
  shares.numerators_are_in_proportion(second.trials, unit, product, budget, :best_case)
  other_lead = numerator_of(first.trials, product, budget, :recorded)
    - numerator_of(second.trials, product, budget, :best_case)
  any_unit_gives_the_verdict(
    lead,
    unit,
    other_lead,
    product,
    margin.total.value(),
    divisor,
    sum_of(ratios),
    decimal,
  )
}
