// How far apart luck alone could put two solvers' shares.
//
// A margin is a square root, so it's kept as its square, which is an exact fraction.

part proofs/margins

import big { Integer }
import ./decimals { Numeral }
import ./numerators { Numerator, Scale }
import ./profile { Profile, Sample, Standing, scores_of }
import ./shares { is_unit_for, numerator_of, product_of_runs }
import ./trials { Trials }

// How many standard errors make a margin.
pub type Strictness = F64 where 1.0 <= it <= 10.0

pub const default_strictness: Strictness = 3.0

// As a numerator, the margin is the square root of `total` over `divisor`.
internal type Margin { terms: List<Term>, total: Integer, divisor: Integer }

// A problem adds the product of these to the total. Only its spread depends on the budget.
type Term { weight: Integer, spread: Int }

// The two solvers' samples are of the same problems, and on the same Scale.
internal fn Margin.new(ours: [Sample], theirs: [Sample], strictness: Strictness) -> Margin {
  require ours.size == theirs.size

  claim result.is_for(ours, theirs, strictness)

  (above, below) = Numeral(strictness).to_fraction()
  degrees = List.filled_by(ours.size, at => ours[at].runs + theirs[at].runs - 1)
  common = Scale(degrees, 1).target
  (multiple, divisor) = (common.mul(above).mul(above), common.mul(below).mul(below))

  spec decimal = as_decimal(strictness)
  prove above.value() == decimal.above and below.value() == decimal.below and decimal.below > 0

  var terms = List<Term>(), total = numerators.zero()
  for at, sample in ours {
    invariant terms.size == at and total.value() == total_of(terms)
    invariant every done, earlier in terms {
      earlier.is_for(ours[done], theirs[done], decimal, divisor.value())
    }

    // With m and n runs, a spread is divided by m * n * (m + n - 1). The worths see to m * n.
    division = multiple.div_rem_floor(Integer.from_int(degrees[at]))
      else panic("two solvers have at least two runs")

    weight = sample.worth.mul(theirs[at].worth).mul(division.quotient)
    term = Term { weight, spread: spread_of(sample, theirs[at]) }
    proof a_weight_is_exact(
      sample.worth.value() * theirs[at].worth.value(),
      common.value(),
      degrees[at],
      division.quotient.value(),
      division.remainder.value(),
      decimal,
    )
    prove term.is_for(sample, theirs[at], decimal, divisor.value())
    total = total.add(term.weight.mul_int(term.spread))
    terms.push(term)
  }

  Margin { terms, total, divisor }
}

// Moves one problem to another budget, at which the two solvers have these samples.
internal fn Margin.update(edit self, problem: Size, ours: Sample, theirs: Sample) {
  spread = spread_of(ours, theirs)
  edit term = @terms[problem]
  if spread == term.spread { return }
  @total = @total.add(term.weight.mul_int(spread - term.spread))
  term.spread = spread
}

// The variance of the pooled runs' scores, times (m + n) * (m + n - 1).
fn spread_of(ours: Sample, theirs: Sample) -> Int {
  reached = ours.reached + theirs.reached
  (ours.runs + theirs.runs) * (ours.squares + theirs.squares) - reached * reached
}

// Whether the first numerator, less the second, is more than the margin.
internal fn Margin.separates(self, higher: Numerator, lower: Numerator) -> Bool {
  claim result == @is_passed_by(higher.value() - lower.value())

  if higher.compare(lower) <= 0 { return false }
  excess = higher.sub(lower)
  excess.mul(excess).mul(@divisor).compare(@total) > 0
}

// The margin as a share. This rounds, so it's only for showing.
internal fn Margin.share(self, scale: Scale) -> F64 {
  square = @total.divide_to_float(@divisor.mul(scale.whole).mul(scale.whole))
    else panic("a margin is finite")

  square.sqrt()
}

// The claims are written in terms of these definitions.

// Our share, less their best-case share, is more than the margin. Both sides are multiplied by the
// number of targets, and squared.
pub spec fn is_clearly_ahead(ours: Profile, theirs: Profile, budget: Int, strictness: F64) -> Bool {
  opaque

  unit = product_of_runs(ours.trials + theirs.trials)
  lead = numerator_of(ours.trials, unit, budget, :recorded)
    - numerator_of(theirs.trials, unit, budget, :best_case)
  variance = sum_of(variances(ours, theirs, budget))
  lead > 0
    and is_above(
      squared(Ratio { above: lead, below: unit }),
      times(squared(as_decimal(strictness)), variance),
    )
}

// One for each problem.
spec fn variances(ours: Profile, theirs: Profile, budget: Int) -> [Ratio] {
  range_list(0, ours.summaries.size).map(
    at => variance_of(scores_of(ours.row_at(at), budget), scores_of(theirs.row_at(at), budget))
  )
}

// The variance of the pooled scores, with m + n - 1 as its divisor, times 1/m + 1/n.
spec fn variance_of(ours: [Int], theirs: [Int]) -> Ratio {
  (m, n) = (ours.size, theirs.size)
  pooled = ours + theirs
  variance = Ratio {
    above: deviations_of(pooled, m + n, pooled.sum()),
    below: (m + n) * (m + n) * (m + n - 1),
  }

  times(variance, Ratio { above: m + n, below: m * n })
}

// The sum of the squares of the distances from `sum / size`, each multiplied by `size`.
spec fn deviations_of(scores: [Int], size: Int, sum: Int) -> Int {
  scores.sum(score => (size * score - sum) * (size * score - sum))
}

spec fn as_decimal(value: F64) -> Ratio {
  (digits, power) = value.decimal_digits() else (0, 0)
  Ratio { above: digits * big.power(10, max(power, 0)), below: big.power(10, max(-power, 0)) }
}

spec data Ratio { above: Int, below: Int }

spec fn times(a: Ratio, b: Ratio) -> Ratio {
  Ratio { above: a.above * b.above, below: a.below * b.below }
}

spec fn squared(ratio: Ratio) -> Ratio { times(ratio, ratio) }

spec fn is_above(a: Ratio, b: Ratio) -> Bool { a.above * b.below > b.above * a.below }

spec fn sum_of(all: [Ratio]) -> Ratio {
  last = all.last() else return Ratio { above: 0, below: 1 }
  others = sum_of(all[..all.size - 1])
  Ratio {
    above: others.above * last.below + last.above * others.below,
    below: others.below * last.below,
  }
}
