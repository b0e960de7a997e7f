// How far apart luck alone could put two solvers' shares.
//
// A margin is a square root, so it's kept as its square, which is an exact fraction.

import big { Integer }
import ./decimals { Numeral }
import ./profile { Sample }
import ./scores { Scale, Score }

// How many standard errors make a margin.
pub type Strictness = F64 where 1.0 <= it <= 10.0

pub const default_strictness: Strictness = 3.0

// As a score, the margin is the square root of `total` over `divisor`.
internal type Margin { terms: List<Term>, total: Integer, divisor: Integer }

// A problem adds the product of these to the total. Only its spread depends on the budget.
type Term { weight: Integer, spread: Int }

// The two solvers' samples are of the same problems, and on the same Scale.
internal fn Margin.new(ours: [Sample], theirs: [Sample], strictness: Strictness) -> Margin {
  require ours.size == theirs.size

  (above, below) = Numeral(strictness).to_fraction()
  degrees = List.filled_by(ours.size, at => ours[at].runs + theirs[at].runs - 1)
  common = Scale(degrees, 1).target
  multiple = common.mul(above).mul(above)

  // With m and n runs, a problem's spread is divided by m * n * (m + n - 1).
  var terms = List<Term>(), total = scores.zero()
  for at, sample in ours {
    division = multiple.div_rem_floor(Integer.from_int(degrees[at]))
      else panic("two solvers have at least two runs")

    weight = sample.worth.mul(theirs[at].worth).mul(division.quotient)
    term = Term { weight, spread: spread_of(sample, theirs[at]) }
    total = total.add(term.weight.mul_int(term.spread))
    terms.push(term)
  }

  Margin { terms, total, divisor: common.mul(below).mul(below) }
}

// Moves one problem to another budget, at which the two solvers have these samples.
internal fn Margin.update(edit self, problem: Size, ours: Sample, theirs: Sample) {
  spread = spread_of(ours, theirs)
  edit term = @terms[problem]
  if spread == term.spread { return }
  @total = @total.add(term.weight.mul_int(spread - term.spread))
  term.spread = spread
}

// The variance of the pooled runs' counts, times (m + n) * (m + n - 1).
fn spread_of(ours: Sample, theirs: Sample) -> Int {
  reached = ours.reached + theirs.reached
  (ours.runs + theirs.runs) * (ours.squares + theirs.squares) - reached * reached
}

// Whether the first score, less the second, is more than the margin.
internal fn Margin.separates(self, higher: Score, lower: Score) -> Bool {
  if higher.compare(lower) <= 0 { return false }
  excess = higher.sub(lower)
  excess.mul(excess).mul(@divisor).compare(@total) > 0
}

// The margin as a share. This rounds, so it's only for showing.
internal fn Margin.share(self, scale: Scale) -> F64 {
  square = @total.divide_to_float(@divisor.mul(scale.whole).mul(scale.whole))
    else panic("a margin is finite")

  square.sqrt()
}
