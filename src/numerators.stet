// Exact shares of the targets, in which every problem weighs the same however often it was run.
//
// Floats won't do, since ten tenths wouldn't tie with one whole, and that would show as a change of
// leader. Nor will an Int, which the common denominator of a few dozen run counts can overflow.

import big { Integer }
import ./fractions { is_fraction, rounded }
import ./trials { Trials }

// A share, multiplied by its Scale's `whole`. Those from the same Scale can be added and compared.
internal type Numerator = Integer

internal type Scale {
  pub readonly target: Numerator,  // What one target is worth if every run reaches it.
  pub readonly whole: Numerator,   // What all the targets are worth.
}

// Makes a scale for a number of targets, each of which was tried by one of these numbers of runs.
internal fn Scale.new(run_counts: [Int], targets: Int) -> Scale {
  proved require every count in run_counts { count > 0 }

  claim result.target.value() > 0 and result.whole.value() == result.target.value() * targets
  claim every count in run_counts { result.target.value() % count == 0 }

  var common = Integer.from_int(1)
  counts = Set.of(run_counts).keys()
  for at, count in counts {
    invariant common.value() > 0 and every done in counts[..at] { common.value() % done == 0 }

    common = common.mul_int(missing_factor(common, count))
  }

  Scale.with_target(common, targets)
}

// The least that `common` has to be multiplied by for `count` to divide it.
fn missing_factor(common: Integer, count: Int) -> Int {
  proved require common.value() > 0 and count > 0

  claim result > 0 and common.value() * result % count == 0

  division = common.div_rem_floor(Integer.from_int(count)) else panic("every target has a run")
  left_over = division.remainder.to_int() else panic("a remainder is below its divisor")
  shared = count.gcd(left_over)
  count / shared
}

internal fn Scale.with_target(target: Numerator, targets: Int) -> Scale {
  Scale { target, whole: target.mul_int(targets) }
}

// What it's worth for one of these runs to reach the target.
internal fn Scale.worth(self, trials: Trials) -> Numerator {
  claim if @target.value() >= 0 { result.value() == @target.value() / trials.outcomes.size }

  division = @target.div_rem_floor(Integer.from_int(trials.outcomes.size))
    else panic("every target has a run")

  division.quotient
}

// Returns the float nearest to the exact share, so equal shares are equal on any scale.
internal fn Scale.share(self, numerator: Numerator) -> F64 {
  claim if is_fraction(numerator.value(), @whole.value()) {
    identical(result, rounded(numerator.value(), @whole.value()))
  }

  fractions.to_float(numerator, @whole)
}

// Returns the float nearest to one share less another. That can be far smaller than either, and too
// small for `share` to round rightly.
internal fn Scale.difference(self, numerator: Numerator, other: Numerator) -> F64 {
  numerator.sub(other).divide_to_float(@whole) else panic("a whole isn't 0")
}

internal fn zero() -> Numerator { Integer.from_int(0) }

internal fn total(numerators: [Numerator]) -> Numerator {
  claim result.value() == numerators.sum(numerator => numerator.value())

  var sum = zero()
  for numerator in numerators { sum = sum.add(numerator) }
  sum
}

internal fn larger(a: Numerator, b: Numerator) -> read Numerator {
  if a.compare(b) < 0 { b } else { a }
}

internal fn smaller(a: Numerator, b: Numerator) -> read Numerator {
  if a.compare(b) > 0 { b } else { a }
}
