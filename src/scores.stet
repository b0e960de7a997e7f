// Exact shares of the targets, in which every problem weighs the same however often it was run.
//
// Floats won't do, since ten tenths wouldn't tie with one whole, and that would show as a change of
// leader. Nor will an Int, which the common denominator of a few dozen run counts can overflow.

import big { Integer }
import ./trials { Trials }

// The numerator of a share. Scores from the same Scale can be added and compared.
internal type Score = Integer

internal type Scale {
  pub readonly target: Score,  // What one target is worth if every run reaches it.
  whole: Score,                // What all the targets are worth.
}

// Makes a scale for a number of targets, each of which was tried by one of these numbers of runs.
internal fn Scale.new(run_counts: [Int], targets: Int) -> Scale {
  var common = big.Nat.from_u64(1)
  for count in Set.of(run_counts) {
    runs = big.Nat.from_u64(u64(count))
    division = runs.div_rem(runs.gcd(common)) else panic("a common divisor is at least 1")
    common = common.mul(division.quotient)
  }

  Scale.with_target(common.to_integer(), targets)
}

internal fn Scale.with_target(target: Score, targets: Int) -> Scale {
  Scale { target, whole: target.mul_int(targets) }
}

// What it's worth for one of these runs to reach the target.
internal fn Scale.worth(self, trials: Trials) -> Score {
  division = @target.div_rem_floor(Integer.from_int(trials.outcomes.size))
    else panic("every target has a run")

  division.quotient
}

// Returns the float nearest to the exact share, so equal shares are equal on any scale.
internal fn Scale.share(self, score: Score) -> F64 {
  score.divide_to_float(@whole) else panic("there's a target, and a share is at most 1")
}

internal fn zero() -> Score { Integer.from_int(0) }

internal fn total(scores: [Score]) -> Score {
  var sum = zero()
  for score in scores { sum = sum.add(score) }
  sum
}

internal fn larger(a: Score, b: Score) -> read Score {
  if a.compare(b) < 0 { b } else { a }
}
