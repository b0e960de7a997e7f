// Which solvers do well where others do badly.

part of comparison

pub data Pair {
  first: Text,
  second: Text,
  share: F64,  // The share from using, for each target, whichever of the two reaches it more often.
  gain: F64,   // How far that's above the better one's own share.

  // The least that the gain could be, however the two solvers' undecided attempts had ended.
  sure_gain: F64,
}

// Returns every pair of solvers, from the largest gain at this budget to the smallest.
//
// Each target is credited to one solver of the pair. Crediting a success by either would make an
// unreliable solver seem to complement a copy of itself.
pub fn Comparison.complements(self, budget: Effort) -> List<Pair> {
  claim every pair in result { @has_true_sure_gain(pair, budget) }

  scale = @scale()
  on_targets = @profiles.map(profile => profile.numerators_at(budget, scale))
  best_cases = @profiles.map(profile => profile.best_case_numerators_at(budget, scale))
  alone = on_targets.map(its_numerators => numerators.total(its_numerators))

  spec unit = scale.target.value()
  prove every profile in @profiles { is_unit_for(profile.trials, unit) }
  prove every at, profile in @profiles {
    identical(values_of(on_targets[at]), bounds_of(profile.trials, unit, budget).least)
      and identical(values_of(best_cases[at]), bounds_of(profile.trials, unit, budget).most)
  }

  var pairs = List<Pair>()
  for first in 0..@profiles.size {
    invariant every done in pairs { @has_true_sure_gain(done, budget) }

    for second in first + 1..@profiles.size {
      invariant every done in pairs { @has_true_sure_gain(done, budget) }

      together = total_of_better(on_targets[first], on_targets[second])

      // A gain is the lesser of what each solver adds to the other. One adds least when its own
      // undecided attempts all miss, and the other's all succeed.
      sure = numerators.smaller(
        total_excess(on_targets[first], best_cases[second]),
        total_excess(on_targets[second], best_cases[first]),
      )

      pair = Pair {
        first: @profiles[first].solver,
        second: @profiles[second].solver,
        share: scale.share(together),
        gain: scale.share(together.sub(numerators.larger(alone[first], alone[second]))),
        sure_gain: scale.share(sure),
      }

      proof the_sure_gain_is_true(self, pair, first, second, unit, budget, sure.value())
      pairs.push(pair)
    }
  }

  pairs.sort_by(pair => (-pair.gain, -pair.share))
  pairs
}

fn total_of_better(first: [Numerator], second: [Numerator]) -> Numerator {
  require first.size == second.size

  var sum = numerators.zero()
  for at, numerator in first { sum = sum.add(numerators.larger(numerator, second[at])) }
  sum
}

// How far the first is above the second, on the targets where it's ahead.
fn total_excess(first: [Numerator], second: [Numerator]) -> Numerator {
  require first.size == second.size

  claim result.value() == excess_of(values_of(first), values_of(second), first.size)

  var sum = numerators.zero()
  for at, numerator in first {
    if numerator.compare(second[at]) > 0 { sum = sum.add(numerator.sub(second[at])) }
  }

  sum
}

// The claims are written in terms of these definitions.

pub spec fn Comparison.has_true_sure_gain(self, pair: Pair, budget: Int) -> Bool {
  opaque

  any first in @profiles {
    any second in @profiles {
      pair.first == first.solver
        and pair.second == second.solver
        and is_least_gain(pair.sure_gain, first.trials, second.trials, budget)
    }
  }
}

// No way that the undecided attempts could have ended gives less than this gain, and one gives just
// that.
spec fn is_least_gain(gain: F64, first: [Trials], second: [Trials], budget: Int) -> Bool {
  opaque

  (gain == gain_with(
    first,
    credits(first, budget, :recorded),
    second,
    credits(second, budget, :best_case),
  )
      or gain == gain_with(
        first,
        credits(first, budget, :best_case),
        second,
        credits(second, budget, :recorded),
      ))
    and every ours: [Int] {
      every theirs: [Int] {
        if could_succeed(first, ours, budget) and could_succeed(second, theirs, budget) {
          gain <= gain_with(first, ours, second, theirs)
        }
      }
    }
}

spec fn credits(all: [Trials], budget: Int, view: View) -> [Int] {
  all.map(trials => trials.credited(budget, view))
}

// On each target, this many runs could have succeeded.
spec fn could_succeed(all: [Trials], counts: [Int], budget: Int) -> Bool {
  counts.size == all.size and every at, trials in all {
    0 <= counts[at] - trials.successes_by(budget) <= trials.undecided_by(budget)
  }
}

// The gain of two solvers, if they had these numbers of successes on each target.
spec fn gain_with(first: [Trials], ours: [Int], second: [Trials], theirs: [Int]) -> F64 {
  unit = product_of_runs(first + second)
  rounded(gain_of(parts_of(first, ours, unit), parts_of(second, theirs, unit)), unit * first.size)
}

spec fn parts_of(all: [Trials], counts: [Int], unit: Int) -> [Int] {
  if counts.size != all.size { return [] }
  range_list(0, all.size).map(at => unit / all[at].outcomes.size * counts[at])
}

// How far the better of two solvers on each target is above the better one in all.
spec fn gain_of(ours: [Int], theirs: [Int]) -> Int {
  if ours.size != theirs.size { return 0 }
  range_list(0, ours.size).sum(at => max(ours[at], theirs[at])) - max(ours.sum(), theirs.sum())
}
