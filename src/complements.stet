// Which solvers do well where others do badly.

part of comparison

pub data Pair {
  first: Text,
  second: Text,
  share: F64,  // The share from using, for each target, whichever of the two reaches it more often.
  gain: F64,   // How far that's above the better one's own share.

  // The least that the gain could be, however the two solvers' undecided attempts had ended.
  sure_gain: F64,
}

// Returns every pair of solvers, from the largest gain at this budget to the smallest.
//
// Each target is credited to one solver of the pair. Crediting a success by either would make an
// unreliable solver seem to complement a copy of itself.
pub fn Comparison.complements(self, budget: Effort) -> List<Pair> {
  claim every pair in result { @has_true_sure_gain(pair, budget) }

  scale = Scale(@profiles.flat_map(profile => profile.run_counts()), @target_count())
  on_targets = @profiles.map(profile => profile.scores_at(budget, scale))
  alone = on_targets.map(its_scores => scores.total(its_scores))

  var pairs = List<Pair>()
  for first in 0..@profiles.size {
    for second in first + 1..@profiles.size {
      together = total_of_better(on_targets[first], on_targets[second])
      gain = scale.share(together.sub(scores.larger(alone[first], alone[second])))
      pairs.push(Pair {
        first: @profiles[first].solver,
        second: @profiles[second].solver,
        share: scale.share(together),
        gain,
        sure_gain: gain,
      })
    }
  }

  pairs.sort_by(pair => (-pair.gain, -pair.share))
  pairs
}

fn total_of_better(first: [Score], second: [Score]) -> Score {
  require first.size == second.size

  var sum = scores.zero()
  for at, score in first { sum = sum.add(scores.larger(score, second[at])) }
  sum
}

// The claims are written in terms of these definitions.

pub spec fn Comparison.has_true_sure_gain(self, pair: Pair, budget: Int) -> Bool {
  opaque

  any first in @profiles {
    any second in @profiles {
      pair.first == first.solver and pair.second == second.solver and any unit: Int {
        is_least_gain(pair.sure_gain, first.trials, second.trials, unit, budget)
      }
    }
  }
}

// No way that the undecided attempts could have ended gives less than this gain, and one gives just
// that. A whole target is worth `unit`.
spec fn is_least_gain(
  gain: F64,
  first: [Trials],
  second: [Trials],
  unit: Int,
  budget: Int,
) -> Bool {
  opaque

  whole = unit * first.size
  (our_least, our_most) =
    (parts_of(first, unit, budget, :recorded), parts_of(first, unit, budget, :best_case))
  (their_least, their_most) =
    (parts_of(second, unit, budget, :recorded), parts_of(second, unit, budget, :best_case))
  is_unit_for(first, unit)
    and is_unit_for(second, unit)
    and (gain == rounded(gain_of(our_least, their_most), whole)
      or gain == rounded(gain_of(our_most, their_least), whole))
    and every ours: [Int] {
      every theirs: [Int] {
        if lies_between(our_least, ours, our_most)
            and lies_between(their_least, theirs, their_most) {
          gain <= rounded(gain_of(ours, theirs), whole)
        }
      }
    }
}

spec fn parts_of(all: [Trials], unit: Int, budget: Int, view: View) -> [Int] {
  all.map(trials => part_of(trials, unit, budget, view))
}

spec fn lies_between(least: [Int], parts: [Int], most: [Int]) -> Bool {
  least.size == parts.size
    and parts.size == most.size
    and every at, part in parts { least[at] <= part <= most[at] }
}

// How far the better of two solvers on each target is above the better one in all.
spec fn gain_of(ours: [Int], theirs: [Int]) -> Int {
  if ours.size != theirs.size { return 0 }
  range_list(0, ours.size).sum(at => max(ours[at], theirs[at])) - max(ours.sum(), theirs.sum())
}
