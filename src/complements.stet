// Which solvers do well where others do badly.

part of comparison

pub data Pair {
  first: Text,
  second: Text,
  share: F64,  // The share from using, for each target, whichever of the two reaches it more often.
  gain: F64,   // How far that's above the better one's own share.

  // The least that the gain could be, however the two solvers' undecided attempts had ended.
  sure_gain: F64,
}

// Returns every pair of solvers, from the largest gain at this budget to the smallest.
//
// Each target is credited to one solver of the pair. Crediting a success by either would make an
// unreliable solver seem to complement a copy of itself.
pub fn Comparison.complements(self, budget: Effort) -> List<Pair> {
  scale = Scale(@profiles.flat_map(profile => profile.run_counts()), @target_count())
  on_targets = @profiles.map(profile => profile.scores_at(budget, scale))
  alone = on_targets.map(its_scores => scores.total(its_scores))

  var pairs = List<Pair>()
  for first in 0..@profiles.size {
    for second in first + 1..@profiles.size {
      together = total_of_better(on_targets[first], on_targets[second])
      gain = scale.share(together.sub(scores.larger(alone[first], alone[second])))
      pairs.push(Pair {
        first: @profiles[first].solver,
        second: @profiles[second].solver,
        share: scale.share(together),
        gain,
        sure_gain: gain,
      })
    }
  }

  pairs.sort_by(pair => (-pair.gain, -pair.share))
  pairs
}

fn total_of_better(first: [Score], second: [Score]) -> Score {
  require first.size == second.size

  var sum = scores.zero()
  for at, score in first { sum = sum.add(scores.larger(score, second[at])) }
  sum
}
