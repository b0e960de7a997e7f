// Which solvers are ahead at a budget by more than luck.

part of comparison

pub data Contest {
  first: Text,
  second: Text,
  difference: F64,  // The first's share, less the second's.
  margin: F64,

  // The one whose share, less the other's best-case share, is more than the margin.
  clearly_ahead: Text?,
}

// Returns a contest for each pair of solvers, in the order of their first names and then their
// second.
pub fn Comparison.contests(
  self,
  budget: Effort,
  strictness: Strictness = default_strictness,
) -> List<Contest> {
  scale = @scale()
  standings = @profiles.map(profile => profile.standing_at(budget, scale))

  var contests = List<Contest>()
  for first, ours in standings {
    for second in first + 1..standings.size {
      theirs = standings[second]
      margin = Margin(ours.samples, theirs.samples, strictness)
      contests.push(Contest {
        first: @profiles[first].solver,
        second: @profiles[second].solver,
        difference: scale.difference(ours.score, theirs.score),
        margin: margin.share(scale),
        clearly_ahead: if margin.separates(ours.score, theirs.best_case) {
          @profiles[first].solver
        } else if margin.separates(theirs.score, ours.best_case) {
          @profiles[second].solver
        } else {
          none
        },
      })
    }
  }

  contests
}
