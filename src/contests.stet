// Which solvers are ahead at a budget by more than luck.

part of comparison

pub data Contest {
  first: Text,
  second: Text,
  difference: F64,  // The first's share, less the second's.
  margin: F64,

  // The one whose share, less the other's best-case share, is more than the margin.
  clearly_ahead: Text?,

  // The problems where each is clearly ahead on that problem alone, in the comparison's order.
  first_ahead_on: List<Text>,
  second_ahead_on: List<Text>,
}

// Returns a contest for each pair of solvers, in the order of their first names and then their
// second.
pub fn Comparison.contests(
  self,
  budget: Effort,
  strictness: Strictness = default_strictness,
) -> List<Contest> {
  scale = @scale()
  standings = @profiles.map(profile => profile.standing_at(budget, scale))

  var contests = List<Contest>()
  for first, ours in standings {
    for second in first + 1..standings.size {
      theirs = standings[second]
      margin = Margin(ours.samples, theirs.samples, strictness)
      contests.push(Contest {
        first: @profiles[first].solver,
        second: @profiles[second].solver,
        difference: scale.difference(ours.score, theirs.score),
        margin: margin.share(scale),
        clearly_ahead: if margin.separates(ours.score, theirs.best_case) {
          @profiles[first].solver
        } else if margin.separates(theirs.score, ours.best_case) {
          @profiles[second].solver
        } else {
          none
        },
        first_ahead_on: @problems_won(ours, theirs, strictness),
        second_ahead_on: @problems_won(theirs, ours, strictness),
      })
    }
  }

  contests
}

// Returns the solvers that nobody is clearly ahead of at this budget, in the order of their names.
pub fn Comparison.contenders(
  self,
  budget: Effort,
  strictness: Strictness = default_strictness,
) -> List<Text> {
  scale = @scale()
  standings = @profiles.map(profile => profile.standing_at(budget, scale))

  var contenders = List<Text>()
  for at, standing in standings {
    if not standings.any(rival => is_clearly_ahead(rival, standing, strictness)) {
      contenders.push(@profiles[at].solver)
    }
  }

  contenders
}

fn is_clearly_ahead(ours: Standing, theirs: Standing, strictness: Strictness) -> Bool {
  Margin(ours.samples, theirs.samples, strictness).separates(ours.score, theirs.best_case)
}

fn Comparison.problems_won(
  self,
  ours: Standing,
  theirs: Standing,
  strictness: Strictness,
) -> List<Text> {
  var problems = List<Text>()
  for at, summary in @profiles[0].summaries {
    margin = Margin(ours.samples[at..at + 1], theirs.samples[at..at + 1], strictness)
    if margin.separates(ours.samples[at].score(), theirs.samples[at].best_case()) {
      problems.push(summary.problem)
    }
  }

  problems
}
