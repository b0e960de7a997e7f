// Which solvers are ahead at a budget by more than luck.

part of comparison

pub data Contest {
  first: Text,
  second: Text,
  difference: F64,  // The first's share, less the second's.
  margin: F64,

  // The one whose share, less the other's best-case share, is more than the margin.
  clearly_ahead: Text?,

  // The problems where each is clearly ahead on that problem alone, in the comparison's order.
  first_ahead_on: List<Text>,
  second_ahead_on: List<Text>,
}

// Returns a contest for each pair of solvers, in the order of their first names and then their
// second.
pub fn Comparison.contests(
  self,
  budget: Effort,
  strictness: Strictness = default_strictness,
) -> List<Contest> {
  claim every contest in result { @has_true_winner(contest, budget, strictness) }

  scale = @scale()
  standings = @profiles.map(profile => profile.standing_at(budget, scale))

  var contests = List<Contest>()
  for first, ours in standings {
    invariant every done in contests { @has_true_winner(done, budget, strictness) }

    for second in first + 1..standings.size {
      theirs = standings[second]
      margin = Margin(ours.samples, theirs.samples, strictness)
      proof the_verdict_is_true(self, standings, first, second, margin, scale, budget, strictness)
      proof the_verdict_is_true(self, standings, second, first, margin, scale, budget, strictness)
      contests.push(Contest {
        first: @profiles[first].solver,
        second: @profiles[second].solver,
        difference: scale.difference(ours.recorded, theirs.recorded),
        margin: margin.share(scale),
        clearly_ahead: if margin.separates(ours.recorded, theirs.best_case) {
          @profiles[first].solver
        } else if margin.separates(theirs.recorded, ours.best_case) {
          @profiles[second].solver
        } else {
          none
        },
        first_ahead_on: @problems_won(ours, theirs, strictness),
        second_ahead_on: @problems_won(theirs, ours, strictness),
      })
    }
  }

  contests
}

// Returns the solvers that nobody is clearly ahead of at this budget, in the order of their names.
pub fn Comparison.contenders(
  self,
  budget: Effort,
  strictness: Strictness = default_strictness,
) -> List<Text> {
  claim result == @contenders_among(@profiles, budget, strictness)

  scale = @scale()
  standings = @profiles.map(profile => profile.standing_at(budget, scale))

  var contenders = List<Text>()
  for at, theirs in standings {
    invariant contenders == @contenders_among(@profiles[..at], budget, strictness)

    var is_beaten = false
    for rival, ours in standings {
      invariant is_beaten == @profiles[..rival].any(
        profile => is_clearly_ahead(profile, @profiles[at], budget, strictness)
      )

      margin = Margin(ours.samples, theirs.samples, strictness)
      proof the_verdict_is_true(self, standings, rival, at, margin, scale, budget, strictness)
      is_beaten = margin.separates(ours.recorded, theirs.best_case)
      if is_beaten { break }
    }

    if not is_beaten { contenders.push(@profiles[at].solver) }
  }

  contenders
}

fn Comparison.problems_won(
  self,
  ours: Standing,
  theirs: Standing,
  strictness: Strictness,
) -> List<Text> {
  var problems = List<Text>()
  for at, summary in @profiles[0].summaries {
    margin = Margin(ours.samples[at..at + 1], theirs.samples[at..at + 1], strictness)
    if margin.separates(ours.samples[at].recorded(), theirs.samples[at].best_case()) {
      problems.push(summary.problem)
    }
  }

  problems
}

// `ours` and `theirs` are how many runs might have reached each target, had none been cut off.
pub proof fn no_ending_overturns_a_clear_win(
  first: Profile,
  ours: [Int],
  second: Profile,
  theirs: [Int],
  budget: Effort,
  strictness: Strictness,
) {
  require is_clearly_ahead(first, second, budget, strictness)
  require could_succeed(first.trials, ours, budget), could_succeed(second.trials, theirs, budget)

  spec unit = product_of_runs(first.trials + second.trials)

  claim parts_of(first.trials, ours, unit).sum() > parts_of(second.trials, theirs, unit).sum()

  product_is_a_unit(first.trials + second.trials)
  an_ending_is_within_bounds(first.trials, ours, unit, budget)
  an_ending_is_within_bounds(second.trials, theirs, unit, budget)
}

// Leaders go by rounded shares, so this leaves out one that only rounding has tied with another.
pub proof fn a_leader_is_a_contender(
  comparison: Comparison,
  leader: Size,
  budget: Effort,
  strictness: Strictness,
) {
  require leader < comparison.profiles.size

  spec profile = comparison.profiles[leader]

  require comparison.leaders_by(budget).has(profile.solver)
  require every rival in comparison.profiles {
    rival.share_by(budget) != profile.share_by(budget)
      or not is_exactly_ahead(rival, profile, budget)
  }

  claim comparison.contenders_among(comparison.profiles, budget, strictness).has(profile.solver)

  prove comparison.is_ahead(profile, budget)
  prove every rival in comparison.profiles {
    not is_clearly_ahead(rival, profile, budget, strictness)
  } by {
    a_clear_winner_is_ahead(rival, profile, budget, strictness)
  }
}

// The claims are written in terms of these definitions.

pub spec fn Comparison.has_true_winner(
  self,
  contest: Contest,
  budget: Int,
  strictness: F64,
) -> Bool {
  opaque

  any first in @profiles {
    any second in @profiles {
      contest.first == first.solver
        and contest.second == second.solver
        and first.solver < second.solver
        and if is_clearly_ahead(first, second, budget, strictness) {
          contest.clearly_ahead == first.solver
        } else if is_clearly_ahead(second, first, budget, strictness) {
          contest.clearly_ahead == second.solver
        } else {
          contest.clearly_ahead is none
        }
    }
  }
}

pub spec fn Comparison.contenders_among(
  self,
  all: [Profile],
  budget: Int,
  strictness: F64,
) -> [Text] {
  all.filter(profile => not @is_beaten(profile, budget, strictness)).map(profile => profile.solver)
}

spec fn Comparison.is_beaten(self, profile: Profile, budget: Int, strictness: F64) -> Bool {
  @profiles.any(rival => is_clearly_ahead(rival, profile, budget, strictness))
}

spec fn is_exactly_ahead(first: Profile, second: Profile, budget: Int) -> Bool {
  unit = product_of_runs(first.trials + second.trials)
  numerator_of(first.trials, unit, budget, :recorded)
    > numerator_of(second.trials, unit, budget, :recorded)
}
