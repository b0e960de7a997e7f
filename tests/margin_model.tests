// A slow, plain version of margins, written from their description. Like the rest of the model, it
// calls none of the package's code.

import big { Integer }
import profiles { ClearLead, Contest, Problem, Run, Strictness }
import ./model { Study, Target, has_reached, is_undecided }

data Fraction { above: Integer, below: Integer }

fn fraction(above: Int, below: Int = 1) -> Fraction {
  Fraction { above: Integer.from_int(above), below: Integer.from_int(below) }
}

fn Fraction.add(self, other: Fraction) -> Fraction {
  if @below == other.below {
    return Fraction { above: @above.add(other.above), below: @below }
  }

  Fraction {
    above: @above.mul(other.below).add(other.above.mul(@below)),
    below: @below.mul(other.below),
  }
}

fn Fraction.mul(self, other: Fraction) -> Fraction {
  Fraction { above: @above.mul(other.above), below: @below.mul(other.below) }
}

fn Fraction.sub(self, other: Fraction) -> Fraction { @add(other.mul(fraction(-1))) }

fn Fraction.squared(self) -> Fraction { @mul(self) }

fn Fraction.is_positive(self) -> Bool { @above.sign() > 0 }

fn Fraction.to_float(self) -> F64 { @above.divide_to_float(@below) else panic("it's finite") }

fn total(all: [Fraction]) -> Fraction {
  var sum = fraction(0)
  for each in all { sum = sum.add(each) }
  sum
}

fn mean(all: [Fraction]) -> Fraction { total(all).mul(fraction(1, all.size)) }

fn as_printed(strictness: Strictness) -> Fraction {
  places = "{strictness}".cut('.').1?.size else 0
  fraction("{strictness}".replace(".", "").to_int() else panic("it's a number"), 10.pow(places))
}

// The scores of one solver's runs on one problem.
data Scores { problem: Text, recorded: List<Fraction>, best_cases: List<Fraction> }

fn scores_of(
  study: Study,
  targets: [Target],
  solver: Str,
  problem: Problem,
  budget: Int,
) -> Scores {
  own = targets.filter(target => target.problem.name == problem.name)
  var scores = Scores { problem: problem.name, recorded: [], best_cases: [] }
  for run in study.runs_at(solver, own[0]) {
    reached = own.count(target => has_reached(run, target, budget))
    undecided = own.count(target => is_undecided(run, target, budget))
    scores.recorded.push(fraction(reached, own.size))
    scores.best_cases.push(fraction(reached + undecided, own.size))
  }

  scores
}

fn share(all: [Scores]) -> Fraction { mean(all.map(scores => mean(scores.recorded))) }

fn best_case_share(all: [Scores]) -> Fraction { mean(all.map(scores => mean(scores.best_cases))) }

fn margin_squared(ours: [Scores], theirs: [Scores], strictness: Strictness) -> Fraction {
  terms = List.filled_by(ours.size, at => {
    (m, n) = (ours[at].recorded.size, theirs[at].recorded.size)
    pooled = ours[at].recorded + theirs[at].recorded
    center = mean(pooled)
    variance = total(pooled.map(score => score.sub(center).squared())).mul(fraction(1, m + n - 1))
    variance.mul(fraction(1, m).add(fraction(1, n)))
  })

  total(terms).mul(fraction(1, ours.size).mul(as_printed(strictness)).squared())
}

fn is_clearly_ahead(ours: [Scores], theirs: [Scores], strictness: Strictness) -> Bool {
  lead = share(ours).sub(best_case_share(theirs))
  lead.is_positive() and lead.squared().sub(margin_squared(ours, theirs, strictness)).is_positive()
}

fn problems_won(ours: [Scores], theirs: [Scores], strictness: Strictness) -> List<Text> {
  var won = List<Text>()
  for at, scores in ours {
    if is_clearly_ahead([scores], [theirs[at]], strictness) { won.push(scores.problem) }
  }

  won
}

pub fn contests_of(
  study: Study,
  targets: [Target],
  budget: Int,
  strictness: Strictness,
) -> List<Contest> {
  scores = study.solvers.map(solver => {
    study.problems.map(problem => scores_of(study, targets, solver, problem, budget))
  })

  var contests = List<Contest>()
  for at, first in study.solvers {
    for other, second in study.solvers {
      if first >= second { continue }
      (ours, theirs) = (scores[at], scores[other])
      var clearly_ahead: Text? = none
      if is_clearly_ahead(ours, theirs, strictness) { clearly_ahead = first }
      if is_clearly_ahead(theirs, ours, strictness) { clearly_ahead = second }
      contests.push(Contest {
        first,
        second,
        difference: share(ours).sub(share(theirs)).to_float(),
        margin: margin_squared(ours, theirs, strictness).to_float().sqrt(),
        clearly_ahead,
        first_ahead_on: problems_won(ours, theirs, strictness),
        second_ahead_on: problems_won(theirs, ours, strictness),
      })
    }
  }

  contests
}

fn contests_with(contests: [Contest], solver: Str) -> List<Contest> {
  contests.filter(contest => contest.first == solver or contest.second == solver)
}

pub fn contenders_of(study: Study, contests: [Contest]) -> List<Text> {
  study.solvers.filter(solver => {
    contests_with(contests, solver).all(contest => (contest.clearly_ahead else solver) == solver)
  })
}

// No run may have gone on past the horizon, so the budget after it stands for all larger ones.
pub fn clear_leads_of(study: Study, horizon: Size, strictness: Strictness) -> List<ClearLead> {
  if study.solvers.size == 1 { return [] }

  targets = study.targets()
  var leads = List<ClearLead>(), leader: Text? = none, start = 0
  for budget in 0..=horizon + 1 {
    contests = contests_of(study, targets, budget, strictness)
    ahead = study.solvers.filter(solver => contests_with(contests, solver).all(contest => {
      if contest.first == solver { contest.difference > 0.0 } else { contest.difference < 0.0 }
    }))

    if ahead.first() != leader { start = budget }
    leader = ahead.first()
    solver = leader else continue
    if not contests_with(contests, solver).all(contest => contest.clearly_ahead == solver) {
      continue
    }

    if leads.last()?.start != start {
      leads.push(ClearLead { solver, start, first_clear: budget, last_clear: none })
    }

    leads[leads.size - 1].last_clear = if budget > horizon { none } else { some(budget) }
  }

  leads
}
