// Tries contests, contenders and clear leads on drawn studies.

import profiles { Contest, Point, Run }
import random
import ./helpers { compared }
import ./margin_model { clear_leads_of, contenders_of, contests_of }
import ./model { Study }
import ./studies { budget_from, horizon, racing_study_from, strictness_from, study_from }

test "contests and contenders match the model at every budget" (seed: u64) {
  strictness = strictness_from(seed)
  for study in [study_from(seed), racing_study_from(seed)] {
    targets = study.targets()
    comparison = compared(study)
    for budget in 0..=horizon + 1 {
      contests = comparison.contests(budget, strictness)
      expected = contests_of(study, targets, budget, strictness)
      expect contests.size == expected.size
      for at, contest in expected {
        expect (contests[at].margin - contest.margin).abs() <= 1e-9 * contest.margin
        expect contests[at] == Contest { ..contest, margin: contests[at].margin }
      }

      expect comparison.contenders(budget, strictness) == contenders_of(study, expected)
    }
  }
}

test "clear leads match the model" (seed: u64) {
  for study in [study_from(seed), racing_study_from(seed)] {
    for strictness in [1.0, strictness_from(seed)] {
      expect compared(study).clear_leads(strictness) == clear_leads_of(study, horizon, strictness)
    }
  }
}

test "a clear winner still leads if the loser's cut-off runs go on to succeed" (seed: u64) {
  study = racing_study_from(seed)
  comparison = compared(study)
  for budget in 0..=horizon + 1 {
    for contest in comparison.contests(budget, 1.0) {
      winner = contest.clearly_ahead else continue
      loser = if winner == contest.first { contest.second } else { contest.first }

      var resumed = copy study
      for edit run in resumed.runs {
        if run.solver == loser and run.ending is :cut_off and run.spent < budget {
          run.history.push(Point { effort: budget, value: 0.0 })
          run.spent = budget
        }
      }

      resumed.runs.retain(run => run.solver == winner or run.solver == loser)
      expect compared(resumed).leaders_at(budget) == [winner]
    }
  }
}

test "every leader is a contender" (seed: u64) {
  for study in [study_from(seed), racing_study_from(seed)] {
    comparison = compared(study)
    for budget in 0..=horizon + 1 {
      contenders = comparison.contenders(budget, 1.0)
      expect comparison.leaders_at(budget).all(leader => contenders.has(leader))
    }
  }
}

test "a clear lead names the only leader and the only contender, at both of its ends" (seed: u64) {
  comparison = compared(racing_study_from(seed))
  for lead in comparison.clear_leads(1.0) {
    for budget in [lead.first_clear, lead.last_clear else Int.max_value()] {
      expect comparison.leaders_at(budget) == [lead.solver]
      expect comparison.contenders(budget, 1.0) == [lead.solver]
    }
  }
}

// Every way to deal the runs on each problem between two solvers, keeping how many each has.
fn deals_of(study: Study) -> List<List<Run>> {
  var deals: List<List<Run>> = [[]]
  for _, runs in study.runs.group_by(run => run.problem) {
    kept = runs.count(run => run.solver == study.solvers[0])
    var longer = List<List<Run>>()

    // Each bit of `hand` says which solver one run goes to.
    for hand in 0..1 << runs.size {
      dealt =
        List.filled_by(runs.size, at => Run { ..runs[at], solver: study.solvers[(hand >> at) & 1] })
      if dealt.count(run => run.solver == study.solvers[0]) != kept { continue }
      for deal in deals { longer.push(deal + dealt) }
    }

    deals = longer
  }

  deals
}

// Keeps two solvers, and few enough of their runs that there are at most 252 deals.
fn cut_down(study: Study) -> Study {
  most = [5, 2, 2][study.problems.size - 1]
  var smaller = Study { ..study, solvers: study.solvers[..2], runs: [] }
  for (solver, _), runs in study.runs.group_by(run => (run.solver, run.problem)) {
    if smaller.solvers.has(solver) { smaller.runs.extend(runs.first_items(most)) }
  }

  smaller
}

test "at most one deal in the strictness squared puts either solver clearly ahead" (seed: u64) {
  study = cut_down(racing_study_from(seed))
  budget = budget_from(seed)
  comparisons = deals_of(study).map(runs => compared(Study { ..study, runs }))
  for strictness in [1.0, 1.25, 1.5, 2.0, 3.0] {
    lucky =
      comparisons.count(dealt => dealt.contests(budget, strictness)[0].clearly_ahead is not none)
    expect F64(lucky) * strictness * strictness <= F64(comparisons.size)
  }
}

test "the order of the runs changes no contest, contender or clear lead" (seed: u64) {
  strictness = strictness_from(seed)
  var rng = random.new(seed)
  for study in [study_from(seed), racing_study_from(seed)] {
    var shuffled = copy study
    rng.shuffle(edit shuffled.runs)
    (before, after) = (compared(study), compared(shuffled))
    expect before.clear_leads(strictness) == after.clear_leads(strictness)
    for budget in 0..=horizon + 1 {
      expect before.contests(budget, strictness) == after.contests(budget, strictness)
      expect before.contenders(budget, strictness) == after.contenders(budget, strictness)
    }
  }
}
