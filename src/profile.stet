// One solver's results on every problem.

import ./refusals { Pairing, Refusal }
import ./runs { Run }
import ./targets { Gap, Problem, Targets }
import ./trials { Trials }

pub type Profile {
  pub readonly solver: Text,
  pub readonly summary: Summary,

  // One for each problem and gap, in the order that they were given.
  pub readonly trials: List<Trials>,
}

// How a solver's runs ended, and how many of its points didn't count.
pub data Summary { runs: Size, cut_off: Size, failed: Size, invalid_points: Int, late_points: Int }

// The runs are this solver's alone.
internal fn Profile.new(
  solver: Str,
  runs: [Run],
  problems: [Problem],
  targets: Map<Text, Targets>,
  gaps: [Gap],
) -> Profile fails Refusal {
  by_problem = runs.group_by(run => run.problem)
  var trials = List<Trials>()
  for problem in problems {
    repeats = by_problem.get(problem.name)
      else fail :missing_runs(Pairing { solver, problem: problem.name })

    for at, gap in gaps {
      target = targets.get(problem.name).map(derived => derived.values[at])
      trials.push(Trials(problem.name, problem.goal, gap, target, repeats))
    }
  }

  Profile { solver, summary: summarize(runs), trials }
}

fn summarize(runs: [Run]) -> Summary {
  Summary {
    runs: runs.size,
    cut_off: runs.count(run => run.ending is :cut_off),
    failed: runs.count(run => run.ending is :failed),
    invalid_points: runs.sum(run => run.history.count(point => not point.is_usable())),
    late_points: runs.sum(run => run.history.count(point => point.effort > run.spent)),
  }
}
