// Makes small random studies, with few enough efforts and values that ties are common.

import profiles { Ending, Finite, Goal, Point, Problem, Run }
import random { Rng }
import ./model { Study }

// No run goes on past this effort.
pub const horizon = 12

pub fn study_from(seed: u64) -> Study {
  var rng = random.new(seed)
  problems = List.filled_by(1 + rng.below(3), at => random_problem(edit rng, "p{at}"))
  solvers = List.filled_by(1 + rng.below(3), at => "s{at}")
  var runs = List<Run>()
  for problem in problems {
    for solver in solvers {
      for _ in 0..1 + rng.below(4) { runs.push(random_run(edit rng, solver, problem.name)) }
    }
  }

  rng.shuffle(edit runs)

  // These gaps are exact in binary, so the model's targets needn't round as the package's do.
  Study { problems, solvers, runs, gaps: [0.25, 1.0, 0.0] }
}

fn random_problem(edit rng: Rng, name: Str) -> Problem {
  Problem {
    name,
    goal: Goal.all[rng.below(2)],
    best_known: if rng.below(5) == 0 { small_value(edit rng) } else { none },
    baseline: if rng.below(5) == 0 { small_value(edit rng) } else { none },
  }
}

fn random_run(edit rng: Rng, solver: Str, problem: Str) -> Run {
  ending = Ending.all[rng.below(3)]
  spent = rng.below(horizon + 1)
  last = if ending == :cut_off { horizon } else { spent }
  history = List.filled_by(rng.below(5), _ => Point {
    effort: rng.below(last + 1),
    value: if rng.below(10) == 0 { odd_value(edit rng) } else { small_value(edit rng) },
    is_valid: rng.below(5) > 0,
  })

  Run { solver, problem, history, ending, spent }
}

fn small_value(edit rng: Rng) -> Finite { F64(rng.below(9) - 4) }

fn odd_value(edit rng: Rng) -> F64 { [F64.nan(), F64.infinity(), -F64.infinity()][rng.below(3)] }
