import profiles { Effort, Ending, Point, Problem, Run }

pub fn problems_named(names: [Str]) -> List<Problem> { names.map(name => Problem { name }) }

pub fn run_of(
  solver: Str,
  problem: Str,
  history: [(Effort, F64)],
  ending: Ending = :finished,
  spent: Effort = 100,
) -> Run {
  points = history.map(((effort, value)) => Point { effort, value })
  Run { solver, problem, history: points, ending, spent }
}

// A run that finds the value 0 at this effort, or finishes without any solution.
pub fn solving(solver: Str, problem: Str, effort: Effort?) -> Run {
  if effort is some(at) {
    run_of(solver, problem, [(at, 0.0)])
  } else {
    run_of(solver, problem, [])
  }
}

// Compares runs on the problems that they name, with each problem's best value as its one target.
pub fn compare_on_best(runs: [Run]) -> profiles.Comparison {
  names = Set.of(runs.map(run => run.problem)).keys()
  profiles.compare(names.map(name => Problem { name }), runs, [0.0])
}

// A run that never gets below 10.
pub fn falling_short(
  solver: Str,
  problem: Str,
  ending: Ending = :finished,
  spent: Effort = 10,
) -> Run {
  run_of(solver, problem, [(0, 10.0)], ending, spent)
}

// Compares runs on the problems that they name, each of which goes from 10 to its one target of 0.
pub fn compare_on_zero(runs: [Run]) -> profiles.Comparison {
  names = Set.of(runs.map(run => run.problem)).keys()
  profiles.compare(names.map(name => Problem { name, best_known: 0.0, baseline: 10.0 }), runs, [
    0.0,
  ])
}

// One run on each of the problems p0, p1 and so on.
pub fn across(solver: Str, efforts: [Effort?]) -> List<Run> {
  List.filled_by(efforts.size, at => solving(solver, "p{at}", efforts[at]))
}
