import profiles { Effort, Ending, Point, Problem, Run }

pub fn problems_named(names: [Str]) -> List<Problem> { names.map(name => Problem { name }) }

pub fn run_of(
  solver: Str,
  problem: Str,
  history: [(Effort, F64)],
  ending: Ending = :finished,
  spent: Effort = 100,
) -> Run {
  points = history.map(((effort, value)) => Point { effort, value })
  Run { solver, problem, history: points, ending, spent }
}
