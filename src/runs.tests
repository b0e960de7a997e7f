fn run_of(history: [(Effort, F64)], ending: Ending = :finished) -> Run {
  points = history.map(((effort, value)) => Point { effort, value })
  Run { solver: "a", problem: "p", history: points, ending, spent: 100 }
}

test "a target is reached at the first solution that's at least as good" {
  run = run_of([(1, 9.0), (5, 4.0), (20, 1.0)])
  expect run.outcome(:minimize, 4.0) == :reached(5)
  expect run.outcome(:minimize, 3.9) == :reached(20)
  expect run.outcome(:maximize, 4.0) == :reached(1)
  expect run.outcome(:maximize, 9.5) == :missed(100)
}

test "a history may be in any order, and may get worse" {
  expect run_of([(30, 1.0), (50, 8.0), (10, 2.0)]).outcome(:minimize, 2.0) == :reached(10)
}

test "a cutoff isn't a success, and is told apart from a miss" {
  expect run_of([(1, 9.0)], :cut_off).outcome(:minimize, 4.0) == :cut_off(100)
  expect run_of([(1, 9.0)], :failed).outcome(:minimize, 4.0) == :missed(100)
  expect run_of([], :cut_off).outcome(:minimize, F64.infinity()) == :cut_off(100)
}

test "a solution counts up to the cutoff, and not after it" {
  expect run_of([(100, 1.0)], :cut_off).outcome(:minimize, 4.0) == :reached(100)
  expect run_of([(101, 1.0)], :cut_off).outcome(:minimize, 4.0) == :cut_off(100)
}

test "a run that crashed keeps what it found first" {
  expect run_of([(7, 1.0)], :failed).outcome(:minimize, 4.0) == :reached(7)
}

test "an invalid solution reaches nothing" {
  var run = run_of([(1, F64.nan()), (2, F64.infinity()), (3, -F64.infinity())])
  run.history.push(Point { effort: 4, value: 4.0, is_valid: false })
  expect run.outcome(each(Goal.all), 4.0) == :missed(100)
}
