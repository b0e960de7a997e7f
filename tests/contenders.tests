import ./helpers {
  against_stopped_runs, compare_on_zero, opposite_runs, repeats, three_solvers_runs,
}

test "a solver is a contender until somebody is clearly ahead of it" {
  close = compare_on_zero(repeats("a", "p", 10, [(6, 5)]) + repeats("b", "p", 10, [(4, 5)]))
  expect close.contenders(each(4, 5)) == ["a", "b"]

  apart = compare_on_zero(repeats("a", "p", 10, [(1, 5)]) + repeats("b", "p", 10, [(9, 5)]))
  expect apart.contenders(5) == ["b"]
  expect apart.contenders(5, strictness: 4.0) == ["a", "b"]
}

test "a solver is a contender again past its cutoffs" {
  comparison = compare_on_zero(against_stopped_runs(4, :cut_off))
  expect comparison.contenders(10) == ["a"]
  expect comparison.contenders(11) == ["a", "b"]
}

test "a narrowed comparison has its own contenders" {
  comparison = compare_on_zero(opposite_runs())
  expect comparison.contenders(5) == ["a", "b"]
  expect comparison.only(["p"])?.contenders(5) == ["a"]
}

test "only the solver that's far behind is left out" {
  expect compare_on_zero(three_solvers_runs()).contenders(5) == ["a", "b"]
}

test "a solver is left out even if it isn't the leader that's clearly ahead of it" {
  // a has too few runs to be clearly ahead of anybody.
  runs = repeats("a", "p", 1, [(1, 5)])
    + repeats("b", "p", 10, [(9, 5)])
    + repeats("c", "p", 10, [(1, 5)])
  comparison = compare_on_zero(runs)
  expect comparison.contests(5).map(contest => contest.clearly_ahead) == [none, none, "b"]
  expect comparison.contenders(5) == ["a", "b"]
}

test "one solver is the one contender" {
  expect compare_on_zero(repeats("a", "p", 10, [(10, 5)])).contenders(each(0, 5)) == ["a"]
}
