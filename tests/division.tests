import profiles { Effort, Run }
import ./helpers { across, compare_on_zero, repeats, run_of, solving, turns_of }

test "effort goes first where it reaches the most for the least, and a solver can be resumed" {
  runs = across("a", [1, 2, none, 60]) + across("b", [30, 30, 10, none])
  division = compare_on_zero(runs).divide(100)
  expect turns_of(division) == [("a", 2), ("b", 10), ("a", 58)]
  expect (division.unspent, division.share) == (30, 1.0)
  expect (division.effort_for("a"), division.effort_for("b")) == (60, 10)
}

test "a step that doesn't fit is passed over for one that does" {
  runs = across("a", [1, none, none, none, none])
    + across("b", [none, 10, 10, 10, none])
    + across("c", [none, none, none, none, 9])

  expect turns_of(compare_on_zero(runs).divide(11)) == [("a", 1), ("b", 10)]
  expect turns_of(compare_on_zero(runs).divide(9)) == [("a", 1)]
}

test "a slow start doesn't hide a good rate" {
  runs = across("a", [10, 11, 12, none]) + across("b", [none, none, none, 6])
  expect turns_of(compare_on_zero(runs).divide(18)) == [("a", 12), ("b", 6)]
}

test "between equal rates, the larger gain goes first" {
  (small, large) = each(("a", "b"), ("b", "a"))
  runs = across(small, [5, none, none]) + across(large, [none, 10, 10])
  expect turns_of(compare_on_zero(runs).divide(15)) == [(large, 10), (small, 5)]
}

test "between equal rates and gains, the first name goes first" {
  runs = across("a", [5, none]) + across("B", [none, 5])
  expect turns_of(compare_on_zero(runs).divide(5)) == [("B", 5)]
  expect turns_of(compare_on_zero(runs).divide(10)) == [("B", 5), ("a", 5)]
}

test "a solver that adds nothing isn't run" {
  division = compare_on_zero(across("a", [5, 5]) + across("b", [3, none])).divide(100)
  expect turns_of(division) == [("a", 5)]
  expect division.effort_for("b") is none
}

test "unreliable solvers back each other up" {
  runs = [
    solving("a", "p", 5),
    solving("a", "p", none),
    solving("b", "p", none),
    solving("b", "p", 7),
  ]
  division = compare_on_zero(runs).divide(12)
  expect turns_of(division) == [("a", 5), ("b", 7)] and division.share == 0.75
}

test "no effort is spent on the hope that a cut-off run would have succeeded" {
  runs = [solving("a", "p", 5), run_of("a", "p", [], :cut_off, 20)]
  division = compare_on_zero(runs).divide(Int.max_value())
  expect turns_of(division) == [("a", 5)] and division.share == 0.5
}

test "a budget of 0 buys only what takes no effort" {
  division = compare_on_zero(across("a", [1, 1]) + across("b", [0, none])).divide(0)
  expect turns_of(division) == [("b", 0)] and division.share == 0.5
}

test "a cheap gain isn't taken if it would crowd out the best single solver" {
  runs = across("cheap", [1, none, none, none]) + across("thorough", [none, 100, 100, 100])
  division = compare_on_zero(runs).divide(100)
  expect turns_of(division) == [("thorough", 100)] and division.share == 0.75
}

test "the cheap steps that leave room for a large one are kept" {
  runs = across("cheap", [1, 6, none, none, none]) + across("thorough", [none, none, 100, 100, 100])
  division = compare_on_zero(runs).divide(102)
  expect turns_of(division) == [("cheap", 1), ("thorough", 100)]
  expect (division.unspent, division.share) == (1, 0.8)
}

test "nothing follows a large step that was taken out of order" {
  runs = across("cheap", [3, 3, none, none, none, none, none, none])
    + across("slow", [none, none, 2, none, none, none, none, none])
    + across("thorough", [none, none, none, 9, 9, 9, 9, 9])

  division = compare_on_zero(runs).divide(11)
  expect turns_of(division) == [("thorough", 9)] and division.unspent == 2
}

test "a solver that's better alone by less than the margin for ties still gets the budget" {
  // 1502/3003 is more than 1500/3001 + 1/3002 by one part in 13 billion.
  runs = repeats("a", "p", 3001, [(1500, 5)])
    + repeats("a", "q", 3002, [(1, 5)])
    + repeats("b", "p", 3003, [(1502, 5)])
    + repeats("b", "q", 1)

  expect turns_of(compare_on_zero(runs).divide(5)) == [("b", 5)]
  expect turns_of(compare_on_zero(runs).divide(9, minimum_turn: 7)) == [("b", 7)]
}

test "of two best single solvers, the first name goes first" {
  runs =
    across("cheap", [3, none, none]) + across("x", [none, 99, 100]) + across("y", [none, 98, 98])

  expect turns_of(compare_on_zero(runs).divide(100)) == [("x", 100)]
}

test "rounding doesn't break a tie between steps" {
  // As floats, ten tenths add up to less than one, and nine ninths to more.
  (many, one) = each(("a", "b"), ("b", "a"))
  runs = List.filled(each(9, 10, 100_000), solving(many, "p", 5)) + [solving(one, "p", 5)]
  expect turns_of(compare_on_zero(runs).divide(5)) == [("a", 5)]
}

test "rounding doesn't hide the larger of two gains at the same rate" {
  runs = List.filled(9, solving("a", "p", 5))
    + [solving("a", "q", none), solving("a", "r", none)]
    + [solving("b", "p", none), solving("b", "q", 10), solving("b", "r", 10)]

  expect turns_of(compare_on_zero(runs).divide(15)) == [("b", 10), ("a", 5)]
}

test "a rate that's better by one part in a billion isn't a tie" {
  runs = [
    run_of("a", "p", [(1_000_000_001, 0.0)], spent: 2_000_000_000),
    run_of("b", "p", [(1_000_000_000, 0.0)], spent: 2_000_000_000),
  ]

  expect turns_of(compare_on_zero(runs).divide(2_000_000_000)) == [("b", 1_000_000_000)]
}

test "one more unit of budget doesn't lose a target" {
  runs = across("quick", [1, none, none, none, none, none, none, none, none, none])
    + across("cheap", [none, 3, 3, none, none, none, none, none, none, none])
    + across("slow", [none, none, none, 8, 8, none, none, none, none, none])
    + across("thorough", [none, none, none, none, none, 10, 10, 10, 10, 10])

  comparison = compare_on_zero(runs)
  expect comparison.divide(11).share == 0.6
  expect comparison.divide(12).share == 0.6
}

// On each of the problems p0, p1 and so on, that many of the runs succeed at this effort.
fn repeats_across(solver: Str, runs: Size, effort: Effort, successes: [Size]) -> List<Run> {
  var all = List<Run>()
  for at, count in successes {
    all.append(repeats(solver, "p{at}", runs, [(count, effort)]))
  }

  all
}

test "of equally good shortcuts from one point, rounding doesn't pass over the first solver's" {
  // As floats, b's nine ninths add up to more than a's one.
  runs = repeats_across("a", 1, 10, [1, 0, 0])
    + repeats_across("b", 9, 10, [0, 9, 0])
    + repeats_across("c", 2, 1, [0, 0, 1])
  division = compare_on_zero(runs).divide(10)
  expect turns_of(division) == [("a", 10)] and division.share == 1.0 / 3.0
}

test "of equally good shortcuts from two points, rounding doesn't pass over the earlier" {
  // Running c for 1 and then b for 9 is as good, and as floats it's better.
  runs = repeats_across("a", 2, 10, [2, 1, 0, 0, 0])
    + repeats_across("b", 9, 9, [0, 0, 9, 0, 0])
    + repeats_across("c", 2, 1, [0, 0, 0, 1, 0])
    + repeats_across("d", 4, 1, [0, 0, 0, 0, 1])

  division = compare_on_zero(runs).divide(10)
  expect turns_of(division) == [("a", 10)] and division.share == 0.3
}
