import profiles { Comparison, Division, Effort, Turn }
import ./helpers { across, compare_on_zero, falling_short, run_of, turns_of }

fn a_and_b(a: [Effort?], b: [Effort?]) -> Comparison {
  compare_on_zero(across("a", a) + across("b", b))
}

fn division(turns: [(Str, Effort)], unspent: Effort, share: F64) -> Division {
  Division { turns: turns.map(((solver, effort)) => Turn { solver, effort }), unspent, share }
}

test "a short turn is lengthened, and the solver resumes from where that ended" {
  comparison = a_and_b([1, none, 40], [none, 5, none])
  expect comparison.divide(100) == division([("a", 1), ("b", 5), ("a", 39)], 55, 1.0)
  expect comparison.divide(100, each(0, 1)) == comparison.divide(100)
  expect comparison.divide(100, 10) == division([("a", 10), ("b", 10), ("a", 30)], 50, 1.0)
  expect comparison.divide(100, 30) == division([("a", 40), ("b", 30)], 30, 1.0)
}

test "a lengthened step costs all of its effort, and gains all that's reached in it" {
  comparison = a_and_b([1, none, none], [none, 6, 9])
  expect comparison.divide(10) == division([("a", 1), ("b", 9)], 0, 1.0)
  expect comparison.divide(10, 10) == division([("b", 10)], 0, 2.0 / 3.0)
  expect comparison.divide(19, 10) == division([("b", 10)], 9, 2.0 / 3.0)
  expect comparison.divide(20, 10) == division([("b", 10), ("a", 10)], 0, 1.0)
}

test "a step that carries on the turn under way can be short" {
  comparison = a_and_b([3, 3, 3, 15, none], [none, none, none, none, 2])
  expect comparison.divide(25, 10) == division([("a", 15), ("b", 10)], 0, 1.0)
}

test "a turn of 0 effort is lengthened too, up to the largest effort" {
  comparison = a_and_b([0, none], [none, 4])
  expect comparison.divide(10) == division([("a", 0), ("b", 4)], 6, 1.0)
  expect comparison.divide(10, 5) == division([("a", 5), ("b", 5)], 0, 1.0)
  expect comparison.divide(9, 5) == division([("a", 5)], 4, 0.5)

  largest = Int.max_value()
  expect comparison.divide(largest, largest) == division([("a", largest)], 0, 0.5)
}

test "a shortcut is lengthened too" {
  comparison = a_and_b([3, 3, 3, 14, none, none], [none, none, none, none, 4, 4])
  expect comparison.divide(24, 10) == division([("a", 14), ("b", 10)], 0, 1.0)
  expect comparison.divide(23, 10) == division([("a", 10), ("b", 10)], 3, 5.0 / 6.0)
}

test "a turn may run past a cutoff, where an undecided attempt is still a miss" {
  cut_off = falling_short("a", "p0", :cut_off, 4)
  expect compare_on_zero(across("a", [2]) + [cut_off]).divide(30, 10)
    == division([("a", 10)], 20, 0.5)
  expect compare_on_zero([cut_off]).divide(30, 10) == division([], 30, 0.0)
}

test "a solver that comes back starts a new turn" {
  comparison = a_and_b([1, 1, 1, 19, none, none], [none, none, none, none, 2, 2])
  expect turns_of(comparison.divide(100, 10)) == [("a", 10), ("b", 10), ("a", 10)]
}

test "a narrowed comparison takes a minimum" {
  narrowed = a_and_b([1, none, 40], [none, 5, none]).only(["p0", "p1"])
  expect narrowed?.divide(100, minimum_turn: 10) == division([("a", 10), ("b", 10)], 80, 1.0)
}

test "a budget below the minimum goes whole to the best solver, if any reaches something" {
  comparison = a_and_b([1, none, none], [none, 6, 8])
  minimum = each(10, Int.max_value())
  expect comparison.divide(9, minimum) == division([("b", 9)], 0, 2.0 / 3.0)
  expect comparison.divide(7, minimum) == division([("a", 7)], 0, 1.0 / 3.0)
  expect comparison.divide(0, minimum) == division([], 0, 0.0)
}

test "a lone turn grows with the budget until it reaches the minimum" {
  comparison = a_and_b([3, none, none], [none, 2, 8])
  expect comparison.divide(1, 10) == division([], 1, 0.0)
  expect comparison.divide(2, 10) == division([("b", 2)], 0, 1.0 / 3.0)
  expect comparison.divide(9, 10) == division([("b", 9)], 0, 2.0 / 3.0)
  expect comparison.divide(10, 10) == division([("b", 10)], 0, 2.0 / 3.0)
  expect comparison.divide(11, 10) == division([("b", 10)], 1, 2.0 / 3.0)
}

test "with a minimum, a budget of 0 doesn't pause one solver for another" {
  comparison = a_and_b([0, none], [none, 0])
  expect comparison.divide(0) == division([("a", 0), ("b", 0)], 0, 1.0)
  expect comparison.divide(0, 1) == division([("a", 0)], 0, 0.5)
}

test "a lone solver has all of a budget that's below the minimum" {
  problem = profiles.Problem { name: "p", best_known: 0.0, baseline: 10.0 }
  expect profiles.compare([problem], [run_of("a", "p", [(1, 0.0)])]).divide(9, 10)
    == division([("a", 9)], 0, 1.0)
}
