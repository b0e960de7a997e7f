import profiles { Comparison, Effort, Ending, Pair, Run }
import ./helpers { across, compare_on_zero, falling_short, solving }

test "solvers that are good at different problems come first" {
  runs = across("broad", [5, 5, 5, none])
    + across("narrow", [5, none, none, none])
    + across("odd", [none, none, 5, 50])

  comparison = compare_on_zero(runs)
  expect comparison.complements(50) == [
    Pair { first: "broad", second: "odd", share: 1.0, gain: 0.25, sure_gain: 0.25 },
    Pair { first: "narrow", second: "odd", share: 0.75, gain: 0.25, sure_gain: 0.25 },
    Pair { first: "broad", second: "narrow", share: 0.75, gain: 0.0, sure_gain: 0.0 },
  ]

  // With less effort, odd has nothing that broad lacks.
  expect comparison.complements(49)[0]
    == Pair { first: "narrow", second: "odd", share: 0.5, gain: 0.25, sure_gain: 0.25 }
}

test "an unreliable solver doesn't complement its twin" {
  runs = [
    solving("a", "p", 5),
    solving("a", "p", none),
    solving("b", "p", none),
    solving("b", "p", 5),
  ]
  expect compare_on_zero(runs).complements(5)
    == [Pair { first: "a", second: "b", share: 0.5, gain: 0.0, sure_gain: 0.0 }]
}

test "one solver makes no pairs" {
  expect compare_on_zero(across("a", [5])).complements(5).is_empty()
}

fn only_pair(comparison: Comparison, budget: Effort) -> (F64, F64, F64) {
  [pair] = comparison.complements(budget) else panic("two solvers make one pair")
  (pair.share, pair.gain, pair.sure_gain)
}

fn stopping_early(ending: Ending) -> List<Run> {
  [
    solving("a", "p", 10),
    falling_short("a", "q", ending, 5),
    falling_short("b", "p", ending, 5),
    solving("b", "q", 10),
  ]
}

test "cutoffs on different problems make no sure gain" {
  expect only_pair(compare_on_zero(stopping_early(:cut_off)), 10) == (1.0, 0.5, 0.0)
  expect only_pair(compare_on_zero(stopping_early(each(:finished, :failed))), 10) == (1.0, 0.5, 0.5)
}

test "a cutoff lowers the sure gain only once the budget is past it" {
  (a, b) = each(("a", "b"), ("b", "a"))
  runs = List.filled(3, solving(a, "p", 10))
    + [falling_short(a, "p")]
    + List.filled(3, falling_short(b, "p"))
    + [falling_short(b, "p", :cut_off)]
    + List.filled(3, falling_short(a, "q"))
    + [falling_short(a, "q", :cut_off)]
    + List.filled(4, solving(b, "q", 10))

  expect only_pair(compare_on_zero(runs), 10) == (0.875, 0.375, 0.375)
  expect only_pair(compare_on_zero(runs), 11) == (0.875, 0.375, 0.25)
}

test "pairs are ordered by their gain, and not by their sure gain" {
  runs = across("a", [5, 5, none, none])
    + [falling_short("b", "p0", :cut_off), falling_short("b", "p1", :cut_off)]
    + [solving("b", "p2", 5), solving("b", "p3", 5)]
    + across("c", [none, none, 5, none])

  pairs = compare_on_zero(runs).complements(11)
  expect pairs.map(pair => (pair.gain, pair.sure_gain)) == [(0.5, 0.0), (0.25, 0.25), (0.0, 0.0)]
}
