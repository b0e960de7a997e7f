import profiles { Pair }
import ./helpers { across, compare_on_best, solving }

test "solvers that are good at different problems come first" {
  runs = across("broad", [5, 5, 5, none])
    + across("narrow", [5, none, none, none])
    + across("odd", [none, none, 5, 50])

  comparison = compare_on_best(runs)
  expect comparison.complements(50) == [
    Pair { first: "broad", second: "odd", share: 1.0, gain: 0.25 },
    Pair { first: "narrow", second: "odd", share: 0.75, gain: 0.25 },
    Pair { first: "broad", second: "narrow", share: 0.75, gain: 0.0 },
  ]

  // With less effort, odd has nothing that broad lacks.
  expect comparison.complements(49)[0]
    == Pair { first: "narrow", second: "odd", share: 0.5, gain: 0.25 }
}

test "an unreliable solver doesn't complement its twin" {
  runs = [
    solving("a", "p", 5),
    solving("a", "p", none),
    solving("b", "p", none),
    solving("b", "p", 5),
  ]
  expect compare_on_best(runs).complements(5)
    == [Pair { first: "a", second: "b", share: 0.5, gain: 0.0 }]
}

test "one solver makes no pairs" {
  expect compare_on_best(across("a", [5])).complements(5).is_empty()
}
