import profiles { Comparison, Division, Problem, compare }
import ./helpers { across, compare_on_zero, leads_of, run_of, solving, turns_of }

test "narrowing to some problems is like comparing only their runs" {
  runs = across("a", [5, 9, none]) + across("b", [7, 3, 4])
  narrowed = try compare_on_zero(runs).only(["p2", "p0"])
  expect narrowed == compare_on_zero(runs.filter(run => run.problem != "p1"))
}

test "narrowing needs problems that were compared" {
  comparison = compare_on_zero(across("a", [5, none]))
  expect comparison.only(["p1"]) is not none
  expect comparison.only(["p1", "other"]) is none
  expect comparison.only([]) is none
}

test "narrowing keeps the problems in their order, once each, and can be done again" {
  runs = List.filled_by(200, at => {
    (problem, solver) = (at / 10, at % 10)
    run_of("s{solver}", "p{problem}", [(1 + (problem + solver) % 10, 0.0)])
  })

  comparison = compare(List.filled_by(20, at => Problem { name: "p{at}" }), runs)
  narrowed = try comparison.only(["p10", "p2", "p10"])
  expect narrowed.targets.keys() == ["p2", "p10"]
  expect narrowed.profiles[0].summaries.map(summary => summary.problem) == ["p2", "p10"]
  expect narrowed.leaders_at(1) == ["s0", "s8"]
  expect narrowed.only(["p10"])?.leaders_at(1) == ["s0"]
  expect narrowed.only(["p3"]) is none
  expect narrowed.only([]) is none
}

// Nobody solves q, and the solvers have different numbers of runs on r.
fn uneven() -> Comparison {
  runs = [
    solving("a", "p", 3),
    solving("a", "q", none),
    run_of("a", "r", [(2, 5.0)]),
    run_of("a", "r", [(2, 5.0), (8, 0.0)]),
    solving("b", "p", none),
    solving("b", "q", none),
    solving("b", "r", 6),
  ]

  compare_on_zero(runs, [0.5, 0.0])
}

test "narrowing keeps every gap and run of each named problem, even one with no targets" {
  narrowed = try uneven().only(["r", "q"])
  expect narrowed.targets.keys() == ["r"] and narrowed.targets.get("r")?.values == [5.0, 0.0]

  tallies = narrowed.profiles.map(profile => profile.tally(8))
  expect tallies.map(tally => (tally.reached, tally.attempts, tally.share))
    == [(3, 6, 0.375), (2, 4, 0.5)]
  expect leads_of(narrowed) == ["0:", "2:a", "6:b"]

  division = narrowed.divide(8)
  expect turns_of(division) == [("a", 2), ("b", 6)] and division.share == 0.5
}

test "narrowed to a problem with no targets, nobody leads and nobody is run" {
  narrowed = try uneven().only(["q"])
  expect narrowed.targets.is_empty()
  expect narrowed.leaders_at(8).is_empty()
  expect narrowed.contenders(8) == ["a", "b"]
  expect narrowed.divide(8) == Division { turns: [], unspent: 8, share: 0.0 }
}
