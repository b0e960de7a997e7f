import profiles { Pairing, Point, Problem, Refusal, Summary, compare }
import ./helpers { compare_on_zero, problems_named, run_of }

test "every solver is measured against the same targets" {
  runs = [run_of("slow", "p", [(1, 10.0), (50, 0.0)]), run_of("fast", "p", [(1, 10.0), (2, 4.0)])]
  comparison = compare(problems_named(["p"]), runs, [0.5, 0.1])
  expect comparison.targets.get("p")?.values == [5.0, 1.0]
  expect comparison.profiles.map(profile => profile.solver) == ["fast", "slow"]

  fast = try comparison.profile("fast")
  slow = try comparison.profile("slow")
  expect fast.trials.flat_map(trials => trials.outcomes) == [:reached(2), :missed(100)]
  expect slow.trials.flat_map(trials => trials.outcomes) == [:reached(50), :reached(50)]
  expect comparison.profile("other") is none
}

test "the default gaps are those in the README, and each target is labeled with its own" {
  comparison = compare(problems_named(["p"]), [run_of("a", "p", [(1, 20_000.0), (2, 0.0)])])
  expect comparison.profiles[0].trials.map(trials => (trials.gap, trials.target))
    == [(0.5, 10_000.0), (0.1, 2000.0), (0.01, 200.0), (0.001, 20.0), (0.0001, 2.0)]
}

test "solvers are listed in the byte order of their names" {
  names: List<Text> = ["b", "é", "a10", "B", "a", "", "a9", "A", "z"]
  comparison = compare_on_zero(names.map(name => run_of(name, "p", [])))
  expect comparison.profiles.map(profile => profile.solver)
    == ["", "A", "B", "a", "a10", "a9", "b", "z", "é"]

  expect comparison.profile("b")?.solver == "b"
  expect comparison.profile("Z") is none
}

test "each problem has its own goal and targets" {
  problems = [Problem { name: "cost" }, Problem { name: "profit", goal: :maximize }]
  history: List<(profiles.Effort, F64)> = [(1, 5.0), (2, 9.0), (3, 3.0)]
  comparison =
    compare(problems, [run_of("a", "profit", history), run_of("a", "cost", history)], [0.5])
  found = comparison.profiles[0].trials.map(
    trials => (trials.problem, trials.target, trials.median_effort())
  )
  expect found == [("cost", 4.0, 3), ("profit", 7.0, 2)]
}

test "a problem that nobody solved has no targets, and its runs are kept" {
  comparison = compare(problems_named(["p"]), [run_of("a", "p", [], :cut_off)], [0.5, 0.1])
  expect comparison.targets.is_empty()
  expect comparison.profiles[0].trials.flat_map(trials => trials.outcomes)
    == [:cut_off(100), :cut_off(100)]
}

test "the summary shows the endings, and the points that didn't count" {
  var overran = run_of("a", "p", [(1, F64.nan()), (2, 5.0), (101, 1.0)], :cut_off)
  overran.history.push(Point { effort: 3, value: 0.0, is_valid: false })
  runs = [
    overran,
    run_of("a", "p", [], :failed),
    run_of("a", "p", [], :failed),
    run_of("a", "p", []),
  ]
  expect compare(problems_named(["p"]), runs).profiles[0].summaries
    == [Summary { problem: "p", runs: 4, cut_off: 1, failed: 2, invalid_points: 2, late_points: 1 }]
}

test "a point exactly at the end of its run is neither late nor refused" {
  run = run_of("a", "p", [(100, 1.0)], each(:cut_off, :finished, :failed), 100)
  profile = compare(problems_named(["p"]), [run], [0.0]).profiles[0]
  expect profile.summaries[0].late_points == 0
  expect profile.trials[0].outcomes == [:reached(100)]
}

test "input that can't be compared fairly is refused" {
  one = problems_named(["p"])
  run = run_of("a", "p", [(1, 1.0)])
  expect compare(one, []) fails :no_runs
  expect compare(one, [run], []) fails :no_gaps
  expect compare(problems_named(["p", "p"]), [run]) fails :repeated_problem("p")
  expect compare(one, [run, run_of("a", "q", [])]) fails :unknown_problem(1)
  expect compare(one, [
    run,
    run_of("a", "p", [(101, 1.0)], each(:finished, :failed)),
  ]) fails :point_after_end(1)
}

test "a solver can't skip a problem" {
  runs = [run_of("a", "p", []), run_of("a", "q", []), run_of("b", "p", [])]
  expect compare(problems_named(["p", "q"]), runs) fails :missing_runs(Pairing {
    solver: "b",
    problem: "q",
  })

  expect "{Refusal.missing_runs(Pairing { solver: "b", problem: "q" })}" == "b has no run on q"
}

test "a refusal says what's wrong" {
  refusals: List<Refusal> = [
    :no_runs,
    :no_gaps,
    :repeated_problem("p"),
    :unknown_problem(3),
    :point_after_end(4),
  ]

  expect refusals.map(refusal => "{refusal}") == [
    "there are no runs to compare",
    "there are no gaps to derive targets from",
    "the problem p is listed twice",
    "run 3 is on a problem that isn't listed",
    "run 4 has a point after the effort at which it finished or failed",
  ]
}

test "a problem that nobody ran is refused" {
  expect compare(problems_named(["p", "q"]), [run_of("a", "p", [])]) fails :missing_runs(Pairing {
    solver: "a",
    problem: "q",
  })
}
