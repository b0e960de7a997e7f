import profiles { Finite, Goal, Problem, Run, compare }
import ./helpers { run_of }

fn refusal_of(problems: [Problem], runs: [Run]) -> Text? {
  _ = compare(problems, runs) catch refusal { return "{refusal}" }
  none
}

fn problem_with(name: Str, goal: Goal, best_known: Finite?, baseline: Finite?) -> Problem {
  Problem { name, goal, best_known, baseline }
}

test "a forgotten goal doesn't crown the worst solver" {
  runs = [run_of("good", "p", [(1, 100.0)]), run_of("poor", "p", [(1, 5.0)])]
  expect refusal_of([Problem { name: "p", best_known: 100.0, baseline: 10.0 }], runs)
    == "the best known value of p is worse than its baseline, so check its goal"

  expect compare([problem_with("p", :maximize, 100.0, 10.0)], runs).leaders_at(1) == ["good"]
}

test "the first problem with backward ends is named, whatever its runs found" {
  var problems = [
    problem_with("r", :minimize, 7.0, 7.0),
    problem_with("q", :minimize, 100.0, 10.0),
    problem_with("p", :maximize, 10.0, 100.0),
  ]

  runs = [run_of("a", "p", [(1, 50.0)]), run_of("a", "q", []), run_of("a", "r", [(1, 7.0)])]
  expect refusal_of(problems, runs)
    == "the best known value of q is worse than its baseline, so check its goal"
  expect refusal_of(problems, runs[..2]) == "a has no run on r"

  problems[1].goal = :maximize
  expect refusal_of(problems, runs)
    == "the best known value of p is worse than its baseline, so check its goal"

  problems[2].goal = :minimize
  expect refusal_of(problems, runs) is none
}

test "equal ends are accepted, and so is one end alone" {
  ends: List<(Finite?, Finite?)> = [(7.0, 7.0), (0.0, -0.0), (7.0, none), (none, 7.0)]
  (best_known, baseline) = each(ends)
  problem = problem_with("p", each(Goal.all), best_known, baseline)
  expect refusal_of([problem], [run_of("a", "p", [(1, each(0.0, 100.0))])]) is none
}

test "every other refusal comes before the one for backward ends" {
  backward = problem_with("p", :minimize, 100.0, 10.0)
  run = run_of("a", "p", [])
  expect compare([backward], []) fails :no_runs
  expect compare([backward], [run], []) fails :no_gaps
  expect compare([backward, backward], [run]) fails :repeated_problem("p")
  expect compare([backward], [run, run_of("a", "q", [])]) fails :unknown_problem(1)
  expect compare([backward], [run, run_of("a", "p", [(101, 1.0)])]) fails :point_after_end(1)
  expect refusal_of([backward, Problem { name: "q" }], [run]) == "a has no run on q"
}
