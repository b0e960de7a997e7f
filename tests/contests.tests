import profiles { Comparison, Contest, Effort, Point, Problem, Run, Strictness }
import ./helpers {
  against_stopped_runs, compare_on_zero, falling_short, opposite_runs, overtaking_runs, repeats,
  result_of, run_of, solving, three_solvers_runs,
}

fn only_contest(comparison: Comparison, budget: Effort, strictness: Strictness = 3.0) -> Contest {
  [contest] = comparison.contests(budget, strictness) else panic("two solvers have one contest")
  contest
}

fn problems_of(contest: Contest) -> (List<Text>, List<Text>) {
  (contest.first_ahead_on, contest.second_ahead_on)
}

test "six successes against four may be luck" {
  comparison = compare_on_zero(repeats("a", "p", 10, [(6, 5)]) + repeats("b", "p", 10, [(4, 5)]))
  before = only_contest(comparison, 4)
  expect (before.difference.bits(), before.margin.bits(), before.clearly_ahead) == (0, 0, none)
  expect result_of(only_contest(comparison, 5)) == (0.2, "0.688247", none)
  expect comparison.leaders_at(5) == ["a"]
}

test "nine successes against one are more than luck" {
  comparison = compare_on_zero(repeats("a", "p", 10, [(1, 5)]) + repeats("b", "p", 10, [(9, 5)]))
  expect comparison.contests(5).map(result_of) == [(-0.8, "0.688247", "b")]
  expect problems_of(only_contest(comparison, 5)) == ([], ["p"])
}

// Each solver has one run on each problem, and just one of the two succeeds.
fn one_run_each(for_a: Size, for_b: Size) -> Comparison {
  var runs = List<Run>()
  for at in 0..for_a + for_b {
    (winner, loser) = if at < for_a { ("a", "b") } else { ("b", "a") }
    runs.extend([solving(winner, "p{at}", 5), falling_short(loser, "p{at}")])
  }

  compare_on_zero(runs)
}

test "a difference that equals the margin isn't enough" {
  expect result_of(only_contest(one_run_each(9, 0), 5)) == (1.0, "1.000000", none)
  expect result_of(only_contest(one_run_each(10, 0), 5)) == (1.0, "0.948683", "a")
}

// The float 1.4 is just below fourteen tenths.
test "a strictness is taken as its shortest decimal" {
  comparison = one_run_each(16, 9)
  expect result_of(only_contest(comparison, 5, 1.4)) == (0.28, "0.280000", none)
  expect only_contest(comparison, 5, 1.39).clearly_ahead == "a"
  expect only_contest(comparison, 5, 1.3999999999999997).clearly_ahead == "a"

  expect result_of(only_contest(one_run_each(0, 100), 5, 10.0)) == (-1.0, "1.000000", none)
  expect only_contest(one_run_each(0, 101), 5, 10.0).clearly_ahead == "b"
}

test "a strictness is from 1 to 10" {
  expect Strictness.of(each(0.99, 10.01, F64.nan())) is none
  expect Strictness.of(each(1.0, 10.0)) is not none
}

// The solvers have different numbers of runs on p, and q has no targets.
fn with_three_gaps() -> Comparison {
  var runs = [0.0, 0.0, 5.0].map(value => run_of("a", "p", [(5, value)], spent: 5))
    + [9.0, 10.0].map(value => run_of("b", "p", [(5, value)], spent: 5))

  for solver in ["a", "b"] {
    history: List<Point> = [Point { effort: 5, value: 0.0, is_valid: false }]
    runs.push(Run { solver, problem: "q", history, ending: :failed, spent: 5 })
  }

  problems = ["p", "q"].map(name => Problem { name, best_known: 0.0, baseline: 10.0 })
  profiles.compare(problems, runs, [0.0, 0.5, 0.9])
}

test "a run is one sample, however many targets it reaches" {
  expect result_of(only_contest(with_three_gaps(), 5)) == (13.0 / 36.0, "0.595119", none)
  expect result_of(only_contest(with_three_gaps(), 5, 1.5)) == (13.0 / 36.0, "0.297560", "a")
  expect problems_of(only_contest(with_three_gaps(), 5, 1.5)) == (["p"], [])
}

test "undecided attempts count against being clearly ahead, and leave the margin alone" {
  comparison = compare_on_zero(against_stopped_runs(4, :cut_off))
  expect result_of(only_contest(comparison, 10)) == (1.0, "0.688247", "a")
  expect result_of(only_contest(comparison, 11)) == (1.0, "0.688247", none)
  expect problems_of(only_contest(comparison, 10)) == (["p"], [])
  expect problems_of(only_contest(comparison, 11)) == ([], [])
}

test "a solver can be clearly ahead in all, and on no problem alone" {
  contest = only_contest(one_run_each(10, 0), 5)
  expect contest.clearly_ahead == "a"
  expect problems_of(contest) == ([], [])
}

test "solvers that complement each other are each clearly ahead on their own problem" {
  expect problems_of(only_contest(compare_on_zero(opposite_runs()), 5)) == (["p"], ["q"])
}

test "a contest lists problems in the comparison's order" {
  names: List<Text> = ["z", "p", "q"]
  runs = names.flat_map(name => repeats("a", name, 10, [(10, 5)]) + repeats("b", name, 10))
  comparison = compare_on_zero(runs)
  expect only_contest(comparison, 5).first_ahead_on == names

  narrowed = comparison.only(["q", "z"]) else panic("both are problems")
  expect only_contest(narrowed, 5).first_ahead_on == ["z", "q"]
}

test "a narrowed comparison has the margin of its own problems" {
  comparison = compare_on_zero(opposite_runs())
  expect result_of(only_contest(comparison, 5)) == (0.0, "0.486664", none)

  narrowed = comparison.only(["p"]) else panic("p is a problem")
  expect result_of(only_contest(narrowed, 5)) == (1.0, "0.688247", "a")
}

test "a margin adds up the problems' variances" {
  expect result_of(only_contest(compare_on_zero(overtaking_runs()), 10))
    == (2.0 / 15.0, "0.302620", none)
}

test "each pair has one contest, in the order of their names" {
  contests = compare_on_zero(three_solvers_runs()).contests(5)
  expect contests.map(contest => "{contest.first} {contest.second}") == ["a b", "a c", "b c"]
  expect contests.map(result_of)
    == [(0.1, "0.300000", none), (1.0, "0.688247", "a"), (0.9, "0.684797", "b")]
}

test "one solver has no contests" {
  expect compare_on_zero(repeats("a", "p", 10, [(10, 5)])).contests(5).is_empty()
}

test "a difference that's too small to show in the shares is still the nearest float" {
  // Each is a number of runs, and then how many of a's succeed, less how many of b's. Over
  // the problems, those parts add up to 1 over the product of the numbers of runs.
  leads: List<(Size, Int)> = [
    (2, -1),
    (3, -1),
    (5, -4),
    (7, -3),
    (11, -10),
    (13, -8),
    (17, -7),
    (19, -10),
    (23, 18),
    (29, 23),
    (31, 26),
    (37, 29),
    (41, 14),
    (43, 27),
    (47, 15),
    (53, 2),
  ]

  var runs = List<Run>()
  for (count, lead) in leads {
    for at in 0..count {
      runs.push(solving("a", "p{count}", if at < lead { 5 } else { none }))
      runs.push(solving("b", "p{count}", if at < -lead { 5 } else { none }))
    }
  }

  comparison = compare_on_zero(runs)
  expect comparison.leaders_at(5) == ["a", "b"]
  expect only_contest(comparison, 5).difference == 1.9178157068322365e-21
}
