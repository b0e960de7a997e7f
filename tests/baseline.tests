// Where the baseline falls when runs start at the best value, or at a placeholder.

import profiles { Point, Problem, Run, Targets, compare }
import ./helpers { leads_of, run_of, turns_of }

const plain = Problem { name: "p" }

// a comes within 1% of the optimum and b barely moves. Each of c's runs logs only its final value.
fn heuristics_and_exact(finals: [F64]) -> List<Run> {
  finals.map(value => run_of("c", "p", [(90, value)]))
    + [run_of("a", "p", [(0, 1000.0), (5, 101.0)]), run_of("b", "p", [(0, 1000.0), (5, 900.0)])]
}

fn shares_at(comparison: profiles.Comparison, budget: profiles.Effort) -> List<F64> {
  comparison.profiles.map(profile => profile.tally(budget).share)
}

test "runs that log only the optimum don't collapse the targets, however many there are" {
  problem = Problem { name: "p", best_known: each(none, 100.0, 150.0) }
  comparison = compare([problem], heuristics_and_exact(List.filled(each(2, 3, 30), 100.0)))
  expect comparison.targets.get("p")
    == Targets { best: 100.0, baseline: 1000.0, values: [550.0, 190.0, 109.0, 100.9, 100.09] }

  expect shares_at(comparison, 50) == [0.6, 0.0, 0.0]
  expect leads_of(comparison) == ["0:", "5:a", "90:c"]

  division = comparison.divide(50)
  expect turns_of(division) == [("a", 5)]
  expect (division.unspent, division.share) == (45, 0.6)
}

test "a best known value that no run found plays no part in the baseline" {
  problem = Problem { name: "p", best_known: 99.0 }
  expect compare([problem], heuristics_and_exact([100.0, 100.0, 100.0])).targets.get("p")
    == Targets { best: 99.0, baseline: 1000.0, values: [549.5, 189.1, 108.01, 99.901, 99.0901] }
}

test "a given baseline is used even if it's the best" {
  problem = Problem { name: "p", baseline: 100.0 }
  comparison = compare([problem], heuristics_and_exact([100.0, 100.0, 100.0]))
  expect comparison.targets.get("p")?.values == List.filled(5, 100.0)
  expect shares_at(comparison, 50) == [0.0, 0.0, 0.0]
}

test "a median that's merely close to the best is kept" {
  comparison = compare([plain], heuristics_and_exact([100.0, 100.5, 100.0]))
  expect comparison.targets.get("p")?.baseline == 100.5
  expect shares_at(comparison, 50) == [0.0, 0.0, 0.0]
}

fn maximizing(runs_at_best: Size) -> profiles.Comparison {
  values = List.filled(runs_at_best, 90.0) + [80.0, 60.0, 40.0, 10.0]
  runs = values.map(value => run_of("a", "p", [(1, value)]))
  compare([Problem { name: "p", goal: :maximize }], runs, [0.5])
}

test "a median that's the best gives way to that of the worse starts, and only then" {
  expect maximizing(5).targets.get("p") == Targets { best: 90.0, baseline: 40.0, values: [65.0] }
  expect shares_at(maximizing(5), 1) == [2.0 / 3.0]
  expect maximizing(4).targets.get("p") == Targets { best: 90.0, baseline: 80.0, values: [85.0] }
  expect shares_at(maximizing(4), 1) == [0.5]
}

test "later, invalid and late values aren't starts, so the baseline can still be the best" {
  runs = [
    run_of("a", "p", [(1, 100.0)]),
    run_of("a", "p", [(1, 100.0)]),
    run_of("a", "p", [(1, 100.0), (2, 500.0)]),
    Run { ..run_of("a", "p", []), history: [Point { effort: 1, value: 700.0, is_valid: false }] },
    run_of("a", "p", [(11, 700.0)], :cut_off, 10),
  ]

  comparison = compare([plain], runs)
  expect comparison.targets.get("p")
    == Targets { best: 100.0, baseline: 100.0, values: List.filled(5, 100.0) }
  expect shares_at(comparison, 1) == [0.6]
}

test "a run starts at the best of its valid points at its first effort" {
  var run = run_of("a", "p", [(1, 50.0), (1, 30.0)], :cut_off, 10)
  run.history.extend([
    Point { effort: 1, value: 20.0, is_valid: false },
    Point { effort: 4, value: 10.0 },
    Point { effort: 11, value: 1.0, is_valid: false },
  ])

  comparison = compare([plain], [run], [0.5])
  expect comparison.targets.get("p") == Targets { best: 10.0, baseline: 30.0, values: [20.0] }

  profile = comparison.profiles[0]
  expect profile.trials[0].outcomes == [:reached(4)]
  expect (profile.summaries[0].invalid_points, profile.summaries[0].late_points) == (2, 1)
}

test "a start of -0 is no worse than a best of 0" {
  (goal, worse) = each((profiles.Goal.minimize, 8.0), (profiles.Goal.maximize, -8.0))
  runs = [0.0, -0.0, 0.0, -0.0, worse].map(value => run_of("a", "p", [(1, value)]))
  expect compare([Problem { name: "p", goal }], runs).targets.get("p")?.baseline == worse
}

// Both solvers write 1e20 for "nothing yet". Then a gets to 5,000, and b to 10.
fn with_placeholders(is_valid: Bool) -> profiles.Comparison {
  var runs: List<Run> = [run_of("a", "p", [(1, 5000.0)]), run_of("b", "p", [(2, 10.0)])]
  for edit run in runs { run.history.push(Point { effort: 0, value: 1e20, is_valid }) }
  compare([plain], runs)
}

test "a finite placeholder counts unless it's marked invalid" {
  unmarked = with_placeholders(true)
  expect unmarked.targets.get("p")?.baseline == 1e20
  expect leads_of(unmarked) == ["0:", "1:a", "2:a=b"]
  expect turns_of(unmarked.divide(9)) == [("a", 1)]

  marked = with_placeholders(false)
  expect marked.targets.get("p")?.baseline == 5000.0
  expect leads_of(marked) == ["0:", "2:b"]
  expect turns_of(marked.divide(9)) == [("b", 2)]
}
