import profiles { Finite, Gap, Problem, compare }
import ./helpers { run_of }

fn targets_between(best_known: Finite, baseline: Finite, gaps: [Gap]) -> List<F64>? {
  problem = Problem { name: "p", best_known, baseline }
  comparison =
    compare([problem], [run_of("a", "p", [(1, best_known / 2.0 + baseline / 2.0)])], gaps)
  comparison.targets.get("p")?.values
}

test "a run that lands exactly on a target reaches it, and one just short of it doesn't" {
  problem = Problem { name: "p", best_known: 0.0, baseline: 90.0 }
  runs = [run_of("a", "p", [(5, 63.0)]), run_of("a", "p", [(5, 63.00000000000001)])]
  trials = compare([problem], runs, [0.7]).profiles[0].trials[0]
  expect trials.outcomes == [:reached(5), :missed(100)]
  expect trials.target == 63.0
  expect targets_between(0.0, 100.0, [0.29]) == [29.0]
}

test "so does one that maximizes, with derived ends and the default gaps" {
  runs = [0.9, 0.85, 0.8499999999999999].map(value => run_of("a", "p", [(1, 0.8), (2, value)]))
  comparison = compare([Problem { name: "p", goal: :maximize }], runs)
  expect comparison.targets.get("p")?.values == [0.85, 0.89, 0.899, 0.8999, 0.89999]

  tally = comparison.profiles[0].tally(2)
  expect (tally.attempts, tally.reached, tally.share) == (15, 6, 0.4)
}

test "the ends and the gap are taken as their shortest decimals" {
  expect targets_between(-1e308, 1e308, [0.0, 0.5, 0.75, 1.0]) == [-1e308, 0.0, 5e307, 1e308]
  expect targets_between(0.1, 0.7, [0.5]) == [0.4]
  expect targets_between(0.0, 90.0, [0.3333333333333333]) == [29.999999999999996]
}
