const lowest = Problem { name: "p" }
const highest = Problem { name: "p", goal: :maximize }

// The values come at efforts 0, 1, 2 and so on.
fn run_of(values: [F64]) -> Run {
  history = List.filled_by(values.size, at => Point { effort: at, value: values[at] })
  Run { solver: "a", problem: "p", history, ending: :cut_off, spent: 10 }
}

test "targets lie between the best value and the baseline" {
  expect derive(lowest, [run_of([110.0, 10.0])], [1.0, 0.5, 0.1, 0.0])
    == Targets { best: 10.0, baseline: 110.0, values: [110.0, 60.0, 20.0, 10.0] }
  expect derive(highest, [run_of([10.0, 110.0])], [1.0, 0.5, 0.1, 0.0])
    == Targets { best: 110.0, baseline: 10.0, values: [10.0, 60.0, 100.0, 110.0] }
}

test "one wild start doesn't make the targets easy" {
  runs = [run_of([1e30, 0.0]), run_of([8.0]), run_of([10.0])]
  expect derive(lowest, runs, [0.5])?.values == [5.0]
}

test "of two middle starts, the baseline is the worse" {
  runs = [run_of([4.0]), run_of([8.0]), run_of([])]
  expect derive(lowest, runs, [0.5])?.baseline == 8.0
  expect derive(highest, runs, [0.5])?.baseline == 4.0
}

test "invalid and late solutions set neither end" {
  var run = run_of([F64.infinity(), F64.nan(), 10.0, 2.0, -F64.infinity()])
  run.history.push(Point { effort: 0, value: 99.0, is_valid: false })
  run.history.push(Point { effort: 9, value: -99.0, is_valid: false })
  run.history.push(Point { effort: 11, value: -99.0 })
  expect derive(lowest, [run], [0.5]) == Targets { best: 2.0, baseline: 10.0, values: [6.0] }
}

test "without a valid solution there are no targets" {
  known = Problem { name: "p", best_known: 0.0, baseline: 5.0 }
  expect derive(each(lowest, known), [run_of([]), run_of([F64.nan()])], [0.5]) is none
}

test "a known best is used until a run beats it" {
  runs = [run_of([10.0, 4.0])]
  expect derive(Problem { name: "p", best_known: 0.0 }, runs, [0.5])?.values == [5.0]
  expect derive(Problem { name: "p", best_known: 6.0 }, runs, [0.5])?.values == [7.0]
}

test "a given baseline is used, even if no run is that good" {
  runs = [run_of([10.0, 4.0])]
  expect derive(Problem { name: "p", baseline: 20.0 }, runs, [0.5])?.values == [12.0]
  expect derive(Problem { name: "p", baseline: 1.0 }, runs, [0.5, 0.0])?.values == [1.0, 1.0]
}

test "values that are far apart neither overflow nor lose their ends" {
  most = F64.max_value()
  expect derive(lowest, [run_of([most, -most])], [1.0, 0.5, 0.0])?.values == [most, 0.0, -most]
  wide = try derive(lowest, [run_of([most, -most])], [0.75])
  expect (wide.values[0] / most - 0.5).abs() < 1e-15
  expect derive(lowest, [run_of([1.0, -1e20])], [1.0])?.values == [1.0]
}

test "a smaller gap never gives an easier target" (a: Finite, b: Finite, one: Gap, other: Gap) {
  (low, high) = (min(a, b), max(a, b))
  tight = part_way(low, high, min(one, other))
  loose = part_way(low, high, max(one, other))
  expect low <= tight <= loose <= high
}

test "a target of zero has no minus sign" {
  targets = try derive(highest, [run_of([-5.0, 5.0])], [0.5])
  expect targets.values[0].bits() == 0
}

test "nor has one that's too close to zero for a float" {
  expect part_way(-5e-324, each(0.0, -0.0), each(0.9, 1.0)).bits() == 0
}

test "a target that's halfway between two floats goes to the even one" {
  start = F64(1 << 53)
  expect part_way(start, start + 4.0, 0.25) == start
  expect part_way(start, start + 4.0, 0.75) == start + 4.0
}
