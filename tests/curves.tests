import ./helpers { compare_on_zero, run_of, solving }

test "a curve steps up at each success, and shows where cutoffs leave it open" {
  comparison = compare_on_zero([
    solving("a", "p", 30),
    solving("a", "p", 10),
    solving("a", "q", 10),
    run_of("a", "q", [], :cut_off, 20),
  ])

  curve = comparison.profiles[0].curve()
  expect curve.map(step => (step.budget, step.reached, step.share, step.best_case_share))
    == [(0, 0, 0.0, 0.0), (10, 2, 0.5, 0.5), (21, 2, 0.5, 0.75), (30, 3, 0.75, 1.0)]
  expect curve.all(step => step == comparison.profiles[0].tally(step.budget))
}

test "a success that took no effort is in the first step" {
  curve = compare_on_zero([solving("a", "p", 0)]).profiles[0].curve()
  expect curve.map(step => (step.budget, step.share)) == [(0, 1.0)]
}

test "a solver that reached nothing has a flat curve" {
  run = each(solving("a", "p", none), run_of("a", "p", [], :cut_off, Int.max_value()))
  curve = compare_on_zero([run]).profiles[0].curve()
  expect curve.map(step => (step.budget, step.share, step.best_case_share)) == [(0, 0.0, 0.0)]
}
