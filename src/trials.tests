import ./runs { Point }

fn trials_of(outcomes: [Outcome]) -> Trials {
  Trials { problem: "p", gap: 0.5, target: 1.0, outcomes }
}

test "every run has an outcome, even where there's no target" {
  history: List<Point> = [Point { effort: 3, value: 1.0 }]
  found = Run { solver: "a", problem: "p", history, ending: :finished, spent: 5 }
  runs = [found, Run { ..found, history: [], ending: :cut_off }]
  expect Trials("p", :minimize, 0.5, 1.0, runs).outcomes == [:reached(3), :cut_off(5)]
  expect Trials("p", :minimize, 0.5, none, runs).outcomes == [:missed(5), :cut_off(5)]
}

test "a cut-off run is undecided past its cutoff, and is never a success" {
  trials = trials_of([:reached(10), :cut_off(20), :missed(5)])
  budgets: List<Effort> = [9, 10, 20, 21, Int.max_value()]
  expect budgets.map(budget => trials.reached_by(budget)) == [0, 1, 1, 1, 1]
  expect budgets.map(budget => trials.undecided_at(budget)) == [0, 0, 0, 1, 1]
}

test "the median is of all the runs, and not only of those that succeeded" {
  expect trials_of([:reached(30), :reached(10), :reached(20)]).median_effort() == 20
  expect trials_of([:reached(30), :reached(10), :cut_off(5)]).median_effort() == 30
  expect trials_of([:reached(10), :missed(5)]).median_effort() == 10
  expect trials_of([:reached(10), :cut_off(50), :missed(5)]).median_effort() is none
}

test "the expected effort charges for the runs that fell short" {
  expect trials_of([:reached(10), :reached(30), :cut_off(100), :missed(20)]).expected_effort()
    == 80.0
  expect trials_of([:cut_off(100), :missed(20)]).expected_effort() is none
}

test "the largest efforts add up without overflow" {
  most = Int.max_value()
  expect trials_of([:reached(most), :cut_off(most)]).expected_effort() == 2.0 * F64(most)
}
