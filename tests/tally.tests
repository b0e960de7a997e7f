import profiles { Tally }
import ./helpers { compare_on_zero, run_of, solving }

test "runs that fell short stay in the denominator" {
  comparison = compare_on_zero([
    solving("a", "p", 10),
    run_of("a", "p", [(1, 5.0)], :cut_off, 20),
    run_of("a", "p", [], :failed, 3),
    run_of("a", "p", [(1, 5.0)]),
  ])

  profile = comparison.profiles[0]
  at_first = Tally {
    budget: 9,
    attempts: 4,
    reached: 0,
    undecided: 0,
    share: 0.0,
    best_case_share: 0.0,
  }

  at_cutoff = Tally { ..at_first, budget: 20, reached: 1, share: 0.25, best_case_share: 0.25 }
  expect profile.tally(9) == at_first
  expect profile.tally(20) == at_cutoff
  expect profile.tally(21) == Tally { ..at_cutoff, budget: 21, undecided: 1, best_case_share: 0.5 }
}

test "a problem that nobody solved stays in the denominator" {
  comparison = compare_on_zero([solving("a", "easy", 1), solving("a", "hard", none)])
  expect comparison.profiles[0].tally(100).share == 0.5
}

test "repeating an easy problem doesn't raise the share" {
  runs = List.filled(9, solving("a", "easy", 1)) + [solving("a", "hard", none)]
  tally = compare_on_zero(runs).profiles[0].tally(100)
  expect (tally.reached, tally.attempts, tally.share) == (9, 10, 0.5)
}

test "shares are exact even if the run counts have no small common multiple" {
  var runs = List<profiles.Run>()
  for count in 1..=120 {
    runs.grow_by(count, solving("a", "p{count}", if count % 3 == 0 { 1 } else { 2 }))
  }

  comparison = compare_on_zero(runs)
  expect comparison.profiles[0].tally(1).share == 1.0 / 3.0
  expect comparison.profiles[0].tally(2).share == 1.0
}
