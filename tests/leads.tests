import ./helpers { compare_on_zero, leads_of, repeats, run_of, solving }

test "a quick solver leads first, and a thorough one later" {
  runs = repeats("quick", "p", 2, [(1, 5)]) + repeats("thorough", "p", 2, [(1, 40), (1, 70)])
  comparison = compare_on_zero(runs)
  expect leads_of(comparison) == ["0:", "5:quick", "40:quick=thorough", "70:thorough"]
  expect comparison.leaders_at(4).is_empty()
  expect comparison.leaders_at(69) == ["quick", "thorough"]
  expect comparison.leaders_at(70) == ["thorough"]
}

test "a lead that only widens isn't a change" {
  runs = repeats("a", "p", 3, [(1, 0), (1, 2), (1, 3)]) + repeats("b", "p", 3, [(1, 4)])
  expect leads_of(compare_on_zero(runs)) == ["0:a"]
}

test "solvers that step together stay tied" {
  runs = repeats("a", "p", 2, [(1, 5), (1, 9)]) + repeats("b", "p", 2, [(1, 5), (1, 9)])
  expect leads_of(compare_on_zero(runs)) == ["0:", "5:a=b"]
}

test "ten tenths tie with one whole" {
  runs = [solving("a", "p", 5)] + repeats("b", "p", 10, [(10, 5)])
  expect leads_of(compare_on_zero(runs)) == ["0:", "5:a=b"]
}

test "a lead is in doubt past the cutoff of a rival that could have matched it" {
  runs = [solving("a", "p", 5), run_of("b", "p", [], :cut_off, 30)]
  expect leads_of(compare_on_zero(runs)) == ["0:", "5:a ?31"]
}

test "a cutoff raises no doubt if it couldn't change the leaders" {
  (leader, other) = each(("a", "b"), ("b", "a"))
  runs = [solving(leader, "p", 5), solving(other, "p", none), run_of("b", "p", [], :cut_off, 30)]
  expect leads_of(compare_on_zero(runs)) == ["0:", "5:{leader}"]
}

test "a tie is in doubt if either side was cut off" {
  runs = repeats("a", "p", 2, [(1, 5)]) + [solving("b", "p", 5), run_of("b", "p", [], :cut_off, 30)]
  expect leads_of(compare_on_zero(runs)) == ["0:", "5:a=b ?31"]
}
