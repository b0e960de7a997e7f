import profiles { Run }
import ./helpers { compare_on_best, repeats, run_of, solving }

// Describes each lead as its start and leaders, and then where doubt begins, if it does.
fn leads_of(runs: [Run]) -> List<Text> {
  compare_on_best(runs).leads().map(lead => {
    doubt = lead.in_doubt_from.map(budget => " ?{budget}") else ""
    "{lead.start}:{lead.leaders.join("=")}{doubt}"
  })
}

test "a quick solver leads first, and a thorough one later" {
  runs = repeats("quick", "p", 2, [(1, 5)]) + repeats("thorough", "p", 2, [(1, 40), (1, 70)])
  expect leads_of(runs) == ["0:", "5:quick", "40:quick=thorough", "70:thorough"]

  comparison = compare_on_best(runs)
  expect comparison.leaders_at(4).is_empty()
  expect comparison.leaders_at(69) == ["quick", "thorough"]
  expect comparison.leaders_at(70) == ["thorough"]
}

test "a lead that only widens isn't a change" {
  expect leads_of(repeats("a", "p", 3, [(1, 0), (1, 2), (1, 3)]) + repeats("b", "p", 3, [(1, 4)]))
    == ["0:a"]
}

test "solvers that step together stay tied" {
  expect leads_of(repeats("a", "p", 2, [(1, 5), (1, 9)]) + repeats("b", "p", 2, [(1, 5), (1, 9)]))
    == ["0:", "5:a=b"]
}

test "ten tenths tie with one whole" {
  expect leads_of([solving("a", "p", 5)] + repeats("b", "p", 10, [(10, 5)])) == ["0:", "5:a=b"]
}

test "a lead is in doubt past the cutoff of a rival that could have matched it" {
  runs = [solving("a", "p", 5), run_of("b", "p", [], :cut_off, 30)]
  expect leads_of(runs) == ["0:", "5:a ?31"]
}

test "a cutoff raises no doubt if it couldn't change the leaders" {
  cut_off = run_of("b", "p", [], :cut_off, 30)
  expect leads_of([solving("a", "p", 5), solving("b", "p", none), cut_off]) == ["0:", "5:a"]
  expect leads_of([solving("a", "p", none), solving("b", "p", 5), cut_off]) == ["0:", "5:b"]
}

test "a tie is in doubt if either side was cut off" {
  runs = repeats("a", "p", 2, [(1, 5)]) + [solving("b", "p", 5), run_of("b", "p", [], :cut_off, 30)]
  expect leads_of(runs) == ["0:", "5:a=b ?31"]
}
