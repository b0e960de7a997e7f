import profiles { Effort, Run }
import ./helpers { compare_on_best, run_of, solving }

// Describes each lead as its start and leaders, and then where doubt begins, if it does.
fn leads_of(runs: [Run]) -> List<Text> {
  compare_on_best(runs).leads().map(lead => {
    doubt = lead.in_doubt_from.map(budget => " ?{budget}") else ""
    "{lead.start}:{lead.leaders.join("=")}{doubt}"
  })
}

fn repeats(solver: Str, efforts: [Effort?]) -> List<Run> {
  efforts.map(effort => solving(solver, "p", effort))
}

test "a quick solver leads first, and a thorough one later" {
  runs = repeats("quick", [5, none]) + repeats("thorough", [40, 70])
  expect leads_of(runs) == ["0:", "5:quick", "40:quick=thorough", "70:thorough"]

  comparison = compare_on_best(runs)
  expect comparison.leaders_at(4).is_empty()
  expect comparison.leaders_at(69) == ["quick", "thorough"]
  expect comparison.leaders_at(70) == ["thorough"]
}

test "a lead that only widens isn't a change" {
  expect leads_of(repeats("a", [0, 2, 3]) + repeats("b", [4, none, none])) == ["0:a"]
}

test "solvers that step together stay tied" {
  expect leads_of(repeats("a", [5, 9]) + repeats("b", [5, 9])) == ["0:", "5:a=b"]
}

test "ten tenths tie with one whole" {
  expect leads_of(repeats("a", [5]) + List.filled(10, solving("b", "p", 5))) == ["0:", "5:a=b"]
}

test "a lead is in doubt past the cutoff of a rival that could have matched it" {
  runs = repeats("a", [5]) + [run_of("b", "p", [], :cut_off, 30)]
  expect leads_of(runs) == ["0:", "5:a ?31"]
}

test "a cutoff raises no doubt if it couldn't change the leaders" {
  cut_off = run_of("b", "p", [], :cut_off, 30)
  expect leads_of(repeats("a", [5]) + repeats("b", [none]) + [cut_off]) == ["0:", "5:a"]
  expect leads_of(repeats("a", [none]) + repeats("b", [5]) + [cut_off]) == ["0:", "5:b"]
}

test "a tie is in doubt if either side was cut off" {
  runs = repeats("a", [5, none]) + repeats("b", [5]) + [run_of("b", "p", [], :cut_off, 30)]
  expect leads_of(runs) == ["0:", "5:a=b ?31"]
}
