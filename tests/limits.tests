// The answers that could mislead a user, which README.md warns of.

import profiles { ClearLead, Ending, Problem, Run, compare }
import ./helpers { compare_on_zero, leads_of, repeats, result_of, run_of, solving }

test "the expected effort takes a restart as free" {
  crashes = List.filled(99, run_of("a", "p", [], :failed, 0))
  comparison = compare_on_zero([solving("a", "p", 10), solving("b", "p", 11)] + crashes)
  (a, b) = (comparison.profiles[0].trials[0], comparison.profiles[1].trials[0])
  expect (a.expected_effort(), a.median_effort()) == (10.0, none)
  expect (b.expected_effort(), b.median_effort()) == (11.0, 11)
  expect leads_of(comparison) == ["0:", "10:a", "11:b"]
}

test "runs that are listed twice pass for independent ones" {
  runs = repeats("a", "p", 10, [(9, 5)]) + repeats("b", "p", 10, [(4, 5)])
  once = compare_on_zero(runs)
  expect once.contests(5).map(result_of) == [(0.5, "0.656546", none)]
  expect once.clear_leads().is_empty()

  twice = compare_on_zero(runs + runs)
  expect twice.contests(5).map(result_of) == [(0.5, "0.458258", "a")]
  expect twice.clear_leads()
    == [ClearLead { solver: "a", start: 5, first_clear: 5, last_clear: none }]
}

test "a run that has reached every target raises no doubt, however good its late points are" {
  runs = [
    run_of("a", "p", [(0, 1000.0), (5, 100.0)]),
    run_of("b", "p", [(0, 1000.0), (9, 100.0), (11, 1.0)], :cut_off, 10),
  ]

  comparison = compare([Problem { name: "p" }], runs, [0.0])
  expect comparison.targets.get("p")?.values == [100.0]
  expect leads_of(comparison) == ["0:", "5:a", "9:a=b"]
  expect comparison.profile("b")?.summaries[0].late_points == 1
}

// a always solves p, and b never does. Nobody solves q.
fn with_an_unsolved_problem(ending: Ending) -> profiles.Comparison {
  on_q = ["a", "b"].map(solver => run_of(solver, "q", [], ending))
  compare_on_zero(repeats("a", "p", 10, [(10, 5)]) + repeats("b", "p", 10) + on_q)
}

test "a cutoff on a problem that nobody solved can end a clear lead" {
  lead = ClearLead { solver: "a", start: 5, first_clear: 5, last_clear: none }
  cut_off = with_an_unsolved_problem(:cut_off)
  expect cut_off.clear_leads() == [ClearLead { ..lead, last_clear: 100 }]
  expect cut_off.contenders(101) == ["a", "b"]

  finished = with_an_unsolved_problem(:finished)
  expect finished.clear_leads() == [lead]
  expect finished.contenders(101) == ["a"]
}
