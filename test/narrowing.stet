// Checks that narrowing a large comparison is quick, and prints the times.

import profiles { Comparison, Point, Problem, Run }

data Mismatch { what: Text }

// On problem i, solver s has only the value 0, at effort 1 + (i + s) mod the number of solvers.
fn rotating(problem_count: Size, solver_count: Size) -> Comparison {
  problems = List.filled_by(problem_count, at => Problem { name: "p{at}" })
  var runs = List<Run>()
  for at, problem in problems {
    for solver in 0..solver_count {
      runs.push(Run {
        solver: "s{solver}",
        problem: problem.name,
        history: [Point { effort: 1 + (at + solver) % solver_count, value: 0.0 }],
        ending: :finished,
        spent: 100,
      })
    }
  }

  profiles.compare(problems, runs)
}

fn check_leaders_by_problem() {
  start = Clock.monotonic()
  comparison = rotating(20_000, 10)
  for at in 0..20_000 {
    leaders = comparison.only(["p{at}"])?.leaders_at(1)
    if leaders != ["s{(10 - at % 10) % 10}"] { fail Mismatch { what: "the leader on p{at}" } }
    if Clock.monotonic() - start > 5s { fail Mismatch { what: "5 s only got as far as p{at}" } }
  }

  Console.print("the leaders on each of 20,000 problems: {(Clock.monotonic() - start).ms()} ms")
}

fn main() { check_leaders_by_problem() }
