// Checks that narrowing a large comparison is quick, and prints the times.

import profiles { Comparison, Gap, Point, Problem, Run }
import random { Rng }

const few = 20
const many = 20_000

// A cost that grew with the problems would be up to a thousand times as large with many as with
// few. This leaves room for cache misses and a busy machine.
const most_slowdown = 20

data Mismatch { what: Text }

// On problem i, solver s has only the value 0, at effort 1 + (i + s) mod the number of solvers.
fn rotating(
  problem_count: Size,
  solver_count: Size,
  gaps: [Gap] = profiles.default_gaps,
) -> Comparison {
  problems = List.filled_by(problem_count, at => Problem { name: "p{at}" })
  var runs = List<Run>()
  for at, problem in problems {
    for solver in 0..solver_count {
      runs.push(Run {
        solver: "s{solver}",
        problem: problem.name,
        history: [Point { effort: 1 + (at + solver) % solver_count, value: 0.0 }],
        ending: :finished,
        spent: 100,
      })
    }
  }

  profiles.compare(problems, runs, gaps)
}

fn check_leaders_by_problem() {
  start = Clock.monotonic()
  comparison = rotating(many, 10)
  for at in 0..many {
    leaders = comparison.only(["p{at}"])?.leaders_at(1)
    if leaders != ["s{(10 - at % 10) % 10}"] { fail Mismatch { what: "the leader on p{at}" } }
    if Clock.monotonic() - start > 5s { fail Mismatch { what: "5 s only got as far as p{at}" } }
  }

  Console.print("the leaders on each of {many} problems: {(Clock.monotonic() - start).ms()} ms")
}

// The least of several tries, since other work on the machine only ever adds time.
fn nanoseconds_to_narrow(comparison: Comparison, names: [Text], is_accepted: Bool) -> Int {
  borrowed = names.map(name => name[..])
  var least = Int.max_value()
  for _ in 0..5 {
    start = Clock.monotonic()
    var calls = 0
    while calls == 0 or Clock.monotonic() - start < 5ms {
      if (comparison.only(borrowed) is not none) != is_accepted {
        fail Mismatch { what: "whether the names are accepted" }
      }

      calls += 1
    }

    least = min(least, (Clock.monotonic() - start).micros() * 1000 / calls)
  }

  least
}

fn confirm_in_step(what: Str, with_few: Int, with_many: Int) {
  Console.print("  {what}: {with_few} ns with {few} problems, and {with_many} ns with {many}")
  if with_many > most_slowdown * with_few { fail Mismatch { what: "the time for {what}" } }
}

fn shuffled_names(edit rng: Rng, problem_count: Size) -> List<Text> {
  var names = List.filled_by(problem_count, at => "p{at}")
  rng.shuffle(edit names)
  names
}

// Whatever the study's shape and whichever names are given, only their number sets the time.
fn check_times_follow_the_names(edit rng: Rng) {
  solver_count = 1 + rng.below(4)
  gaps: List<Gap> = List.filled_by(1 + rng.below(8), _ => rng.float())
  Console.print("{solver_count} solvers and {gaps.size} gaps")
  (small, large) = (rotating(few, solver_count, gaps), rotating(many, solver_count, gaps))
  (small_names, large_names) = (shuffled_names(edit rng, few), shuffled_names(edit rng, many))

  for count in [1, 2 + rng.below(few - 1)] {
    (ours, theirs) = (small_names[..count], large_names[..count])
    confirm_in_step(
      "{count.with_noun("name", "names")}",
      nanoseconds_to_narrow(small, ours, true),
      nanoseconds_to_narrow(large, theirs, true),
    )

    confirm_in_step(
      "the same and an unknown one",
      nanoseconds_to_narrow(small, ours + ["other"], false),
      nanoseconds_to_narrow(large, theirs + ["other"], false),
    )
  }

  confirm_in_step(
    "each of all the names",
    nanoseconds_to_narrow(small, small_names, true) / few,
    nanoseconds_to_narrow(large, large_names, true) / many,
  )
}

fn main() {
  var rng = random.new(1)
  for _ in 0..4 { check_times_follow_the_names(edit rng) }
  check_leaders_by_problem()
}
