// Runs a large study through every call, checks that the answers agree, and prints the times.

import profiles { Point, Problem, Run }
import random

const problem_count = 200
const solver_count = 10
const cutoff = 10_000_000

data Mismatch { what: Text }

// About 60,000 runs and 3 million points. The numbers of repeats differ, as they do in practice.
fn noisy_runs(problems: [Problem]) -> List<Run> {
  var rng = random.new(1), runs = List<Run>()
  for problem in problems {
    for solver in 0..solver_count {
      pace = 100 * (1 + solver) * (1 + rng.below(100))
      shrink = 0.6 + 0.4 * rng.float()
      for _ in 0..10 + rng.below(41) {
        var effort = 0, value = 1000.0, history = List<Point>()
        for _ in 0..50 {
          effort += 1 + rng.below(pace)
          value *= shrink + (1.0 - shrink) * rng.float() / F64(1 + solver)
          history.push(Point { effort, value, is_valid: rng.below(20) > 0 })
        }

        runs.push(Run {
          solver: "s{solver}",
          problem: problem.name,
          history,
          ending: :cut_off,
          spent: cutoff,
        })
      }
    }
  }

  runs
}

// A hard case for dividing a budget: each success costs more than the last, so that the solvers
// take turns one run at a time. It's slower still if each of a run's targets needs its own step.
fn slowing_runs(problems: [Problem]) -> List<Run> {
  List.filled_by(2 * problems.size, at => {
    (problem, solver) = (at / 2, at % 2)
    history: List<Point> = [
      Point { effort: problem * problem, value: 0.0, is_valid: problem % 2 == solver },
    ]
    Run {
      solver: "s{solver}",
      problem: problems[problem].name,
      history,
      ending: :finished,
      spent: problem * problem,
    }
  })
}

// A hard case for clear leads: each solver in turn pulls clear until the others catch up, and
// nearly every success comes at an effort of its own.
fn overtaking_runs(problems: [Problem]) -> List<Run> {
  var rng = random.new(2), runs = List<Run>()
  for at, problem in problems {
    for solver in 0..solver_count {
      for _ in 0..10 + rng.below(41) {
        // In each round, the solvers take turns to improve on half of the problems.
        history = List.filled_by(5, target => {
          round = 2 * target + at % 2
          turn = round * solver_count + (solver + round) % solver_count
          Point { effort: turn * cutoff + rng.below(cutoff), value: 5.0 * 0.1.powi(target) }
        })

        runs.push(Run {
          solver: "s{solver}",
          problem: problem.name,
          history,
          ending: :finished,
          spent: Int.max_value(),
        })
      }
    }
  }

  runs
}

fn timed<T, E>(what: Str, work: fn() -> T fails E) -> T fails E {
  start = Clock.monotonic()
  result = work()
  Console.print("{what}: {(Clock.monotonic() - start).ms()} ms")
  result
}

fn confirm(holds: Bool, what: Str) {
  if not holds { fail Mismatch { what } }
}

fn check_study(problems: [Problem], runs: [Run], budget: profiles.Effort) {
  Console.print("{runs.size} runs, {runs.sum(run => run.history.size)} points")
  comparison = timed("compare", () => profiles.compare(problems, runs))
  curves = timed("curves", () => comparison.profiles.map(profile => profile.curve()))
  leads = timed("leads", () => comparison.leads())
  pairs = timed("complements", () => comparison.complements(budget))
  division = timed("divide", () => comparison.divide(budget))
  Console.print("{leads.size} leads, {pairs.size} pairs, {division.turns.size} turns")

  for at, profile in comparison.profiles {
    last = curves[at][curves[at].size - 1]
    confirm(last == profile.tally(last.budget), "a curve ends at its tally")
    confirm(division.share >= profile.tally(budget).share, "the division matches any one solver")
  }

  last = leads[leads.size - 1]
  confirm(last.leaders == comparison.leaders_at(Int.max_value()), "the last lead lasts")
  confirm(
    division.turns.sum(turn => turn.effort) + division.unspent == budget,
    "the efforts add up",
  )

  check_minimum_turns(comparison, budget)
  check_luck(comparison, budget)
}

fn check_minimum_turns(comparison: profiles.Comparison, budget: profiles.Effort) {
  for minimum in [1000, 100_000, Int.max_value()] {
    division = timed("divide with a minimum of {minimum}", () => comparison.divide(budget, minimum))
    Console.print("{division.turns.size} turns")
    confirm(
      division.turns.all(turn => turn.effort >= min(minimum, budget)),
      "each turn lasts the minimum, or the whole budget",
    )

    confirm(
      comparison.profiles.all(profile => division.share >= profile.tally(budget).share),
      "a division with a minimum matches any one solver",
    )
  }
}

fn check_luck(comparison: profiles.Comparison, budget: profiles.Effort) {
  contests = timed("contests", () => comparison.contests(budget))
  contenders = timed("contenders", () => comparison.contenders(budget))
  clear_leads = timed("clear leads", () => comparison.clear_leads())
  Console.print("{contenders.size} contenders, {clear_leads.size} clear leads")

  solvers = comparison.profiles.size
  confirm(contests.size == solvers * (solvers - 1) / 2, "every pair has a contest")
  confirm(
    comparison.leaders_at(budget).all(leader => contenders.has(leader)),
    "every leader is a contender",
  )

  for lead in clear_leads {
    last = lead.last_clear else Int.max_value()
    confirm(is_clear(comparison, lead.solver, lead.first_clear), "a lead is clear at its first")
    confirm(is_clear(comparison, lead.solver, last), "a lead is clear at its last")
    if lead.first_clear > 0 {
      confirm(not is_clear(comparison, lead.solver, lead.first_clear - 1), "it isn't just before")
    }

    if last < Int.max_value() {
      confirm(not is_clear(comparison, lead.solver, last + 1), "it isn't just after")
    }
  }
}

fn is_clear(comparison: profiles.Comparison, solver: Str, budget: profiles.Effort) -> Bool {
  contests = comparison.contests(budget)
  contests.count(contest => contest.clearly_ahead == solver) == comparison.profiles.size - 1
}

fn problems_numbered(count: Size) -> List<Problem> {
  List.filled_by(count, at => Problem { name: "p{at}" })
}

fn main() {
  some_problems = problems_numbered(problem_count)
  check_study(some_problems, noisy_runs(some_problems), cutoff)

  Console.print("Solvers that keep overtaking each other")
  bounded = some_problems.map(problem => Problem { ..problem, best_known: 0.0, baseline: 10.0 })
  check_luck(profiles.compare(bounded, overtaking_runs(bounded)), 45 * cutoff)

  many_problems = problems_numbered(10_000)
  check_study(many_problems, slowing_runs(many_problems), Int.max_value())
}
