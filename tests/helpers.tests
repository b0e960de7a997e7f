import profiles { Comparison, Contest, Division, Effort, Ending, Gap, Point, Problem, Run }
import ./model { Study }

pub fn compared(study: Study) -> Comparison {
  gaps = study.own_gaps else return profiles.compare(study.problems, study.runs)
  profiles.compare(study.problems, study.runs, gaps)
}

pub fn turns_of(division: Division) -> List<(Text, Effort)> {
  division.turns.map(turn => (turn.solver, turn.effort))
}

// Describes each lead as its start and leaders, and then where doubt begins, if it does. So
// "5:a=b ?31" is a tie from 5 that's in doubt from 31.
pub fn leads_of(comparison: Comparison) -> List<Text> {
  comparison.leads().map(lead => {
    doubt = lead.in_doubt_from.map(budget => " ?{budget}") else ""
    "{lead.start}:{lead.leaders.join("=")}{doubt}"
  })
}

// The difference, the margin to six places, and who is clearly ahead.
pub fn result_of(contest: Contest) -> (F64, Text, Text?) {
  (contest.difference, contest.margin.to_fixed(6), contest.clearly_ahead)
}

pub fn problems_named(names: [Str]) -> List<Problem> { names.map(name => Problem { name }) }

pub fn run_of(
  solver: Str,
  problem: Str,
  history: [(Effort, F64)],
  ending: Ending = :finished,
  spent: Effort = 100,
) -> Run {
  points = history.map(((effort, value)) => Point { effort, value })
  Run { solver, problem, history: points, ending, spent }
}

// A run that finds the value 0 at this effort, or finishes without any solution.
pub fn solving(solver: Str, problem: Str, effort: Effort?) -> Run {
  if effort is some(at) {
    run_of(solver, problem, [(at, 0.0)])
  } else {
    run_of(solver, problem, [])
  }
}

// A run that never gets below 10.
pub fn falling_short(
  solver: Str,
  problem: Str,
  ending: Ending = :finished,
  spent: Effort = 10,
) -> Run {
  run_of(solver, problem, [(0, 10.0)], ending, spent)
}

// Compares runs on the problems that they name, each of which goes from 10 to 0. With the usual
// gap, 0 is its one target.
pub fn compare_on_zero(runs: [Run], gaps: [Gap] = [0.0]) -> Comparison {
  names = Set.of(runs.map(run => run.problem)).keys()
  problems = names.map(name => Problem { name, best_known: 0.0, baseline: 10.0 })
  profiles.compare(problems, runs, gaps)
}

// One run on each of the problems p0, p1 and so on.
pub fn across(solver: Str, efforts: [Effort?]) -> List<Run> {
  List.filled_by(efforts.size, at => solving(solver, "p{at}", efforts[at]))
}

// Repeated runs on one problem. Each `(count, effort)` is that many runs that reach 0 at that
// effort, and stop there. The others fall short.
pub fn repeats(
  solver: Str,
  problem: Str,
  runs: Size,
  successes: [(Size, Effort)] = [],
) -> List<Run> {
  solved = successes.flat_map(((count, effort)) => {
    List.filled(count, run_of(solver, problem, [(effort, 0.0)], spent: effort))
  })

  solved + List.filled(runs - solved.size, falling_short(solver, problem))
}

// All of a's runs succeed at 5, and none of b's do. This many of b's end in the given way.
pub fn against_stopped_runs(count: Size, ending: Ending, spent: Effort = 10) -> List<Run> {
  repeats("a", "p", 10, [(10, 5)])
    + List.filled(count, falling_short("b", "p", ending, spent))
    + List.filled(10 - count, falling_short("b", "p"))
}

// Each of a and b always succeeds on one problem, and never on the other.
pub fn opposite_runs() -> List<Run> {
  repeats("a", "p", 10, [(10, 5)])
    + repeats("a", "q", 10)
    + repeats("b", "p", 10)
    + repeats("b", "q", 10, [(10, 5)])
}

// b leads from 1, a from 5, and b again from 30.
pub fn overtaking_runs() -> List<Run> {
  repeats("a", "p", 10, [(10, 5)])
    + repeats("a", "q", 10, [(10, 20)])
    + repeats("a", "r", 10)
    + repeats("b", "p", 10, [(1, 1), (9, 30)])
    + repeats("b", "q", 10, [(5, 10), (5, 30)])
    + repeats("b", "r", 10, [(1, 30), (9, 40)])
}

// a and b are close, and c is far behind.
pub fn three_solvers_runs() -> List<Run> {
  repeats("c", "p", 10) + repeats("b", "p", 10, [(9, 5)]) + repeats("a", "p", 10, [(10, 5)])
}
