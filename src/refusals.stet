// The inputs that can't be compared fairly.

import ./runs { Run, is_no_worse }
import ./targets { Gap, Problem }

// A run is named by its position in the list, counting from 0.
pub type Refusal =
  | no_runs
  | no_gaps
  | repeated_problem(Text)
  | unknown_problem(Size)
  | point_after_end(Size)
  | missing_runs(Pairing)
  | backward_ends(Text)

pub data Pairing { solver: Text, problem: Text }

Refusal is Shown {
  fn text(self) -> Text {
    match self {
      :no_runs => "there are no runs to compare"
      :no_gaps => "there are no gaps to derive targets from"
      :repeated_problem(name) => "the problem {name} is listed twice"
      :unknown_problem(at) => "run {at} is on a problem that isn't listed"
      :point_after_end(at) => "run {at} has a point after the effort at which it finished or failed"
      :missing_runs(pairing) => "{pairing.solver} has no run on {pairing.problem}"
      :backward_ends(name) =>
        "the best known value of {name} is worse than its baseline, so check its goal"
    }
  }
}

internal fn check_input(problems: [Problem], runs: [Run], gaps: [Gap]) fails Refusal {
  claim if succeeds { have_own_names(problems) }
  claim if succeeds {
    every run in runs { problems.any(problem => problem.name == run.problem) }
  }

  claim succeeds == is_well_formed(problems, runs, gaps)

  if runs.is_empty() { fail :no_runs }
  if gaps.is_empty() { fail :no_gaps }

  var names = Set<Str>()
  for at, problem in problems {
    invariant every name in names {
      any earlier in problems[..at] { earlier.name == name }
    }

    if names.has(problem.name) { fail :repeated_problem(problem.name) }
    names.add(problem.name)
  }

  for at, run in runs {
    if not names.has(run.problem) { fail :unknown_problem(at) }

    // A solver can overrun its cutoff, but it can't report anything once it has ended. Either the
    // point or the end is wrong, and nothing says which.
    if run.ending is not :cut_off and run.history.any(point => point.effort > run.spent) {
      fail :point_after_end(at)
    }
  }
}

// A best known value that's worse than the baseline usually means that the goal is wrong, and then
// the worst solver would lead.
internal fn check_goals(problems: [Problem]) fails Refusal {
  claim succeeds == fit_their_goals(problems)

  for problem in problems {
    known = problem.best_known else continue
    baseline = problem.baseline else continue
    if problem.goal.cost(known) > problem.goal.cost(baseline) { fail :backward_ends(problem.name) }
  }
}

// The claims are written in terms of these definitions.

pub spec fn can_be_compared(problems: [Problem], runs: [Run], gaps: [Gap]) -> Bool {
  is_well_formed(problems, runs, gaps) and fit_their_goals(problems) and every run in runs {
    cover(runs.filter(other => other.solver == run.solver), problems)
  }
}

pub spec fn fit_their_goals(problems: [Problem]) -> Bool {
  every problem in problems {
    if problem.best_known is some(known) and problem.baseline is some(baseline) {
      is_no_worse(problem.goal, known, baseline)
    }
  }
}

pub spec fn is_well_formed(problems: [Problem], runs: [Run], gaps: [Gap]) -> Bool {
  runs.size > 0 and gaps.size > 0 and have_own_names(problems) and every run in runs {
    problems.any(problem => problem.name == run.problem)
      and (run.ending is :cut_off or every point in run.history { point.effort <= run.spent })
  }
}

pub spec fn cover(runs: [Run], problems: [Problem]) -> Bool {
  every problem in problems { runs.any(run => run.problem == problem.name) }
}

pub spec fn have_own_names(problems: [Problem]) -> Bool {
  every at, problem in problems {
    every earlier in problems[..at] { earlier.name != problem.name }
  }
}
