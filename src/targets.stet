// Derives a problem's quality targets from the valid solutions that its runs found.

import ./decimals { Numeral }
import ./runs { Goal, Point, Run, counts, is_no_worse }

pub type Finite = F64 where it.is_finite()

// How far a target is from the best value, as a part of the way to the baseline.
pub type Gap = F64 where 0.0 <= it <= 1.0

pub data Problem {
  name: Text,
  goal: Goal = :minimize,
  best_known: Finite? = none,  // Stands in for the runs' best value, unless a run beats it.
  baseline: Finite? = none,    // Stands in for the one derived from the runs' first values.
}

pub data Targets {
  best: F64,
  baseline: F64,
  values: List<F64>,  // One for each gap.
}

// Returns none if no run has a valid solution.
pub fn derive(problem: Problem, runs: [Run], gaps: [Gap]) -> Targets? {
  claim (result is not none) == runs.any(run => run.history.any(point => counts(run, point)))
  claim if result is some(targets) { are_sound(targets, problem, runs) }
  claim if result is some(targets) { leave_room(targets, problem, runs) }
  claim if result is some(targets) { targets.values.size == gaps.size }

  goal = problem.goal
  var best = try best_value(goal, runs)
  baseline = problem.baseline else try median_start(goal, runs, best)
  if problem.best_known is some(known) { best = better(goal, best, known) }
  best = better(goal, best, baseline)

  values = gaps.map(gap => goal.cost(part_way(goal.cost(best), goal.cost(baseline), gap)))
  Targets { best, baseline, values }
}

fn better(goal: Goal, value: F64, other: F64) -> F64 {
  if goal.cost(other) < goal.cost(value) { other } else { value }
}

fn best_value(goal: Goal, runs: [Run]) -> F64? {
  claim (result is not none) == runs.any(run => run.history.any(point => counts(run, point)))
  claim if result is some(best) { was_found(runs, best) and is_unbeaten(goal, runs, best) }

  solutions = runs.flat_map(run => run.solutions())
  solutions.min_by(point => goal.cost(point.value))?.value
}

// Of two middle values this takes the worse, so that the baseline is a value that some run had.
fn median_start(goal: Goal, runs: [Run], best_found: F64) -> F64? {
  claim (result is not none) == runs.any(run => run.history.any(point => counts(run, point)))
  claim if result is some(start) { was_found(runs, start) }

  var starts = runs.filter_map(run => first_value(goal, run))
  starts.sort_by(value => goal.cost(value))
  median = try starts.get(starts.size / 2)
  if median != best_found { return median }

  // Every target would be the best, so leave out the runs that start there, unless they all do.
  worse = starts.filter(start => start != best_found)
  worse.get(worse.size / 2) else median
}

fn first_value(goal: Goal, run: Run) -> F64? {
  claim (result is not none) == run.history.any(point => counts(run, point))
  claim if result is some(value) { has_value(run, value) }

  solutions = run.solutions()
  solutions.min_by(point => (point.effort, goal.cost(point.value)))?.value
}

// Works in decimal and rounds once, so that the target is the number that a user gets by hand.
fn part_way(low: F64, high: F64, gap: Gap) -> F64 {
  claim low <= result <= high

  start = Numeral(low)
  exact = start.add(Numeral(gap).mul(Numeral(high).sub(start)))

  // Each end's decimal rounds back to that end, but std has no claim that says so.
  if exact.to_float() is some(value) and low <= value <= high { return value }
  panic("a target lies between its ends")
}

// The claims are written in terms of these definitions.

// Both ends come from a valid solution or from the user, and every target lies between them. The
// user's baseline is always used, and their best is used unless it's beaten.
pub spec fn are_sound(targets: Targets, problem: Problem, runs: [Run]) -> Bool {
  (if problem.baseline is some(given) {
    targets.baseline == given
  } else {
    was_found(runs, targets.baseline)
  })
    and (problem.best_known is not some(known) or is_no_worse(problem.goal, targets.best, known))
    and (was_found(runs, targets.best)
      or problem.best_known == targets.best
      or problem.baseline == targets.best)
    and is_unbeaten(problem.goal, runs, targets.best)
    and every value in targets.values {
      is_no_worse(problem.goal, targets.best, value)
        and is_no_worse(problem.goal, value, targets.baseline)
    }
}

// Unless the user gave it, the baseline is worse than the best whenever some run's first value is.
// That goes for the best that a run found too, so a best known value can't make the only room.
pub spec fn leave_room(targets: Targets, problem: Problem, runs: [Run]) -> Bool {
  goal = problem.goal
  problem.baseline is not none or every run in runs {
    every point in run.history {
      if is_first(goal, run, point) {
        (is_no_worse(goal, point.value, targets.best)
            or not is_no_worse(goal, targets.baseline, targets.best))
          and (is_unbeaten(goal, runs, point.value)
            or not is_unbeaten(goal, runs, targets.baseline))
      }
    }
  }
}

// Of a run's valid points at its first effort, the best is its first.
spec fn is_first(goal: Goal, run: Run, point: Point) -> Bool {
  counts(run, point) and every other in run.history {
    not counts(run, other)
      or other.effort > point.effort
      or (other.effort == point.effort and is_no_worse(goal, point.value, other.value))
  }
}

spec fn has_value(run: Run, value: F64) -> Bool {
  any point in run.history { counts(run, point) and point.value == value }
}

spec fn was_found(runs: [Run], value: F64) -> Bool {
  any run in runs { has_value(run, value) }
}

spec fn is_unbeaten(goal: Goal, runs: [Run], value: F64) -> Bool {
  every run in runs {
    every point in run.history {
      not counts(run, point) or is_no_worse(goal, value, point.value)
    }
  }
}
