// Derives a problem's quality targets from the valid solutions that its runs found.

import ./decimals { Numeral }
import ./runs { Goal, Point, Run, counts, is_no_worse }

pub type Finite = F64 where it.is_finite()

// How far a target is from the best value, as a part of the way to the baseline.
pub type Gap = F64 where 0.0 <= it <= 1.0

pub data Problem {
  name: Text,
  goal: Goal = :minimize,
  best_known: Finite? = none,  // Stands in for the runs' best value, unless a run beats it.
  baseline: Finite? = none,    // Stands in for the one derived from the runs' first values.
}

pub data Targets {
  best: F64,
  baseline: F64,
  values: List<F64>,  // One for each gap.
}

// Returns none if no run has a valid solution.
pub fn derive(problem: Problem, runs: [Run], gaps: [Gap]) -> Targets? {
  claim (result is not none) == runs.any(run => run.history.any(point => counts(run, point)))
  claim if result is some(targets) { are_sound(targets, problem, runs) }
  claim if result is some(targets) { leave_room(targets, problem, runs) }
  claim if result is some(targets) { targets.values.size == gaps.size }

  goal = problem.goal
  best_found = try best_value(goal, runs)

  // A derived baseline goes by what the runs found, and `best_known` plays no part in it.
  baseline = problem.baseline else try derived_baseline(goal, runs, best_found)

  // A baseline that the user gave can beat everything else, and then every target is that baseline.
  best_ever = better(goal, best_found, problem.best_known else best_found)
  best = better(goal, best_ever, baseline)

  values = gaps.map(gap => goal.cost(part_way(goal.cost(best), goal.cost(baseline), gap)))
  Targets { best, baseline, values }
}

fn better(goal: Goal, value: F64, other: F64) -> F64 {
  if goal.cost(other) < goal.cost(value) { other } else { value }
}

fn best_value(goal: Goal, runs: [Run]) -> F64? {
  claim (result is not none) == runs.any(run => run.history.any(point => counts(run, point)))
  claim if result is some(best) { was_found(runs, best) and is_unbeaten(goal, runs, best) }

  solutions = runs.flat_map(run => run.solutions())
  solutions.min_by(point => goal.cost(point.value))?.value
}

// The median of the runs' first values. If that's the best that any run found, it would leave no
// room for targets, so the runs that start there are left out, unless they all do.
fn derived_baseline(goal: Goal, runs: [Run], best_found: F64) -> F64? {
  claim (result is not none) == runs.any(run => run.history.any(point => counts(run, point)))
  claim if result is some(start) { was_found(runs, start) }
  claim if result == best_found {
    every run in runs {
      every point in run.history {
        if is_first(goal, run, point) { point.value == best_found }
      }
    }
  }

  var starts = runs.filter_map(run => first_value(goal, run))
  starts.sort_by(value => goal.cost(value))
  median_start = try median(starts)
  if median_start != best_found { return median_start }
  median(starts.filter(start => start != best_found)) else median_start
}

// Of two middle values this takes the worse, so that the baseline is a value that some run had.
fn median(best_first: [F64]) -> F64? { try best_first.get(best_first.size / 2) }

fn first_value(goal: Goal, run: Run) -> F64? {
  claim (result is not none) == run.history.any(point => counts(run, point))
  claim if result is some(value) { has_value(run, value) }

  solutions = run.solutions()
  solutions.min_by(point => (point.effort, goal.cost(point.value)))?.value
}

// Works in decimal and rounds once, so that the target is the number that a user gets by hand.
fn part_way(low: F64, high: F64, gap: Gap) -> F64 {
  claim low <= result <= high

  start = Numeral(low)
  exact = start.add(Numeral(gap).mul(Numeral(high).sub(start)))

  // Each end's decimal rounds back to that end, but std has no claim that says so.
  if exact.to_float() is some(value) and low <= value <= high { return value }
  panic("a target lies between its ends")
}

// The claims are written in terms of these definitions.

// Both ends come from a valid solution or from the user, and every target lies between them. The
// user's baseline is always used, and their best is used unless it's beaten.
pub spec fn are_sound(targets: Targets, problem: Problem, runs: [Run]) -> Bool {
  (if problem.baseline is some(given) {
    targets.baseline == given
  } else {
    was_found(runs, targets.baseline)
  })
    and (problem.best_known is not some(known) or is_no_worse(problem.goal, targets.best, known))
    and (was_found(runs, targets.best)
      or problem.best_known == targets.best
      or problem.baseline == targets.best)
    and is_unbeaten(problem.goal, runs, targets.best)
    and every value in targets.values {
      is_no_worse(problem.goal, targets.best, value)
        and is_no_worse(problem.goal, value, targets.baseline)
    }
}

// Unless the user gave it, the baseline is worse than the best whenever some run's first value is.
// That goes for the best that a run found too, so a best known value can't make the only room.
pub spec fn leave_room(targets: Targets, problem: Problem, runs: [Run]) -> Bool {
  if problem.baseline is none {
    has_room_to_the_best(targets, problem.goal, runs)
      and has_room_to_the_best_found(targets, problem.goal, runs)
  }
}

spec fn has_room_to_the_best(targets: Targets, goal: Goal, runs: [Run]) -> Bool {
  every run in runs {
    every point in run.history {
      if is_first(goal, run, point) and is_worse(goal, point.value, targets.best) {
        is_worse(goal, targets.baseline, targets.best)
      }
    }
  }
}

spec fn has_room_to_the_best_found(targets: Targets, goal: Goal, runs: [Run]) -> Bool {
  every run in runs {
    every point in run.history {
      if is_first(goal, run, point) and is_beaten(goal, runs, point.value) {
        is_beaten(goal, runs, targets.baseline)
      }
    }
  }
}

spec fn is_worse(goal: Goal, value: F64, other: F64) -> Bool { not is_no_worse(goal, value, other) }

// Some run found a better value.
spec fn is_beaten(goal: Goal, runs: [Run], value: F64) -> Bool {
  not is_unbeaten(goal, runs, value)
}

// Of a run's valid points at its first effort, the best is its first.
spec fn is_first(goal: Goal, run: Run, point: Point) -> Bool {
  counts(run, point) and every other in run.history {
    not counts(run, other)
      or other.effort > point.effort
      or (other.effort == point.effort and is_no_worse(goal, point.value, other.value))
  }
}

spec fn has_value(run: Run, value: F64) -> Bool {
  any point in run.history { counts(run, point) and point.value == value }
}

spec fn was_found(runs: [Run], value: F64) -> Bool {
  any run in runs { has_value(run, value) }
}

spec fn is_unbeaten(goal: Goal, runs: [Run], value: F64) -> Bool {
  every run in runs {
    every point in run.history {
      not counts(run, point) or is_no_worse(goal, value, point.value)
    }
  }
}
