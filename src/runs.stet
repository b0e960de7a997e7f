// What the user supplies: problems, and repeated runs of solvers on them.

// Work in a unit of the user's choice, such as evaluations or milliseconds.
pub type Effort = Int where it >= 0

pub type Goal = minimize | maximize

// A solution that a run reported, with the effort that it had spent since it began.
pub data Point { effort: Effort, value: F64, is_valid: Bool = true }

pub type Ending =
  | finished  // The solver stopped by itself.
  | cut_off   // It was stopped from outside, so nobody knows what it would have found next.
  | failed    // It crashed, or gave up with an error.

pub data Run {
  solver: Text,
  problem: Text,
  history: List<Point>,  // In any order.
  ending: Ending,
  spent: Effort,  // The effort at which it ended. For a run that was cut off, that's the cutoff.
}

// What became of one run's attempt at one target.
pub type Outcome =
  | reached(Effort)  // It first had a good enough solution at this effort.
  | cut_off(Effort)  // It was stopped at this effort, without one.
  | missed(Effort)   // It finished or failed at this effort, without one.

// Turns a value into one where lower is better. Doing that twice gives the value back.
internal fn Goal.cost(self, value: F64) -> F64 {
  match self {
    :minimize => value
    :maximize => if value == 0.0 { 0.0 } else { -value }  // A target of -0 would print oddly.
  }
}

// Solvers often write an infinity or a NaN for "no solution", so those are invalid too.
internal fn Point.is_usable(self) -> Bool { @is_valid and @value.is_finite() }

// Returns the points that may set or reach a target.
internal fn Run.solutions(self) -> List<Point> {
  claim identical(result, @history.filter(point => counts(self, point)))

  @history.filter(point => point.is_usable() and point.effort <= @spent)
}

pub fn Run.outcome(self, goal: Goal, target: F64) -> Outcome {
  claim is_true_of(result, self, goal, target)

  good_enough = @solutions().filter(point => goal.cost(point.value) <= goal.cost(target))
  first = good_enough.min_by(point => point.effort) else return @shortfall()
  :reached(first.effort)
}

// The outcome of any target that this run didn't reach.
internal fn Run.shortfall(self) -> Outcome {
  match @ending {
    :cut_off => :cut_off(@spent)
    :finished | :failed => :missed(@spent)
  }
}

// The claims are written in terms of these definitions.

pub spec fn counts(run: Run, point: Point) -> Bool {
  point.is_valid and point.value.is_finite() and point.effort <= run.spent
}

pub spec fn is_no_worse(goal: Goal, value: F64, other: F64) -> Bool {
  if goal is :minimize { value <= other } else { value >= other }
}

pub spec fn reaches(run: Run, point: Point, goal: Goal, target: F64?) -> Bool {
  counts(run, point) and target is some(value) and is_no_worse(goal, point.value, value)
}

// A success is at the earliest point that reaches the target, and any other outcome has no such
// point.
pub spec fn is_true_of(outcome: Outcome, run: Run, goal: Goal, target: F64?) -> Bool {
  never_reached = every point in run.history { not reaches(run, point, goal, target) }
  match outcome {
    :reached(effort) => (any point in run.history {
      reaches(run, point, goal, target) and point.effort == effort
    })
      and every point in run.history {
        not reaches(run, point, goal, target) or point.effort >= effort
      }
    :cut_off(effort) => never_reached and run.ending is :cut_off and effort == run.spent
    :missed(effort) => never_reached and run.ending is not :cut_off and effort == run.spent
  }
}
