// How often and how soon one solver reached one target.

import ./runs { Effort, Goal, Outcome, Run, is_true_of }
import ./targets { Gap }

// One solver's attempts at one target of one problem.
pub type Trials {
  pub readonly problem: Text,
  pub readonly gap: Gap,
  pub readonly target: F64?,             // This is none if nobody found a valid solution.
  pub readonly outcomes: List<Outcome>,  // One for each run, in the order of the runs.
} where outcomes.size > 0

internal fn Trials.new(problem: Str, goal: Goal, gap: Gap, target: F64?, runs: [Run]) -> Trials {
  require runs.size > 0

  claim result.problem == problem
    and identical(result.gap, gap)
    and identical(result.target, target)
  claim result.tells_of(runs, goal)

  outcomes = runs.map(run => {
    if target is some(value) { run.outcome(goal, value) } else { run.shortfall() }
  })

  Trials { problem, gap, target, outcomes }
}

// How many runs had reached the target by this budget.
pub fn Trials.reached_by(self, budget: Effort) -> Size {
  claim result == @successes_by(budget)

  @outcomes.count(outcome => outcome is :reached(effort) and effort <= budget)
}

// How many runs were cut off short of both the target and this budget.
pub fn Trials.undecided_at(self, budget: Effort) -> Size {
  claim result == @undecided_by(budget)

  @outcomes.count(outcome => outcome is :cut_off(cutoff) and cutoff < budget)
}

// The efforts of the runs that reached the target, from least to most.
pub fn Trials.successes(self) -> List<Effort> {
  var efforts = @outcomes.filter_map(outcome => {
    if outcome is :reached(effort) { effort } else { none }
  })

  efforts.sort()
  efforts
}

// The least budget by which half of all the runs had reached the target, if that many ever did.
pub fn Trials.median_effort(self) -> Effort? {
  successes = @successes()
  try successes.get((@outcomes.size - 1) / 2)
}

// The effort of all the runs, divided by the successes. That's the mean cost of starting the solver
// again until it reaches the target, often called its expected running time.
pub fn Trials.expected_effort(self) -> F64? {
  successes = @reached_by(Int.max_value())
  if successes == 0 { return none }
  @outcomes.sum(outcome => F64(effort_of(outcome))) / F64(successes)
}

fn effort_of(outcome: Outcome) -> Effort {
  match outcome {
    :reached(effort) | :cut_off(effort) | :missed(effort) => effort
  }
}

// The claims are written in terms of these definitions.

// Each of these runs has its own outcome, and it's the true one.
pub spec fn Trials.tells_of(self, runs: [Run], goal: Goal) -> Bool {
  @outcomes.size == runs.size
    and every at, run in runs { is_true_of(@outcomes[at], run, goal, @target) }
}

pub spec fn Trials.successes_by(self, budget: Int) -> Int {
  @outcomes.count(outcome => is_success_by(outcome, budget))
}

pub spec fn Trials.undecided_by(self, budget: Int) -> Int {
  @outcomes.count(outcome => is_undecided_by(outcome, budget))
}

pub spec fn is_success_by(outcome: Outcome, budget: Int) -> Bool {
  outcome is :reached(effort) and effort <= budget
}

pub spec fn is_undecided_by(outcome: Outcome, budget: Int) -> Bool {
  outcome is :cut_off(cutoff) and cutoff < budget
}

// Only the best case credits a run that's undecided.
internal spec type View = recorded | best_case

internal spec fn Trials.credited(self, budget: Int, view: View) -> Int {
  @successes_by(budget) + if view is :best_case { @undecided_by(budget) } else { 0 }
}
