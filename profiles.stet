// Compares optimizers across problems and budgets, from their improvement histories.

pub module

import ./src/comparison
import ./src/greedy
import ./src/margins
import ./src/profile
import ./src/refusals
import ./src/runs as input
import ./src/targets
import ./src/trials

// What goes in.
pub type Problem = targets.Problem
pub type Goal = input.Goal
pub type Run = input.Run
pub type Point = input.Point
pub type Ending = input.Ending
pub type Effort = input.Effort
pub type Gap = targets.Gap
pub type Finite = targets.Finite
pub type Strictness = margins.Strictness

// What comes out.
pub type Comparison = comparison.Comparison
pub type Targets = targets.Targets
pub type Profile = profile.Profile
pub type Summary = profile.Summary
pub type Tally = profile.Tally
pub type Lead = comparison.Lead
pub type ClearLead = comparison.ClearLead
pub type Pair = comparison.Pair
pub type Contest = comparison.Contest
pub type Division = comparison.Division
pub type Turn = greedy.Turn
pub type Trials = trials.Trials
pub type Outcome = input.Outcome
pub type Refusal = refusals.Refusal
pub type Pairing = refusals.Pairing

pub const default_gaps: List<Gap> = [0.5, 0.1, 0.01, 0.001, 0.0001]

// Derives a target for each problem and gap, and finds when each run reached it. Every solver needs
// at least one run on every problem. A gap of 0 asks for the best value, and 1 for the baseline.
pub fn compare(problems: [Problem], runs: [Run], gaps: [Gap] = default_gaps) -> Comparison
    fails Refusal {
  claim succeeds == refusals.can_be_compared(problems, runs, gaps)
  claim if succeeds { result.has_sound_targets(problems, runs) }
  claim if succeeds { result.records_every_run(problems, runs, gaps) }
  claim if succeeds { result.never_rewards_going_backward(problems) }

  comparison.compare(problems, runs, gaps)
}
