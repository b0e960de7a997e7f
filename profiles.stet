// Compares optimizers across problems and budgets, from their improvement histories.

pub module

import ./src/runs

pub type Effort = runs.Effort
pub type Goal = runs.Goal
pub type Point = runs.Point
pub type Ending = runs.Ending
pub type Run = runs.Run
pub type Outcome = runs.Outcome
