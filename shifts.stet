// Designs a small set of shifts whose combined coverage follows a demand curve with little waste.

pub module

import ./problem
import ./shift

pub const max_number = problem.max_number

pub type Problem = problem.Problem
pub type Costs = problem.Costs
pub type ShiftRule = problem.ShiftRule
pub type BreakRule = problem.BreakRule
pub type BadProblem = problem.BadProblem
pub type Shift = shift.Shift
pub type Break = shift.Break
