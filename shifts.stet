// Designs a small set of shifts whose combined coverage follows a demand curve with little waste.

pub module

import ./calendar { Calendar }
import ./daily_plan
import ./plan
import ./problem { days_make_sense, has_fault, makes_sense }
import ./search/cover { is_unreachable, needs_capped_length }
import ./search/one_day
import ./search/search
import ./shift
import ./tally

pub const max_number = problem.max_number

pub type Problem = problem.Problem
pub type Costs = problem.Costs
pub type ShiftRule = problem.ShiftRule
pub type BreakRule = problem.BreakRule
pub type Cap = problem.Cap
pub type BadProblem = problem.BadProblem
pub type Shift = shift.Shift
pub type Break = shift.Break
pub type Plan = plan.Plan
pub type BadPlan = plan.BadPlan
pub type DailyShift = shift.DailyShift
pub type DailyPlan = daily_plan.DailyPlan
pub type BadDailyPlan = daily_plan.BadDailyPlan
pub type Options = search.Options
pub type Effort = search.Effort
pub type NoPlan = search.NoPlan

// Searches for the cheapest set of shifts that meets the minimum within the caps, and returns them
// in order of their starts.
pub fn design(problem: Problem, options: Options = Options {}) -> Plan fails BadProblem | NoPlan {
  claim never panics except [tally.plus, tally.minus]
  claim terminates
  claim if succeeds { plan.acceptable(problem, result.shifts) }
  claim if succeeds { plan.reports_truly(problem, result) }
  claim if succeeds { one_day.are_listed_once_in_order(result.shifts) }
  claim if succeeds {
    every rule in problem.rules { not one_day.is_unusable(rule, problem) }
  }

  // Each failure is true, so without max_shifts or caps there's a plan unless one of the others
  // applies.
  claim (fails BadProblem(_)) == not (makes_sense(problem) and days_make_sense(problem, none))
  claim if fails BadProblem(fault) { has_fault(problem, none, fault) }
  claim if fails NoPlan.unusable_rule(i) {
    problem.rules.get(i) is some(rule) and one_day.is_unusable(rule, problem)
  }

  claim if fails NoPlan.unreachable_minimum(slot) { one_day.is_unreachable(slot, problem) }
  claim if fails NoPlan.too_few_shifts { problem.max_shifts is not none }
  claim if fails NoPlan.caps_too_low {
    problem.caps.size > 0
      and any slot: Int { needs_capped_length(slot, problem, problem.demand.size) }
  }

  if problem.fault() is some(fault) { fail fault }

  // The search's answer is proved to be acceptable, so this only counts it.
  shifts = one_day.find_shifts(problem, options)
  plan.evaluate(problem, shifts) catch e { panic("the search broke a rule: {e}") }
}

// Like `design`, but it uses the same shifts on every day, with a count for each day.
pub fn design_daily(
  problem: Problem,
  slots_per_day: Int,
  options: Options = Options {},
) -> DailyPlan fails BadProblem | NoPlan {
  claim never panics except [tally.plus, tally.minus]
  claim terminates
  claim if succeeds { daily_plan.acceptable(problem, slots_per_day, result.shifts) }
  claim if succeeds { daily_plan.reports_truly(problem, slots_per_day, result) }
  claim if succeeds { search.are_listed_once_in_order(result.shifts) }
  claim if succeeds {
    every rule in problem.rules { not search.is_unusable(rule, problem, slots_per_day) }
  }

  claim (fails BadProblem(_))
    == not (makes_sense(problem) and days_make_sense(problem, slots_per_day))
  claim if fails BadProblem(fault) { has_fault(problem, slots_per_day, fault) }
  claim if fails NoPlan.unusable_rule(i) {
    problem.rules.get(i) is some(rule) and search.is_unusable(rule, problem, slots_per_day)
  }

  claim if fails NoPlan.unreachable_minimum(slot) { is_unreachable(slot, problem, slots_per_day) }
  claim if fails NoPlan.too_few_shifts { problem.max_shifts is not none }
  claim if fails NoPlan.caps_too_low {
    problem.caps.size > 0 and any slot: Int { needs_capped_length(slot, problem, slots_per_day) }
  }

  if problem.fault(slots_per_day) is some(fault) { fail fault }

  calendar = Calendar.new(problem, slots_per_day)
  shifts = search.find_shifts(calendar, options)
  daily_plan.evaluate(calendar, shifts) catch e { panic("the search broke a rule: {e}") }
}

// Counts what your own shifts cover and cost, as for a roster that's in use or a plan that you've
// edited. It fails if one of them isn't permitted, if there are too many, if they go over a cap, or
// if they leave a slot below its minimum.
pub fn evaluate(problem: Problem, shifts: [Shift]) -> Plan fails BadProblem | BadPlan {
  claim never panics except [tally.plus, tally.minus]
  claim terminates
  claim succeeds
    == (makes_sense(problem)
      and days_make_sense(problem, none)
      and plan.acceptable(problem, shifts))
  claim if succeeds {
    result.shifts == shifts and plan.reports_truly(problem, result)
  }

  claim if fails BadProblem(fault) { has_fault(problem, none, fault) }
  claim if fails BadPlan(flaw) {
    makes_sense(problem) and days_make_sense(problem, none) and plan.has_flaw(problem, shifts, flaw)
  }

  plan.evaluate(problem, shifts)
}

// Like `evaluate`, for shifts that are the same on every day.
pub fn evaluate_daily(problem: Problem, slots_per_day: Int, shifts: [DailyShift]) -> DailyPlan
    fails BadProblem | BadDailyPlan {
  spec is_sound = makes_sense(problem) and days_make_sense(problem, slots_per_day)
  claim never panics except [tally.plus, tally.minus]
  claim terminates
  claim succeeds == (is_sound and daily_plan.acceptable(problem, slots_per_day, shifts))
  claim if succeeds {
    result.shifts == shifts and daily_plan.reports_truly(problem, slots_per_day, result)
  }

  claim if fails BadProblem(fault) { has_fault(problem, slots_per_day, fault) }
  claim if fails BadDailyPlan(flaw) {
    is_sound and daily_plan.has_flaw(problem, slots_per_day, shifts, flaw)
  }

  if problem.fault(slots_per_day) is some(fault) { fail fault }
  daily_plan.evaluate(Calendar.new(problem, slots_per_day), shifts)
}
