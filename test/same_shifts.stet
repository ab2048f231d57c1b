// Designs weeks whose days share their shifts, at real sizes, and fails if a plan is poor or slow.

import shifts { BreakRule, Costs, DailyPlan, Options, Problem, ShiftRule }
import ./days { busy_days }

data PoorPlan { name: Text }
data TooSlow { name: Text }

fn design_timed(
  name: Str,
  problem: Problem,
  slots_per_day: Int,
  options: Options = Options {},
) -> (DailyPlan, Duration) {
  began = Clock.monotonic()
  plan = shifts.design_daily(problem, slots_per_day, options)
  took = Clock.monotonic() - began
  Console.print("{name}: {plan.shifts.size} shifts, cost {plan.cost}, {took.ms()} ms")
  (plan, took)
}

// The README's first example, for two weeks. Without days, four shifts a day is too tight a limit.
fn fortnight() -> Problem {
  day = [2, 2, 1, 2, 2, 2, 4, 4, 7, 8, 8, 5, 5, 8, 7, 7, 6, 4, 3, 3, 3, 3, 2, 2]
  Problem {
    demand: List.filled_by(14 * 24, slot => day[slot % 24]),
    minimum: List.filled(14 * 24, 1),
    rules: [
      ShiftRule { length: 4 },
      ShiftRule { length: 8, breaks: [BreakRule { length: 1, earliest: 3, latest: 5 }] },
    ],
    costs: Costs { shortage: 3, surplus: 1, per_shift: 2 },
    max_shifts: 4,
  }
}

fn expect_good_week() {
  name = "a week of quarter hours"
  week = busy_days(7, 1, 40.0)
  began = Clock.monotonic()
  _ = shifts.design(week)
  without_days = Clock.monotonic() - began

  (plan, took) = design_timed(name, Problem { ..week, max_shifts: 10 }, 96)
  if plan.cost > 1_050 { fail PoorPlan { name } }
  if took > without_days * 2 { fail TooSlow { name } }

  // These rules apply at any time, so the roster can be checked as ordinary shifts.
  roster = shifts.evaluate(week, plan.written_out)
  if (roster.coverage, roster.shortage, roster.surplus)
      != (plan.coverage, plan.shortage, plan.surplus) {
    fail PoorPlan { name }
  }
}

fn main() {
  _ = design_timed("two weeks of hours", fortnight(), 24)
  expect_good_week()

  year = Problem { ..busy_days(364, 1, 40.0), max_shifts: 10 }
  (plan, _) = design_timed("a year", year, 96, Options { effort: 2 })
  if plan.cost > 52 * 1_500 { fail PoorPlan { name: "a year" } }
}
