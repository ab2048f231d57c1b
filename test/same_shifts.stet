// Designs weeks whose days share their shifts, at real sizes, and fails if a plan is poor or slow.

import shifts { BreakRule, Costs, Options, Problem, ShiftRule }
import ./runs { PoorPlan, TooSlow, design_and_print, design_timed }
import ./workplace { busy_days }

// The README's first example, for two weeks. Without days, four shifts a day is too tight a limit.
fn fortnight() -> Problem {
  day = [2, 2, 1, 2, 2, 2, 4, 4, 7, 8, 8, 5, 5, 8, 7, 7, 6, 4, 3, 3, 3, 3, 2, 2]
  Problem {
    demand: List.filled_by(14 * 24, slot => day[slot % 24]),
    minimum: List.filled(14 * 24, 1),
    rules: [
      ShiftRule { length: 4 },
      ShiftRule { length: 8, breaks: [BreakRule { length: 1, earliest: 3, latest: 5 }] },
    ],
    costs: Costs { shortage: 3, surplus: 1, per_shift: 2 },
    max_shifts: 4,
  }
}

fn expect_good_week() {
  name = "a week of quarter hours"
  week = busy_days(7, 1, 40.0)
  without_days = design_timed(week, slots_per_day: none)
  run = design_and_print(name, Problem { ..week, max_shifts: 10 }, slots_per_day: 96)
  if run.cost > 1_050 { fail PoorPlan { name } }
  if run.took > without_days.took * 2 { fail TooSlow { name } }

  // These rules apply at any time, so the roster can be checked as ordinary shifts.
  roster = shifts.evaluate(week, run.written_out)
  if (roster.coverage, roster.shortage, roster.surplus)
      != (run.coverage, run.shortage, run.surplus) {
    fail PoorPlan { name }
  }
}

fn main() {
  _ = design_and_print("two weeks of hours", fortnight(), slots_per_day: 24)
  expect_good_week()

  year = Problem { ..busy_days(364, 1, 40.0), max_shifts: 10 }
  run = design_and_print("a year", year, slots_per_day: 96, Options { effort: 2 })
  if run.cost > 52 * 1_500 { fail PoorPlan { name: "a year" } }
}
