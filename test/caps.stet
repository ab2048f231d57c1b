// Designs within caps at real sizes, and fails if a plan is poor, slow or missed.

import shifts { Cap, DailyPlan, Options, Problem }
import ./days { busy_days }

data PoorPlan { name: Text }
data TooSlow { name: Text }
data OverCap { name: Text, length: Int }

// The most people who start a shift of this length on any day.
fn most_on(length: Int, plan: DailyPlan, slots_per_day: Int) -> Int {
  var by_day = List.filled(plan.coverage.size / slots_per_day, 0)
  for shift in plan.written_out {
    if shift.length == length { by_day[shift.start / slots_per_day] += shift.count }
  }

  by_day.max() else 0
}

fn design_timed(
  name: Str,
  problem: Problem,
  options: Options = Options {},
) -> (DailyPlan, Duration) {
  began = Clock.monotonic()
  plan = shifts.design_daily(problem, 96, options)
  took = Clock.monotonic() - began
  Console.print("{name}: {plan.shifts.size} shifts, cost {plan.cost}, {took.ms()} ms")
  for cap in problem.caps {
    if most_on(cap.length, plan, 96) > cap.most { fail OverCap { name, length: cap.length } }
  }

  (plan, took)
}

fn expect_good_week() {
  name = "a week with eight part-timers"
  week = Problem { ..busy_days(7, 1, 40.0), minimum: [] }
  (_, without_cap) = design_timed("a week with no cap", week)
  (plan, took) = design_timed(name, Problem { ..week, caps: [Cap { length: 16, most: 8 }] })
  if plan.cost > 950 { fail PoorPlan { name } }
  if took > without_cap * 2 { fail TooSlow { name } }
}

// Caps every length at what a good plan uses, so the minimum is hard to meet but can be.
fn expect_tight_caps_are_met(name: Str, problem: Problem) {
  (known, _) = design_timed(name, problem, Options { effort: 10 })
  caps =
    problem.rules.map(rule => Cap { length: rule.length, most: most_on(rule.length, known, 96) })
  (plan, _) =
    design_timed("{name}, capped", Problem { ..problem, caps }, Options { effort: 10, seed: 1 })
  if plan.cost > known.cost * 3 / 2 { fail PoorPlan { name } }
}

fn main() {
  expect_good_week()
  expect_tight_caps_are_met("a day", busy_days(1, 1, 40.0))
  expect_tight_caps_are_met("a day for thousands", busy_days(1, 1, 2000.0))
  expect_tight_caps_are_met("a week", busy_days(7, 1, 40.0))
}
