// Designs within caps at real sizes, and fails if a plan is poor, slow or missed.

import shifts { Cap, Options, Problem }
import ./runs { PoorPlan, Run, TooSlow, design_and_print }
import ./workplace { busy_days }

data OverCap { name: Text, length: Int }

const slots_per_day = 96

// The most people who start a shift of this length on any day.
fn most_on(length: Int, run: Run) -> Int {
  var by_day = List.filled(run.coverage.size / slots_per_day, 0)
  for shift in run.written_out {
    if shift.length == length { by_day[shift.start / slots_per_day] += shift.count }
  }

  by_day.max() else 0
}

fn design_within_caps(name: Str, problem: Problem, options: Options = Options {}) -> Run {
  run = design_and_print(name, problem, slots_per_day, options)
  for cap in problem.caps {
    if most_on(cap.length, run) > cap.most { fail OverCap { name, length: cap.length } }
  }

  run
}

fn expect_good_week() {
  name = "a week with eight part-timers"
  week = Problem { ..busy_days(7, 1, 40.0), minimum: [] }
  without_cap = design_and_print("a week with no cap", week, slots_per_day)
  run = design_within_caps(name, Problem { ..week, caps: [Cap { length: 16, most: 8 }] })
  if run.cost > 950 { fail PoorPlan { name } }
  if run.took > without_cap.took * 2 { fail TooSlow { name } }
}

// Caps every length at what a good plan uses, so the minimum is hard to meet but can be.
fn expect_tight_caps_are_met(name: Str, problem: Problem) {
  known = design_and_print(name, problem, slots_per_day, Options { effort: 10 })
  caps = problem.rules.map(rule => Cap { length: rule.length, most: most_on(rule.length, known) })
  capped = Problem { ..problem, caps }
  run = design_within_caps("{name}, capped", capped, Options { effort: 10, seed: 1 })
  if run.cost > known.cost * 3 / 2 { fail PoorPlan { name } }
}

fn main() {
  expect_good_week()
  expect_tight_caps_are_met("a day", busy_days(1, 1, 40.0))
  expect_tight_caps_are_met("a day for thousands", busy_days(1, 1, 2000.0))
  expect_tight_caps_are_met("a week", busy_days(7, 1, 40.0))
}
