// Fails if plans at real sizes cost over 5% more than a baseline, on average over eight seeds. That
// takes minutes, so the gate leaves it out. Build it with
// `stet build slow/mean_costs.stet -o tmp/mean_costs`. It prints times too, to compare by hand.
//
// The baselines are the means of 2027-01-09, at commit 57d0268, before search/rebuild.stet existed.

import shifts { Options, Problem }
import ../test/runs { PoorPlan, design_timed }
import ../test/workplace { busy_days }

const seeds = 8

fn expect_as_cheap(name: Str, problem: Problem, slots_per_day: Int?, baseline: i128) {
  var total: i128 = 0, took = 0s
  for seed in 0..seeds {
    run = design_timed(problem, slots_per_day, Options { seed })
    total += run.cost
    took += run.took
  }

  Console.print("{name}: cost {total / seeds}, against {baseline}, {(took / seeds).ms()} ms")
  if total * 100 > baseline * seeds * 105 { fail PoorPlan { name } }
}

fn main() {
  (day, week) = (busy_days(1, 1, 40.0), busy_days(7, 1, 40.0))
  limited = Problem { ..week, max_shifts: 10 }
  expect_as_cheap("a day", day, slots_per_day: none, baseline: 329)
  expect_as_cheap("a week", week, slots_per_day: none, baseline: 2_216)
  expect_as_cheap("with days", week, slots_per_day: 96, baseline: 821)
  expect_as_cheap("with ten shifts", limited, slots_per_day: 96, baseline: 910)
}
