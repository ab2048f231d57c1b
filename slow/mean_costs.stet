// Fails if plans at real sizes cost over 5% more than they did, on average over eight seeds. That
// takes minutes, so the gate leaves it out. Build it with
// `stet build slow/mean_costs.stet -o tmp/mean_costs`. It prints times too, to compare by hand.

import shifts { Options, Problem }
import ../test/by_eye { Case, cost_of }
import ../test/days { busy_days }

data PoorPlans { name: Text }

const seeds = 8

fn expect_as_cheap(case: Case) {
  began = Clock.monotonic()
  var total: i128 = 0
  for seed in 0..seeds { total += cost_of(case, Options { seed }) }
  took = (Clock.monotonic() - began) / seeds
  Console.print("{case.name}: cost {total / seeds}, against {case.cost}, {took.ms()} ms")
  if total * 100 > case.cost * seeds * 105 { fail PoorPlans { name: case.name } }
}

fn main() {
  (day, week) = (busy_days(1, 1, 40.0), busy_days(7, 1, 40.0))
  limited = Problem { ..week, max_shifts: 10 }
  expect_as_cheap(Case { name: "a day", problem: day, slots_per_day: none, cost: 329 })
  expect_as_cheap(Case { name: "a week", problem: week, slots_per_day: none, cost: 2_216 })
  expect_as_cheap(Case { name: "with days", problem: week, slots_per_day: 96, cost: 821 })
  expect_as_cheap(Case { name: "with ten shifts", problem: limited, slots_per_day: 96, cost: 910 })
}
