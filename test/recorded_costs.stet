// Fails if the default options give other plans at real sizes than they did on 2027-01-09. Each
// cost depends on every step of its search, so it stands in for the plan. If an edit is meant to
// change plans, run slow/mean_costs.stet, and then record these again.

import shifts { Cap, Problem }
import ./runs { design_and_print }
import ./workplace { busy_days }

data PlanChanged { name: Text, cost: i128, recorded: i128 }

fn expect_cost(name: Str, problem: Problem, slots_per_day: Int?, recorded: i128) {
  cost = design_and_print(name, problem, slots_per_day).cost
  if cost != recorded { fail PlanChanged { name, cost, recorded } }
}

fn main() {
  (day, week) = (busy_days(1, 1, 40.0), busy_days(7, 1, 40.0))
  limited = Problem { ..week, max_shifts: 10 }
  capped = Problem { ..week, minimum: [], caps: [Cap { length: 16, most: 8 }] }
  expect_cost("a day", day, slots_per_day: none, recorded: 319)
  expect_cost("a week", week, slots_per_day: none, recorded: 2_236)
  expect_cost("with days", week, slots_per_day: 96, recorded: 799)
  expect_cost("with ten shifts", limited, slots_per_day: 96, recorded: 884)
  expect_cost("with a cap", capped, slots_per_day: 96, recorded: 747)
}
