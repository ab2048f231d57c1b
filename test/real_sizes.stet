// Runs the package at the sizes that people use, and fails if a plan is poor.

import random
import shifts { Break, Costs, Options, Plan, Problem, Shift }
import ./runs { PoorPlan, design_and_print }
import ./workplace { busy_days, costs, rules }

// A demand that six random shifts meet exactly, so that the cost of a good plan is known.
fn planted(seed: Int) -> (Problem, Plan) {
  var rng = random.new(seed), hidden = List<Shift>()
  empty = Problem { demand: List.filled(96, 0), rules: rules(1), costs }
  while hidden.size < 6 {
    rule = empty.rules[rng.below(empty.rules.size)]
    breaks =
      rule.breaks.map(pause => Break { offset: rng.below(rule.length), length: pause.length })
    shift = Shift { start: rng.below(96), length: rule.length, breaks, count: rng.between(3, 15) }
    if is_permitted(empty, shift) { hidden.push(shift) }
  }

  problem = Problem { ..empty, demand: shifts.evaluate(empty, hidden).coverage }
  (problem, shifts.evaluate(problem, hidden))
}

fn is_permitted(problem: Problem, shift: Shift) -> Bool {
  _ = shifts.evaluate(problem, [shift]) catch shifts.BadPlan.not_permitted(_) { return false }
  true
}

fn expect_close_fit(name: Str, problem: Problem, effort: Int, most_shifts: Int, most_waste: F64) {
  run = design_and_print(name, problem, slots_per_day: none, Options { effort })
  if run.shift_count > most_shifts or run.waste_percent(problem) > most_waste {
    fail PoorPlan { name }
  }
}

fn main() {
  for seed in 0..4 {
    (problem, hidden) = planted(seed)
    name = "planted {seed}"
    run = design_and_print(name, problem, slots_per_day: none)
    if run.cost > hidden.cost { fail PoorPlan { name } }
  }

  day = busy_days(1, 1, 40.0)
  expect_close_fit("a day of quarter hours", day, 100, 12, 7.0)
  expect_close_fit("at most 8 shifts", Problem { ..day, max_shifts: 8 }, 100, 8, 12.0)
  expect_close_fit(
    "a day of minutes",
    Problem { ..busy_days(1, 15, 40.0), costs: Costs { ..costs, per_shift: 300 } },
    20,
    15,
    10.0,
  )
  expect_close_fit("the largest demand", busy_days(1, 1, 9e8), 20, 500, 1.0)
  expect_close_fit("a week", busy_days(7, 1, 40.0), 20, 7 * 13, 9.0)
  expect_close_fit("13 weeks", busy_days(91, 1, 40.0), 2, 91 * 16, 12.0)
}
