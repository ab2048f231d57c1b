// Checks that several files of tests share.

import random
import shifts { DailyPlan, Options, Plan, Problem, design }
import ../search/tiny { is_tiny }
import ./day_model
import ./model

const quick = Options { effort: 1 }

// For a test of annealing with small numbers. It fails if the problem would be solved exactly, so
// that raising the size of a tiny problem can't leave annealing untested.
pub fn annealed(problem: Problem, options: Options = quick) -> Plan {
  expect not is_tiny(problem)
  design(problem, options)
}

// Runs the test with the default options, and with twenty seeds. Those get the lowest effort, which
// is quicker and likelier to miss.
pub fn each_search() -> Options {
  if each(true, false) { Options {} } else { Options { ..quick, seed: each(0..20) } }
}

// Checks a plan against the model, and not against the code that made or counted it.
pub fn expect_sound_days(problem: Problem, day_size: Int, plan: DailyPlan) {
  permitted = day_model.permitted(problem, day_size)
  for shift in plan.shifts {
    expect shift.counts.size == permitted.size and shift.counts.all(count => count >= 0)
    expect shift.counts.sum() > 0 and day_model.refused_days(shift, permitted).is_empty()
  }

  expect Set.of(plan.shifts.map(day_model.hours)).size == plan.shifts.size
  expect plan.shifts.map(shift => shift.start).is_sorted()
  expect plan.written_out == day_model.written_out(plan.shifts, problem.demand.size, day_size)
  expect plan.coverage == model.coverage(plan.written_out, problem.demand.size)
  expect day_model.cost(problem, day_size, plan.shifts) == plan.cost
}

// Checks that a small problem gets the model's lowest cost, or the right failure. If it has a plan,
// this checks it again with a drawn limit on its shifts.
pub fn expect_cheapest(problem: Problem, highest_limit: Int, edit rng: random.Rng) {
  lowest = model.lowest_cost(problem, 2) else {
    expect not problem.caps.is_empty()
    expect design(problem, quick) fails :caps_too_low
    return
  }

  expect design(problem, Options { effort: 2 }).cost == lowest

  limited = Problem { ..problem, max_shifts: rng.below(highest_limit + 1) }
  if model.lowest_cost(limited, 2) is some(lowest_limited) {
    expect design(limited, Options { effort: 2 }).cost == lowest_limited
  } else {
    expect design(limited, quick) fails :too_few_shifts
  }
}
