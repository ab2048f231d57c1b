// How the scripts design a problem and time it, and how they fail if it's poor or slow.

import shifts { Options, Problem, Shift }

pub data PoorPlan { name: Text }
pub data TooSlow { name: Text }

// What designing gave, with days or without, and how long it took.
pub data Run {
  shift_count: Int,
  // Without days, these are just the plan's shifts.
  written_out: List<Shift>,
  coverage: List<Int>,
  shortage: Int,
  surplus: Int,
  cost: i128,
  took: Duration,
}

pub fn design_timed(problem: Problem, slots_per_day: Int?, options: Options = Options {}) -> Run {
  began = Clock.monotonic()
  (shift_count, written_out, coverage, shortage, surplus, cost) = if slots_per_day is some(size) {
    plan = shifts.design_daily(problem, size, options)
    (plan.shifts.size, plan.written_out, plan.coverage, plan.shortage, plan.surplus, plan.cost)
  } else {
    plan = shifts.design(problem, options)
    (plan.shifts.size, plan.shifts, plan.coverage, plan.shortage, plan.surplus, plan.cost)
  }

  took = Clock.monotonic() - began
  Run { shift_count, written_out, coverage, shortage, surplus, cost, took }
}

// The same, and prints a line about the run.
pub fn design_and_print(
  name: Str,
  problem: Problem,
  slots_per_day: Int?,
  options: Options = Options {},
) -> Run {
  run = design_timed(problem, slots_per_day, options)
  waste = run.waste_percent(problem).to_fixed(1)
  Console.print(
    "{name}: {run.shift_count} shifts, cost {run.cost}, {waste}% waste, {run.took.ms()} ms"
  )
  run
}

pub fn Run.waste_percent(self, problem: Problem) -> F64 {
  100.0 * F64(@shortage + @surplus) / F64(problem.demand.sum())
}

// Any work that ignores the effort shows the most at this one.
pub const lowest_effort = Options { effort: 1 }

// The margin is wide, since other scripts may be running.
pub fn expect_about_as_fast(name: Str, took: Duration, expected: Duration) {
  Console.print("{name}: {took.ms()} ms, against {expected.ms()} ms")
  if took > expected * 4 + 1s { fail TooSlow { name } }
}
