import random
import shifts {
  BadDailyPlan, Break, BreakRule, Costs, DailyShift, Problem, Shift, ShiftRule, evaluate_daily,
  max_number,
}
import ./day_model
import ./model

fn quiet_days(days: Int) -> Problem {
  Problem {
    demand: List.filled(4 * days, 0),
    rules: [ShiftRule { length: 3, breaks: [BreakRule { length: 1 }] }],
    costs: Costs { shortage: 3, surplus: 1, per_shift: 2 },
  }
}

fn night(counts: [Int]) -> DailyShift {
  DailyShift { start: 3, length: 3, breaks: [Break { offset: 1, length: 1 }], counts }
}

test "work after midnight falls on the next day, and after the last day on the first" {
  plan = evaluate_daily(quiet_days(2), 4, [night([2, 5])])
  expect plan.coverage == [0, 5, 0, 2, 0, 2, 0, 5] and plan.cost == 16

  breaks = night([]).breaks
  expect plan.written_out == [
    Shift { start: 3, length: 3, breaks, count: 2 },
    Shift { start: 7, length: 3, breaks, count: 5 },
  ]
}

test "written out, shifts that start together keep the order that they were given in" {
  problem = Problem { ..quiet_days(2), rules: [ShiftRule { length: 2 }, ShiftRule { length: 3 }] }
  plan = evaluate_daily(problem, 4, [
    DailyShift { start: 1, length: 3, counts: [1, 2] },
    DailyShift { start: 1, length: 2, counts: [3, 0] },
    DailyShift { start: 0, length: 2, counts: [0, 1] },
  ])

  expect plan.coverage == [0, 4, 4, 1, 1, 3, 2, 2] and plan.cost == 23
  expect plan.written_out == [
    Shift { start: 1, length: 3, count: 1 },
    Shift { start: 1, length: 2, count: 3 },
    Shift { start: 4, length: 2, count: 1 },
    Shift { start: 5, length: 3, count: 2 },
  ]
}

test "if the period doesn't wrap, a night shift has nobody on the last day" {
  problem = Problem { ..quiet_days(2), wraps: false }
  expect evaluate_daily(problem, 4, [night([2, 5])]) fails :not_permitted(0, 1)
  expect evaluate_daily(problem, 4, [night([2, 0])]).coverage == [0, 0, 0, 2, 0, 2, 0, 0]
}

test "a shift that isn't permitted is named with the first such day on which it's worked" {
  var problem = quiet_days(4)
  problem.rules[0].days = [1]
  expect evaluate_daily(problem, 4, [
    night([0, 1, 0, 0]),
    night([0, 1, 1, 1]),
  ]) fails :not_permitted(1, 2)

  wild = each(Int.min_value(), 4, Int.max_value())
  bad = each(
    DailyShift { ..night([0, 1, 0, 0]), start: wild },
    DailyShift { ..night([0, 1, 0, 0]), length: wild },
  )
  expect evaluate_daily(problem, 4, [bad]) fails :not_permitted(0, 1)
}

test "a shift needs a count for each day, with none negative and not all 0" {
  counts: List<Int> = each([1, 1], [0, 0, 0], [1, -1, 1], [], [1, 1, 1, 1], [1, max_number + 1, 1])
  expect evaluate_daily(quiet_days(3), 4, [
    night([0, max_number, 0]),
    night(counts),
  ]) fails :bad_counts(1)
}

test "a shift counts once toward the limit, however many days it's worked" {
  problem = Problem { ..quiet_days(3), max_shifts: 1 }
  expect evaluate_daily(problem, 4, [night([1, 1, 1])]).written_out.size == 3
  expect evaluate_daily(problem, 4, [night([1, 0, 0]), night([0, 1, 0])]) fails :too_many_shifts
}

test "a failure about the minimum names a slot of the whole period" {
  problem = Problem { ..quiet_days(2), minimum: [0, 0, 0, 2, 0, 3, 0, 0] }
  expect evaluate_daily(problem, 4, [night([2, 5])]) fails :below_minimum(5)
}

test "a problem with a fault is refused" {
  expect evaluate_daily(quiet_days(2), 0, []) fails :day_too_short
}

fn flaw_in(problem: Problem, day_size: Int, given: [DailyShift]) -> BadDailyPlan? {
  _ = evaluate_daily(problem, day_size, given) catch BadDailyPlan(flaw) { return flaw }
  none
}

test "it agrees with the model on drawn shifts" (seed: u64) {
  var rng = random.new(seed)
  (drawn, day_size) = day_model.random_problem(edit rng, 4, 8, 3)
  var problem = Problem { ..drawn, minimum: if rng.chance(0.7) { [] } else { drawn.minimum } }
  if rng.chance(0.5) { problem.caps = model.random_caps(edit rng, problem, 2) }
  permitted = day_model.permitted(problem, day_size)
  var given = List<DailyShift>()
  for _ in 0..rng.below(5) {
    day = rng.below(permitted.size)
    hours = rng.choice(permitted[day]) else continue
    given.push(
      day_model.with_counts(
        hours,
        List.filled_by(permitted.size, other => Int(other == day) + rng.below(2)),
      )
    )
  }

  for index, shift in given {
    if day_model.refused_days(shift, permitted).first() is some(day) {
      expect flaw_in(problem, day_size, given) == :not_permitted(index, day)
      return
    }
  }

  written = day_model.written_out(given, problem.demand.size, day_size)
  if day_model.over_cap(problem, day_size, written) is some((length, day)) {
    expect flaw_in(problem, day_size, given) == :over_cap(length, day)
    return
  }

  coverage = model.coverage(written, problem.demand.size)
  plan = evaluate_daily(problem, day_size, given) catch BadDailyPlan.below_minimum(slot) {
    expect coverage[slot] < problem.minimum[slot]
    return
  }

  expect plan.shifts == given and plan.written_out == written and plan.coverage == coverage
  expect plan.shortage == model.excess(problem.demand, coverage)
  expect plan.surplus == model.excess(coverage, problem.demand)
  expect day_model.cost(problem, day_size, given) == plan.cost
}
