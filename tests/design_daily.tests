import random
import shifts {
  Break, BreakRule, Cap, Costs, DailyPlan, DailyShift, NoPlan, Options, Problem, Shift, ShiftRule,
  design, design_daily, evaluate_daily, max_number,
}
import ./checks { expect_sound_days }
import ./day_model
import ./model

const quick = Options { effort: 1 }
const costs = Costs { shortage: 3, surplus: 1, per_shift: 2 }

test "one shift serves every day, and is paid for once" {
  problem = Problem {
    demand: [0, 2, 2, 0, 0, 3, 3, 0, 0, 0, 0, 0],
    rules: [ShiftRule { length: 2 }],
    costs,
  }

  plan = design_daily(problem, 4, quick)
  expect plan.shifts == [DailyShift { start: 1, length: 2, counts: [2, 3, 0] }] and plan.cost == 2

  without_days = design(problem, quick)
  expect without_days.shifts.size == 2 and without_days.cost == 4
}

test "the last day's night shift covers the first morning, if the period wraps" {
  (wraps, start, first, cost) = each((true, 2, 0, 3), (false, 0, 1, 7))
  demand: List<Int> = [1, 1, 0, 0, 0, 0, 2, 2]
  problem = Problem {
    demand,
    minimum: demand,
    rules: [ShiftRule { length: 2 }, ShiftRule { length: 4 }],
    costs: Costs { ..costs, per_shift: 1 },
    wraps,
    max_shifts: 1,
  }

  plan = design_daily(problem, 4, quick)
  expect plan.shifts == [DailyShift { start, length: 4, counts: [first, 2] }] and plan.cost == cost
}

test "a shift is worked on the days that any rule permits, and no others" {
  first = ShiftRule { length: 2, starts: [1], days: [0, 1] }
  second = ShiftRule { length: 2, starts: [1, 2], days: [2] }
  problem = Problem { demand: [0, 1, 1, 0, 0, 2, 2, 0, 0, 3, 3, 0], rules: [first, second], costs }
  plan = design_daily(problem, 4, quick)
  expect plan.shifts == [DailyShift { start: 1, length: 2, counts: [1, 2, 3] }] and plan.cost == 2

  fewer = Problem { ..problem, rules: [first] }
  short = design_daily(fewer, 4, quick)
  expect short.shifts == [DailyShift { start: 1, length: 2, counts: [1, 2, 0] }]
    and short.cost == 20

  minimum = List.filled_by(12, slot => Int(slot == 9))
  expect design_daily(Problem { ..fewer, minimum }, 4, quick) fails :unreachable_minimum(9)
}

fn with_break_at(offset: Int, counts: [Int]) -> DailyShift {
  DailyShift { start: 0, length: 5, breaks: [Break { offset, length: 1 }], counts }
}

test "days get their own breaks if that saves more than the second shift costs" {
  rule = ShiftRule { length: 5, starts: [0], breaks: [BreakRule { length: 1 }] }
  problem = Problem { demand: [2, 0, 2, 2, 2, 1, 1, 1, 0, 1], rules: [rule], costs }
  two = design_daily(problem, 5, quick)
  expect Set.of(two.shifts) == Set.of([with_break_at(1, [2, 0]), with_break_at(3, [0, 1])])
  expect two.cost == 4

  one = design_daily(Problem { ..problem, costs: Costs { ..costs, per_shift: 5 } }, 5, quick)
  expect one.shifts == [with_break_at(1, [2, 1])] and one.cost == 9
}

fn three_days(rule: ShiftRule) -> Problem {
  Problem { demand: List.filled(12, 1), rules: [rule], costs }
}

test "a problem with a fault is refused" {
  sound = three_days(ShiftRule { length: 2 })
  expect design_daily(sound, 0) fails :day_too_short
  expect design_daily(Problem { ..sound, demand: List.filled(10, 1) }, 4) fails :partial_day
  expect design_daily(three_days(ShiftRule { length: 5 }), 4) fails :longer_than_day(0)
  expect design_daily(three_days(ShiftRule { length: 2, starts: [4] }), 4) fails :start_outside_day(
    0
  )
  expect design_daily(three_days(ShiftRule { length: 2, days: [3] }), 4) fails :day_outside_period(
    0
  )
}

test "a rule with no day on which it can be worked permits no shift" {
  expect design_daily(three_days(ShiftRule { length: 2, days: [] }), 4) fails :unusable_rule(0)
  expect evaluate_daily(three_days(ShiftRule { length: 2, days: [] }), 4, []).cost == 36

  last_night = three_days(ShiftRule { length: 2, starts: [3], days: [2] })
  expect design_daily(Problem { ..last_night, wraps: false }, 4) fails :unusable_rule(0)
  expect design_daily(last_night, 4, quick).shifts
    == [DailyShift { start: 3, length: 2, counts: [0, 0, 1] }]
}

fn expect_no_easy_saving(problem: Problem, day_size: Int, plan: DailyPlan) {
  for index, shift in plan.shifts {
    others = plan.shifts[..index] + plan.shifts[index + 1..]
    var choices: List<List<DailyShift>> = [others]
    for changed in day_model.easy_changes(problem, day_size, shift) {
      choices.push(day_model.joined(others, changed))
    }

    for choice in choices {
      if day_model.cost(problem, day_size, choice) is some(cost) { expect cost >= plan.cost }
    }
  }
}

// Draws up to four days of nine slots, for anything from a few workers to a billion, and checks the
// plan or the failure that they get.
fn expect_drawn_days_are_answered(seed: u64, has_caps: Bool) {
  var rng = random.new(seed)
  most_workers = [3, 3, 40, 999_999, max_number][rng.below(5)]
  (drawn, day_size) = day_model.random_problem(edit rng, 4, 9, most_workers)
  problem = Problem {
    ..drawn,
    max_shifts: if rng.chance(0.3) { rng.below(5) } else { none },
    caps: if has_caps { model.random_caps(edit rng, drawn, most_workers) } else { [] },
  }

  plan = design_daily(problem, day_size, quick) catch NoPlan(why) {
    uncapped = problem.rules.filter(rule => problem.caps.all(cap => cap.length != rule.length))
    needs_caps = day_model.obstacle(Problem { ..problem, rules: uncapped }, day_size) is not none
    miss: NoPlan = if why == :caps_too_low and needs_caps { :caps_too_low } else { :too_few_shifts }
    expect (day_model.obstacle(problem, day_size) else miss) == why
    expect why != :too_few_shifts or problem.max_shifts is not none
    return
  }

  expect day_model.obstacle(problem, day_size) is none
  expect_sound_days(problem, day_size, plan)
  if plan.written_out.all(shift => shift.count < 1_000_000) {
    expect_no_easy_saving(problem, day_size, plan)
  }
}

test "drawn days get a sound plan with no easy saving, or the reason for none" (seed: u64) {
  set_time_limit(120s)
  expect_drawn_days_are_answered(seed, has_caps: false)
}

test "capped days get a sound plan with no easy saving, or the reason for none" (seed: u64) {
  set_time_limit(120s)
  expect_drawn_days_are_answered(seed, has_caps: true)
}

test "a cap that's never reached doesn't change the plan" (seed: u64) {
  set_time_limit(120s)
  var rng = random.new(seed)
  (problem, day_size) = day_model.random_problem(edit rng, 3, 6, 5)
  if day_model.obstacle(problem, day_size) is not none { return }

  capped = Problem { ..problem, caps: [Cap { length: problem.rules[0].length, most: max_number }] }
  expect design_daily(capped, day_size, quick) == design_daily(problem, day_size, quick)
}

test "whatever is passed in, it's answered or refused" (
  problem: Problem,
  day_size: Int,
  given: List<DailyShift>,
) {
  _ = design_daily(problem, day_size, quick) catch _ {}
  _ = evaluate_daily(problem, day_size, given) catch _ {}
}
