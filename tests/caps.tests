import shifts {
  BadProblem, Cap, Costs, DailyShift, Options, Problem, Shift, ShiftRule, design, design_daily,
  evaluate, evaluate_daily, max_number,
}
import ./checks { annealed, each_search }

const quick = Options { effort: 1 }
const costs = Costs { shortage: 3, surplus: 1, per_shift: 2 }

fn cap(length: Int, most: Int) -> Cap { Cap { length, most } }

// There's one rule, of length 2, and a cap on it.
fn capped_at(most: Int, demand: [Int]) -> Problem {
  Problem { demand, rules: [ShiftRule { length: 2 }], costs, caps: [cap(2, most)] }
}

fn expect_fault(caps: [Cap], fault: BadProblem) {
  problem = Problem { ..capped_at(0, [0, 3, 3, 0]), caps }
  expect design(problem, quick) fails BadProblem(found) and found == fault
  expect design_daily(problem, 4, quick) fails BadProblem(found) and found == fault
  expect evaluate(problem, []) fails BadProblem(found) and found == fault
  expect evaluate_daily(problem, 4, []) fails BadProblem(found) and found == fault
}

test "a cap that makes no sense is a bad problem for every call" {
  expect_fault([cap(2, each(-1, 1_000_000_001))], :cap_out_of_range(2))
  expect_fault([cap(3, 5)], :cap_without_rule(3))
  expect_fault([cap(2, 5), cap(2, 5)], :repeated_cap(2))
}

test "a cap can be zero or a billion" {
  expect evaluate(capped_at(each(0, max_number), [0, 3, 3, 0]), []).cost == 18
}

fn shift(start: Int, length: Int, count: Int) -> Shift { Shift { start, length, count } }

test "demand that a cap leaves uncovered is shortage" {
  (most, cost) = each((6, 2), (5, 8))
  plan = annealed(capped_at(most, [0, 6, 6, 0]))
  expect plan.shifts == [shift(1, 2, most)] and plan.cost == cost
}

test "nobody works a length whose cap is zero" {
  plan = annealed(capped_at(0, [0, 6, 6, 0]))
  expect plan.shifts.is_empty() and plan.cost == 36
}

test "another length takes up what a cap leaves, as far as its own cap allows" {
  (caps, longer, cost): (List<Cap>, Int, Int) =
    each(([cap(2, 3)], 2, 6), ([cap(2, 3), cap(3, 1)], 1, 11))
  rules: List<ShiftRule> = [ShiftRule { length: 2 }, ShiftRule { length: 3, starts: [1] }]
  plan = design(Problem { demand: [0, 5, 5, 0], rules, costs, caps }, quick)
  expect Set.of(plan.shifts) == Set.of([shift(1, 2, 3), shift(1, 3, longer)]) and plan.cost == cost
}

test "the rules of one length share its cap" {
  rules = List.filled_by(2, i => ShiftRule { length: 2, starts: [2 * i] })
  six = annealed(Problem { ..capped_at(6, [4, 4, 6, 6]), rules })
  expect six.shifts == [shift(2, 2, 6)] and six.cost == 26

  ten = annealed(Problem { ..capped_at(10, [4, 4, 6, 6]), rules })
  expect ten.shifts == [shift(0, 2, 4), shift(2, 2, 6)] and ten.cost == 4
}

test "each day has the whole cap" {
  plan = design_daily(capped_at(2, [0, 1, 1, 0, 0, 3, 3, 0, 0, 2, 2, 0]), 4, quick)
  expect plan.shifts == [DailyShift { start: 1, length: 2, counts: [1, 2, 2] }] and plan.cost == 8
}

test "a capped night shift leaves the last night to another length, if the period doesn't wrap" {
  problem = Problem {
    demand: [0, 0, 0, 5, 5, 0, 0, 5],
    rules: [ShiftRule { length: 2, starts: [3] }, ShiftRule { length: 1, starts: [3], days: [1] }],
    costs,
    wraps: false,
    caps: [cap(2, 4)],
  }

  plan = design_daily(problem, 4, each_search())
  expect plan.shifts.sorted_by(one => one.length) == [
    DailyShift { start: 3, length: 1, counts: [0, 5] },
    DailyShift { start: 3, length: 2, counts: [4, 0] },
  ]
  expect plan.shortage == 2 and plan.cost == 10
}

test "neither the minimum nor a cap gives way to the other" {
  problem = Problem { ..capped_at(each(0, 5), [0, 6, 6, 0]), minimum: [0, 6, 0, 0] }
  expect annealed(problem) fails :caps_too_low
  expect design_daily(problem, 4, quick) fails :caps_too_low
}

test "a minimum is made up from several lengths if their caps call for that" {
  problem = Problem {
    demand: [0, 0, 0, 0],
    minimum: [0, 6, 0, 0],
    rules: List.filled_by(3, i => ShiftRule { length: i + 1, starts: [1] }),
    costs,
    caps: [cap(1, 1), cap(2, 2), cap(3, 3)],
  }

  expect design(problem, quick).coverage == [0, 6, 5, 3]
  expect design(Problem { ..problem, max_shifts: 2 }, quick) fails :too_few_shifts
}

test "a slot that no shift works is named, even if the caps run out before it" {
  problem = Problem {
    ..capped_at(1, [0, 0, 0, 0]),
    minimum: [2, 0, 0, 1],
    rules: [ShiftRule { length: 2, starts: [0] }],
  }

  expect design(problem, quick) fails :unreachable_minimum(3)
}

test "people count toward a cap on the day that their shift starts" {
  problem = capped_at(3, List.filled(8, 0))
  morning = DailyShift { start: 0, length: 2, counts: [0, 3] }
  night = DailyShift { start: 3, length: 2, counts: [3, 0] }
  plan = evaluate_daily(problem, 4, [night, morning])
  expect plan.coverage == [0, 0, 0, 3, 6, 3, 0, 0] and plan.cost == 16

  expect evaluate_daily(problem, 4, [
    DailyShift { ..night, counts: [3, 1] },
    morning,
  ]) fails :over_cap(2, 1)
  expect evaluate_daily(problem, 4, [
    DailyShift { ..night, counts: [4, 1] },
    morning,
  ]) fails :over_cap(2, 0)
}

test "with no day's size, the whole period is one day" {
  problem = capped_at(3, List.filled(8, 0))
  expect evaluate(problem, [shift(3, 2, 3), shift(4, 2, 3)]) fails :over_cap(2)
  expect evaluate(problem, [shift(3, 2, 1), shift(4, 2, 2)]).cost == 10
}

test "of several caps that are exceeded, the first in the list is named" {
  rules = List.filled_by(3, i => ShiftRule { length: i + 1 })
  problem = Problem { demand: [0, 0, 0], rules, costs, caps: [cap(3, 1), cap(2, 0), cap(1, 0)] }
  expect evaluate(problem, [shift(0, 1, 1), shift(0, 2, 1), shift(0, 3, 1)]) fails :over_cap(2)
}

// The short shift is the cheaper one for slot 0, but only it can work slot 3.
fn scarce_short_shifts(most: Int, max_shifts: Int?) -> Problem {
  Problem {
    demand: [0, 0, 0, 0],
    minimum: [4, 0, 0, 4],
    rules: [ShiftRule { length: 1 }, ShiftRule { length: 2, starts: [0] }],
    costs,
    max_shifts,
    caps: [cap(1, most)],
  }
}

test "a minimum is met even if the first cover spends a cap in the wrong place" {
  plan = annealed(scarce_short_shifts(4, max_shifts: each(none, 2)), each_search())
  expect plan.shifts == [shift(0, 2, 4), shift(3, 1, 4)] and plan.cost == 16
}

test "the limit on shifts is blamed only if the caps alone leave a way to meet the minimum" {
  options = each_search()
  expect annealed(scarce_short_shifts(4, max_shifts: 1), options) fails :too_few_shifts
  expect annealed(scarce_short_shifts(3, max_shifts: each(none, 1)), options) fails :caps_too_low
}
