import ./problem { BreakRule, Cap, Costs, ShiftRule }
import ./shift { Break }

fn six_slots(minimum: [Int] = []) -> Problem {
  Problem {
    demand: [1, 1, 1, 4, 2, 2],
    minimum,
    rules: [ShiftRule { length: 2 }, ShiftRule { length: 5, breaks: [BreakRule { length: 2 }] }],
    costs: Costs { shortage: 100, surplus: 10, per_shift: 1 },
  }
}

fn with_break(start: Int, count: Int) -> Shift {
  Shift { start, length: 5, breaks: [Break { offset: 1, length: 2 }], count }
}

test "nobody on a break is counted" {
  expect evaluate(six_slots(), [with_break(0, 3)]).coverage == [3, 0, 0, 3, 3, 0]
}

test "midnight can fall in a stretch of work, in a break or between them" {
  (start, coverage) = each(
    (2, [1, 0, 1, 0, 0, 1]),
    (3, [1, 1, 0, 1, 0, 0]),
    (4, [0, 1, 1, 0, 1, 0]),
    (5, [0, 0, 1, 1, 0, 1]),
  )
  expect evaluate(six_slots(), [with_break(start, 1)]).coverage == coverage
}

test "shortage, surplus and shifts each have their price" {
  plan = evaluate(six_slots(), [with_break(0, 2), Shift { start: 5, length: 2, count: 1 }])
  expect plan.coverage == [3, 0, 0, 2, 2, 1]
  expect (plan.shortage, plan.surplus) == (5, 2) and plan.cost == 522
}

test "no shifts are a plan too" { expect evaluate(six_slots(), []).cost == 1100 }

test "a break can't take a slot below its minimum" {
  expect evaluate(six_slots([1, 0, 1, 0, 0, 0]), [with_break(0, 9)]) fails :below_minimum(2)
  expect evaluate(six_slots([9, 0, 0, 9, 9, 0]), [with_break(0, 9)]).surplus == 20
}

test "the shift that's at fault is named" {
  good = with_break(0, 1)
  expect evaluate(six_slots(), [good, with_break(0, each(-1, 0, max_number + 1))]) fails :bad_count(
    1
  )
  expect evaluate(six_slots(), [good, Shift { ..good, breaks: [] }]) fails :not_permitted(1)
  expect evaluate(six_slots([1]), [good]) fails :minimum_size
}

test "a plan can have max_shifts shifts, but no more" {
  problem = Problem { ..six_slots(), max_shifts: 1 }
  expect evaluate(problem, [with_break(0, 5)]).shifts.size == 1
  expect evaluate(problem, [with_break(0, 1), with_break(1, 1)]) fails :too_many_shifts
}

test "shifts keep their order, and one that's listed twice counts as two" {
  costs = Costs { shortage: 3, surplus: 1, per_shift: 2 }
  problem = Problem { demand: [2, 2, 0, 0], rules: [ShiftRule { length: 2 }], costs }
  given = [2, 0, 0].map(start => Shift { start, length: 2, count: 1 })
  plan = evaluate(problem, given)
  expect plan.shifts == given and plan.coverage == [2, 2, 1, 1] and plan.cost == 8

  expect evaluate(Problem { ..problem, max_shifts: 2 }, given) fails :too_many_shifts
  closed = Problem { ..problem, caps: [Cap { length: 2, most: 0 }] }
  expect evaluate(closed, given) fails :over_cap(2)
}

test "a cost can be too large for an Int" {
  costs = Costs { shortage: max_number, surplus: 0, per_shift: 0 }
  problem = Problem { ..six_slots(), demand: List.filled(96, max_number), costs }
  expect evaluate(problem, []).cost == i128(96) * max_number * max_number
}
