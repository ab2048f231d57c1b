import ./problem { BreakRule, Costs }

fn day(rule: ShiftRule, wraps: Bool = true) -> Problem {
  Problem {
    demand: List.filled(24, 0),
    rules: [ShiftRule { length: 3 }, rule],
    costs: Costs { shortage: 1, surplus: 1, per_shift: 0 },
    wraps,
  }
}

fn nine_hours(offsets: [Int], break_length: Int = 1) -> Shift {
  breaks = offsets.map(offset => Break { offset, length: break_length })
  Shift { start: 20, length: 9, breaks, count: 1 }
}

test "a shift needs a permitted length and start" {
  problem = day(ShiftRule { length: 5, starts: [6, 9] })
  expect Shift { start: each(0, 23), length: 3, count: 1 }.is_permitted(problem)
  expect Shift { start: 9, length: 5, count: 1 }.is_permitted(problem)
  expect not Shift { start: 7, length: 5, count: 1 }.is_permitted(problem)
  expect not Shift { start: 6, length: 4, count: 1 }.is_permitted(problem)
  expect not Shift { start: each(-1, 24), length: 3, count: 1 }.is_permitted(problem)
}

test "a shift runs past midnight only if the period wraps" {
  problem = day(ShiftRule { length: 5 }, wraps: false)
  expect Shift { start: 19, length: 5, count: 1 }.is_permitted(problem)
  expect not Shift { start: 20, length: 5, count: 1 }.is_permitted(problem)
}

test "a break keeps to its window and its length" {
  problem = day(ShiftRule { length: 9, breaks: [BreakRule { length: 1, earliest: 3, latest: 5 }] })
  offset = each(-1..10)
  expect nine_hours([offset]).is_permitted(problem) == (3 <= offset <= 5)
  expect not nine_hours([4], 2).is_permitted(problem)
  expect not nine_hours([]).is_permitted(problem)
  expect not nine_hours([3, 5]).is_permitted(problem)
}

test "every stretch of work is between the shortest and the longest" {
  pause = BreakRule { length: 1 }
  problem = day(ShiftRule { length: 9, breaks: [pause, pause], min_stretch: 2, max_stretch: 3 })
  offsets = (each(0..9), each(0..9))
  expect nine_hours([offsets.0, offsets.1]).is_permitted(problem)
    == [(2, 5), (2, 6), (3, 6)].has(offsets)
}

test "a huge offset is refused, and doesn't overflow" {
  problem = day(ShiftRule { length: 9, breaks: [BreakRule { length: 1 }] })
  expect not nine_hours([each(Int.min_value(), Int.max_value())]).is_permitted(problem)
}
