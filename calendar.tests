import ./problem { Costs }

// Lists the days, of three, on which the shift may be worked.
fn permitted_days(start: Int, length: Int, rules: [ShiftRule], wraps: Bool = true) -> List<Int> {
  costs = Costs { shortage: 1, surplus: 1, per_shift: 1 }
  calendar = Calendar.new(Problem { demand: List.filled(12, 0), rules, costs, wraps }, 4)
  [0, 1, 2].filter(day => calendar.permits(Shift { start, length, count: 1 }, day))
}

test "a rule applies on the days that it lists, and by default on all" {
  expect permitted_days(1, 2, [ShiftRule { length: 2 }]) == [0, 1, 2]
  expect permitted_days(1, 2, [ShiftRule { length: 2, days: [2, 0, 2] }]) == [0, 2]
  expect permitted_days(1, 2, [ShiftRule { length: 2, days: [] }]) == []
}

test "a shift may follow a different rule on each day" {
  rules: List<ShiftRule> = [
    ShiftRule { length: 2, starts: [1], days: [0] },
    ShiftRule { length: 3, days: [1] },
    ShiftRule { length: 2, starts: [1, 2], days: [2] },
  ]
  expect permitted_days(1, 2, rules) == [0, 2]
  expect permitted_days(2, 2, rules) == [2]
}

test "a start is a time of day" {
  expect permitted_days(each(Int.min_value(), -1, 4, 5), 2, [ShiftRule { length: 2 }]) == []
}

test "a night shift can't be worked on the last day, unless the period wraps" {
  expect permitted_days(3, 2, [ShiftRule { length: 2 }]) == [0, 1, 2]
  expect permitted_days(3, 2, [ShiftRule { length: 2 }], wraps: false) == [0, 1]
  expect permitted_days(2, 2, [ShiftRule { length: 2 }], wraps: false) == [0, 1, 2]
}
