fn sound() -> Problem {
  Problem {
    demand: [1, 2, 3, 4],
    rules: [ShiftRule { length: 2 }],
    costs: Costs { shortage: 2, surplus: 1, per_shift: 0 },
  }
}

fn fault_with(rule: ShiftRule) -> BadProblem? {
  Problem { ..sound(), rules: [ShiftRule { length: 2 }, rule] }.fault()
}

test "the ends of each range are accepted" {
  ends: List<Int> = [0, max_number, 0, max_number]
  costs = Costs { shortage: max_number, surplus: 0, per_shift: max_number }
  expect Problem { ..sound(), demand: ends, minimum: ends, costs }.fault() is none
  expect fault_with(ShiftRule { length: 4, min_stretch: 4, starts: [0, 3] }) is none
  expect fault_with(ShiftRule { length: 1, max_stretch: Int.max_value() }) is none
}

test "curves of the wrong size are refused" {
  expect Problem { ..sound(), demand: [] }.fault() == :no_slots
  expect Problem { ..sound(), minimum: [1, 1, 1] }.fault() == :minimum_size
}

test "numbers that are out of range are refused" {
  bad = each(Int.min_value(), -1, max_number + 1, Int.max_value())
  expect Problem { ..sound(), demand: [1, 1, bad, 1] }.fault() == :demand_out_of_range(2)
  expect Problem { ..sound(), minimum: [1, bad, 1, 1] }.fault() == :minimum_out_of_range(1)

  fair = sound().costs
  costs = each(
    Costs { ..fair, shortage: bad },
    Costs { ..fair, surplus: bad },
    Costs { ..fair, per_shift: bad },
  )
  expect Problem { ..sound(), costs }.fault() == :cost_out_of_range
}

test "max_shifts can be 0, but no less" {
  expect Problem { ..sound(), max_shifts: 0 }.fault() is none
  expect Problem { ..sound(), max_shifts: -1 }.fault() == :negative_max_shifts
}

test "a rule that makes no sense is named" {
  expect fault_with(ShiftRule { length: each(0, 5) }) == :bad_length(1)
  expect fault_with(ShiftRule { length: 3, min_stretch: each(0, 4) }) == :bad_stretch(1)
  expect fault_with(ShiftRule { length: 3, min_stretch: 2, max_stretch: 1 }) == :bad_stretch(1)
  expect fault_with(ShiftRule { length: 3, starts: [0, each(-1, 4)] }) == :bad_start(1)
}

test "a break that makes no sense is refused" {
  pause = each(
    BreakRule { length: 0 },
    BreakRule { length: 5 },
    BreakRule { length: 1, earliest: -1 },
    BreakRule { length: 2, earliest: 3 },
    BreakRule { length: 1, earliest: 2, latest: 1 },
  )
  expect fault_with(ShiftRule { length: 4, breaks: [pause] }) == :bad_break(1)
}

fn fault_in_three_days(rule: ShiftRule) -> BadProblem? {
  Problem { ..sound(), demand: List.filled(12, 0), rules: [ShiftRule { length: 2 }, rule] }.fault(4)
}

test "the period is a whole number of days" {
  expect sound().fault(each(Int.min_value(), -4, 0)) == :day_too_short
  expect sound().fault(each(3, 8, Int.max_value())) == :partial_day
  expect Problem { ..sound(), demand: List.filled(10, 0) }.fault(4) == :partial_day
  expect sound().fault(each(2, 4)) is none
}

test "a rule keeps to a day, and lists only days of the period" {
  expect fault_in_three_days(ShiftRule { length: 5 }) == :longer_than_day(1)
  expect fault_in_three_days(ShiftRule { length: 2, starts: [0, 4] }) == :start_outside_day(1)
  expect fault_in_three_days(ShiftRule { length: 2, days: [0, each(-1, 3)] })
    == :day_outside_period(1)
  expect fault_in_three_days(ShiftRule { length: 4, starts: [0, 3], days: each([], [2, 0, 2]) })
    is none
}
