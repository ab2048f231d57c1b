import shifts {
  BreakRule, Cap, Costs, DailyShift, Options, Problem, ShiftRule, design, design_daily,
}

fn exact_fit(cap: Int) -> Problem {
  Problem {
    demand: [3, 1, 3, 2],
    minimum: [3, 1, 3, 2],
    rules: [ShiftRule { length: 3 }],
    costs: Costs { shortage: 3, surplus: 1, per_shift: 2 },
    caps: [Cap { length: 3, most: cap }],
  }
}

test "a cap with nobody to spare is met, and a lower one is refused" {
  options = Options { seed: each(0..20) }
  expect design(exact_fit(3), options).cost == 4
  expect design(exact_fit(2), options) fails :caps_too_low
}

test "three lengths are combined to fit exactly" {
  problem = Problem {
    demand: [2, 2, 1, 1, 0],
    rules: [
      ShiftRule { length: 5, breaks: [BreakRule { length: 2 }] },
      ShiftRule { length: 4 },
      ShiftRule { length: 1 },
    ],
    costs: Costs { shortage: 6, surplus: 2, per_shift: 0 },
    wraps: false,
  }

  expect design(problem, Options { seed: each(0..20) }).cost == 0
}

test "a shift is opened for just one of two days" {
  problem = Problem {
    demand: [0, 0, 0, 2, 0, 0],
    rules: [ShiftRule { length: 2, starts: [0, 1] }],
    costs: Costs { shortage: 5, surplus: 4, per_shift: 0 },
    wraps: false,
  }

  plan = design_daily(problem, 3, Options { seed: each(0..20) })
  expect plan.shifts == [DailyShift { start: 0, length: 2, counts: [0, 2] }] and plan.cost == 8
}
