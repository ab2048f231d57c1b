import shifts {
  BadProblem, Cap, Costs, Options, Problem, ShiftRule, design, design_daily, evaluate,
  evaluate_daily, max_number,
}

const quick = Options { effort: 1 }
const costs = Costs { shortage: 3, surplus: 1, per_shift: 2 }

fn cap(length: Int, most: Int) -> Cap { Cap { length, most } }

// There's one rule, of length 2, and a cap on it.
fn capped_at(most: Int, demand: [Int]) -> Problem {
  Problem { demand, rules: [ShiftRule { length: 2 }], costs, caps: [cap(2, most)] }
}

fn expect_fault(caps: [Cap], fault: BadProblem) {
  problem = Problem { ..capped_at(0, [0, 3, 3, 0]), caps }
  expect design(problem, quick) fails BadProblem(found) and found == fault
  expect design_daily(problem, 4, quick) fails BadProblem(found) and found == fault
  expect evaluate(problem, []) fails BadProblem(found) and found == fault
  expect evaluate_daily(problem, 4, []) fails BadProblem(found) and found == fault
}

test "a cap that makes no sense is a bad problem for every call" {
  expect_fault([cap(2, each(-1, 1_000_000_001))], :cap_out_of_range(2))
  expect_fault([cap(3, 5)], :cap_without_rule(3))
  expect_fault([cap(2, 5), cap(2, 5)], :repeated_cap(2))
}

test "a cap can be zero or a billion" {
  expect evaluate(capped_at(each(0, max_number), [0, 3, 3, 0]), []).cost == 18
}
