import ../calendar { Calendar }
import ../problem { Cap, Costs, Problem, ShiftRule }

// Refits a night shift, which has 4 workers on each of the first three days and no rule on the
// last.
fn refitted(costs: Costs, minimum: [Int] = [], taken: Int = 0, caps: [Cap] = []) -> List<Int> {
  demand: List<Int> = [9, 1, 2, 3, 0, 0, 0, 7, 9, 8, 9, 9]
  rules: List<ShiftRule> = [ShiftRule { length: 3, days: [0, 1, 2] }]
  var roster = Roster.new(Calendar.new(Problem { demand, minimum, rules, costs, caps }, 3))
  crew = Crew {
    shift: Candidate { rule_index: 0, start: 1, length: 3, breaks: [] },
    counts: [4, 4, 4, 0],
  }

  roster.change(crew)
  roster.commit()

  roster.remove(crew.with_counts([taken, taken, taken, 0]))
  refit(edit roster, crew.shift)
  roster.planned_counts(crew.shift)
}

const even = Costs { shortage: 1, surplus: 1, per_shift: 0 }

test "each day that's permitted gets its cheapest count" {
  expect refitted(even, taken: each(0, 3)) == [2, 0, 8, 0]
  expect refitted(Costs { ..even, shortage: 3 }) == [3, 0, 9, 0]
  expect refitted(Costs { ..even, surplus: 3 }) == [1, 0, 7, 0]
}

test "a count is raised to meet the minimum" {
  expect refitted(even, [0, 0, 0, 0, 0, 0, 5, 0, 0, 0, 0, 0]) == [2, 5, 8, 0]
}

test "a count is raised no further than its cap" {
  expect refitted(even, caps: [Cap { length: 3, most: 6 }]) == [2, 0, 6, 0]
}

test "a shift that's being closed stays closed" { expect refitted(even, taken: 4) == [0, 0, 0, 0] }
