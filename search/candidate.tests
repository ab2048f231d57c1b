import ../problem { BreakRule, Costs, Problem, ShiftRule }

test "the slots that a night shift works skip its break, and wrap after the last day" {
  rule = ShiftRule { length: 4, breaks: [BreakRule { length: 1 }] }
  costs = Costs { shortage: 1, surplus: 1, per_shift: 1 }
  calendar = Calendar.new(Problem { demand: List.filled(10, 0), rules: [rule], costs }, 5)
  night = Candidate { rule_index: 0, start: 4, length: 4, breaks: [Break { offset: 2, length: 1 }] }
  (day, worked): (Int, List<Int>) = each((0, [4, 5, 7]), (1, [9, 0, 2]))

  var visited = List<Int>()
  night.each_slot_worked(day, calendar, slot => visited.push(slot))
  expect visited == worked
}
