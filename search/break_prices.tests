import ../calendar { Calendar }
import ../problem { BreakRule, Costs, Problem, ShiftRule }

fn breaks_from(start: Int, demand: [Int], minimum: [Int], workers: [Int] = [3]) -> List<Break> {
  rule = ShiftRule { length: 5, breaks: [BreakRule { length: 1 }] }
  costs = Costs { shortage: max_number, surplus: max_number, per_shift: 0 }
  day_size = demand.size / workers.size
  template = Template.of(rule, day_size, true) else panic("no layout")
  roster = Roster.new(Calendar.new(Problem { demand, minimum, rules: [rule], costs }, day_size))
  breaks_for(roster, template, start, workers)
}

test "a break finds the lull on either side of midnight" {
  (start, offset) = (each(0..6), each(1..=3))
  demand = List.filled_by(6, slot => if slot == (start + offset) % 6 { 2 } else { 3 })
  expect breaks_from(start, demand, []) == [Break { offset, length: 1 }]
}

test "a break keeps out of a lull that's below its minimum, whatever that costs" {
  expect breaks_from(0, [3, 0, 3, 0, 3], [0, 1, 0, 1, 0]) == [Break { offset: 2, length: 1 }]
}

test "a break finds the lull of all its days together, which may be no one day's" {
  demand: List<Int> = [3, 0, 1, 3, 3, 3, 3, 1, 0, 3]
  expect breaks_from(0, demand, [], [3, 3]) == [Break { offset: 2, length: 1 }]
  expect breaks_from(0, demand, [], [0, 3]) == [Break { offset: 3, length: 1 }]
}

test "a break keeps out of a slot that's below its minimum on any day that it's worked" {
  minimum: List<Int> = [0, 1, 0, 0, 0, 0, 1, 0, 1, 0]
  expect breaks_from(0, [3, 0, 3, 0, 3, 3, 0, 3, 0, 3], minimum, [3, 3])
    == [Break { offset: 2, length: 1 }]
}
