import ../calendar { Calendar }
import ../problem { Costs, Problem, ShiftRule }

test "a count goes straight to its best value, from far below or far above" {
  problem = Problem {
    demand: [5_000_000, 7_000_000, 9_000_000],
    minimum: each([], [8_000_000, 0, 0]),
    rules: [ShiftRule { length: 3 }],
    costs: Costs { shortage: 1, surplus: 1, per_shift: 1 },
  }

  crew = Crew { template: 0, start: 0, length: 3, breaks: [], counts: [each(1, max_number)] }
  var roster = Roster.new(Calendar.new(problem, 3))
  roster.change(crew)
  roster.commit()

  expect resize(edit roster, crew, any_gain)
  expect roster.crews[0].counts == [max(7_000_000, problem.minimum_at(0))]
}

test "a pass doesn't compare each crew with every other, which would be over the time limit" {
  slots = 200_000
  problem = Problem {
    demand: List.filled(slots, 3),
    rules: [ShiftRule { length: 1 }],
    costs: Costs { shortage: 1, surplus: 1, per_shift: 1 },
  }

  var roster = Roster.new(Calendar.new(problem, slots))
  for start in 0..slots {
    roster.change(Crew { template: 0, start, length: 1, breaks: [], counts: [2] })
    roster.commit()
  }

  polish(edit roster, [Template.of(problem.rules[0], slots, true) else panic("no layout")])
  expect roster.coverage == problem.demand
}
