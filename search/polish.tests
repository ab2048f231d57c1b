import ../calendar { Calendar }
import ../problem { BreakRule, Costs, Problem, ShiftRule }
import ../shift { Break }

test "a count goes straight to its best value, from far below or far above" {
  problem = Problem {
    demand: [5_000_000, 7_000_000, 9_000_000],
    minimum: each([], [8_000_000, 0, 0]),
    rules: [ShiftRule { length: 3 }],
    costs: Costs { shortage: 1, surplus: 1, per_shift: 1 },
  }

  crew = Crew {
    shift: Candidate { rule_index: 0, start: 0, length: 3, breaks: [] },
    counts: [each(1, max_number)],
  }

  var roster = Roster.new(Calendar.new(problem, 3))
  roster.change(crew)
  roster.commit()

  expect set_best_counts(edit roster, crew, any_gain)
  expect roster.crews[0].counts == [max(7_000_000, problem.minimum_at(0))]
}

test "a pass doesn't compare each crew with every other, which would be over the time limit" {
  slots = 200_000
  problem = Problem {
    demand: List.filled(slots, 3),
    rules: [ShiftRule { length: 1 }],
    costs: Costs { shortage: 1, surplus: 1, per_shift: 1 },
  }

  var roster = Roster.new(Calendar.new(problem, slots))
  for start in 0..slots {
    roster.change(Crew {
      shift: Candidate { rule_index: 0, start, length: 1, breaks: [] },
      counts: [2],
    })

    roster.commit()
  }

  polish(edit roster, [Template.of(problem.rules[0], slots, true) else panic("no layout")])
  expect roster.coverage == problem.demand
}

test "breaks move to where two days' rules both allow them, though that's best for neither rule" {
  early = ShiftRule { length: 7, breaks: [BreakRule { length: 1, latest: 4 }], days: [0] }
  late = ShiftRule { length: 7, breaks: [BreakRule { length: 1, earliest: 2 }], days: [1] }
  day: List<Int> = [5, 0, 5, 4, 5, 0, 5]
  costs = Costs { shortage: 3, surplus: 1, per_shift: 1 }
  var roster =
    Roster.new(Calendar.new(Problem { demand: day + day, rules: [early, late], costs }, 7))
  shift = Candidate { rule_index: 0, start: 0, length: 7, breaks: [Break { offset: 2, length: 1 }] }
  crew = Crew { shift, counts: [5, 5] }
  roster.change(crew)
  roster.commit()

  templates = [early, late].map(rule => Template.of(rule, 7, true) else panic("no layout"))
  expect move_breaks(edit roster, crew, templates, any_gain)
  expect roster.crews[0].shift.breaks == [Break { offset: 3, length: 1 }]
}
