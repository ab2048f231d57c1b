import random
import ./tests/model

const even_costs = Costs { shortage: 1, surplus: 1, per_shift: 1 }

// Checks a plan against the model, and not against the code that made or counted it.
fn expect_sound(problem: Problem, found: Plan) {
  permitted = model.all_candidates(problem)
  expect found.shifts.all(shift => shift.count > 0 and permitted.has(Shift { ..shift, count: 1 }))
  expect Set.of(found.shifts.map(shift => Shift { ..shift, count: 1 })).size == found.shifts.size
  expect found.shifts.map(shift => shift.start).is_sorted()
  expect found.coverage == model.coverage(found.shifts, problem.demand.size)
  expect model.cost(problem, found.shifts) == found.cost
}

fn expect_no_easy_saving(problem: Problem, found: Plan) {
  permitted = model.all_candidates(problem)
  for index, shift in found.shifts {
    others = found.shifts[..index] + found.shifts[index + 1..]
    var choices: List<List<Shift>> = [others]
    for count in 1..shift.count + 6 { choices.push(others + [Shift { ..shift, count }]) }
    for moved in permitted {
      if moved.start == shift.start and moved.length == shift.length {
        choices.push(model.merged(others + [Shift { ..moved, count: shift.count }]))
      }
    }

    for choice in choices {
      if model.cost(problem, choice) is some(cost) { expect cost >= found.cost }
    }
  }
}

// Why the model says that there's no plan.
fn obstacle(problem: Problem) -> NoPlan? {
  if problem.rules.find_where(rule => model.candidates(problem, rule).is_empty()) is some(rule) {
    return :unusable_rule(rule)
  }

  reach = model.coverage(model.all_candidates(problem), problem.demand.size)
  for slot, least in problem.minimum {
    if least > 0 and reach[slot] == 0 { return :unreachable_minimum(slot) }
  }

  none
}

test "it returns a sound plan whenever there is one, and otherwise says why not" (seed: u64) {
  var rng = random.new(seed)
  problem = model.random_problem(edit rng, 14, 5)
  found = design(problem) catch NoPlan(why) {
    expect obstacle(problem) == why
    return
  }

  expect obstacle(problem) is none
  expect_sound(problem, found)
  expect_no_easy_saving(problem, found)
}

test "the minimum is met even when shortage is free and all else costs the most" {
  problem = Problem {
    demand: [0, 0, 0, 0, 0, 0],
    minimum: [2, 0, 0, 0, 0, 3],
    rules: [ShiftRule { length: 2 }],
    costs: Costs { shortage: 0, surplus: max_number, per_shift: max_number },
  }

  found = design(problem)
  expect found.coverage[0] >= 2 and found.coverage[5] >= 3
}

test "a slot that only ever falls in a break can't have a minimum" {
  rule = ShiftRule { length: 3, breaks: [BreakRule { length: 1 }] }
  problem = Problem { demand: [1, 1, 1], minimum: [1, 1, 1], rules: [rule], costs: even_costs }
  expect design(Problem { ..problem, wraps: false }) fails :unreachable_minimum(1)
  expect design(problem).shifts.size == 2
}

test "with no rules there are no shifts" {
  problem = Problem { demand: [1, 2], rules: [], costs: even_costs }
  expect design(problem).coverage == [0, 0]
  expect design(Problem { ..problem, minimum: [0, 1] }) fails :unreachable_minimum(1)
}

test "a problem with a fault is refused" {
  expect design(Problem { demand: [], rules: [], costs: even_costs }) fails :no_slots
}
