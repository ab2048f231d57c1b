import random
import ./search/tiny { is_tiny }
import ./tests/checks { annealed, each_search, expect_cheapest }
import ./tests/model

const quick = Options { effort: 1 }
const even_costs = Costs { shortage: 1, surplus: 1, per_shift: 1 }

// Checks a plan against the model, and not against the code that made or counted it.
fn expect_sound(problem: Problem, found: Plan) {
  permitted = model.all_candidates(problem)
  expect found.shifts.all(shift => shift.count > 0 and permitted.has(Shift { ..shift, count: 1 }))
  expect Set.of(found.shifts.map(shift => Shift { ..shift, count: 1 })).size == found.shifts.size
  expect found.shifts.map(shift => shift.start).is_sorted()
  expect found.coverage == model.coverage(found.shifts, problem.demand.size)
  expect model.cost(problem, found.shifts) == found.cost
}

// Every count up to a few above this one, or for a large one, those near it and some far off.
fn other_counts(count: Int) -> List<Int> {
  if count <= 20 { return List.filled_by(count + 5, i => i + 1) }
  [1, count / 2, count - 2, count - 1, count + 1, count + 2, count * 2].filter(n => n <= max_number)
}

fn expect_no_easy_saving(problem: Problem, found: Plan) {
  permitted = model.all_candidates(problem)
  for index, shift in found.shifts {
    others = found.shifts[..index] + found.shifts[index + 1..]
    var choices: List<List<Shift>> = [others]
    for count in other_counts(shift.count) { choices.push(others + [Shift { ..shift, count }]) }
    for moved in permitted {
      if moved.start == shift.start and moved.length == shift.length {
        choices.push(model.merged(others + [Shift { ..moved, count: shift.count }]))
      }
    }

    for choice in choices {
      if model.cost(problem, choice) is some(cost) { expect cost >= found.cost }
    }
  }
}

// At the plan's own cost, no other count for one shift gives fewer shifts, or as many and less
// waste.
fn expect_no_better_tie(problem: Problem, found: Plan) {
  for index, shift in found.shifts {
    for count in [0] + other_counts(shift.count) {
      var choice = copy found.shifts
      choice[index].count = count
      choice.retain(other => other.count > 0)
      if model.cost(problem, choice) == found.cost {
        expect (choice.size, model.waste(problem, choice))
          >= (found.shifts.size, found.shortage + found.surplus)
      }
    }
  }
}

test "it returns a sound plan whenever there is one, and otherwise says why not" (seed: u64) {
  var rng = random.new(seed)
  problem = model.random_problem(edit rng, 14, 5)
  found = design(problem, quick) catch NoPlan(why) {
    expect model.obstacle(problem) == why
    return
  }

  expect model.obstacle(problem) is none
  expect_sound(problem, found)
  expect_no_easy_saving(problem, found)
  expect_no_better_tie(problem, found)
}

test "up to 96 slots and a billion workers get a sound plan, or the reason for none" (seed: u64) {
  set_time_limit(120s)
  var rng = random.new(seed)
  most_workers = [8, 60, 2_000, 999_999, max_number][rng.below(5)]
  problem = model.random_day(edit rng, most_workers)
  found = design(problem, Options { effort: 1, seed: Int.wrap(seed) }) catch NoPlan(why) {
    expect (model.obstacle(problem) else :too_few_shifts) == why
    expect why != :too_few_shifts or problem.max_shifts is not none
    return
  }

  expect model.obstacle(problem) is none
  expect_sound(problem, found)

  // Rule 5 in NOTES.md holds until counts reach a million.
  if found.shifts.all(shift => shift.count < 1_000_000) { expect_no_easy_saving(problem, found) }
  if most_workers <= 2_000 { expect_no_better_tie(problem, found) }
}

// Demands that differ by a worker or two make counts take turns to move by as little.
fn creeping_problem(seed: Int) -> Problem {
  var rng = random.new(seed)
  Problem {
    demand: List.filled_by(rng.between(8, 24), _ => rng.between(1, 4) * 200_000 + rng.below(3)),
    rules: [ShiftRule { length: rng.between(2, 4) }, ShiftRule { length: rng.between(5, 7) }],
    costs: Costs { shortage: 3, surplus: 1, per_shift: 2 },
  }
}

test "no easy saving is left with hundreds of thousands of workers" {
  // A thousand passes of polishing leave a saving in each of these.
  problem = creeping_problem(each(37, 51, 80, 129, 131, 178, 598, 682))
  expect_no_easy_saving(problem, design(problem, quick))
}

test "no easy saving is left in drawn problems with hundreds of thousands of workers" (seed: Int) {
  problem = creeping_problem(seed)
  expect_no_easy_saving(problem, design(problem, quick))
}

// This shows when an edit changes callers' plans. Each cost depends on every step of its search, so
// it stands in for the plan.
test "drawn problems get the plans that were recorded for them" {
  set_time_limit(120s)
  var rng = random.new(3)
  costs = List.filled_by(24, seed => {
    problem = model.random_day(edit rng, [8, 60, 2_000, 900_000][seed % 4])
    design(problem, Options { effort: 1, seed }).cost catch _ { -1 }
  })

  expect costs == [
    571, -1, -1, 11000, 4000021000, 11968, 72, 60, 54, 885, 33681, 6857445, 51, 12000500000,
    5308000, 526372, 41, 920, 6000000000, 21, 108, 2021, 41300, 130742000000100,
  ]
  expect List.filled_by(12, seed => design(creeping_problem(seed), quick).cost) == [
    558667, 600027, 200009, 1400021, 574857, 22749, 643038, 1864671, 195837, 110550, 1200025,
    1201347,
  ]
}

test "the minimum is met even when shortage is free and all else costs the most" {
  problem = Problem {
    demand: [0, 0, 0, 0, 0, 0],
    minimum: [4, 0, 0, 0, 0, 6],
    rules: [ShiftRule { length: 2 }],
    costs: Costs { shortage: 0, surplus: max_number, per_shift: max_number },
  }

  found = annealed(problem)
  expect found.coverage[0] >= 4 and found.coverage[5] >= 6
}

test "a slot that only ever falls in a break can't have a minimum" {
  rule = ShiftRule { length: 3, breaks: [BreakRule { length: 1 }] }
  problem = Problem { demand: [4, 0, 4], minimum: [1, 1, 1], rules: [rule], costs: even_costs }
  expect annealed(Problem { ..problem, wraps: false }) fails :unreachable_minimum(1)
  expect annealed(problem).shifts.size == 2
}

test "with no rules there are no shifts" {
  problem = Problem { demand: [1, 2], rules: [], costs: even_costs }
  expect design(problem, quick).coverage == [0, 0]
  expect design(Problem { ..problem, minimum: [0, 1] }, quick) fails :unreachable_minimum(1)
}

test "a problem with a fault is refused" {
  expect design(Problem { demand: [], rules: [], costs: even_costs }) fails :no_slots
}

test "a rule can't list days if no day's size is given" {
  rule = ShiftRule { length: 1, days: each([0], []) }
  problem = Problem { demand: [1, 1], rules: [ShiftRule { length: 2 }, rule], costs: even_costs }
  expect design(problem, quick) fails :days_without_size(1)
  expect evaluate(problem, []) fails :days_without_size(1)
}

test "a night shift runs past midnight, with its break in the lull" {
  demand: List<Int> = [3, 0, 3, 0, 0, 0, 3, 3]
  rule = ShiftRule { length: 5, breaks: [BreakRule { length: 1 }] }
  found = design(Problem { demand, rules: [rule], costs: even_costs }, quick)
  expect found.shifts
    == [Shift { start: 6, length: 5, breaks: [Break { offset: 3, length: 1 }], count: 3 }]
  expect found.coverage == demand and found.cost == 1
}

test "breaks are staggered if that saves more than the second shift costs" {
  rule = ShiftRule { length: 4, breaks: [BreakRule { length: 1 }] }
  (per_shift, coverage) = each((1, [4, 2, 2, 4]), (5, [4, 0, 4, 4]))
  problem = Problem {
    demand: [4, 2, 2, 4],
    rules: [rule],
    costs: Costs { ..even_costs, per_shift },
    wraps: false,
  }

  expect design(problem, quick).coverage.sorted() == coverage.sorted()
}

test "the same seed gives the same plan" {
  rule = ShiftRule { length: 5, breaks: [BreakRule { length: 1 }] }
  problem = Problem { demand: [5, 9, 2, 7, 7, 1, 8, 3, 6], rules: [rule], costs: even_costs }
  options = Options { effort: 1, seed: each(Int.min_value(), 7) }
  expect design(problem, options) == design(problem, options)
}

test "each seed gives its own search" {
  // A flat demand has a great many cheapest plans, so two searches are unlikely to end on one.
  rule = ShiftRule { length: 5, breaks: [BreakRule { length: 1 }] }
  costs = Costs { ..even_costs, per_shift: 0 }
  problem = Problem { demand: List.filled(24, 9), rules: [rule], costs }
  seeds = [0, 1, -1, 2, 1 << 32, Int.min_value(), Int.max_value()]
  plans = seeds.map(seed => design(problem, Options { effort: 1, seed }).shifts)
  expect Set.of(plans).size == seeds.size
}

test "at one cost it prefers fewer shifts, even if they waste more" {
  // Two short shifts would fit exactly, but surplus is free.
  problem = Problem {
    demand: [6, 6, 2, 2],
    rules: [ShiftRule { length: 2 }, ShiftRule { length: 4, starts: [0] }],
    costs: Costs { shortage: 1, surplus: 0, per_shift: 0 },
  }

  found = annealed(problem, each_search())
  expect found.shifts == [Shift { start: 0, length: 4, count: 6 }]
  expect found.surplus == 8 and found.cost == 0
}

test "at one cost and with as many shifts, it prefers less waste" {
  // Shortage is free, so every count from the minimum up to the demand costs the same.
  problem = Problem {
    demand: [700, 700, 900],
    minimum: [1, 1, 1],
    rules: [ShiftRule { length: 3, starts: [0] }],
    costs: Costs { shortage: 0, surplus: 1, per_shift: 1 },
  }

  found = design(problem, Options { effort: 1, seed: each(0..5) })
  expect found.shifts == [Shift { start: 0, length: 3, count: 700 }]
}

test "the largest numbers don't overflow" {
  most = max_number
  problem = Problem {
    demand: [most, 0, most - 1, 1, most, 0, 0],
    minimum: each([], [most, most, 0, most, 1, most, most - 1]),
    rules: [ShiftRule { length: 5, breaks: [BreakRule { length: 1 }] }],
    costs: Costs { shortage: each(0, most), surplus: each(1, most), per_shift: each(0, most) },
  }

  expect_sound(problem, design(problem, quick))
}

test "7 or 8 slots, which are just too many to be tiny, get the cheapest plan that there is" {
  set_time_limit(120s)
  var rng = random.new(1)
  for _ in 0..150 {
    expect_cheapest(model.small_problem(edit rng, 7, 8), highest_limit: 2, edit rng)
  }
}

test "7 or 8 slots get the cheapest plan within their caps, and fail only if those leave none" {
  set_time_limit(120s)
  var rng = random.new(4)
  for _ in 0..150 {
    var problem = model.small_problem(edit rng, 7, 8)
    problem.caps = model.random_caps(edit rng, problem, 2)
    expect_cheapest(problem, highest_limit: 3, edit rng)
  }
}

test "it finds two shifts that span the day, and refuses to do it with one" {
  // Taking the longest shift first, as a greedy cover does, would need a third.
  problem = Problem {
    demand: List.filled(12, 3),
    minimum: List.filled(12, 2),
    rules: [
      ShiftRule { length: 6 },
      ShiftRule {
        length: 8,
        starts: [11],
        breaks: [BreakRule { length: 1, earliest: 3, latest: 3 }],
      },
    ],
    costs: even_costs,
    max_shifts: 2,
  }

  expect design(problem, quick).coverage == problem.demand
  expect design(Problem { ..problem, max_shifts: 1 }, quick) fails :too_few_shifts
}

test "a limit that some plan is known to meet is met" {
  set_time_limit(120s)
  var rng = random.new(2), searched = 0
  while searched < 100 {
    problem = model.random_problem(edit rng, 14, 5)
    if model.obstacle(problem) is not none { continue }

    // At this price the plan has as few shifts as the search can manage.
    costly = Problem { ..problem, costs: Costs { ..problem.costs, per_shift: 10_000 } }
    limited = Problem { ..problem, max_shifts: design(costly, quick).shifts.size }
    found = design(limited, quick)
    expect_sound(limited, found)
    expect_no_easy_saving(limited, found)
    if not is_tiny(problem) { searched += 1 }
  }
}

test "a limit as large as an Int is the same as none" {
  most = Int.max_value()
  rule = ShiftRule { length: 3, breaks: [BreakRule { length: 1, latest: most }], max_stretch: most }
  problem = Problem { demand: [0, 4, 0, 4], rules: [rule], costs: even_costs, max_shifts: most }
  expect annealed(problem).coverage == problem.demand
}

test "no demand needs no shifts, even if they're free" {
  costs = Costs { shortage: each(0, 1), surplus: 0, per_shift: 0 }
  problem = Problem { demand: List.filled(7, 0), rules: [ShiftRule { length: 2 }], costs }
  expect annealed(problem).shifts.is_empty()
}

test "whatever is passed in, it's answered or refused" (problem: Problem, given: List<Shift>) {
  _ = design(problem, quick) catch _ {}
  _ = evaluate(problem, given) catch _ {}
}

test "a failure's message names the slot, the rule or the shift" {
  (shown, words) = each(
    ("{BadProblem.demand_out_of_range(7)}", "the demand in slot 7 "),
    ("{BadProblem.minimum_out_of_range(7)}", "the minimum in slot 7 "),
    ("{BadProblem.bad_length(7)}", "rule 7's length "),
    ("{BadProblem.bad_stretch(7)}", "rule 7 needs 1 <= min_stretch "),
    ("{BadProblem.bad_break(7)}", "rule 7 has a break "),
    ("{BadProblem.bad_start(7)}", "rule 7 has a start "),
    ("{BadProblem.days_without_size(7)}", "rule 7 lists days, "),
    ("{BadProblem.longer_than_day(7)}", "rule 7 is longer "),
    ("{BadProblem.start_outside_day(7)}", "rule 7 has a start "),
    ("{BadProblem.day_outside_period(7)}", "rule 7 lists a day "),
    ("{BadProblem.cap_out_of_range(7)}", "the cap on length 7 "),
    ("{BadProblem.cap_without_rule(7)}", "length 7 has a cap, "),
    ("{BadProblem.repeated_cap(7)}", "length 7 has more "),
    ("{BadPlan.not_permitted(7)}", "shift 7 isn't one "),
    ("{BadPlan.bad_count(7)}", "shift 7's count "),
    ("{BadPlan.below_minimum(7)}", "slot 7 is below "),
    ("{BadPlan.over_cap(7)}", "more people start shifts of length 7 "),
    ("{BadDailyPlan.over_cap(7, 3)}", "more people start shifts of length 7 on day 3 "),
    ("{BadDailyPlan.not_permitted(7, 3)}", "shift 7 isn't one that the rules permit on day 3"),
    ("{BadDailyPlan.bad_counts(7)}", "shift 7 needs a count "),
    ("{BadDailyPlan.below_minimum(7)}", "slot 7 is below "),
    ("{NoPlan.unusable_rule(7)}", "rule 7 permits no shift"),
    ("{NoPlan.unreachable_minimum(7)}", "slot 7 has a minimum"),
  )
  expect shown.starts_with(words)
}
