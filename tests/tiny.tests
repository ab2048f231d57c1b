// Tiny problems, which are solved exactly and never annealed.

import random
import shifts {
  BreakRule, Cap, Costs, DailyShift, NoPlan, Options, Problem, Shift, ShiftRule, design,
  design_daily, max_number,
}
import ./checks { expect_cheapest, expect_sound_days }
import ./day_model
import ./model

const costs = Costs { shortage: 3, surplus: 1, per_shift: 2 }
const pairs = ShiftRule { length: 2 }

fn shift(start: Int, length: Int, count: Int) -> Shift { Shift { start, length, count } }

fn exact_fit(cap: Int) -> Problem {
  Problem {
    demand: [3, 1, 3, 2],
    minimum: [3, 1, 3, 2],
    rules: [ShiftRule { length: 3 }],
    costs,
    caps: [Cap { length: 3, most: cap }],
  }
}

test "a cap with nobody to spare is met, and a lower one is refused" {
  options = Options { seed: each(0..20) }
  expect design(exact_fit(3), options).cost == 4
  expect design(exact_fit(2), options) fails :caps_too_low
}

test "three lengths are combined to fit exactly" {
  problem = Problem {
    demand: [2, 2, 1, 1, 0],
    rules: [
      ShiftRule { length: 5, breaks: [BreakRule { length: 2 }] },
      ShiftRule { length: 4 },
      ShiftRule { length: 1 },
    ],
    costs: Costs { shortage: 6, surplus: 2, per_shift: 0 },
    wraps: false,
  }

  expect design(problem, Options { seed: each(0..20) }).cost == 0
}

test "a shift is opened for just one of two days" {
  problem = Problem {
    demand: [0, 0, 0, 2, 0, 0],
    rules: [ShiftRule { length: 2, starts: [0, 1] }],
    costs: Costs { shortage: 5, surplus: 4, per_shift: 0 },
    wraps: false,
  }

  plan = design_daily(problem, 3, Options { seed: each(0..20) })
  expect plan.shifts == [DailyShift { start: 0, length: 2, counts: [0, 2] }] and plan.cost == 8
}

test "of several cheapest plans, a tiny problem gets the same one at any seed and effort" {
  problem = Problem { demand: List.filled(6, 3), rules: [ShiftRule { length: 3 }], costs }
  plan = design(problem, Options { effort: each(1, max_number), seed: each(0..20) })
  expect plan.shifts == [shift(0, 3, 3), shift(3, 3, 3)] and plan.cost == 4
}

test "a tiny problem's rules share their cap, and what it leaves uncovered is shortage" {
  halves = [0, 2].map(start => ShiftRule { ..pairs, starts: [start] })
  (demand, rules, most, shifts, cost): (List<Int>, List<ShiftRule>, Int, List<Shift>, Int) = each(
    ([0, 3, 3, 0], [pairs], 3, [shift(1, 2, 3)], 2),
    ([0, 3, 3, 0], [pairs], 2, [shift(1, 2, 2)], 8),
    ([0, 3, 3, 0], [pairs], 0, [], 18),
    ([2, 2, 3, 3], halves, 3, [shift(2, 2, 3)], 14),
    ([2, 2, 3, 3], halves, 5, [shift(0, 2, 2), shift(2, 2, 3)], 4),
  )
  plan = design(Problem { demand, rules, costs, caps: [Cap { length: 2, most }] })
  expect plan.shifts == shifts and plan.cost == cost
}

test "a tiny problem is refused if its cap is below its minimum" {
  caps: List<Cap> = [Cap { length: 2, most: each(0, 2) }]
  problem = Problem { demand: [0, 3, 3, 0], minimum: [0, 3, 0, 0], rules: [pairs], costs, caps }
  expect design(problem) fails :caps_too_low
  expect design_daily(problem, 4) fails :caps_too_low
}

test "a tiny problem's cap is kept for the slot that no other length works" {
  problem = Problem {
    demand: [0, 0, 0, 0],
    minimum: [2, 0, 0, 2],
    rules: [ShiftRule { length: 1 }, ShiftRule { length: 2, starts: [0] }],
    costs,
    max_shifts: each(none, 2),
    caps: [Cap { length: 1, most: 2 }],
  }

  expect design(problem).shifts == [shift(0, 2, 2), shift(3, 1, 2)]
}

test "a tiny problem's minimum is met at the highest prices" {
  dearest = Costs { shortage: 0, surplus: max_number, per_shift: max_number }
  minimum: List<Int> = [2, 0, 0, 0, 0, 3]
  plan = design(Problem { demand: List.filled(6, 0), minimum, rules: [pairs], costs: dearest })
  expect plan.coverage[0] >= 2 and plan.coverage[5] >= 3
}

test "a tiny problem gets no more shifts than it needs, even if they're free" {
  free = Costs { shortage: 1, surplus: 0, per_shift: 0 }
  rules: List<ShiftRule> = [pairs, ShiftRule { length: 4, starts: [0] }]
  expect design(Problem { demand: [3, 3, 1, 1], rules, costs: free }).shifts == [shift(0, 4, 3)]

  idle = Problem {
    demand: [0, 0, 0],
    rules: [pairs],
    costs: Costs { ..free, shortage: each(0, 1) },
  }

  expect design(idle).shifts.is_empty()
}

test "a tiny problem's breaks are worked around, under limits as large as an Int" {
  (most, even) = (Int.max_value(), Costs { shortage: 1, surplus: 1, per_shift: 1 })
  rule = ShiftRule { length: 3, breaks: [BreakRule { length: 1, latest: most }], max_stretch: most }
  gapped = Problem { demand: [0, 2, 0, 2], rules: [rule], costs: even, max_shifts: most }
  expect design(gapped).coverage == gapped.demand

  flat = Problem { demand: [1, 1, 1], minimum: [1, 1, 1], rules: [rule], costs: even }
  expect design(flat).shifts.size == 2
  expect design(Problem { ..flat, wraps: false }) fails :unreachable_minimum(1)
}

test "up to 6 slots get the cheapest plan that there is" {
  set_time_limit(120s)
  var rng = random.new(1)
  for _ in 0..150 {
    expect_cheapest(model.small_problem(edit rng, 1, 6), highest_limit: 2, edit rng)
  }
}

test "up to 6 slots get the cheapest plan within their caps, and fail only if those leave none" {
  set_time_limit(120s)
  var rng = random.new(4)
  for _ in 0..150 {
    var problem = model.small_problem(edit rng, 1, 6)
    problem.caps = model.random_caps(edit rng, problem, 2)
    expect_cheapest(problem, highest_limit: 3, edit rng)
  }
}

// Returns a tiny problem with few enough plans for the model to try them all, and its day's size.
fn tiny_problem(edit rng: random.Rng, most_workers: Int) -> (Problem, Int) {
  most_days = [1, 1, 2, 3, 6][rng.below(5)]
  loop {
    (drawn, day_size) = day_model.random_problem(edit rng, most_days, 6 / most_days, most_workers)
    choices = day_model.permitted(drawn, day_size).sum(shifts => Set.of(shifts).size)
    if not (3 <= choices <= [12, 7, 6][most_workers - 1]) { continue }

    var problem = copy drawn
    if rng.chance(0.3) { problem.minimum = problem.demand }
    if rng.chance(0.3) { problem.max_shifts = rng.below(4) }
    problem.caps = model.random_caps(edit rng, problem, 1)
    if day_model.obstacle(problem, day_size) is none { return (problem, day_size) }
  }
}

test "a tiny problem gets the best plan if it has one, whatever the seed" (seed: u64) {
  set_time_limit(120s)
  var rng = random.new(seed)
  for _ in 0..50 {
    most_workers = rng.between(1, 3)
    (problem, day_size) = tiny_problem(edit rng, most_workers)
    options = Options { effort: 1, seed: Int.wrap(seed) }
    best = day_model.best_score(problem, day_size, most_workers) else {
      unlimited = Problem { ..problem, max_shifts: none }
      is_in_caps = day_model.best_score(unlimited, day_size, most_workers) is not none
      expect design_daily(problem, day_size, options) fails NoPlan(why)
        and why == if is_in_caps { :too_few_shifts } else { :caps_too_low }
      continue
    }

    plan = design_daily(problem, day_size, options)
    expect_sound_days(problem, day_size, plan)
    expect (plan.cost, plan.shifts.size, plan.shortage + plan.surplus) == best
  }
}

// Every shift that six slots have room for.
fn every_rule() -> List<ShiftRule> {
  var rules = List.filled_by(6, i => ShiftRule { length: i + 1 })
  kinds: List<List<Int>> = [[1], [2], [3], [4], [1, 1], [1, 2], [2, 1]]
  for pauses in kinds {
    for length in pauses.sum() + pauses.size + 1..=6 {
      rules.push(ShiftRule { length, breaks: pauses.map(pause => BreakRule { length: pause }) })
    }
  }

  rules
}

// These have too many plans for a model to try them all, so each is built from a known one.
test "the largest tiny problems get their plans with no shift or worker to spare" (seed: u64) {
  set_time_limit(120s)
  var rng = random.new(seed)
  prices = Costs { shortage: rng.below(6), surplus: rng.below(4), per_shift: rng.below(8) }
  var problem = Problem { demand: List.filled(6, 0), rules: every_rule(), costs: prices }
  var candidates = model.all_candidates(problem), known = List<Shift>()
  rng.shuffle(edit candidates)
  for candidate in candidates[..12] {
    more = known + [Shift { ..candidate, count: rng.between(1, 2) }]
    if model.coverage(more, 6).all(heads => heads <= 3) { known = more }
  }

  problem.demand = model.coverage(known, 6)
  problem.minimum = problem.demand
  problem.max_shifts = known.size
  for length in 1..=6 {
    most = known.filter(shift => shift.length == length).sum(shift => shift.count)
    problem.caps.push(Cap { length, most })
  }

  plan = design(problem, Options { effort: 1, seed: Int.wrap(seed) })
  expect plan.cost <= known.size * prices.per_shift
}
