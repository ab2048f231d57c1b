import random
import shifts {
  BreakRule, Cap, Costs, DailyShift, Options, Problem, Shift, ShiftRule, design, design_daily,
}
import ./model

fn exact_fit(cap: Int) -> Problem {
  Problem {
    demand: [3, 1, 3, 2],
    minimum: [3, 1, 3, 2],
    rules: [ShiftRule { length: 3 }],
    costs: Costs { shortage: 3, surplus: 1, per_shift: 2 },
    caps: [Cap { length: 3, most: cap }],
  }
}

test "a cap with nobody to spare is met, and a lower one is refused" {
  options = Options { seed: each(0..20) }
  expect design(exact_fit(3), options).cost == 4
  expect design(exact_fit(2), options) fails :caps_too_low
}

test "three lengths are combined to fit exactly" {
  problem = Problem {
    demand: [2, 2, 1, 1, 0],
    rules: [
      ShiftRule { length: 5, breaks: [BreakRule { length: 2 }] },
      ShiftRule { length: 4 },
      ShiftRule { length: 1 },
    ],
    costs: Costs { shortage: 6, surplus: 2, per_shift: 0 },
    wraps: false,
  }

  expect design(problem, Options { seed: each(0..20) }).cost == 0
}

test "a shift is opened for just one of two days" {
  problem = Problem {
    demand: [0, 0, 0, 2, 0, 0],
    rules: [ShiftRule { length: 2, starts: [0, 1] }],
    costs: Costs { shortage: 5, surplus: 4, per_shift: 0 },
    wraps: false,
  }

  plan = design_daily(problem, 3, Options { seed: each(0..20) })
  expect plan.shifts == [DailyShift { start: 0, length: 2, counts: [0, 2] }] and plan.cost == 8
}

// Every shift that six slots have room for.
fn every_rule() -> List<ShiftRule> {
  var rules = List.filled_by(6, i => ShiftRule { length: i + 1 })
  kinds: List<List<Int>> = [[1], [2], [3], [4], [1, 1], [1, 2], [2, 1]]
  for pauses in kinds {
    for length in pauses.sum() + pauses.size + 1..=6 {
      rules.push(ShiftRule { length, breaks: pauses.map(pause => BreakRule { length: pause }) })
    }
  }

  rules
}

// These have too many plans for a model to try them all, so each is built from a known one.
test "the largest tiny problems get their plans with no shift or worker to spare" (seed: u64) {
  set_time_limit(120s)
  var rng = random.new(seed)
  costs = Costs { shortage: rng.below(6), surplus: rng.below(4), per_shift: rng.below(8) }
  var problem = Problem { demand: List.filled(6, 0), rules: every_rule(), costs }
  var candidates = model.all_candidates(problem), known = List<Shift>()
  rng.shuffle(edit candidates)
  for candidate in candidates[..12] {
    more = known + [Shift { ..candidate, count: rng.between(1, 2) }]
    if model.coverage(more, 6).all(heads => heads <= 3) { known = more }
  }

  problem.demand = model.coverage(known, 6)
  problem.minimum = problem.demand
  problem.max_shifts = known.size
  for length in 1..=6 {
    most = known.filter(shift => shift.length == length).sum(shift => shift.count)
    problem.caps.push(Cap { length, most })
  }

  plan = design(problem, Options { effort: 1, seed: Int.wrap(seed) })
  expect plan.cost <= known.size * costs.per_shift
}
