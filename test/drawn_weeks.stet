// Draws weeks together with a plan that a person would think of, which designing has to match.

import random
import shifts { Cap, Costs, DailyShift, Problem, ShiftRule }
import ./by_eye { Case, demand_of, shift }

// Returns one week of each kind.
pub fn drawn_cases(seed: Int) -> List<Case> {
  var rng = random.new(seed)
  [
    scarce_evenings(edit rng),
    peaks_on_a_base(edit rng),
    hired_machines(edit rng),
    busy_morning(edit rng),
  ]
}

// Only a capped short shift can work the evenings, and it's also the better one for the mornings.
fn scarce_evenings(edit rng: random.Rng) -> Case {
  hour = any_hour(edit rng)
  (short, long) = (rng.between(3, 5) * hour, rng.between(6, 10) * hour)
  (morning, evening) = (rng.between(4, 9) * hour, rng.between(16, 20) * hour)
  early = about(rng.between(4, 20), edit rng)
  late = about(rng.between(1, 4), edit rng).map(count => if rng.chance(0.7) { count } else { 0 })
  cap = max(busiest(early) + [0, 0, 0, 0, -2, 1][rng.below(6)], busiest(late))

  at_night = shift(evening, short, late)
  demand = demand_of([shift(morning, short, early), at_night], 24 * hour)
  problem = Problem {
    demand,
    minimum: demand,
    rules: [
      ShiftRule { length: long, starts: [morning] },
      ShiftRule { length: short, starts: [morning, evening] },
    ],
    costs: any_costs(edit rng),
    caps: [Cap { length: short, most: cap }],
  }

  on_short = List.filled_by(7, day => min(early[day], cap - late[day]))
  on_long = List.filled_by(7, day => early[day] - on_short[day])
  plan = [shift(morning, long, on_long), shift(morning, short, on_short), at_night]
  case_of("drawn scarce evenings", problem, plan)
}

// A few people work all day, and others come for each peak.
fn peaks_on_a_base(edit rng: random.Rng) -> Case {
  hour = any_hour(edit rng)
  (short, first) = (rng.between(1, 3) * hour, rng.between(4, 8) * hour)
  extra = about(rng.between(2, 12), edit rng)
  var plan: List<DailyShift> = [shift(first, short, extra)], last = first
  for _ in 0..rng.between(1, 3) {
    last += short + rng.between(hour, 3 * hour)
    plan.push(shift(last % (24 * hour), short, extra))
  }

  long = last + short - first
  plan.push(shift(first, long, about(rng.between(1, 5), edit rng)))
  case_of("drawn peaks", fitted_by(plan, 24 * hour, edit rng), plan)
}

// The same without days, where the long shift is the whole week.
fn hired_machines(edit rng: random.Rng) -> Case {
  (start, length) = (rng.between(4, 12), rng.between(4, 10))
  extra = about(rng.between(2, 9), edit rng)
  plan = [shift(0, 168, [rng.between(1, 5)])]
    + List.filled_by(7, day => shift(24 * day + start, length, [extra[day]]))
  case_of("drawn machines", fitted_by(plan, 168, edit rng), plan)
}

// A problem that the plan fits exactly, in which its lengths may start at any time.
fn fitted_by(plan: [DailyShift], slots_per_day: Int, edit rng: random.Rng) -> Problem {
  demand = demand_of(plan, slots_per_day)
  Problem {
    demand,
    minimum: if rng.chance(0.3) { demand } else { [] },
    rules: Set.of(plan.map(one => one.length)).map(length => ShiftRule { length }),
    costs: any_costs(edit rng),
  }
}

// One day's morning takes the whole cap, which has room for two shifts on the other days.
fn busy_morning(edit rng: random.Rng) -> Case {
  hour = any_hour(edit rng)
  (length, morning) = (rng.between(4, 9) * hour, rng.between(4, 8) * hour)
  evening = morning + length + rng.below(3) * hour
  var early = about(rng.between(1, 8), edit rng), late = about(rng.between(1, 8), edit rng)
  (cap, busy) = (busiest(early) + busiest(late) + rng.below(4), rng.below(7))
  (early[busy], late[busy]) = (cap, 0)
  plan = [shift(morning, length, early), shift(evening, length, late)]

  early[busy] += rng.below(2) * rng.below(5)
  problem = Problem {
    demand: demand_of([shift(morning, length, early), plan[1]], 24 * hour),
    rules: [ShiftRule { length, starts: [morning, evening] }],
    costs: any_costs(edit rng),
    caps: [Cap { length, most: cap }],
  }

  case_of("a drawn busy morning", problem, plan)
}

// The slots in an hour.
fn any_hour(edit rng: random.Rng) -> Int { [1, 1, 2, 4][rng.below(4)] }

fn any_costs(edit rng: random.Rng) -> Costs {
  Costs { shortage: rng.between(2, 10), surplus: rng.between(1, 2), per_shift: rng.between(1, 10) }
}

// A count for each day, which in half of all weeks is the same on every day.
fn about(count: Int, edit rng: random.Rng) -> List<Int> {
  spread = rng.below(2) * min(count - 1, 3)
  List.filled_by(7, _ => count + rng.between(-spread, spread))
}

fn busiest(counts: [Int]) -> Int { counts.max() else 0 }

fn case_of(name: Str, problem: Problem, plan: [DailyShift]) -> Case {
  size = problem.demand.size / plan[0].counts.size
  worked = plan.filter(one => one.counts.sum() > 0)
  cost = shifts.evaluate_daily(problem, size, worked).cost
  Case { name, problem, slots_per_day: if size < problem.demand.size { size } else { none }, cost }
}
