// Problems whose plans can be seen by eye, and a check that designing does as well.

import shifts { Cap, Costs, DailyShift, Options, Problem, ShiftRule }
import ./runs { design_timed }

pub data Case { name: Text, problem: Problem, slots_per_day: Int?, cost: i128 }

data Missed { name: Text, seed: Int, cost: i128, by_eye: i128 }
data Refused { name: Text, seed: Int, why: Text }

pub fn expect_found(case: Case, options: Options) {
  (name, seed) = (case.name, options.seed)
  run = design_timed(case.problem, case.slots_per_day, options) catch why {
    fail Refused { name, seed, why: "{why}" }
  }

  if run.cost > case.cost {
    fail Missed { name, seed, cost: run.cost, by_eye: case.cost }
  }
}

pub fn shift(start: Int, length: Int, counts: [Int]) -> DailyShift {
  DailyShift { start, length, counts }
}

// The demand that these shifts would meet exactly.
pub fn demand_of(plan: [DailyShift], slots_per_day: Int) -> List<Int> {
  var demand = List.filled(plan[0].counts.size * slots_per_day, 0)
  for one in plan {
    for day, count in one.counts {
      for offset in 0..one.length {
        demand[(day * slots_per_day + one.start + offset) % demand.size] += count
      }
    }
  }

  demand
}

const costs = Costs { shortage: 3, surplus: 1, per_shift: 2 }

// Each has the lowest cost that any plan for it can have.
pub fn known_cases() -> List<Case> {
  (week, uneven) = (canteen(List.filled(7, 7)), canteen([7, 6, 7, 8, 9, 10, 5]))
  with_minimum = Problem { ..week, minimum: week.demand, costs }
  split_day = two_starts(demand_of([shift(6, 5, [3]), shift(14, 8, [3])], 24), 2)
  [
    Case { name: "scarce evenings", problem: scarce_evenings(8), slots_per_day: 24, cost: 46 },
    Case { name: "a canteen", problem: week, slots_per_day: 96, cost: 20 },
    Case { name: "uneven peaks", problem: uneven, slots_per_day: 96, cost: 20 },
    Case { name: "a canteen's day", problem: canteen([7]), slots_per_day: none, cost: 20 },
    Case { name: "a canteen's minimum", problem: with_minimum, slots_per_day: 96, cost: 8 },
    Case { name: "hired machines", problem: hired_machines(), slots_per_day: none, cost: 16 },
    Case { name: "a busy morning", problem: busy_morning(8), slots_per_day: 24, cost: 4 },
    Case { name: "a busier morning", problem: busy_morning(12), slots_per_day: 24, cost: 100 },
    Case { name: "a better evening", problem: split_day, slots_per_day: none, cost: 71 },
  ]
}

pub fn scarce_evenings(cap: Int) -> Problem {
  demand = demand_of([shift(8, 4, List.filled(7, 8)), shift(18, 4, [2, 2, 2, 2, 2, 0, 0])], 24)
  Problem {
    demand,
    minimum: demand,
    rules: [ShiftRule { length: 8, starts: [8] }, ShiftRule { length: 4, starts: [8, 18] }],
    costs,
    caps: [Cap { length: 4, most: cap }],
  }
}

// Each day has three peaks of two hours, and wants 2 in between.
fn canteen(peaks: [Int]) -> Problem {
  at_peaks = [28, 48, 68].map(start => shift(start, 8, peaks.map(peak => peak - 2)))
  Problem {
    demand: demand_of([shift(28, 48, peaks.map(_ => 2))] + at_peaks, 96),
    rules: [ShiftRule { length: 8 }, ShiftRule { length: 48 }],
    costs: Costs { shortage: 10, surplus: 1, per_shift: 5 },
  }
}

fn hired_machines() -> Problem {
  Problem {
    demand: List.filled_by(168, slot => if 8 <= slot % 24 < 16 { 7 } else { 2 }),
    rules: [ShiftRule { length: 8 }, ShiftRule { length: 168 }],
    costs,
  }
}

fn busy_morning(wanted: Int) -> Problem {
  (early, late) = (shift(6, 8, [3, 3, 3, 3, 3, wanted, 3]), shift(14, 8, [3, 3, 3, 3, 3, 0, 3]))
  two_starts(demand_of([early, late], 24), 8)
}

fn two_starts(demand: [Int], cap: Int) -> Problem {
  rules: List<ShiftRule> = [ShiftRule { length: 8, starts: [6, 14] }]
  Problem { demand, rules, costs, caps: [Cap { length: 8, most: cap }] }
}
