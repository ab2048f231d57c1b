// A slow, plain version of the rules, which calls none of the package's code.

import random
import ../problem { BreakRule, Cap, Costs, Problem, ShiftRule }
import ../search/search { NoPlan }
import ../shift { Break, Shift }

// Lists every layout of a rule's breaks, by trying each offset for each break.
pub fn layouts(rule: ShiftRule) -> List<List<Break>> {
  var found: List<List<Break>> = [[]]
  for pause in rule.breaks {
    var longer = List<List<Break>>()
    for layout in found {
      for offset in pause.earliest..=min(
        pause.latest else rule.length,
        rule.length - pause.length,
      ) {
        if layout.all(earlier => earlier.offset + earlier.length < offset) {
          longer.push(layout + [Break { offset, length: pause.length }])
        }
      }
    }

    found = longer
  }

  found.filter(layout => {
    stretches = timeline(rule.length, layout)
      .split('.')
      .filter(run => not run.is_empty())
      .map(run => run.size)
    stretches.size == layout.size + 1
      and stretches.all(size => rule.min_stretch <= size <= (rule.max_stretch else size))
  })
}

// Lists every shift that a rule permits, each with one worker.
pub fn candidates(problem: Problem, rule: ShiftRule) -> List<Shift> {
  var found = List<Shift>()
  for breaks in layouts(rule) {
    for start in 0..problem.demand.size {
      if rule.starts is some(starts) and not starts.has(start) { continue }
      if not problem.wraps and start + rule.length > problem.demand.size { continue }
      found.push(Shift { start, length: rule.length, breaks, count: 1 })
    }
  }

  found
}

pub fn all_candidates(problem: Problem) -> List<Shift> {
  problem.rules.flat_map(rule => candidates(problem, rule))
}

// Returns what the shifts cost, or none if there are too many, they go over a cap or they leave a
// slot below its minimum.
pub fn cost(problem: Problem, shifts: [Shift]) -> i128? {
  if problem.max_shifts is some(most) and shifts.size > most { return none }
  if problem.caps.any(cap => is_over(cap, shifts)) { return none }
  covered = coverage(shifts, problem.demand.size)
  if excess(problem.minimum, covered) > 0 { return none }
  i128(excess(problem.demand, covered)) * problem.costs.shortage
    + i128(excess(covered, problem.demand)) * problem.costs.surplus
    + i128(shifts.size) * problem.costs.per_shift
}

pub fn is_over(cap: Cap, shifts: [Shift]) -> Bool {
  shifts.filter(shift => shift.length == cap.length).sum(shift => shift.count) > cap.most
}

pub fn waste(problem: Problem, shifts: [Shift]) -> Int {
  covered = coverage(shifts, problem.demand.size)
  excess(problem.demand, covered) + excess(covered, problem.demand)
}

// Tries every count of every candidate. Nothing is gained by a count above the highest demand or
// minimum, so pass that as `most_workers`.
pub fn lowest_cost(problem: Problem, most_workers: Int) -> i128? {
  var plans: List<List<Shift>> = [[]]
  for shift in merged(all_candidates(problem)) {
    plans = plans.flat_map(shifts => {
      [shifts] + List.filled_by(most_workers, i => shifts + [Shift { ..shift, count: i + 1 }])
    })
  }

  plans.filter_map(shifts => cost(problem, shifts)).min()
}

// Why there's no plan, whatever the caps and the limit on shifts.
pub fn obstacle(problem: Problem) -> NoPlan? {
  if problem.rules.find_where(rule => candidates(problem, rule).is_empty()) is some(rule) {
    return :unusable_rule(rule)
  }

  reach = coverage(all_candidates(problem), problem.demand.size)
  for slot, least in problem.minimum {
    if least > 0 and reach[slot] == 0 { return :unreachable_minimum(slot) }
  }

  none
}

// Joins the shifts that differ only in their counts.
pub fn merged(shifts: [Shift]) -> List<Shift> {
  var counts = Map<Shift, Int>()
  for shift in shifts {
    counts.get_or_insert(Shift { ..shift, count: 0 }, 0) += shift.count
  }

  counts.map((shift, count) => Shift { ..shift, count })
}

// Draws a shift, with a # for each slot of work and a dot for each slot of a break.
pub fn timeline(length: Int, breaks: [Break]) -> Text {
  var marks = List.filled(length, u8('#'))
  for pause in breaks {
    for offset in 0..pause.length { marks[pause.offset + offset] = '.' }
  }

  marks.utf8_lossy()
}

// Lays the shifts out over two days, and folds the second day onto the first.
pub fn coverage(shifts: [Shift], slots: Size) -> List<Int> {
  var two_days = List.filled(2 * slots, 0)
  for shift in shifts {
    for offset, mark in timeline(shift.length, shift.breaks).bytes {
      if mark == '#' { two_days[shift.start + offset] += shift.count }
    }
  }

  List.filled_by(slots, slot => two_days[slot] + two_days[slots + slot])
}

pub fn excess(upper: [Int], lower: [Int]) -> Int {
  List.filled_by(upper.size, slot => max(upper[slot] - lower[slot], 0)).sum()
}

// Its numbers are in range, but its breaks may have no layout.
pub fn random_rule(edit rng: random.Rng, longest: Int) -> ShiftRule {
  length = rng.between(1, longest)
  var rule = ShiftRule { length, min_stretch: rng.between(1, min(length, 2)) }
  if rng.chance(0.5) { rule.max_stretch = rng.between(rule.min_stretch, length + 1) }
  for _ in 0..rng.between(0, min(length / 3, 3)) {
    var pause = BreakRule { length: rng.between(1, 2) }
    if rng.chance(0.3) { pause.earliest = rng.between(0, length - pause.length) }
    if rng.chance(0.3) { pause.latest = rng.between(pause.earliest, length) }
    rule.breaks.push(pause)
  }

  rule
}

// A day of up to 96 slots and four rules, each of which permits some shift. Its demand follows a
// curve, as real ones do, and its prices are of very different sizes.
pub fn random_day(edit rng: random.Rng, most_workers: Int) -> Problem {
  slots = rng.between(15, 96)
  var level = rng.between(0, most_workers), demand = List<Int>(), rules = List<ShiftRule>()
  for _ in 0..slots {
    level = (level + rng.between(-most_workers / 4, most_workers / 4)).clamp(0, most_workers)
    demand.push(level)
  }

  for _ in 0..rng.between(1, 4) {
    var rule = random_rule(edit rng, 15)
    while layouts(rule).is_empty() { rule = random_rule(edit rng, 15) }
    if rng.chance(0.3) {
      rule.starts = List.filled_by(9, _ => rng.between(0, slots - rule.length))
    }

    rules.push(rule)
  }

  fifths = rng.between(0, 5)
  minimum = demand.map(wanted => wanted * fifths / 5)
  prices = [0, 1, 3, 20, 1_000, 1_000_000_000]
  drawn = List.filled_by(3, _ => prices[rng.below(prices.size)])
  costs = Costs { shortage: drawn[0], surplus: drawn[1], per_shift: drawn[2] }
  max_shifts = if rng.chance(0.3) { rng.between(4, 20) } else { none }
  Problem { demand, minimum, rules, costs, wraps: rng.chance(0.7), max_shifts }
}

// Its numbers are in range, but it may have no plan.
pub fn random_problem(edit rng: random.Rng, most_slots: Int, most_workers: Int) -> Problem {
  slots = rng.between(1, most_slots)
  demand = List.filled_by(slots, _ => rng.between(0, most_workers))
  var minimum = List<Int>(), rules = List<ShiftRule>()
  if rng.chance(0.6) {
    minimum = List.filled_by(slots, _ => rng.below(2) * rng.between(0, most_workers))
  }

  for _ in 0..rng.between(1, 2) {
    var rule = random_rule(edit rng, slots)
    if rng.chance(0.3) { rule.starts = List.filled_by(3, _ => rng.below(slots)) }
    rules.push(rule)
  }

  costs = Costs { shortage: rng.below(6), surplus: rng.below(4), per_shift: rng.below(8) }
  Problem { demand, minimum, rules, costs, wraps: rng.chance(0.7) }
}

// It has no obstacle, wants at most 2 workers, and has few enough plans to try them all.
pub fn small_problem(edit rng: random.Rng, fewest_slots: Int, most_slots: Int) -> Problem {
  loop {
    problem = random_problem(edit rng, most_slots, 2)
    if problem.demand.size < fewest_slots or obstacle(problem) is not none { continue }
    if all_candidates(problem).size <= 7 { return problem }
  }
}

// Caps on most of the problem's lengths, some of which are zero.
pub fn random_caps(edit rng: random.Rng, problem: Problem, most_workers: Int) -> List<Cap> {
  var caps = List<Cap>()
  for length in Set.of(problem.rules.map(rule => rule.length)) {
    most = min(rng.between(0, most_workers) * rng.below(6), 1_000_000_000)
    if rng.chance(0.7) { caps.push(Cap { length, most }) }
  }

  caps
}
