import random
import ../problem { Costs, Problem }
import ../tests/day_model

fn total(breaks: [Break], prices: [i128]) -> i128 {
  breaks.sum(pause => prices[pause.offset..pause.offset + pause.length].sum())
}

// These all have one length, and mostly the same breaks, so that they overlap in many ways.
fn random_rule(edit rng: random.Rng, day: Int) -> ShiftRule {
  breaks = List.filled_by(2, i => BreakRule {
    length: if rng.chance(0.1) { 2 } else { 1 },
    earliest: 5 * i + rng.between(0, 3),
    latest: 5 * i + rng.between(3, 6),
  })

  starts: List<Int>? = if rng.chance(0.1) { [1] } else { none }
  (min_stretch, max_stretch) = (rng.between(1, 2), rng.between(4, 7))
  ShiftRule { length: 12, breaks, min_stretch, max_stretch, starts, days: [day] }
}

test "it finds the cheapest layout that some rule permits on each day that's worked" (seed: u64) {
  var rng = random.new(seed)
  rules = List.filled_by(9, i => random_rule(edit rng, i % 3))
  costs = Costs { shortage: 1, surplus: 1, per_shift: 1 }
  problem = Problem { demand: List.filled(36, 0), rules, costs }
  counts: List<Int> = [1, rng.below(2), 1]
  prices = List.filled_by(12, _ => i128(rng.between(-9, 9)))

  permitted = day_model.permitted(problem, 12)
  own = day_model.candidates(problem, 12, rules[0], 0).filter(shift => shift.start == 0)
  first = own.first() else return
  allowed = own.filter(
    shift => day_model.refused_days(day_model.with_counts(shift, counts), permitted).is_empty()
  )

  crew = Crew {
    shift: Candidate { rule_index: 0, start: 0, length: 12, breaks: first.breaks },
    counts,
  }

  found = layouts_for_all_days(crew, prices, Calendar.new(problem, 12))
  expect found.all(other => allowed.any(shift => shift.breaks == other.shift.breaks))
  expect found.map(other => total(other.shift.breaks, prices)).min()
    == allowed.map(shift => total(shift.breaks, prices)).min()
}
