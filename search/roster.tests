import random
import ../problem { BreakRule, Costs, ShiftRule }
import ../shift { Break }
import ../tests/day_model
import ../tests/model

fn totals(roster: Roster) -> [Int; 4] {
  coverage =
    model.coverage(day_model.written_out(roster.shifts(), roster.slots(), 5), roster.slots())
  expect roster.coverage == coverage
  [
    model.excess(roster.calendar.problem.demand, coverage),
    model.excess(coverage, roster.calendar.problem.demand),
    model.excess(roster.minimum, coverage),
    roster.crews.size,
  ]
}

// Each rule is here twice, since two templates can make the same shift.
const plain = ShiftRule { length: 4 }
const with_break = ShiftRule { length: 4, breaks: [BreakRule { length: 2 }] }
const rules: List<ShiftRule> = [plain, with_break, plain, with_break]

// There are few of these, so that changes often meet on one shift.
fn random_change(edit rng: random.Rng, days: Int) -> Crew {
  breaks = List.filled(rng.below(2), Break { offset: 1, length: 2 })
  rule_index = breaks.size + 2 * rng.below(2)
  Crew {
    shift: Candidate { rule_index, start: rng.below(5), length: 4, breaks },
    counts: List.filled_by(days, _ => if days == 1 {
      rng.between(-2, 2)
    } else {
      rng.below(2) * rng.between(-1, 2)
    }),
  }
}

test "a commit has the effect that was predicted, and an undo has none" (seed: u64) {
  var rng = random.new(seed)
  costs = Costs { shortage: 1, surplus: 1, per_shift: 1 }
  days = rng.between(1, 3)
  demand = [9, 0, 4, 7, 2, 1, 1, 0, 3, 5, 0, 2, 6, 1, 4][..5 * days]
  minimum = [3, 1, 0, 8, 2, 0, 2, 0, 1, 1, 0, 0, 4, 1, 3][..5 * days]
  var roster = Roster.new(Calendar.new(Problem { demand, minimum, rules, costs }, 5))
  for _ in 0..30 {
    before = totals(roster)
    for _ in 0..rng.between(1, 3) { roster.change(random_change(edit rng, days)) }
    var predicted = Effect {}
    if roster.effect() is some(effect) and rng.chance(0.7) {
      roster.commit()
      predicted = effect
    } else {
      roster.undo()
    }

    after = totals(roster)
    kept = roster.totals
    expect after == [kept.shortage, kept.surplus, kept.deficit, kept.shifts]
    expect List.filled_by(4, i => after[i] - before[i])
      == [predicted.shortage, predicted.surplus, predicted.deficit, predicted.shifts]
    expect roster.crews.all(crew => crew.counts.all(count => count >= 0) and crew.counts.sum() > 0)
    expect roster.crews.map(crew => crew.shift.start).is_sorted()
    expect Set.of(roster.crews.map(crew => (crew.shift.start, crew.shift.breaks.size))).size
      == roster.crews.size
  }
}
