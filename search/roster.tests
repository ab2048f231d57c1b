import random
import ../problem { BreakRule, Costs, ShiftRule }
import ../shift { Break }
import ../tests/model

fn totals(roster: Roster) -> [Int; 4] {
  coverage = model.coverage(roster.shifts(), roster.slots())
  expect roster.coverage == coverage
  [
    model.excess(roster.problem.demand, coverage),
    model.excess(coverage, roster.problem.demand),
    model.excess(roster.minimum, coverage),
    roster.crews.size,
  ]
}

// Each rule is here twice, since two templates can make the same shift.
const plain = ShiftRule { length: 4 }
const with_break = ShiftRule { length: 4, breaks: [BreakRule { length: 2 }] }
const rules: List<ShiftRule> = [plain, with_break, plain, with_break]

// There are few of these, so that changes often meet on one shift.
fn random_crew(edit rng: random.Rng) -> Crew {
  breaks = List.filled(rng.below(2), Break { offset: 1, length: 2 })
  Crew {
    template: breaks.size + 2 * rng.below(2),
    start: rng.below(5),
    length: 4,
    breaks,
    count: 0,
  }
}

test "a commit has the effect that was predicted, and an undo has none" (seed: u64) {
  var rng = random.new(seed)
  costs = Costs { shortage: 1, surplus: 1, per_shift: 1 }
  var roster =
    Roster.new(Problem { demand: [9, 0, 4, 7, 2], minimum: [3, 1, 0, 8, 2], rules, costs })
  for _ in 0..30 {
    before = totals(roster)
    for _ in 0..rng.between(1, 3) { roster.change(random_crew(edit rng), rng.between(-2, 2)) }
    var predicted = Effect {}
    if roster.effect() is some(effect) and rng.chance(0.7) {
      roster.commit()
      predicted = effect
    } else {
      roster.undo()
    }

    after = totals(roster)
    kept = roster.totals
    expect after == [kept.shortage, kept.surplus, kept.deficit, kept.shifts]
    expect List.filled_by(4, i => after[i] - before[i])
      == [predicted.shortage, predicted.surplus, predicted.deficit, predicted.shifts]
    expect roster.crews.all(crew => crew.count > 0)
    expect roster.crews.map(crew => crew.start).is_sorted()
    expect Set.of(roster.crews.map(crew => (crew.start, crew.breaks.size))).size
      == roster.crews.size
  }
}
