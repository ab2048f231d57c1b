import random
import ../problem { BreakRule, Costs, ShiftRule }
import ../shift { Break }
import ../tests/model

fn totals(roster: Roster) -> [Int; 4] {
  coverage = model.coverage(roster.shifts(), roster.slots())
  expect roster.coverage == coverage
  [
    model.excess(roster.problem.demand, coverage),
    model.excess(coverage, roster.problem.demand),
    model.excess(roster.minimum, coverage),
    roster.crews.size,
  ]
}

// Each rule is here twice, since two templates can make the same shift.
const plain = ShiftRule { length: 4 }
const with_break = ShiftRule { length: 4, breaks: [BreakRule { length: 2 }] }
const rules: List<ShiftRule> = [plain, with_break, plain, with_break]

// There are few of these, so that changes often meet on one shift.
fn random_crew(edit rng: random.Rng) -> Crew {
  breaks = List.filled(rng.below(2), Break { offset: 1, length: 2 })
  Crew {
    template: breaks.size + 2 * rng.below(2),
    start: rng.below(5),
    length: 4,
    breaks,
    count: 0,
  }
}

test "a commit has the effect that was predicted, and an undo has none" (seed: u64) {
  var rng = random.new(seed)
  costs = Costs { shortage: 1, surplus: 1, per_shift: 1 }
  var roster =
    Roster.new(Problem { demand: [9, 0, 4, 7, 2], minimum: [3, 1, 0, 8, 2], rules, costs })
  for _ in 0..30 {
    before = totals(roster)
    for _ in 0..rng.between(1, 3) { roster.change(random_crew(edit rng), rng.between(-2, 2)) }
    var predicted = Effect {}
    if roster.effect() is some(effect) and rng.chance(0.7) {
      roster.commit()
      predicted = effect
    } else {
      roster.undo()
    }

    after = totals(roster)
    kept = roster.totals
    expect after == [kept.shortage, kept.surplus, kept.deficit, kept.shifts]
    expect List.filled_by(4, i => after[i] - before[i])
      == [predicted.shortage, predicted.surplus, predicted.deficit, predicted.shifts]
    expect roster.crews.all(crew => crew.count > 0)
    expect roster.crews.map(crew => crew.start).is_sorted()
    expect Set.of(roster.crews.map(crew => (crew.start, crew.breaks.size))).size
      == roster.crews.size
  }
}

fn breaks_from(start: Int, demand: [Int], minimum: [Int]) -> List<Break> {
  rule = ShiftRule { length: 5, breaks: [BreakRule { length: 1 }] }
  costs = Costs { shortage: max_number, surplus: max_number, per_shift: 0 }
  template = Template.of(rule, demand.size, true) else panic("no layout")
  Roster.new(Problem { demand, minimum, rules: [rule], costs }).breaks_for(template, start, 3)
}

test "a break finds the lull on either side of midnight" {
  (start, offset) = (each(0..6), each(1..=3))
  demand = List.filled_by(6, slot => if slot == (start + offset) % 6 { 2 } else { 3 })
  expect breaks_from(start, demand, []) == [Break { offset, length: 1 }]
}

test "a break keeps out of a lull that's below its minimum, whatever that costs" {
  expect breaks_from(0, [3, 0, 3, 0, 3], [0, 1, 0, 1, 0]) == [Break { offset: 2, length: 1 }]
}
