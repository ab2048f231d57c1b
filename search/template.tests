import random
import ../problem { BreakRule }
import ../tests/model

fn in_a_day(rule: ShiftRule) -> Template? { Template.of(rule, 24, true) }

fn total(breaks: [Break], prices: [Int]) -> Int {
  breaks.sum(pause => prices[pause.offset..pause.offset + pause.length].sum())
}

test "lunch slides into the lull, but not out of its window" {
  lunch = BreakRule { length: 2, earliest: 2, latest: 6 }
  template = in_a_day(ShiftRule { length: 10, breaks: [lunch] }) else panic("no layout")
  busy: List<i128> = [0, 0, 9, 9, 9, 2, 3, 9, 0, 0]
  expect template.cheapest_breaks(busy) == [Break { offset: 5, length: 2 }]
}

test "a rule that needs more breaks than it has is no template" {
  expect in_a_day(ShiftRule { length: 5, max_stretch: 4 }) is none
  expect in_a_day(ShiftRule { length: 10, max_stretch: 4, breaks: [BreakRule { length: 1 }] })
    is none
}

test "it starts only where the rule says, and in time to end if the period doesn't wrap" {
  rule = ShiftRule { length: 8, starts: [17, 6, 16, 6] }
  expect in_a_day(rule)?.starts == [6, 16, 17]
  expect Template.of(rule, 24, false)?.starts == [6, 16]
  expect Template.of(ShiftRule { length: 8, starts: [17] }, 24, false) is none
}

test "the nearest start may be across midnight" {
  template = in_a_day(ShiftRule { length: 8, starts: [1, 9, 14] }) else panic("no layout")
  expect [-3, 4, 6, 9, 19, 21, 32].map(slot => template.start_near(slot, 24))
    == [1, 1, 9, 9, 14, 1, 9]
}

test "the last start by some time may be on the day before" {
  template = in_a_day(ShiftRule { length: 8, starts: [1, 9, 14] }) else panic("no layout")
  expect [0, 1, 8, 9, 23].map(time => template.start_before(time)) == [14, 1, 1, 9, 14]
}

test "it makes the same layouts as trying every offset, and finds the cheapest" (seed: u64) {
  var rng = random.new(seed)
  for _ in 0..10 {
    rule = model.random_rule(edit rng, 16)
    layouts = model.layouts(rule)
    template = in_a_day(rule) else {
      expect layouts.is_empty()
      continue
    }

    expect Set.of(template.layouts()) == Set.of(layouts)
    for layout in layouts {
      expect template.breaks_near(index => layout[index].offset) == layout
    }

    expect layouts.has(template.breaks_near(_ => rng.between(-5, 20)))

    prices = List.filled_by(rule.length, _ => rng.between(-9, 9))
    cheapest = template.cheapest_breaks(prices.map(price => i128(price)))
    expect layouts.has(cheapest)
    expect layouts.all(layout => total(cheapest, prices) <= total(layout, prices))
  }
}
