// Lays out the breaks of a shift that follows different rules on different days. The layouts that
// two rules both permit are those of a third, so each choice of rules can be solved like one rule.

import ../calendar { Calendar }
import ../problem {
  BreakRule, ShiftRule, breaks_make_sense, rule_makes_sense, stretches_make_sense,
}
import ../shift { Break, Shift, is_layout }
import ./candidate { Candidate }
import ./crew { Crew }
import ./template { Template, are_in_range }

// Returns the crew with some other layouts of its own rule's breaks, each of which is permitted on
// all the days that it's worked. The cheapest such layout is among them.
pub fn layouts_for_all_days(crew: Crew, prices: [i128], calendar: Calendar) -> List<Crew> {
  proved require crew.shift.is_made_for(calendar) and crew.counts.size == calendar.days
  proved require prices.size == crew.shift.length and are_in_range(prices)
  claim never panics
  claim every other in result { other.is_legal(calendar) and other.counts == crew.counts }

  var found = List<Crew>()
  own = calendar.problem.rules[crew.shift.rule_index]
  var rules: List<ShiftRule> = [own]

  // Each round settles another day for good, so the rules run out before the rounds do.
  for _ in 0..calendar.days + 1 {
    invariant every rule in rules { narrows(rule, own, calendar) }
    invariant every other in found { other.is_legal(calendar) and other.counts == crew.counts }

    var narrower = List<ShiftRule>()
    for rule in rules {
      template = Template.of(rule, calendar.slots_per_day, true) else continue
      breaks = template.cheapest_breaks(prices)
      prove template.makes(Shift {
        start: template.starts[0],
        length: crew.shift.length,
        breaks,
        count: 1,
      })

      hours = Shift { start: crew.shift.start, length: crew.shift.length, breaks, count: 1 }
      if calendar.first_refusal(hours, crew.counts) is some(day) {
        for both in overlaps(rule, crew.shift.start, day, calendar) { narrower.push_unique(both) }
      } else {
        found.push(Crew { shift: Candidate { ..crew.shift, breaks }, counts: crew.counts })
      }
    }

    rules = narrower
  }

  found
}

// Returns the rule's overlap with each of those that allow this start on this day.
fn overlaps(rule: ShiftRule, start: Int, day: Int, calendar: Calendar) -> List<ShiftRule> {
  proved require rule_makes_sense(rule, calendar.slots_per_day)
  proved require 0 <= start < calendar.slots_per_day and 0 <= day < calendar.days
  claim never panics
  claim every both in result { narrows(both, rule, calendar) }

  var found = List<ShiftRule>()
  for index, other in calendar.problem.rules {
    if not calendar.applies(index, day) { continue }
    if other.starts is some(starts) and not starts.has(start) { continue }
    if overlap(rule, other, start) is some(both) { found.push(both) }
  }

  found
}

// Returns a rule for this start that has just the layouts that both of these have. It may return
// none if there aren't any.
fn overlap(first: ShiftRule, second: ShiftRule, start: Int) -> ShiftRule? {
  proved require stretches_make_sense(first) and breaks_make_sense(first)
  proved require stretches_make_sense(second) and breaks_make_sense(second)
  claim never panics
  claim if result is some(both) {
    both.length == first.length
      and both.starts == [start]
      and stretches_make_sense(both)
      and breaks_make_sense(both)
  }

  claim if result is some(both) {
    every layout: List<Break> {
      if is_layout(layout, both) { is_layout(layout, first) }
    }
  }

  if first.length != second.length or first.breaks.size != second.breaks.size { return none }

  var breaks = List<BreakRule>()
  for index, one in first.breaks {
    other = second.breaks[index]
    earliest = max(one.earliest, other.earliest)
    latest = min(one.latest else first.length, other.latest else first.length)
    if one.length != other.length or earliest > latest { return none }
    breaks.push(BreakRule { length: one.length, earliest, latest })
  }

  min_stretch = max(first.min_stretch, second.min_stretch)
  max_stretch = min(first.longest_stretch(), second.longest_stretch())
  if min_stretch > max_stretch { return none }
  ShiftRule { length: first.length, breaks, min_stretch, max_stretch, starts: [start] }
}

// The rule makes sense, and has no layout that the wider one lacks.
spec fn narrows(rule: ShiftRule, wider: ShiftRule, calendar: Calendar) -> Bool {
  rule_makes_sense(rule, calendar.slots_per_day)
    and rule.length == wider.length
    and every layout: List<Break> {
      if is_layout(layout, rule) { is_layout(layout, wider) }
    }
}
