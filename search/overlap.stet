// Lays out the breaks of a shift that follows different rules on different days. The layouts that
// two rules both permit are those of a third, so each choice of rules can be solved like one rule.

import ../calendar { Calendar }
import ../problem { BreakRule, ShiftRule, rule_makes_sense }
import ../shift { Break, Shift, is_layout }
import ./crew { Crew }
import ./template { Template, are_in_range }

// Returns the crew with some other layouts of its own rule's breaks, each of which is permitted on
// all the days that it's worked. The cheapest such layout is among them.
pub fn layouts_for_all_days(crew: Crew, prices: [i128], calendar: Calendar) -> List<Crew> {
  proved require crew.is_made_for(calendar) and crew.counts.size == calendar.days
  proved require prices.size == crew.length and are_in_range(prices)
  claim never panics
  claim every other in result { other.is_legal(calendar) and other.counts == crew.counts }

  var found = List<Crew>()
  var rules: List<ShiftRule> = [calendar.problem.rules[crew.template]]

  // Each round settles another day for good, so the rules run out before the rounds do.
  for _ in 0..calendar.days + 1 {
    var narrower = List<ShiftRule>()
    for rule in rules {
      template = Template.of(rule, calendar.slots_per_day, true) else continue
      breaks = template.cheapest_breaks(prices)
      hours = Shift { start: crew.start, length: crew.length, breaks, count: 1 }
      if calendar.first_refusal(hours, crew.counts) is some(day) {
        add_overlaps(edit narrower, rule, crew.start, day, calendar)
      } else {
        found.push(Crew { ..crew, breaks })
      }
    }

    rules = narrower
  }

  found
}

// Adds the rule's overlap with each of those that allow this start on this day.
fn add_overlaps(
  edit rules: List<ShiftRule>,
  rule: ShiftRule,
  start: Int,
  day: Int,
  calendar: Calendar,
) {
  for index, other in calendar.problem.rules {
    if not calendar.applies(index, day) { continue }
    if other.starts is some(starts) and not starts.has(start) { continue }
    if overlap(rule, other, start) is some(both) { rules.push_unique(both) }
  }
}

// Returns a rule for this start that has just the layouts that both of these have. It may return
// none if there aren't any.
fn overlap(first: ShiftRule, second: ShiftRule, start: Int) -> ShiftRule? {
  if first.length != second.length or first.breaks.size != second.breaks.size { return none }

  var breaks = List<BreakRule>()
  for index, one in first.breaks {
    other = second.breaks[index]
    earliest = max(one.earliest, other.earliest)
    latest = min(one.latest else first.length, other.latest else first.length)
    if one.length != other.length or earliest > latest { return none }
    breaks.push(BreakRule { length: one.length, earliest, latest })
  }

  min_stretch = max(first.min_stretch, second.min_stretch)
  max_stretch = min(first.longest_stretch(), second.longest_stretch())
  if min_stretch > max_stretch { return none }
  ShiftRule { length: first.length, breaks, min_stretch, max_stretch, starts: [start] }
}
