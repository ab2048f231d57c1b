// Makes the small improvements that a person would spot, until there are none left.

import ../problem { max_number }
import ../tally { minus, plus }
import ./break_prices { break_prices }
import ./candidate { Candidate, is_open }
import ./crew { Crew }
import ./effect { Score }
import ./overlap { layouts_for_all_days }
import ./roster { Roster }
import ./template { Template, stand_for }

// A few passes are usually enough. But two counts can take turns to move by one worker each, and
// with large counts that would go on for hours. The days share this limit, as a pass visits each.
const max_passes = 1_000

// A change is kept if its score is below one of these. The first also passes a change that costs
// the same, but has fewer shifts or less waste.
const any_gain = Score {}

// Scores of one cost are compared by their shifts, and none has fewer than this. So this passes
// only a change that saves cost, or comes nearer to the minimum.
const lower_cost = Score { shifts: Int.min_value() }

// No saving is left in a plan whose counts are all below this (rule 5 in NOTES.md).
const large_count = 1_000_000

pub fn polish(edit roster: Roster, templates: [Template]) {
  proved require roster.is_settled() and stand_for(templates, roster.calendar)
  claim never panics except [plus, minus]
  claim is_no_worse(roster, old roster)

  for _ in 0..max_passes.ceil_div(roster.calendar.days) {
    if not improve_each(edit roster, templates, any_gain) { return }
  }
}

// Takes the savings that `polish` stopped short of. A roster that has none is left just as it is.
pub fn take_last_savings(edit roster: Roster, templates: [Template]) {
  proved require roster.is_settled() and stand_for(templates, roster.calendar)
  claim never panics except [plus, minus]
  claim is_no_worse(roster, old roster)

  var earlier = copy roster, passes = 0
  while roster.crews.all(crew => crew.counts.all(count => count < large_count)) {
    decreases roster.score().cost

    cost = roster.score().cost
    _ = improve_each(edit roster, templates, lower_cost)
    passes += 1
    if passes == passes_per_leap {
      leap(edit roster, earlier)
      (earlier, passes) = (copy roster, 0)
    }

    if roster.score().cost >= cost { return }
  }
}

// Counts that take turns repeat their steps every few passes, and this is a multiple of most such
// cycles.
const passes_per_leap = 12

// Moves the counts as far again as they've come, over and over while that saves cost. Each stride
// is twice the last, so the twentieth is over half a million.
fn leap(edit roster: Roster, earlier: Roster) {
  proved require roster.is_settled()
    and earlier.is_settled()
    and earlier.calendar == roster.calendar
  claim never panics except [plus, minus]
  claim is_no_worse(roster, old roster)

  for _ in 0..20 {
    invariant is_no_worse(roster, old roster)

    spec settled = roster
    for index in 0..roster.crews.size {
      invariant roster.has_same_base(settled)

      crew = copy roster.crews[index]
      before = earlier.planned_counts(crew.shift)
      if before == crew.counts { continue }

      stride = List.filled_by(before.size, day => {
        if crew.counts[day] > 0 { crew.counts[day] - before[day] } else { 0 }
      })

      roster.change(crew.with_counts(stride))
    }

    if not commit_if_below(edit roster, lower_cost) { return }
  }
}

// Makes one pass over the crews, and returns whether it changed any.
fn improve_each(edit roster: Roster, templates: [Template], bar: Score) -> Bool {
  proved require bar.deficit == 0
  proved require roster.is_settled() and stand_for(templates, roster.calendar)
  claim never panics except [plus, minus]
  claim is_no_worse(roster, old roster)

  var has_improved = false, index = 0
  while index < roster.crews.size {
    decreases roster.crews.size - index

    crew = copy roster.crews[index]
    if set_best_counts(edit roster, crew, bar)
        or drop(edit roster, crew, bar)
        or move_breaks(edit roster, crew, templates, bar) {
      has_improved = true
    }

    index += 1
  }

  has_improved
}

// Gives the crew its best count on each day in turn.
fn set_best_counts(edit roster: Roster, crew: Crew, bar: Score) -> Bool {
  proved require bar.deficit == 0
  proved require roster.is_settled() and roster.has(crew)
  claim is_no_worse(roster, old roster) and (result or roster.has_same_base(old roster))

  var has_improved = false
  for day in 0..roster.calendar.days {
    if crew.shift.may_work(day, roster.calendar)
        and set_best_count(edit roster, crew.shift, day, bar) {
      has_improved = true
    }
  }

  has_improved
}

fn drop(edit roster: Roster, crew: Crew, bar: Score) -> Bool {
  proved require bar.deficit == 0
  proved require roster.is_settled() and roster.has(crew)
  claim is_no_worse(roster, old roster) and (result or roster.has_same_base(old roster))

  roster.remove(crew)
  commit_if_below(edit roster, bar)
}

// Gives the shift its best count on one day within its cap, which may be 0.
fn set_best_count(edit roster: Roster, shift: Candidate, day: Int, bar: Score) -> Bool {
  proved require bar.deficit == 0
  proved require roster.is_settled()
  proved require shift.is_made_for(roster.calendar) and is_open(shift.hours(), day, roster.calendar)
  claim is_no_worse(roster, old roster) and (result or roster.has_same_base(old roster))

  count = roster.planned_counts(shift)[day]
  (direction, room) = if count > 0 and roster.score_of_change(shift, day, -1) < Score {} {
    (-1, count - 1)
  } else {
    (1, roster.within_cap(shift.rule_index, day, max_number - count))
  }

  // While the shift has anyone on it, its score is convex in its count. The best count is usually
  // very near, so the search starts small and doubles.
  var low = 0, high = room
  while low < high {
    invariant 0 <= low <= high <= room and roster.is_settled() and roster.has_same_base(old roster)

    distance = min(2 * low, low + (high - low) / 2)
    here = roster.score_of_change(shift, day, direction * distance)
    if roster.score_of_change(shift, day, direction * (distance + 1)) < here {
      low = distance + 1
    } else {
      high = distance
    }
  }

  best = direction * low
  is_better_gone =
    roster.score_of_change(shift, day, -count) < roster.score_of_change(shift, day, best)
  roster.change_day(shift, day, if is_better_gone { -count } else { best })
  commit_if_below(edit roster, bar)
}

// Keeps the crew's hours and count, and looks for better breaks.
fn move_breaks(edit roster: Roster, crew: Crew, templates: [Template], bar: Score) -> Bool {
  proved require bar.deficit == 0
  proved require roster.is_settled() and roster.has(crew) and stand_for(templates, roster.calendar)
  claim never panics except [plus, minus]
  claim is_no_worse(roster, old roster)

  // Whatever breaks it takes, they have to follow a rule for its first day.
  first_day = crew.counts.find_where(count => count > 0) else panic("a crew has someone on it")
  for rule_index, template in templates {
    if template.length != crew.shift.length or not template.can_start(crew.shift.start) { continue }
    if not roster.calendar.applies(rule_index, first_day) { continue }

    for moved in better_layouts(edit roster, crew, rule_index, template) {
      if replace_if_below(edit roster, crew, moved, bar) { return true }
    }
  }

  // Another crew's breaks may be worth taking even if they aren't the cheapest, as that saves a
  // shift.
  for other in roster.crews_starting_at(crew.shift.start) {
    merged = other.with_counts(crew.counts)
    if merged.is_permitted(roster.calendar) and replace_if_below(edit roster, crew, merged, bar) {
      return true
    }
  }

  false
}

// Returns the crew with the cheapest breaks of one template that are permitted on all its days, and
// perhaps with some others. It leaves the roster as it was.
fn better_layouts(
  edit roster: Roster,
  crew: Crew,
  rule_index: Int,
  template: Template,
) -> List<Crew> {
  proved require roster.is_settled()
    and roster.could_have(crew)
    and template.starts.has(crew.shift.start)
  proved require roster.calendar.problem.rules.get(rule_index) is some(rule)
    and template.stands_for(rule, roster.calendar.slots_per_day, roster.calendar.has_next_day(rule))
  proved require template.length == crew.shift.length
  claim never panics except [plus, minus]
  claim roster.is_settled() and roster.has_same_base(old roster)
  claim every moved in result { roster.could_have(moved) }

  roster.remove(crew)
  prices = break_prices(roster, crew.shift.start, crew.shift.length, crew.counts)
  roster.undo()

  shift = Candidate { ..crew.shift, rule_index, breaks: template.cheapest_breaks(prices) }
  moved = Crew { shift, counts: crew.counts }
  if moved.is_permitted(roster.calendar) { return [moved] }
  layouts_for_all_days(moved, prices, roster.calendar)
}

fn replace_if_below(edit roster: Roster, crew: Crew, take other: Crew, bar: Score) -> Bool {
  proved require roster.is_settled() and roster.could_have(crew) and roster.could_have(other)
  claim never panics except [plus, minus]
  claim is_no_worse(roster, old roster) and (result or roster.has_same_base(old roster))
  proved require bar.deficit == 0

  if other.shift.is_same_shift(crew.shift) { return false }
  roster.remove(crew)
  roster.change(other)
  commit_if_below(edit roster, bar)
}

// Polishing never opens a shift without closing one, so it can't go over max_shifts.
fn commit_if_below(edit roster: Roster, bar: Score) -> Bool {
  proved require bar.deficit == 0
  claim is_no_worse(roster, old roster) and (result or roster.has_same_base(old roster))

  is_better = roster.effect() is some(effect)
    and effect.shifts <= 0
    and effect.score(roster.calendar.problem.costs) < bar
  if is_better { roster.commit() } else { roster.undo() }
  is_better
}

// It's no further below the minimum than it was, and has no more shifts.
pub spec fn is_no_worse(roster: Roster, before: Roster) -> Bool {
  roster.calendar == before.calendar
    and roster.is_settled()
    and roster.totals.deficit <= before.totals.deficit
    and roster.crews.size <= before.crews.size
}
