// Makes the small improvements that a person would spot, until there are none left.

import ../problem { max_number }
import ../tally { minus, plus }
import ./crew { Crew }
import ./effect { Score }
import ./roster { Roster, settled_counts }
import ./template { Template, stand_for }

// A few passes are usually enough. But two counts can take turns to move by one worker each, and
// with counts in the millions that would go on for hours.
const max_passes = 1_000

pub fn polish(edit roster: Roster, templates: [Template]) {
  proved require roster.is_settled() and stand_for(templates, roster.problem)
  claim never panics except [plus, minus]
  claim is_no_worse(roster, old roster)

  for _ in 0..max_passes {
    invariant is_no_worse(roster, old roster)

    var has_improved = false, index = 0
    while index < roster.crews.size {
      decreases roster.crews.size - index

      crew = copy roster.crews[index]
      if resize(edit roster, crew) or move_breaks(edit roster, crew, templates) {
        has_improved = true
      }

      index += 1
    }

    if not has_improved { return }
  }
}

// Gives the crew its best count, which may be 0.
fn resize(edit roster: Roster, crew: Crew) -> Bool {
  proved require roster.is_settled() and roster.has(crew)
  claim is_no_worse(roster, old roster) and (result or roster.has_same_base(old roster))

  (direction, room) = if roster.score_of_change(crew, -1) < Score {} {
    (-1, crew.count - 1)
  } else {
    (1, max_number - crew.count)
  }

  // While the crew has anyone on it, its score is convex in its count. The best count is usually
  // very near, so the search starts small and doubles.
  var low = 0, high = room
  while low < high {
    invariant 0 <= low <= high <= room and roster.is_settled() and roster.has_same_base(old roster)

    distance = min(2 * low, low + (high - low) / 2)
    here = roster.score_of_change(crew, direction * distance)
    if roster.score_of_change(crew, direction * (distance + 1)) < here {
      low = distance + 1
    } else {
      high = distance
    }
  }

  best = direction * low
  is_better_gone = roster.score_of_change(crew, -crew.count) < roster.score_of_change(crew, best)
  roster.change(crew, if is_better_gone { -crew.count } else { best })
  commit_if_better(edit roster)
}

// Keeps the crew's hours and count, and looks for better breaks.
fn move_breaks(edit roster: Roster, crew: Crew, templates: [Template]) -> Bool {
  proved require roster.is_settled() and roster.has(crew) and stand_for(templates, roster.problem)
  claim never panics except [plus, minus]
  claim is_no_worse(roster, old roster)

  proof settled_counts(roster)
  for index, template in templates {
    if template.length != crew.length or not template.can_start(crew.start) { continue }

    roster.change(crew, -crew.count)
    breaks = roster.breaks_for(template, crew.start, crew.count)
    roster.change(Crew { ..crew, template: index, breaks }, crew.count)
    if commit_if_better(edit roster) { return true }
  }

  // Another crew's breaks may be worth taking even if they aren't the cheapest, as that saves a
  // shift.
  for other in roster.crews_starting_at(crew.start) {
    invariant roster.is_settled() and roster.has_same_base(old roster)

    roster.change(crew, -crew.count)
    roster.change(other, crew.count)
    if commit_if_better(edit roster) { return true }
  }

  false
}

fn commit_if_better(edit roster: Roster) -> Bool {
  proved require roster.planned_size() <= roster.crews.size
  claim is_no_worse(roster, old roster) and (result or roster.has_same_base(old roster))

  is_better = roster.effect() is some(effect) and effect.score(roster.problem.costs) < Score {}
  if is_better { roster.commit() } else { roster.undo() }
  is_better
}

// It's no further below the minimum than it was, and has no more shifts.
pub spec fn is_no_worse(roster: Roster, before: Roster) -> Bool {
  roster.problem == before.problem
    and roster.is_settled()
    and roster.totals.deficit <= before.totals.deficit
    and roster.crews.size <= before.crews.size
}
