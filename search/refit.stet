// Fits a shift's counts to what the rest of the roster leaves, on each day by itself. When a shift
// moves, each day needs its own answer, and random moves would seldom find them all at once.

import ../problem { max_number }
import ../tally { minus, plus }
import ./candidate { Candidate }
import ./crew { Crew }
import ./roster { Roster }

// Leaves the changes pending. It doesn't bring back a shift that the pending changes close.
pub fn refit(edit roster: Roster, take shift: Candidate) {
  proved require shift.is_made_for(roster.calendar)
  claim roster.has_same_base(old roster)
  claim never panics except [plus, minus]

  counts = roster.planned_counts(shift)
  if counts.all(count => count == 0) or not counts.all(count => 0 <= count <= max_number) { return }

  var missing = List<Int>()
  steps = List.filled_by(counts.size, day => {
    if shift.may_work(day, roster.calendar) {
      deficit = list_missing(edit missing, roster, shift, day)
      step = best_step(missing, deficit, counts[day], roster)
      if step > 0 { roster.within_cap(shift.rule_index, day, step) } else { step }
    } else {
      0
    }
  })

  roster.change(Crew { shift, counts: steps })
}

// Lists how far each slot that the shift works on the day is below its demand, and returns the
// furthest that any is below its minimum. These are negative where there are workers to spare.
fn list_missing(edit missing: List<Int>, roster: Roster, shift: Candidate, day: Int) -> Int {
  proved require shift.is_made_for(roster.calendar) and 0 <= day < roster.calendar.days
  claim never panics except [minus]

  var deficit = -max_number
  missing.clear()
  shift.each_slot_worked(day, roster.calendar, slot => {
    missing.push(minus(roster.calendar.problem.demand[slot], roster.coverage[slot]))
    deficit = max(deficit, minus(roster.minimum[slot], roster.coverage[slot]))
  })

  deficit
}

// Returns the cheapest number of workers to add to a count, of those that make up the deficit.
fn best_step(missing: [Int], deficit: Int, count: Int, roster: Roster) -> Int {
  proved require 0 <= count <= max_number
  claim never panics
  claim 0 <= count + result <= max_number

  costs = roster.calendar.problem.costs
  var low = deficit.clamp(-count, max_number - count)
  var high = (missing.max() else low).clamp(low, max_number - count)
  while low < high {
    // One more worker is worth having if it saves more shortage than it adds surplus.
    middle = low + (high - low) / 2
    short = missing.count(workers => workers > middle)
    if i128(short) * costs.shortage > i128(missing.size - short) * costs.surplus {
      low = middle + 1
    } else {
      high = middle
    }
  }

  low
}
