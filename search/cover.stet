// Brings a roster up to the hard minimum, whatever that costs.

import ../problem { Problem, max_number }
import ../shift { Shift, permitted, permitted_by }
import ./crew { Crew, workers_in, workers_on, works }
import ./roster { Roster, settled_counts }
import ./template { Template, price_at, span_price, stand_for, total_price }

// Above any sum of a shift's break prices.
const must_work: i128 = i128(1) << 124

// Adds workers until no slot is below its minimum. If it meets a slot that's below, and that no
// permitted shift works, it stops and returns that slot.
pub fn cover_minimum(edit roster: Roster, templates: [Template]) -> Int? {
  proved require roster.is_settled() and stand_for(templates, roster.problem)
  claim roster.problem == old roster.problem and roster.is_settled()
  claim if result is none { roster.meets_minimum() }
  claim if (old roster).attends_minimum() {
    result is none and roster.crews.size == old roster.crews.size
  }

  for slot in 0..roster.slots() {
    invariant roster.problem == old roster.problem and roster.is_settled()
    invariant every at in 0..slot { roster.coverage[at] >= roster.minimum[at] }
    invariant every at in 0..roster.coverage.size {
      roster.coverage[at] >= (old roster).coverage[at]
    }

    invariant if (old roster).attends_minimum() { roster.crews.size == old roster.crews.size }

    deficit = roster.deficit_at(slot)
    if deficit == 0 { continue }

    // A new shift is the last resort, so that the set stays small.
    var crews = roster.crews.filter(crew => crew.works_in(slot, roster.slots()))
    if crews.is_empty() { crews = new_crews_for(slot, roster, templates) }

    spec before = roster
    proof settled_counts(roster)
    prove every crew in crews {
      crew.is_legal(roster.problem) and works(crew.hours(), slot, roster.coverage.size)
    }

    prove every crew in crews { 0 <= roster.planned(crew.hours()) <= roster.coverage[slot] } by {
      shift_is_part_of_slot(roster.crews, crew.hours(), slot, roster.coverage.size)
    }

    prove if roster.coverage[slot] > 0 {
      crews.size > 0 and every crew in crews { roster.has(crew) }
    }

    best = crews.min_by(crew => {
      invariant roster.is_settled()
        and roster.has_same_base(before)
        and roster.coverage == before.coverage

      roster.score_of_change(crew, deficit)
    }) else return slot

    roster.change(best, deficit)
    roster.commit()
  }

  none
}

// Returns a crew that works the slot, for each template and start that has one.
fn new_crews_for(slot: Int, roster: Roster, templates: [Template]) -> List<Crew> {
  spec slots = roster.coverage.size
  proved require 0 <= slot < slots and roster.is_settled() and stand_for(templates, roster.problem)
  claim every crew in result {
    crew.is_legal(roster.problem) and works(crew.hours(), slot, slots)
  }

  var crews = List<Crew>()
  for index, template in templates {
    invariant every crew in crews {
      crew.is_legal(roster.problem) and works(crew.hours(), slot, slots)
    }

    for offset in 0..template.length {
      invariant every crew in crews {
        crew.is_legal(roster.problem) and works(crew.hours(), slot, slots)
      }

      start = (slot - offset).floor_mod(roster.slots())
      if not template.can_start(start) { continue }

      breaks = template.cheapest_breaks(at => {
        if at == offset { return must_work }
        roster.break_price((start + at) % roster.slots(), roster.deficit_at(slot))
      })

      crew = Crew { template: index, start, length: template.length, breaks, count: 0 }
      prove template.makes(crew.hours())
      if crew.works_in(slot, roster.slots()) { crews.push(crew) }
    }
  }

  crews
}

proof fn shift_is_part_of_slot(crews: [Crew], hours: Shift, slot: Int, slots: Int) {
  require works(hours, slot, slots) and every crew in crews { crew.count >= 0 }
  claim workers_on(crews, hours) <= workers_in(crews, slot, slots)
}
