// Brings a roster up to the hard minimum, whatever that costs.

import ./crew { Crew }
import ./roster { Roster }
import ./template { Template }

// Above any sum of a shift's break prices.
const must_work: i128 = i128(1) << 124

// Adds workers until no slot is below its minimum. If it meets a slot that's below, and that no
// permitted shift works, it stops and returns that slot.
pub fn cover_minimum(edit roster: Roster, templates: [Template]) -> Int? {
  for slot in 0..roster.slots() {
    deficit = roster.deficit_at(slot)
    if deficit == 0 { continue }

    // A new shift is the last resort, so that the set stays small.
    var crews = roster.crews.filter(crew => crew.works_in(slot, roster.slots()))
    if crews.is_empty() { crews = new_crews_for(slot, roster, templates) }
    best = crews.min_by(crew => roster.score_of_change(crew, deficit)) else return slot
    roster.change(best, deficit)
    roster.commit()
  }

  none
}

// Returns a crew that works the slot, for each template and start that has one.
fn new_crews_for(slot: Int, roster: Roster, templates: [Template]) -> List<Crew> {
  var crews = List<Crew>()
  for index, template in templates {
    for offset in 0..template.length {
      start = (slot - offset).floor_mod(roster.slots())
      if not template.can_start(start) { continue }

      breaks = template.cheapest_breaks(at => {
        if at == offset { return must_work }
        roster.break_price((start + at) % roster.slots(), roster.deficit_at(slot))
      })

      crew = Crew { template: index, start, length: template.length, breaks, count: 0 }
      if crew.works_in(slot, roster.slots()) { crews.push(crew) }
    }
  }

  crews
}
