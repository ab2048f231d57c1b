// Brings a roster up to the hard minimum, whatever that costs.

import ../plan { acceptable, slots_into }
import ../problem { Problem, max_number }
import ../shift { Break, Shift, alternates, permitted, stretch_start }
import ../tally { minus, plus }
import ./crew { Crew, legal_crew_fits, workers_in, workers_on, works }
import ./roster { Roster, settled_counts, settled_totals }
import ./template {
  Template, highest_price, must_work, price_at, span_price, stand_for, total_price,
}

// Adds workers until no slot is below its minimum. If it meets a slot that's below, and that no
// permitted shift works, it stops and returns that slot.
pub fn cover_minimum(edit roster: Roster, templates: [Template]) -> Int? {
  proved require roster.is_settled() and stand_for(templates, roster.problem)
  claim never panics except [plus, minus]
  claim roster.problem == old roster.problem and roster.is_settled()
  claim if result is some(slot) {
    is_unreachable(slot, roster.problem)
  } else {
    roster.meets_minimum()
  }

  claim if (old roster).attends_minimum() {
    result is none and roster.crews.size == old roster.crews.size
  }

  for slot in 0..roster.slots() {
    invariant roster.problem == old roster.problem and roster.is_settled()
    invariant every at in 0..slot { roster.coverage[at] >= roster.minimum[at] }
    invariant every at in 0..roster.coverage.size {
      roster.coverage[at] >= (old roster).coverage[at]
    }

    invariant if (old roster).attends_minimum() { roster.crews.size == old roster.crews.size }

    deficit = roster.deficit_at(slot)
    if deficit == 0 { continue }

    crews = crews_for(slot, roster, templates)
    best = cheapest_crew(crews, deficit, edit roster) else return slot
    proof settled_counts(roster)
    roster.change(best, deficit)
    roster.commit()
  }

  none
}

// Returns the crews that could fill a slot. A new shift is the last resort, so that the set stays
// small.
fn crews_for(slot: Int, roster: Roster, templates: [Template]) -> List<Crew> {
  spec slots = roster.coverage.size
  proved require 0 <= slot < slots and roster.is_settled() and stand_for(templates, roster.problem)
  claim never panics except [minus]
  claim every crew in result {
    crew.is_legal(roster.problem)
      and works(crew.hours(), slot, slots)
      and 0 <= roster.planned(crew.hours()) <= roster.coverage[slot]
  }

  claim result.size > 0 or nobody_works(slot, roster.problem)
  claim if roster.coverage[slot] > 0 {
    result.size > 0 and every crew in result { roster.planned(crew.hours()) > 0 }
  }

  proof settled_counts(roster)
  proof settled_totals(roster)
  prove every crew in roster.crews { crew.fits(slots) } by { legal_crew_fits(crew, roster.problem) }
  prove every hours: Shift {
    if works(hours, slot, slots) { 0 <= roster.planned(hours) <= roster.coverage[slot] }
  } by {
    shift_is_part_of_slot(roster.crews, hours, slot, slots)
  }

  crews = roster.crews.filter(crew => crew.works_in(slot, roster.slots()))
  if crews.is_empty() { new_crews_for(slot, roster, templates) } else { crews }
}

// Returns the crew to which it would be best to add these workers, and leaves the roster as it was.
fn cheapest_crew(crews: [Crew], workers: Int, edit roster: Roster) -> Crew? {
  proved require roster.is_settled() and 0 <= workers <= max_number
  proved require every crew in crews {
    crew.is_legal(roster.problem) and 0 <= roster.planned(crew.hours()) + workers <= max_number
  }

  claim never panics except [plus, minus]
  claim roster.is_settled()
    and roster.has_same_base(old roster)
    and roster.coverage == old roster.coverage
  claim if result is some(best) { crews.has(best) } else { crews.size == 0 }

  spec before = roster
  crews.min_by(crew => {
    invariant roster.is_settled()
      and roster.has_same_base(before)
      and roster.coverage == before.coverage

    roster.score_of_change(crew, workers)
  })
}

// Trying a start takes time in proportion to the shift's length. So with fine slots or many rules,
// the rules share about this many tries, evenly spread, and annealing finds the starts between.
const starts_to_try = 256

// Returns some new crews that work the slot. Until it has found one, it skips no start.
fn new_crews_for(slot: Int, roster: Roster, templates: [Template]) -> List<Crew> {
  spec slots = roster.coverage.size
  proved require 0 <= slot < slots and roster.is_settled() and stand_for(templates, roster.problem)
  claim never panics except [minus]
  claim every crew in result {
    crew.is_legal(roster.problem) and works(crew.hours(), slot, slots)
  }

  claim result.size > 0 or nobody_works(slot, roster.problem)

  var crews = List<Crew>()
  for index, template in templates {
    invariant crews.size > 0 or every i in 0..index {
      every shift: Shift {
        not (templates[i].makes(shift) and works(shift, slot, slots))
      }
    }

    spacing = template.length / starts_to_try.ceil_div(templates.size)
    var next_offset = 0
    for offset in 0..template.length {
      invariant crews.size > 0 or every shift: Shift {
        not (template.makes(shift)
          and works(shift, slot, slots)
          and slots_into(shift, slot, slots) < offset)
      }

      invariant every crew in crews {
        crew.is_legal(roster.problem) and works(crew.hours(), slot, slots)
      }

      if offset < next_offset and not crews.is_empty() { continue }

      start = (slot - offset).floor_mod(roster.slots())
      if not template.can_start(start) { continue }

      next_offset = offset + spacing
      breaks = breaks_around(offset, start, slot, roster, template)
      crew = Crew { template: index, start, length: template.length, breaks, count: 0 }

      if crew.works_in(slot, roster.slots()) { crews.push(crew) }
    }
  }

  crews
}

// Returns the cheapest breaks for a shift that's to fill the slot, which is at `offset` in it. They
// leave that offset free if any layout does.
fn breaks_around(
  offset: Int,
  start: Int,
  slot: Int,
  roster: Roster,
  template: Template,
) -> List<Break> {
  proved require 0 <= offset < template.length <= roster.coverage.size and roster.is_settled()
  proved require 0 <= start < roster.coverage.size and 0 <= slot < roster.coverage.size
  claim never panics except [minus]
  claim template.lays_out(result)
  claim every other: List<Break> {
    if template.lays_out(other) and is_break(result, offset) { is_break(other, offset) }
  }

  var prices = roster.break_prices(start, template.length, roster.deficit_at(slot))
  prices[offset] = must_work
  breaks = template.cheapest_breaks(prices)
  prove every other: List<Break> {
    if template.lays_out(other) and is_break(breaks, offset) { is_break(other, offset) }
  } by {
    must_work_outweighs(breaks, template.length, offset, prices)
    must_work_outweighs(other, template.length, offset, prices)
  }

  breaks
}

// The claims are written in these terms.

// The slot has a minimum, but no permitted shift works in it.
pub spec fn is_unreachable(slot: Int, problem: Problem) -> Bool {
  least = problem.minimum.get(slot) else return false
  least > 0 and nobody_works(slot, problem)
}

spec fn nobody_works(slot: Int, problem: Problem) -> Bool {
  every shift: Shift {
    not (permitted(shift, problem) and works(shift, slot, problem.demand.size))
  }
}

// So nobody is told to give up on a problem that has a plan.
pub proof fn no_plan_reaches(problem: Problem, slot: Int, shifts: List<Shift>) {
  require is_unreachable(slot, problem)

  claim not acceptable(problem, shifts)
}

spec fn is_break(breaks: [Break], offset: Int) -> Bool {
  any pause in breaks { pause.offset <= offset < pause.offset + pause.length }
}

// A layout's price is near must_work if it has a break at that offset, and otherwise near 0.
proof fn must_work_outweighs(breaks: [Break], length: Int, offset: Int, prices: [i128]) {
  require alternates(breaks, length) and price_at(offset, prices) == must_work
  require every at in 0..length {
    at == offset or -highest_price <= price_at(at, prices) <= highest_price
  }

  claim is_near(total_price(breaks, prices), is_break(breaks, offset), length)

  first_breaks_are_near(breaks, length, offset, prices, breaks.size)
}

spec fn is_near(total: Int, has_offset: Bool, slots: Int) -> Bool {
  -highest_price * slots
    <= total - (if has_offset { must_work } else { 0 })
    <= highest_price * slots
}

proof fn first_breaks_are_near(
  breaks: [Break],
  length: Int,
  offset: Int,
  prices: [i128],
  count: Int,
) {
  require alternates(breaks, length)
    and price_at(offset, prices) == must_work
    and 0 <= count <= breaks.size
  require every at in 0..length {
    at == offset or -highest_price <= price_at(at, prices) <= highest_price
  }

  decreases count
  claim is_near(
    total_price(breaks[..count], prices),
    is_break(breaks[..count], offset),
    stretch_start(breaks, count),
  )
  claim if is_break(breaks[..count], offset) { offset < stretch_start(breaks, count) }

  if count > 0 {
    pause = breaks[count - 1]
    first_breaks_are_near(breaks, length, offset, prices, count - 1)
    prove every n in 0..pause.length + 1 {
      is_near(span_price(pause.offset, n, prices), pause.offset <= offset < pause.offset + n, n)
    }
  }
}

proof fn shift_is_part_of_slot(crews: [Crew], hours: Shift, slot: Int, slots: Int) {
  require works(hours, slot, slots) and every crew in crews { crew.count >= 0 }
  claim workers_on(crews, hours) <= workers_in(crews, slot, slots)
}
