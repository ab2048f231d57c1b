// Takes some shifts out, and then goes once around the day, filling each gap as it comes to it.
// Small moves can't reach such a plan if every step on the way costs more or goes over a cap.

import random
import ../problem { Costs, max_number }
import ../tally { minus, plus }
import ./break_prices { breaks_for }
import ./candidate { Candidate }
import ./crew { Crew }
import ./effect { Score }
import ./refit { refit }
import ./roster { Roster }
import ./template { Template, stand_for }

// Work is counted in the shifts that are tried. This many for each stage of annealing adds less
// than a tenth to a search's time.
const tries_per_stage = 10

// Each pending change slows the next, so one rebuild fills no more gaps after this many.
const tries_per_rebuild = 5_000

// Looking for a gap at this many times of day takes about as long as trying one shift.
const times_per_try = 32

// With more rules than this, each gap is offered to a random few. A gap also gets no more shifts.
const rules_per_gap = 6

// Rebuilds parts of the roster over and over, and keeps each result that's better. It has its own
// copy of `rng`, so where it finds nothing, the rest of the search goes on undisturbed.
pub fn rebuild(edit roster: Roster, templates: [Template], stages: Int, rng: random.Rng) {
  proved require templates.size > 0 and stand_for(templates, roster.calendar)
  proved require roster.is_settled() and roster.is_within_limit()
  claim never panics except [plus, minus]
  claim roster.calendar == old roster.calendar and roster.is_settled() and roster.is_within_limit()
  claim roster.totals.deficit <= old roster.totals.deficit

  var own = copy rng, tries_left = stages.saturating_mul(tries_per_stage)
  while tries_left > 0 {
    decreases tries_left
    invariant roster.calendar == old roster.calendar
      and roster.is_settled()
      and roster.is_within_limit()
    invariant roster.totals.deficit <= old roster.totals.deficit

    tries_left -= rebuild_once(edit roster, templates, min(tries_left, tries_per_rebuild), edit own)
    if roster.effect() is some(effect)
        and roster.calendar.problem.has_room_for(roster.crews.size + effect.shifts)
        and effect.score(roster.calendar.problem.costs) < Score {} {
      roster.commit()
    } else {
      roster.undo()
    }
  }
}

// Takes out from 1 to 32 neighboring shifts, and fills the gaps. It leaves the changes pending, and
// returns the tries that it took.
fn rebuild_once(
  edit roster: Roster,
  templates: [Template],
  most_tries: Int,
  edit rng: random.Rng,
) -> Int {
  proved require templates.size > 0 and stand_for(templates, roster.calendar)
  proved require most_tries <= tries_per_rebuild
  claim roster.has_same_base(old roster)
  claim never panics except [plus, minus]
  claim result >= 1

  // The earliest gaps get the first pick of a cap, so any time of day may come first.
  size = roster.calendar.slots_per_day
  var from = rng.below(size), removed = 0
  if not roster.crews.is_empty() {
    first = rng.below(roster.crews.size)
    removed = min(1 << rng.below(6), roster.crews.size)
    if rng.chance(0.5) { from = roster.crews[first].shift.start }
    for index in first..first + removed {
      roster.remove(copy roster.crews[index % roster.crews.size])
    }
  }

  var shifts = roster.crews.size - removed, tries = removed
  for step in 0..size {
    time = (from + step) % size
    for _ in 0..rules_per_gap {
      if tries >= most_tries or not any_day(time, roster, slot => roster.gap_at(slot) > 0) { break }

      tries += min(templates.size, rules_per_gap)
      has_room = roster.calendar.problem.has_room_for(plus(shifts, 1))
      offer = pick_offer(time, has_room, roster, templates, edit rng) else break
      shifts = plus(shifts, Int(offer.is_new))
      roster.change(offer.crew)
    }
  }

  for shift in roster.changed_shifts() { refit(edit roster, shift) }
  tries + size.ceil_div(times_per_try)
}

// Some workers who could be added. `filled` and `wasted` are their slots of work, by whether those
// go into a gap.
data Offer { crew: Crew, is_new: Bool, filled: F64, wasted: F64 }

// What the offer costs for each slot that it fills. Even a free one costs a little, so that the
// offer which fills more is the cheaper.
fn Offer.rate(self, costs: Costs) -> F64 {
  (F64(costs.surplus) * @wasted + F64(if @is_new { costs.per_shift } else { 0 }) + 0.1) / @filled
}

// Chooses workers for the gaps at one time of day, if any are needed or worth their price. It goes
// by their rates, since going by their savings would put everyone on a long shift.
fn pick_offer(
  time: Int,
  has_room: Bool,
  roster: Roster,
  templates: [Template],
  edit rng: random.Rng,
) -> Offer? {
  proved require templates.size > 0 and stand_for(templates, roster.calendar)
  proved require 0 <= time < roster.calendar.slots_per_day
  claim never panics except [plus, minus]
  claim if result is some(offer) { roster.could_have(offer.crew) }

  is_needed = any_day(time, roster, slot => roster.deficit_at(slot) > 0)
  first = rng.below(templates.size)
  var offers = List<Offer>()
  for index in first..first + min(templates.size, rules_per_gap) {
    offers.append(offers_of(index % templates.size, time, roster, templates))
  }

  costs = roster.calendar.problem.costs
  offers.retain(
    offer => offer.filled > 0.0
      and (has_room or not offer.is_new)
      and (is_needed or offer.rate(costs) < F64(costs.shortage))
  )

  // The noise lets the next rebuild choose differently.
  offers.min_by(offer => offer.rate(costs) * (0.1 + rng.float()))
}

// Makes two offers on a rule's last shift to start by this time. One has as many workers as the gap
// then, and the other only as many as waste nothing.
fn offers_of(rule_index: Int, time: Int, roster: Roster, templates: [Template]) -> List<Offer> {
  proved require 0 <= rule_index < templates.size and stand_for(templates, roster.calendar)
  proved require 0 <= time < roster.calendar.slots_per_day
  claim never panics except [plus, minus]
  claim every offer in result { roster.could_have(offer.crew) }

  calendar = roster.calendar
  template = templates[rule_index]
  start = template.start_before(time)
  offset = (time - start).floor_mod(calendar.slots_per_day)
  if offset >= template.length { return [] }

  wanted = List.filled_by(calendar.days, day => {
    slot = (calendar.slot_at(day, start) + offset) % roster.slots()
    roster.within_cap(rule_index, day, roster.gap_at(slot))
  })

  breaks = breaks_for(roster, template, start, wanted)
  shift = Candidate { rule_index, start, length: template.length, breaks }
  gaps = List.filled_by(calendar.days, day => {
    if wanted[day] > 0 and shift.may_work(day, calendar) { roster.gaps_on(day, shift) } else { [] }
  })

  full = List.filled_by(calendar.days, day => if gaps[day].is_empty() { 0 } else { wanted[day] })
  snug = List.filled_by(calendar.days, day => min(full[day], gaps[day].min() else 0))
  [
    Offer.of(Crew { shift, counts: full }, gaps, roster),
    Offer.of(Crew { shift, counts: snug }, gaps, roster),
  ]
}

fn Offer.of(take crew: Crew, gaps: [List<Int>], roster: Roster) -> Offer {
  var filled = 0.0, work = 0.0
  for day, count in crew.counts {
    filled += F64(gaps[day].sum(gap => i128(min(gap, count))))
    work += F64(gaps[day].size) * F64(count)
  }

  is_new = roster.planned_counts(crew.shift).all(count => count == 0)
  Offer { crew, is_new, filled, wasted: work - filled }
}

// Whether this time's slot passes the test on any day.
inline fn any_day(time: Int, roster: Roster, passes: fn(Int) -> Bool) -> Bool {
  for day in 0..roster.calendar.days {
    if passes(roster.calendar.slot_at(day, time)) { return true }
  }

  false
}
