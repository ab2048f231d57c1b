// Finds the best plan there is for a tiny problem, by dynamic programming. It offers each permitted
// shift in turn to every draft of a plan, and drops the drafts that can't lead to the best.

import ../calendar { Calendar }
import ../problem { Problem, max_number }
import ../tally { minus, plus }
import ./candidate { Candidate, is_open }
import ./counts { are_between }
import ./crew { Crew }
import ./effect { Effect, Score }
import ./roster { Roster }
import ./template { Template, stand_for }

// README.md gives these numbers. They allow 4,096 patterns of gaps, and the time goes by those.
const most_slots = 6
const most_workers = 3

pub fn is_tiny(problem: Problem) -> Bool {
  problem.slots() <= most_slots
    and problem.demand.all(wanted => wanted <= most_workers)
    and problem.minimum.all(least => least <= most_workers)
}

// Returns the roster with the lowest score of all that meet the minimum within the caps and this
// limit, if any does. That's `known` unless another is better.
pub fn best_roster(known: Roster, templates: [Template], max_shifts: Int?) -> Roster? {
  proved require known.is_settled() and stand_for(templates, known.calendar)
  proved require (max_shifts else 0) >= 0
  claim never panics except [plus, minus]
  claim if result is some(best) {
    is_draft(best, known.calendar, max_shifts else best.crews.size) and best.totals.deficit <= 0
  }

  claim if max_shifts is none and known.totals.deficit <= 0 { result is not none }

  calendar = known.calendar
  limit = max_shifts else Int.max_value()
  empty = Frozen.of(Roster.new(calendar))
  var best = if known.crews.size <= limit { Frozen.of(known) } else { empty }
  var drafts: List<Frozen<Roster>> = [empty]
  for shift in every_shift(templates, proof_only(calendar)) {
    invariant is_draft(best, calendar, limit) and are_drafts(drafts, calendar, limit)
    invariant known.crews.size > limit or best.totals.deficit <= known.totals.deficit

    var grown = List<Frozen<Roster>>()
    for draft in drafts {
      invariant is_draft(best, calendar, limit) and are_drafts(grown, calendar, limit)

      if draft.crews.size >= limit or least_with_another_shift(draft) >= best.score() { continue }

      grown.push(draft)
      for counts in useful_counts(shift, draft) {
        var next = copy draft.value
        next.change(Crew { shift, counts })
        effect = next.effect() else continue
        if draft.crews.size + effect.shifts > limit { continue }

        next.commit()
        if next.score() < best.score() { best = Frozen.of(next) }
        grown.push(Frozen.of(next))
      }
    }

    drafts = unbeaten(grown, calendar, shift.rule_index, limit)
  }

  if best.totals.deficit <= 0 { best.into_owned() } else { none }
}

// Lists each permitted shift once. Those of one length are together, so only one cap matters at a
// time.
fn every_shift(templates: [Template], _calendar: ProofOnly<Calendar>) -> List<Candidate> {
  proved require stand_for(templates, _calendar)
  claim every shift in result { shift.is_made_for(_calendar) }

  var shifts = List<Candidate>()
  for rule_index, template in templates {
    for breaks in template.layouts() {
      for start in template.starts {
        shift = Candidate { rule_index, start, length: template.length, breaks }
        if not shifts.any(other => other.is_same_shift(shift)) { shifts.push(shift) }
      }
    }
  }

  shifts.sort_with((first, second) => first.length > second.length)
  shifts
}

// The draft's score if one more shift filled all its gaps, and wasted nothing.
fn least_with_another_shift(draft: Roster) -> Score {
  filled = Effect { surplus: draft.totals.surplus, shifts: draft.crews.size + 1 }
  filled.score(draft.calendar.problem.costs)
}

// Lists the ways to staff a shift in which every worker fills some gap.
fn useful_counts(shift: Candidate, draft: Roster) -> List<List<Int>> {
  proved require shift.is_made_for(draft.calendar)
  claim never panics
  claim every counts in result {
    counts.size == draft.calendar.days and may_staff(shift, counts, draft.calendar)
  }

  var found: List<List<Int>> = [[]]
  for day in 0..draft.calendar.days {
    invariant every counts in found {
      counts.size == day and may_staff(shift, counts, draft.calendar)
    }

    gaps = if shift.may_work(day, draft.calendar) { draft.gaps_on(day, shift) } else { [] }
    most = gaps.max() else 0
    found = found.flat_map(counts => List.filled_by(most + 1, count => counts + [count]))
  }

  found.filter(counts => counts.any(count => count > 0))
}

// A draft, by its index. Its `room` is the places left under a cap on each day, and then the shifts
// left under the limit.
data Rival { index: Int, score: Score, room: List<Int> }

// Two drafts with the same gaps gain the same from any more shifts. So one isn't needed if the
// other has as good a score and as much room.
fn unbeaten(
  drafts: [Frozen<Roster>],
  calendar: Calendar,
  rule_index: Int,
  limit: Int,
) -> List<Frozen<Roster>> {
  proved require 0 <= rule_index < calendar.problem.rules.size and limit >= 0
  proved require every draft in drafts { draft.calendar == calendar }
  claim never panics except [plus, minus]
  claim every draft in result { drafts.has(draft) }

  var by_gaps = Map<List<Int>, List<Rival>>()
  for index, draft in drafts {
    invariant every _, rivals in by_gaps {
      every rival in rivals {
        0 <= rival.index < index and rival.room.size == calendar.days + 1
      }
    }

    gaps = List.filled_by(draft.slots(), slot => draft.gap_at(slot))

    // Room for more workers than there are gaps to fill is of no use.
    of_use = gaps.sum()
    var room = List.filled_by(calendar.days, day => draft.within_cap(rule_index, day, of_use))
    room.push(min(limit - draft.crews.size, of_use))

    rival = Rival { index, score: draft.score(), room }
    edit rivals = by_gaps.get_or_insert(gaps, [])
    if not rivals.any(other => other.beats(rival)) {
      rivals.retain(other => not rival.beats(other))
      rivals.push(rival)
    }
  }

  by_gaps.values().flat_map(rivals => rivals.map(rival => drafts[rival.index]))
}

fn Rival.beats(self, other: Rival) -> Bool {
  for index, left in @room {
    if left < other.room[index] { return false }
  }

  @score <= other.score
}

// The claims are written in these terms.

spec fn is_draft(roster: Roster, calendar: Calendar, limit: Int) -> Bool {
  roster.calendar == calendar and roster.is_settled() and roster.crews.size <= limit
}

spec fn are_drafts(drafts: [Frozen<Roster>], calendar: Calendar, limit: Int) -> Bool {
  every draft in drafts { is_draft(draft, calendar, limit) }
}

spec fn may_staff(shift: Candidate, counts: [Int], calendar: Calendar) -> Bool {
  are_between(counts, 0, max_number)
    and every day in 0..counts.size { counts[day] == 0 or is_open(shift.hours(), day, calendar) }
}
