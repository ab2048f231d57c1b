// Finds a cover, which is a roster that meets the hard minimum, whatever it costs. Filling each
// slot in turn usually does. If that runs into a cap or takes too many shifts, it tries annealing.

import random
import ../calendar { Calendar }
import ../daily_plan { slots_since }
import ../problem { Costs, Problem, ShiftRule, is_capped, max_number }
import ../shift {
  Break, DailyShift, Shift, alternates, applies_on, follows_rule, lies_in_period, on_break,
  permitted_on, stretch_start,
}
import ../tally { minus, plus }
import ./anneal { anneal }
import ./break_prices { break_prices }
import ./candidate { Candidate, is_open, made_shift_fits, working_day }
import ./counts { are_between, on_day, sum_is_positive }
import ./crew { Crew, starters, workers_in, workers_on }
import ./rebuild { rebuild }
import ./roster { Roster, settled_counts, settled_totals }
import ./template {
  Template, highest_price, must_work, price_at, span_price, stand_for, total_price,
}

// Adds workers until no slot is below its minimum. If it meets a slot that's below, and that no
// permitted shift works or has room under its cap to work, it stops and returns that slot.
pub fn cover_minimum(edit roster: Roster, templates: [Template]) -> Int? {
  proved require roster.is_settled() and stand_for(templates, roster.calendar)
  claim never panics except [plus, minus]
  claim roster.calendar == old roster.calendar and roster.is_settled()
  claim if result is some(slot) {
    needs_capped_length(slot, roster.calendar.problem, roster.calendar.slots_per_day)
  } else {
    roster.meets_minimum()
  }

  claim if needs_no_new_shift(old roster) {
    result is none and roster.crews.size == old roster.crews.size
  }

  for slot in 0..roster.slots() {
    // Coverage only rises, so a slot that has been filled stays filled.
    invariant every at in 0..slot { roster.coverage[at] >= roster.minimum[at] }
    invariant every at in 0..roster.coverage.size {
      roster.coverage[at] >= (old roster).coverage[at]
    }

    if not fill(slot, edit roster, templates) { return slot }
  }

  none
}

// Returns the first slot that has a minimum, and that no permitted shift works whatever the caps.
pub fn first_unreachable(calendar: Calendar, templates: [Template]) -> Int? {
  proved require stand_for(templates, calendar)
  claim never panics except [plus, minus]
  claim if result is some(slot) {
    is_unreachable(slot, calendar.problem, calendar.slots_per_day)
  }

  uncapped = Problem { ..calendar.problem, caps: [] }
  var roster = Roster.new(Calendar.new(uncapped, calendar.slots_per_day))
  cover_minimum(edit roster, templates)
}

// Looks for a roster that meets the minimum within the caps, however many shifts it takes.
pub fn cover_within_caps(
  calendar: Calendar,
  templates: [Template],
  stages: Int,
  edit rng: random.Rng,
) -> Roster? {
  proved require calendar.problem.minimum.size > 0
  proved require templates.size > 0 and stand_for(templates, calendar)
  claim if result is some(roster) { is_cover(roster, calendar) }

  seek_cover(calendar, templates, :whole_minimum, max_shifts: none, stages, edit rng)
}

// Looks for a roster that meets the minimum within max_shifts too. Counts can usually be raised, so
// all it needs is someone at work in each slot that has a minimum, and that's a much easier search.
// Under caps, it may have to find the counts too.
pub fn cover_within_limit(
  calendar: Calendar,
  templates: [Template],
  stages: Int,
  edit rng: random.Rng,
) -> Roster? {
  proved require calendar.problem.minimum.size > 0
  proved require templates.size > 0 and stand_for(templates, calendar)
  claim if result is some(roster) { is_cover(roster, calendar) and roster.is_within_limit() }

  max_shifts = calendar.problem.max_shifts
  found = seek_cover(calendar, templates, :anyone_at_work, max_shifts, stages, edit rng)
  if found is not none or calendar.problem.caps.is_empty() { return found }
  seek_cover(calendar, templates, :whole_minimum, max_shifts, stages, edit rng)
}

// How many workers of each slot's minimum a search anneals toward.
table Aim        | workers: Int {
  anyone_at_work | 1
  whole_minimum  | max_number
}

// These are lower than the heats for improving a plan, because the search for a cover starts from
// no shifts, which makes each seem to be worth a great deal.
const cover_heats = [0.02, 0.05, 0.1]

// Looks for a roster that meets the minimum within the caps and a limit on its shifts, whatever it
// costs. It anneals toward its aim, and then adds the rest of the minimum.
fn seek_cover(
  calendar: Calendar,
  templates: [Template],
  aim: Aim,
  max_shifts: Int?,
  stages: Int,
  edit rng: random.Rng,
) -> Roster? {
  proved require calendar.problem.minimum.size > 0 and (max_shifts else 0) >= 0
  proved require templates.size > 0 and stand_for(templates, calendar)
  claim if result is some(roster) {
    is_cover(roster, calendar) and roster.crews.size <= (max_shifts else roster.crews.size)
  }

  easier = Problem {
    ..calendar.problem,
    demand: calendar.problem.minimum.map(least => min(least, aim.workers)),
    minimum: [],
    costs: Costs { shortage: 1, surplus: 0, per_shift: 0 },
    max_shifts,
  }

  for heat in cover_heats {
    var last = Roster.new(Calendar.new(easier, calendar.slots_per_day))
    var found = anneal(edit last, templates, stages, heat, edit rng)
    if found.totals.shortage > 0 { rebuild(edit found, templates, stages, rng) }
    if found.totals.shortage > 0 { continue }

    var roster = with_at_most(aim.workers, found, calendar)
    if cover_minimum(edit roster, templates) is none and easier.has_room_for(roster.crews.size) {
      proof settled_totals(roster)
      return roster
    }
  }

  none
}

// Returns a roster for the problem that has another roster's shifts, with no count above `most`.
fn with_at_most(most: Int, other: Roster, calendar: Calendar) -> Roster {
  proved require most >= 1
  proved require other.is_settled() and other.calendar.permits_the_same(calendar)
  claim result.calendar == calendar
    and result.is_settled()
    and result.crews.size == other.crews.size
  claim every slot in 0..other.coverage.size {
    other.coverage[slot] == 0 or result.coverage[slot] > 0
  }

  var roster = Roster.new(calendar)
  for done, crew in other.crews {
    invariant roster.calendar == calendar and roster.planned_size() == done
    invariant every hours: Shift {
      every day: Int { 0 <= roster.planned(hours, day) <= max_number }
    }

    invariant every length: Int {
      every day: Int {
        roster.planned_starters(length, day) <= starters(other.crews[..done], length, day)
      }
    }

    invariant every i in done..other.crews.size {
      roster.planned_total(other.crews[i].hours()) == 0
        and every day: Int { roster.planned(other.crews[i].hours(), day) == 0 }
    }

    invariant every slot in 0..other.coverage.size {
      roster.coverage[slot] >= 0
        and (workers_in(other.crews[..done], slot, other.calendar) == 0
          or roster.coverage[slot] > 0)
    }

    fewer = crew.with_counts(crew.counts.map(count => min(count, most)))
    prove every day: Int {
      on_day(fewer.counts, day) == min(on_day(crew.counts, day), most) >= 0
    }

    proof sum_is_positive(fewer.counts)
    prove fewer.counts.sum() > 0
    proof stays_legal(crew, other.calendar, calendar)
    prove fewer.is_legal(calendar)
    roster.change(fewer)
  }

  proof settled_totals(other)
  roster.commit()
  roster
}

// Returns whether it could bring the slot up to its minimum. That takes one post, unless a cap
// stops that post short.
fn fill(slot: Int, edit roster: Roster, templates: [Template]) -> Bool {
  proved require 0 <= slot < roster.coverage.size
  proved require roster.is_settled() and stand_for(templates, roster.calendar)
  claim never panics except [plus, minus]
  claim roster.calendar == old roster.calendar and roster.is_settled()
  claim result == (roster.coverage[slot] >= roster.minimum[slot])
  claim result or only_capped_work(slot, roster.calendar)
  claim every at in 0..roster.coverage.size { roster.coverage[at] >= (old roster).coverage[at] }
  claim if can_raise(old roster, slot) { result and roster.crews.size == old roster.crews.size }

  proof settled_totals(roster)
  while roster.deficit_at(slot) > 0 {
    decreases roster.minimum[slot] - roster.coverage[slot]

    deficit = roster.deficit_at(slot)
    proof settled_totals(roster)
    posts = posts_for(slot, roster, templates)
    best = cheapest_post(posts, deficit, edit roster) else return false
    proof settled_counts(roster)
    workers = roster.within_cap(best.shift.rule_index, best.day, deficit)
    prove best.shift.length == roster.calendar.problem.rules[best.shift.rule_index].length
    prove best.fills(slot, roster) and workers > 0
    roster.change_day(best.shift, best.day, workers)
    roster.commit()
  }

  true
}

// A shift on one day.
data Post { shift: Candidate, day: Int }

// Returns the posts that could fill a slot. A new shift is the last resort, so that the set stays
// small.
fn posts_for(slot: Int, roster: Roster, templates: [Template]) -> List<Post> {
  proved require 0 <= slot < roster.coverage.size
    and roster.is_settled()
    and stand_for(templates, roster.calendar)
  claim never panics except [minus]
  claim every post in result {
    post.fills(slot, roster)
      and 0 <= roster.planned(post.shift.hours(), post.day) <= roster.coverage[slot]
  }

  claim result.size > 0 or only_capped_work(slot, roster.calendar)
  claim if roster.coverage[slot] > 0 and roster.calendar.problem.caps.size == 0 {
    result.size > 0 and every post in result { roster.planned_total(post.shift.hours()) > 0 }
  }

  proof settled_counts(roster)
  var posts = List<Post>()
  for done, crew in roster.crews {
    invariant every post in posts { post.fills(slot, roster) and roster.has_shift(post.shift) }
    invariant posts.size > 0
      or roster.calendar.problem.caps.size > 0
      or workers_in(roster.crews[..done], slot, roster.calendar) == 0

    proof made_shift_fits(crew.shift, roster.calendar)
    if crew.shift.day_at_work(slot, roster.calendar) is some(day)
        and crew.shift.may_work(day, roster.calendar)
        and roster.within_cap(crew.shift.rule_index, day, 1) > 0 {
      posts.push(Post { shift: crew.shift, day })
    }
  }

  prove every hours: Shift {
    0 <= roster.planned(hours, working_day(hours, slot, roster.calendar)) <= roster.coverage[slot]
  } by {
    shift_is_part_of_slot(roster.crews, hours, slot, roster.calendar)
  }

  if posts.is_empty() { new_posts_for(slot, roster, templates) } else { posts }
}

// Returns the post to which it would be best to add these workers, or as many as its cap allows. It
// leaves the roster as it was.
fn cheapest_post(posts: [Post], workers: Int, edit roster: Roster) -> Post? {
  proved require roster.is_settled() and 0 <= workers <= max_number
  proved require every post in posts {
    post.is_legal(roster.calendar)
      and 0 <= roster.planned(post.shift.hours(), post.day) + workers <= max_number
  }

  claim never panics except [plus, minus]
  claim roster.is_settled()
    and roster.has_same_base(old roster)
    and roster.coverage == old roster.coverage
  claim if result is some(best) { posts.has(best) } else { posts.size == 0 }

  spec before = roster
  posts.min_by(post => {
    invariant roster.is_settled()
      and roster.has_same_base(before)
      and roster.coverage == before.coverage

    roster.score_of_change(
      post.shift,
      post.day,
      roster.within_cap(post.shift.rule_index, post.day, workers),
    )
  })
}

// Trying a start takes time in proportion to the shift's length. So with fine slots or many rules,
// the rules share about this many tries, evenly spread, and annealing finds the starts between.
const starts_to_try = 256

// Returns some posts on new shifts that work the slot. Until it has found one, it skips no start.
fn new_posts_for(slot: Int, roster: Roster, templates: [Template]) -> List<Post> {
  proved require 0 <= slot < roster.coverage.size
    and roster.is_settled()
    and stand_for(templates, roster.calendar)
  claim never panics except [minus]
  claim every post in result { post.fills(slot, roster) }
  claim result.size > 0 or only_capped_work(slot, roster.calendar)

  proof settled_totals(roster)
  calendar = roster.calendar
  var posts = List<Post>()
  for rule_index, template in templates {
    invariant every post in posts { post.fills(slot, roster) }
    invariant posts.size > 0 or every i in 0..rule_index {
      every hours: Shift {
        not lets_work(calendar.problem.rules[i], hours, slot, calendar)
      }
    }

    spec rule = calendar.problem.rules[rule_index]
    spacing = template.length / starts_to_try.ceil_div(templates.size)
    var next_offset = 0
    for offset in 0..template.length {
      invariant every post in posts { post.fills(slot, roster) }
      invariant posts.size > 0 or every hours: Shift {
        not (lets_work(rule, hours, slot, calendar) and offset_at(hours, slot, calendar) < offset)
      }

      if offset < next_offset and not posts.is_empty() { continue }

      begin = (slot - offset).floor_mod(roster.slots())
      (day, start) = (begin / calendar.slots_per_day, begin % calendar.slots_per_day)
      prove slots_since(day * calendar.slots_per_day + start, slot, calendar.problem.demand.size)
        == offset
      proof only_one_start(day, start, offset, slot, calendar)
      is_permitted = template.can_start(start)
        and calendar.applies(rule_index, day)
        and calendar.has_time_for(start, template.length, day)
        and roster.within_cap(rule_index, day, 1) > 0
      prove every hours: Shift {
        if lets_work(rule, hours, slot, calendar) and offset_at(hours, slot, calendar) == offset {
          is_permitted and template.makes(hours) and not on_break(hours, offset)
        }
      }

      if not is_permitted { continue }

      next_offset = offset + spacing
      workers = calendar.only_on(day, roster.deficit_at(slot))
      breaks = breaks_around(offset, start, workers, roster, template)
      shift = Candidate { rule_index, start, length: template.length, breaks }
      prove template.makes(shift.hours())
      prove Post { shift, day }.is_legal(calendar)
      proof made_shift_fits(shift, calendar)

      if shift.day_at_work(slot, calendar) == day { posts.push(Post { shift, day }) }
    }

    proof offsets_are_on_shift(slot, calendar)
  }

  posts
}

// Returns the cheapest breaks for a shift that's to fill a slot, which is at `offset` in it. They
// leave that offset free if any layout does.
fn breaks_around(
  offset: Int,
  start: Int,
  workers: [Int],
  roster: Roster,
  template: Template,
) -> List<Break> {
  proved require 0 <= offset < template.length <= roster.calendar.slots_per_day
  proved require 0 <= start < roster.calendar.slots_per_day
    and workers.size == roster.calendar.days
    and are_between(workers, 0, max_number)
  claim never panics except [minus]
  claim template.lays_out(result)
  claim every other: List<Break> {
    if template.lays_out(other) and is_break(result, offset) { is_break(other, offset) }
  }

  var prices = break_prices(roster, start, template.length, workers)
  prices[offset] = must_work
  breaks = template.cheapest_breaks(prices)
  prove every other: List<Break> {
    if template.lays_out(other) and is_break(breaks, offset) { is_break(other, offset) }
  } by {
    must_work_outweighs(breaks, template.length, offset, prices)
    must_work_outweighs(other, template.length, offset, prices)
  }

  breaks
}

// The claims are written in these terms.

pub spec fn is_cover(roster: Roster, calendar: Calendar) -> Bool {
  roster.calendar == calendar and roster.is_settled() and roster.totals.deficit == 0
}

pub spec fn needs_no_new_shift(roster: Roster) -> Bool {
  every slot in 0..roster.minimum.size { can_raise(roster, slot) }
}

// The slot has no minimum, or someone is at work in it and no cap can stop others joining them.
spec fn can_raise(roster: Roster, slot: Int) -> Bool {
  roster.minimum.get(slot) == 0
    or ((roster.coverage.get(slot) else 0) > 0 and roster.calendar.problem.caps.size == 0)
}

spec fn Post.is_legal(self, calendar: Calendar) -> Bool {
  @shift.is_made_for(calendar) and is_open(@shift.hours(), @day, calendar)
}

spec fn Post.fills(self, slot: Int, roster: Roster) -> Bool {
  @is_legal(roster.calendar)
    and working_day(@shift.hours(), slot, roster.calendar) == @day
    and roster.has_places(@shift.length, @day, 1)
}

// The slot has a minimum, but no shift works in it on a day when it's permitted.
pub spec fn is_unreachable(slot: Int, problem: Problem, slots_per_day: Int) -> Bool {
  least = problem.minimum.get(slot) else return false
  least > 0 and every hours: Shift {
    day = daily_plan.working_day(hours, slot, problem.demand.size, slots_per_day)
    not permitted_on(hours, day, problem, slots_per_day)
  }
}

// The slot has a minimum, and every permitted shift that works in it has a cap. With no caps, that
// makes it unreachable.
pub spec fn needs_capped_length(slot: Int, problem: Problem, slots_per_day: Int) -> Bool {
  least = problem.minimum.get(slot) else return false
  least > 0 and every hours: Shift {
    day = daily_plan.working_day(hours, slot, problem.demand.size, slots_per_day)
    is_capped(hours.length, problem) or not permitted_on(hours, day, problem, slots_per_day)
  }
}

spec fn only_capped_work(slot: Int, calendar: Calendar) -> Bool {
  every hours: Shift {
    is_capped(hours.length, calendar.problem)
      or not is_open(hours, working_day(hours, slot, calendar), calendar)
  }
}

// The rule has no cap, and permits the shift on the day whose workers would be at work in the slot.
spec fn lets_work(rule: ShiftRule, hours: Shift, slot: Int, calendar: Calendar) -> Bool {
  day = working_day(hours, slot, calendar)
  lies_in_period(hours, day, calendar.problem, calendar.slots_per_day)
    and applies_on(rule, day)
    and follows_rule(hours, rule)
    and not is_capped(rule.length, calendar.problem)
}

// How long ago the shift last began.
spec fn offset_at(hours: Shift, slot: Int, calendar: Calendar) -> Int {
  opaque
  slots_since(hours.start, slot, calendar.problem.demand.size) % calendar.slots_per_day
}

proof fn stays_legal(crew: Crew, before: Calendar, after: Calendar) {
  require crew.is_legal(before) and before.permits_the_same(after)
  claim crew.is_legal(after)
}

proof fn offsets_are_on_shift(slot: Int, calendar: Calendar) {
  claim every hours: Shift {
    working_day(hours, slot, calendar) < 0 or offset_at(hours, slot, calendar) < hours.length
  }
}

// A slot is at each offset for just one time of day, on one day.
proof fn only_one_start(day: Int, start: Int, offset: Int, slot: Int, calendar: Calendar) {
  spec size = calendar.slots_per_day
  spec slots = calendar.problem.demand.size

  require 0 <= day < calendar.days
    and 0 <= start < size
    and 0 <= offset < size
    and 0 <= slot < slots
  require slots_since(day * size + start, slot, slots) == offset

  claim every hours: Shift {
    if hours.start == start {
      working_day(hours, slot, calendar)
        == if offset < hours.length and not on_break(hours, offset) { day } else { -1 }
    }
  }

  claim every hours: Shift {
    if 0 <= hours.start < size and offset_at(hours, slot, calendar) == offset {
      hours.start == start
    }
  }
}

// So nobody is told to give up on a problem that has a plan.
pub proof fn no_daily_plan_reaches(
  problem: Problem,
  slots_per_day: Int,
  slot: Int,
  shifts: List<DailyShift>,
) {
  require is_unreachable(slot, problem, slots_per_day)

  claim not daily_plan.acceptable(problem, slots_per_day, shifts)
}

spec fn is_break(breaks: [Break], offset: Int) -> Bool {
  any pause in breaks { pause.offset <= offset < pause.offset + pause.length }
}

// A layout's price is near must_work if it has a break at that offset, and otherwise near 0.
proof fn must_work_outweighs(breaks: [Break], length: Int, offset: Int, prices: [i128]) {
  require alternates(breaks, length) and price_at(offset, prices) == must_work
  require every at in 0..length {
    at == offset or -highest_price <= price_at(at, prices) <= highest_price
  }

  claim is_near(total_price(breaks, prices), is_break(breaks, offset), length)

  first_breaks_are_near(breaks, length, offset, prices, breaks.size)
}

spec fn is_near(total: Int, has_offset: Bool, slots: Int) -> Bool {
  -highest_price * slots
    <= total - (if has_offset { must_work } else { 0 })
    <= highest_price * slots
}

proof fn first_breaks_are_near(
  breaks: [Break],
  length: Int,
  offset: Int,
  prices: [i128],
  count: Int,
) {
  require alternates(breaks, length)
    and price_at(offset, prices) == must_work
    and 0 <= count <= breaks.size
  require every at in 0..length {
    at == offset or -highest_price <= price_at(at, prices) <= highest_price
  }

  decreases count
  claim is_near(
    total_price(breaks[..count], prices),
    is_break(breaks[..count], offset),
    stretch_start(breaks, count),
  )
  claim if is_break(breaks[..count], offset) { offset < stretch_start(breaks, count) }

  if count > 0 {
    pause = breaks[count - 1]
    first_breaks_are_near(breaks, length, offset, prices, count - 1)
    prove every n in 0..pause.length + 1 {
      is_near(span_price(pause.offset, n, prices), pause.offset <= offset < pause.offset + n, n)
    }
  }
}

proof fn shift_is_part_of_slot(crews: [Crew], hours: Shift, slot: Int, calendar: Calendar) {
  require every crew in crews { are_between(crew.counts, 0, max_number) }
  claim 0
    <= workers_on(crews, hours, working_day(hours, slot, calendar))
    <= workers_in(crews, slot, calendar)
}
