// A shift as the search holds it, and the slots that it works.

import ../calendar { Calendar }
import ../daily_plan { days_never_overlap, slots_since }
import ../problem { max_number }
import ../shift {
  Break, DailyShift, Shift, alternates, on_break, permitted_by, permitted_on, stretch_end,
  stretch_start,
}
import ./counts { on_day }

// A daily shift. Where no day's size was given, the whole period is one day.
pub data Crew {
  // The rule that the shift was made from. That rule's template has the same index.
  rule_index: Int,
  start: Int,
  length: Int,
  breaks: List<Break>,
  counts: List<Int> = [],
}

pub fn Crew.shift(self) -> DailyShift {
  DailyShift { start: @start, length: @length, breaks: @breaks, counts: @counts }
}

// Unlike `Crew { ..crew, counts }`, this doesn't copy the counts that it replaces.
pub inline fn Crew.with_counts(self, take counts: List<Int>) -> Crew {
  Crew { rule_index: @rule_index, start: @start, length: @length, breaks: @breaks, counts }
}

// Whether any rule permits the shift on this day. Its own rule usually does.
pub inline fn Crew.may_work(self, day: Int, calendar: Calendar) -> Bool {
  proved require @is_made_for(calendar) and 0 <= day < calendar.days
  claim never panics
  claim result == is_open(@hours(), day, calendar)

  if calendar.applies(@rule_index, day) { return calendar.has_time_for(@start, @length, day) }
  calendar.permits(Shift { start: @start, length: @length, breaks: @breaks, count: 1 }, day)
}

// Whether the shift is permitted on each day that the crew has a count.
pub fn Crew.is_permitted(self, calendar: Calendar) -> Bool {
  proved require @is_made_for(calendar) and @counts.size == calendar.days
  claim never panics
  claim result == @is_legal(calendar)

  for day, count in @counts {
    if count != 0 and not @may_work(day, calendar) { return false }
  }

  true
}

// Two templates can make the same shift, and it's still only one shift.
pub fn Crew.is_same_shift(self, other: Crew) -> Bool {
  claim result == (@hours() == other.hours())

  @start == other.start and @length == other.length and @breaks == other.breaks
}

// Returns the day whose workers on this shift are at work in a slot of the whole period, if any
// are.
pub fn Crew.day_at_work(self, slot: Int, calendar: Calendar) -> Int? {
  proved require @fits(calendar.slots_per_day) and 0 <= slot < calendar.problem.demand.size
  claim never panics
  claim (result else -1) == working_day(@hours(), slot, calendar)
  claim if result is some(day) { 0 <= day < calendar.days }

  since_first = (slot - @start).floor_mod(calendar.problem.slots())
  offset = since_first % calendar.slots_per_day
  if offset >= @length or @breaks.any(pause => 0 <= offset - pause.offset < pause.length) {
    return none
  }

  since_first / calendar.slots_per_day
}

// Returns the slots in which one stretch of work starts and stops, when the shift begins in the
// slot `begin`. They count on past the end of the period, whose first slot is then `slots`.
pub inline fn Crew.stretch(self, index: Int, begin: Int, _slots: Int) -> (Int, Int) {
  proved require @fits(_slots) and 0 <= index <= @breaks.size and 0 <= begin < _slots <= max_number
  claim begin <= result.0 < result.1 <= begin + _slots
  claim every slot in 0.._slots {
    is_new = result.0 <= slot < result.1 or result.0 <= slot + _slots < result.1
    (@works_early(index + 1, begin, slot, _slots)
        == (@works_early(index, begin, slot, _slots) or is_new))
      and not (is_new and @works_early(index, begin, slot, _slots))
  }

  proof stretch_is_work(@hours(), index)
  resumed = if @breaks.get(index - 1) is some(pause) { pause.offset + pause.length } else { 0 }
  (begin + resumed, begin + (@breaks.get(index)?.offset else @length))
}

// Visits each slot of the whole period that's worked by those who start the shift on this day.
pub inline fn Crew.each_slot_worked(self, day: Int, calendar: Calendar, visit: fn(Int)) {
  proved require @is_made_for(calendar) and 0 <= day < calendar.days

  proof made_crew_fits(self, calendar)
  (begin, slots) = (calendar.slot_at(day, @start), calendar.problem.slots())
  for index in 0..@breaks.size + 1 {
    (from, to) = @stretch(index, begin, slots)
    for at in from..to {
      visit(if at < slots { at } else { at - slots })
    }
  }
}

// Copies the slots that the crew spans from one curve to another, on each day that it has a count.
pub inline fn Crew.copy_slots(self, edit to: [Int], from: [Int], calendar: Calendar) {
  proved require @fits(calendar.slots_per_day) and @counts.size == calendar.days
  proved require to.size == calendar.problem.demand.size and from.size == to.size
  claim every slot in 0..to.size {
    to[slot] == from[slot]
      or (to[slot] == (old to)[slot] and at_work(@hours(), @counts, slot, calendar) == 0)
  }

  for day, count in @counts {
    invariant every slot in 0..to.size {
      to[slot] == from[slot]
        or (to[slot] == (old to)[slot]
          and (working_day(@hours(), slot, calendar) >= day
            or at_work(@hours(), @counts, slot, calendar) == 0))
    }

    if count == 0 { continue }

    begin = calendar.slot_at(day, @start)
    end = min(begin + @length, to.size)
    wrapped = begin + @length - end
    to[begin..end].copy_from(from[begin..end])
    if wrapped > 0 { to[..wrapped].copy_from(from[..wrapped]) }
  }
}

// The claims are written in these terms.

// What makes one shift differ from another, which is all but its counts.
pub spec fn Crew.hours(self) -> Shift {
  Shift { start: @start, length: @length, breaks: @breaks, count: 1 }
}

// The shift follows the rule that the crew names, on whichever days that applies.
pub spec fn Crew.is_made_for(self, calendar: Calendar) -> Bool {
  rule = calendar.problem.rules.get(@rule_index) else return false
  permitted_by(@hours(), rule, calendar.slots_per_day, calendar.has_next_day(rule))
}

// It has a count for each day, which is 0 unless the shift is permitted then.
pub spec fn Crew.is_legal(self, calendar: Calendar) -> Bool {
  @is_made_for(calendar)
    and @counts.size == calendar.days
    and every day in 0..@counts.size { @counts[day] == 0 or is_open(@hours(), day, calendar) }
}

pub spec fn is_open(hours: Shift, day: Int, calendar: Calendar) -> Bool {
  opaque
  permitted_on(hours, day, calendar.problem, calendar.slots_per_day)
}

// The workers that these crews have on one shift on one day.
pub spec fn workers_on(crews: [Crew], hours: Shift, day: Int) -> Int {
  crews.sum(crew => if crew.hours() == hours { on_day(crew.counts, day) } else { 0 })
}

// The same, added up over the days.
pub spec fn total_on(crews: [Crew], hours: Shift) -> Int {
  crews.sum(crew => if crew.hours() == hours { crew.counts.sum() } else { 0 })
}

// The workers that these crews have starting shifts of one length on one day.
pub spec fn starters(crews: [Crew], length: Int, day: Int) -> Int {
  crews.sum(crew => if crew.length == length { on_day(crew.counts, day) } else { 0 })
}

// The workers that these crews have at work in one slot.
pub spec fn workers_in(crews: [Crew], slot: Int, calendar: Calendar) -> Int {
  crews.sum(crew => at_work(crew.hours(), crew.counts, slot, calendar))
}

pub spec fn at_work(hours: Shift, counts: [Int], slot: Int, calendar: Calendar) -> Int {
  on_day(counts, working_day(hours, slot, calendar))
}

pub spec fn working_day(hours: Shift, slot: Int, calendar: Calendar) -> Int {
  daily_plan.working_day(hours, slot, calendar.problem.demand.size, calendar.slots_per_day)
}

pub spec fn are_legal(crews: [Crew], calendar: Calendar) -> Bool {
  every crew in crews { crew.is_legal(calendar) }
}

pub spec fn are_distinct(crews: [Crew]) -> Bool {
  every j in 0..crews.size {
    every i in 0..j { crews[i].hours() != crews[j].hours() }
  }
}

pub spec fn Crew.fits(self, slots: Int) -> Bool {
  0 <= @start < slots and @length <= slots and alternates(@breaks, @length)
}

// When the shift begins in the slot `begin`, this slot is on it, and not in one of its breaks.
pub spec fn works(shift: Shift, begin: Int, slot: Int, slots: Int) -> Bool {
  opaque
  offset = slots_since(begin, slot, slots)
  offset < shift.length and not on_break(shift, offset)
}

// The crew works the slot in one of its first few stretches.
pub spec fn Crew.works_early(self, stretches: Int, begin: Int, slot: Int, slots: Int) -> Bool {
  stretches > 0
    and works(@hours(), begin, slot, slots)
    and slots_since(begin, slot, slots) < stretch_end(@breaks, @length, stretches - 1)
}

pub proof fn made_crew_fits(crew: Crew, calendar: Calendar) {
  require crew.is_made_for(calendar)
  claim crew.fits(calendar.slots_per_day)
}

// Among distinct crews, a shift has its one crew's workers, or none.
pub proof fn workers_on_one(crews: [Crew], hours: Shift) {
  require are_distinct(crews)
  decreases crews.size
  claim every crew in crews {
    if crew.hours() == hours {
      total_on(crews, hours) == crew.counts.sum()
        and every day: Int { workers_on(crews, hours, day) == on_day(crew.counts, day) }
    }
  }

  claim if every crew in crews { crew.hours() != hours } {
    total_on(crews, hours) == 0 and every day: Int { workers_on(crews, hours, day) == 0 }
  }

  if crews.size > 0 { workers_on_one(crews[..crews.size - 1], hours) }
}

proof fn stretch_is_work(shift: Shift, stretch: Int) {
  spec breaks = shift.breaks

  require alternates(breaks, shift.length) and 0 <= stretch <= breaks.size

  claim every offset in stretch_start(breaks, stretch)..stretch_end(breaks, shift.length, stretch) {
    not on_break(shift, offset)
  }

  claim every offset in stretch_end(breaks, shift.length, stretch - 1)..stretch_start(
    breaks, stretch,
  ) {
    on_break(shift, offset)
  }
}
