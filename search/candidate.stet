// A shift that the search may use, apart from who works it, and the slots that it works.

import ../calendar { Calendar }
import ../daily_plan { slots_since }
import ../problem { max_number }
import ../shift {
  Break, Shift, alternates, on_break, permitted_by, permitted_on, stretch_end, stretch_start,
}

// Its start is a time of day. Where no day's size was given, the whole period is one day.
pub data Candidate {
  // The rule that the shift was made from. That rule's template has the same index.
  rule_index: Int,
  start: Int,
  length: Int,
  breaks: List<Break>,
}

// Whether any rule permits the shift on this day. Its own rule usually does.
pub inline fn Candidate.may_work(self, day: Int, calendar: Calendar) -> Bool {
  proved require @is_made_for(calendar) and 0 <= day < calendar.days
  claim never panics
  claim result == is_open(@hours(), day, calendar)

  if calendar.applies(@rule_index, day) { return calendar.has_time_for(@start, @length, day) }
  calendar.permits(Shift { start: @start, length: @length, breaks: @breaks, count: 1 }, day)
}

// Two templates can make the same shift, and it's still only one shift.
pub fn Candidate.is_same_shift(self, other: Candidate) -> Bool {
  claim result == (@hours() == other.hours())

  @start == other.start and @length == other.length and @breaks == other.breaks
}

// Returns the day whose workers on this shift are at work in a slot of the whole period, if any
// are.
pub fn Candidate.day_at_work(self, slot: Int, calendar: Calendar) -> Int? {
  proved require @fits(calendar.slots_per_day) and 0 <= slot < calendar.problem.demand.size
  claim never panics
  claim (result else -1) == working_day(@hours(), slot, calendar)
  claim if result is some(day) { 0 <= day < calendar.days }

  since_first = (slot - @start).floor_mod(calendar.problem.slots())
  offset = since_first % calendar.slots_per_day
  if offset >= @length or @breaks.any(pause => 0 <= offset - pause.offset < pause.length) {
    return none
  }

  since_first / calendar.slots_per_day
}

// Returns the slots in which one stretch of work starts and stops, when the shift begins in the
// slot `begin`. They count on past the end of the period, whose first slot is then `slots`.
pub inline fn Candidate.stretch(self, index: Int, begin: Int, _slots: Int) -> (Int, Int) {
  proved require @fits(_slots) and 0 <= index <= @breaks.size and 0 <= begin < _slots <= max_number
  claim begin <= result.0 < result.1 <= begin + _slots
  claim every slot in 0.._slots {
    is_new = result.0 <= slot < result.1 or result.0 <= slot + _slots < result.1
    (@works_early(index + 1, begin, slot, _slots)
        == (@works_early(index, begin, slot, _slots) or is_new))
      and not (is_new and @works_early(index, begin, slot, _slots))
  }

  proof stretch_is_work(@hours(), index)
  resumed = if @breaks.get(index - 1) is some(pause) { pause.offset + pause.length } else { 0 }
  (begin + resumed, begin + (@breaks.get(index)?.offset else @length))
}

// Visits each slot of the whole period that's worked by those who start the shift on this day.
pub inline fn Candidate.each_slot_worked(self, day: Int, calendar: Calendar, visit: fn(Int)) {
  proved require @is_made_for(calendar) and 0 <= day < calendar.days

  proof made_shift_fits(self, calendar)
  (begin, slots) = (calendar.slot_at(day, @start), calendar.problem.slots())
  for index in 0..@breaks.size + 1 {
    (from, to) = @stretch(index, begin, slots)

    // Splitting a stretch at the end of the period is quicker than wrapping each of its slots.
    for slot in from..min(to, slots) { visit(slot) }
    for slot in max(from - slots, 0)..to - slots { visit(slot) }
  }
}

// The claims are written in these terms.

// What makes one shift differ from another, which is all but the rule that it came from.
pub spec fn Candidate.hours(self) -> Shift {
  Shift { start: @start, length: @length, breaks: @breaks, count: 1 }
}

// The shift follows the rule that it names, on whichever days that applies.
pub spec fn Candidate.is_made_for(self, calendar: Calendar) -> Bool {
  rule = calendar.problem.rules.get(@rule_index) else return false
  permitted_by(@hours(), rule, calendar.slots_per_day, calendar.has_next_day(rule))
}

pub spec fn is_open(hours: Shift, day: Int, calendar: Calendar) -> Bool {
  opaque
  permitted_on(hours, day, calendar.problem, calendar.slots_per_day)
}

pub spec fn working_day(hours: Shift, slot: Int, calendar: Calendar) -> Int {
  daily_plan.working_day(hours, slot, calendar.problem.demand.size, calendar.slots_per_day)
}

pub spec fn Candidate.fits(self, slots: Int) -> Bool {
  0 <= @start < slots and @length <= slots and alternates(@breaks, @length)
}

// When the shift begins in the slot `begin`, this slot is on it, and not in one of its breaks.
pub spec fn works(shift: Shift, begin: Int, slot: Int, slots: Int) -> Bool {
  opaque
  offset = slots_since(begin, slot, slots)
  offset < shift.length and not on_break(shift, offset)
}

// The shift works the slot in one of its first few stretches.
pub spec fn Candidate.works_early(self, stretches: Int, begin: Int, slot: Int, slots: Int) -> Bool {
  stretches > 0
    and works(@hours(), begin, slot, slots)
    and slots_since(begin, slot, slots) < stretch_end(@breaks, @length, stretches - 1)
}

pub proof fn made_shift_fits(shift: Candidate, calendar: Calendar) {
  require shift.is_made_for(calendar)
  claim shift.fits(calendar.slots_per_day)
}

proof fn stretch_is_work(shift: Shift, stretch: Int) {
  spec breaks = shift.breaks

  require alternates(breaks, shift.length) and 0 <= stretch <= breaks.size

  claim every offset in stretch_start(breaks, stretch)..stretch_end(breaks, shift.length, stretch) {
    not on_break(shift, offset)
  }

  claim every offset in stretch_end(breaks, shift.length, stretch - 1)..stretch_start(
    breaks, stretch,
  ) {
    on_break(shift, offset)
  }
}
