// A shift, and whether a problem's rules permit it.

import ./problem { Problem, ShiftRule, breaks_make_sense, makes_sense, stretches_make_sense }

pub data Shift {
  start: Int,
  // This includes the breaks.
  length: Int,
  // Everyone on the shift takes these together.
  breaks: List<Break> = [],
  // How many people or machines work it.
  count: Int,
}

// A shift that's the same on every day. Its start is a time of day.
pub data DailyShift {
  start: Int,
  length: Int,
  breaks: List<Break> = [],
  // How many people or machines start it on each day. Some of these may be 0, but not all.
  counts: List<Int>,
}

// A break begins `offset` slots after its shift does.
pub data Break { offset: Int, length: Int }

// What makes one shift differ from another, which is all but its counts.
internal fn DailyShift.hours(self) -> Shift {
  claim result == hours_of(self)

  Shift { start: @start, length: @length, breaks: @breaks, count: 1 }
}

// Whether the shift lies in the period and follows one of the problem's rules.
internal fn Shift.is_permitted(self, problem: Problem) -> Bool {
  require problem.number_fault() is none
  claim result == permitted(self, problem)

  0 <= @start < problem.slots()
    and (problem.wraps or @length <= problem.slots() - @start)
    and problem.rules.any(rule => @follows(rule))
}

internal fn Shift.follows(self, rule: ShiftRule) -> Bool {
  require rule.min_stretch >= 1 and rule.breaks.all(pause => pause.length >= 1)
  claim result == follows_rule(self, rule)

  if @length != rule.length or @breaks.size != rule.breaks.size { return false }
  if rule.starts is some(starts) and not starts.has(@start) { return false }

  // The offsets can be any Ints, so these sums are made in a wider type.
  var resumed: i128 = 0
  for index, pause in @breaks {
    invariant resumed == stretch_start(@breaks, index)

    wanted = rule.breaks[index]
    if pause.length != wanted.length or pause.offset < wanted.earliest { return false }
    if wanted.latest is some(latest) and pause.offset > latest { return false }
    if not allows_stretch(rule, i128(pause.offset) - resumed) { return false }
    resumed = i128(pause.offset) + pause.length
  }

  allows_stretch(rule, i128(@length) - resumed)
}

fn allows_stretch(rule: ShiftRule, stretch: i128) -> Bool {
  stretch >= rule.min_stretch and not (rule.max_stretch is some(most) and stretch > most)
}

// The claims are written in these terms, which share no code with the functions above.

pub spec fn permitted(shift: Shift, problem: Problem) -> Bool {
  0 <= shift.start < problem.demand.size
    and (problem.wraps or shift.start + shift.length <= problem.demand.size)
    and any rule in problem.rules { follows_rule(shift, rule) }
}

// The same, on one day, of a shift whose start is a time of day.
pub spec fn permitted_on(shift: Shift, day: Int, problem: Problem, slots_per_day: Int) -> Bool {
  lies_in_period(shift, day, problem, slots_per_day)
    and any rule in problem.rules { applies_on(rule, day) and follows_rule(shift, rule) }
}

// Only the last day of a period that doesn't wrap has no day after it.
pub spec fn lies_in_period(shift: Shift, day: Int, problem: Problem, slots_per_day: Int) -> Bool {
  0 <= shift.start < slots_per_day
    and 0 <= day < problem.demand.size / slots_per_day
    and (problem.wraps
      or day + 1 < problem.demand.size / slots_per_day
      or shift.start + shift.length <= slots_per_day)
}

pub spec fn hours_of(shift: DailyShift) -> Shift {
  Shift { start: shift.start, length: shift.length, breaks: shift.breaks, count: 1 }
}

pub spec fn applies_on(rule: ShiftRule, day: Int) -> Bool {
  if rule.days is some(days) { days.has(day) } else { true }
}

// Like `permitted`, but of one rule in a period of this many slots.
pub spec fn permitted_by(shift: Shift, rule: ShiftRule, slots: Int, wraps: Bool) -> Bool {
  0 <= shift.start < slots
    and (wraps or shift.start + shift.length <= slots)
    and follows_rule(shift, rule)
}

pub spec fn follows_rule(shift: Shift, rule: ShiftRule) -> Bool {
  shift.length == rule.length and may_start(rule, shift.start) and is_layout(shift.breaks, rule)
}

pub spec fn may_start(rule: ShiftRule, slot: Int) -> Bool {
  if rule.starts is some(starts) { starts.has(slot) } else { true }
}

// The breaks are the rule's, and leave stretches of work that it allows.
pub spec fn is_layout(breaks: [Break], rule: ShiftRule) -> Bool {
  breaks.size == rule.breaks.size
    and (every i in 0..breaks.size { break_fits(breaks, rule, i) })
    and (every i in 0..=breaks.size { stretch_fits(breaks, rule, i) })
}

pub spec fn break_fits(breaks: [Break], rule: ShiftRule, i: Int) -> Bool {
  pause = breaks.get(i) else return false
  wanted = rule.breaks.get(i) else return false
  pause.length == wanted.length
    and wanted.earliest <= pause.offset <= (wanted.latest else pause.offset)
}

// Stretch i is the work before break i, and the last stretch is the work after the last break.
pub spec fn stretch_fits(breaks: [Break], rule: ShiftRule, i: Int) -> Bool {
  stretch = stretch_end(breaks, rule.length, i) - stretch_start(breaks, i)
  rule.min_stretch <= stretch <= (rule.max_stretch else stretch)
}

pub spec fn stretch_start(breaks: [Break], i: Int) -> Int {
  if breaks.get(i - 1) is some(pause) { pause.offset + pause.length } else { 0 }
}

pub spec fn stretch_end(breaks: [Break], length: Int, i: Int) -> Int {
  if breaks.get(i) is some(pause) { pause.offset } else { length }
}

// The shift is a stretch of work, a break, a stretch of work and so on, and none of them is empty.
pub spec fn alternates(breaks: [Break], length: Int) -> Bool {
  (every i in 0..breaks.size {
    1 <= breaks[i].length <= length - breaks[i].offset and breaks[i].offset >= 1
  })
    and every i in 0..=breaks.size {
      0 <= stretch_start(breaks, i) < stretch_end(breaks, length, i) <= length
    }
}

pub spec fn on_break(shift: Shift, offset: Int) -> Bool {
  any pause in shift.breaks { pause.offset <= offset < pause.offset + pause.length }
}

// The harm that the break rules are there to prevent: in any run of a shift's slots that's longer
// than max_stretch, one is a break.
pub proof fn nobody_works_too_long(shift: Shift, rule: ShiftRule, from: Int, to: Int) {
  require follows_rule(shift, rule) and rule.breaks.all(pause => pause.length >= 1)
  require 0 <= from < to <= shift.length
  require rule.max_stretch is some(most) and to - from > most
  claim any offset in from..to { on_break(shift, offset) }

  break_follows(shift, rule, from, to, 0)
}

proof fn break_follows(shift: Shift, rule: ShiftRule, from: Int, to: Int, i: Int) {
  require follows_rule(shift, rule) and rule.breaks.all(pause => pause.length >= 1)
  require 0 <= i <= shift.breaks.size
    and stretch_start(shift.breaks, i) <= from < to <= shift.length
  require rule.max_stretch is some(most) and to - from > most
  decreases shift.breaks.size - i
  claim any offset in from..to { on_break(shift, offset) }

  if stretch_start(shift.breaks, i + 1) <= from {
    break_follows(shift, rule, from, to, i + 1)
  } else {
    prove on_break(shift, max(from, shift.breaks[i].offset))
  }
}

// No break overlaps or touches another, or either end of its shift.
pub proof fn layout_alternates(breaks: [Break], rule: ShiftRule) {
  require stretches_make_sense(rule) and breaks_make_sense(rule) and is_layout(breaks, rule)
  claim alternates(breaks, rule.length)
}

pub proof fn permitted_alternates(shift: Shift, problem: Problem) {
  require makes_sense(problem) and permitted(shift, problem)
  claim alternates(shift.breaks, shift.length)

  if problem.rules.first_where(rule => follows_rule(shift, rule)) is some(rule) {
    layout_alternates(shift.breaks, rule)
  }
}
