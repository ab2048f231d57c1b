// Makes the shifts that one rule permits. There are far too many ways to lay out the breaks to list
// them all, so each candidate is made when it's wanted.

part lulls

import ../calendar { Calendar }
import ../problem {
  ShiftRule, breaks_make_sense, max_number, rule_makes_sense, stretches_make_sense,
}
import ../shift { Break, Shift, is_layout, may_start, permitted_by, stretch_end, stretch_start }

pub type Template {
  pub readonly length: Int,
  // The times of day at which the shift can start, in order. There's at least one.
  pub readonly starts: List<Int>,
  min_stretch: Int,
  max_stretch: Int,
  windows: List<Window>,
}
  claim @starts.size >= 1 and is_rising(@starts)
  claim 1 <= @min_stretch <= @max_stretch <= @length <= max_number
  claim are_tight(@windows, @length, @min_stretch, @max_stretch)

// The offsets that one break can have, given the other breaks. Each of them is in some layout.
data Window { length: Int, first: Int, last: Int }

// Returns none if the shift can start nowhere, or if there's no way to lay out its breaks.
pub fn Template.of(rule: ShiftRule, slots: Size, wraps: Bool) -> Template? {
  proved require rule_makes_sense(rule, slots) and slots <= max_number
  claim never panics
  claim (result is not none) == any shift: Shift { permitted_by(shift, rule, slots, wraps) }
  claim if result is some(template) { template.stands_for(rule, slots, wraps) }

  starts = starts_of(rule, slots, wraps)
  if starts.is_empty() { return none }

  windows = tightened(try windows_of(rule), rule)
  (min_stretch, max_stretch) = (rule.min_stretch, rule.longest_stretch())
  spec soonest = windows.map(window => Break { offset: window.first, length: window.length })
  prove permitted_by(
    Shift { start: starts[0], length: rule.length, breaks: soonest, count: 1 },
    rule,
    slots,
    wraps,
  )
  Template { length: rule.length, starts, min_stretch, max_stretch, windows }
}

fn starts_of(rule: ShiftRule, slots: Size, wraps: Bool) -> List<Int> {
  proved require rule_makes_sense(rule, slots)
  claim is_rising(result)
  claim every start: Int {
    result.has(start)
      == (0 <= start < slots and (wraps or start + rule.length <= slots) and may_start(rule, start))
  }

  var starts = rule.starts else List.filled_by(slots, slot => slot)
  prove every start in 0..slots {
    if rule.starts is none { starts[start] == start and starts.has(start) }
  }

  starts.retain(start => wraps or start + rule.length <= slots)
  starts.sort()
  starts.dedup()
  starts
}

// Going forward, each break has to be one stretch after the end of the last. Returns none if that
// leaves a break with no offset, or can't reach the end of the shift.
fn windows_of(rule: ShiftRule) -> List<Window>? {
  proved require stretches_make_sense(rule)
    and breaks_make_sense(rule)
    and rule.length <= max_number
  claim never panics
  claim if result is some(windows) {
    windows.size == rule.breaks.size and every i in 0..=windows.size { leads_to(windows, rule, i) }
  }

  claim if result is some(windows) { keep_to(windows, rule) }
  claim every breaks: List<Break> {
    if is_layout(breaks, rule) { result is some(windows) and lies_in(breaks, windows) }
  }

  (shortest, longest) = (rule.min_stretch, rule.longest_stretch())
  var windows = List<Window>(), soonest_end = 0, latest_end = 0
  for index, pause in rule.breaks {
    invariant windows.size == index
    invariant soonest_end == soonest_start(windows, index),
      latest_end == latest_start(windows, index)
    invariant 0 <= soonest_end <= latest_end <= 2 * rule.length
    invariant every i in 0..index { leads_to(windows, rule, i) }
    invariant every breaks: List<Break> {
      if is_layout(breaks, rule) { lies_in(breaks, windows) }
    }

    first = max(pause.earliest, soonest_end + shortest)
    last = min(pause.latest else rule.length, min(rule.length, latest_end + longest))

    if first > last { return none }
    windows.push(Window { length: pause.length, first, last })
    (soonest_end, latest_end) = (first + pause.length, last + pause.length)
  }

  if not (soonest_end + shortest <= rule.length <= latest_end + longest) { return none }
  windows
}

// Going back, each break has to end one stretch before the next begins.
fn tightened(take windows: List<Window>, rule: ShiftRule) -> List<Window> {
  proved require stretches_make_sense(rule)
    and breaks_make_sense(rule)
    and windows.size == rule.breaks.size
  proved require keep_to(windows, rule)
  proved require every i in 0..=windows.size { leads_to(windows, rule, i) }
  claim result.size == windows.size and keep_to(result, rule)
  claim are_tight(result, rule.length, rule.min_stretch, rule.longest_stretch())
  claim every breaks: List<Break> {
    if is_layout(breaks, rule) and lies_in(breaks, windows) { lies_in(breaks, result) }
  }

  spec wide = windows
  (shortest, longest) = (rule.min_stretch, rule.longest_stretch())
  var next_first = rule.length, next_last = rule.length
  for index in reverse 0..windows.size {
    invariant every i in index..windows.size {
      windows[i].length == wide[i].length
        and wide[i].first <= windows[i].first <= windows[i].last <= wide[i].last
    }

    invariant next_first == soonest_stop(windows, rule.length, index),
      next_last == latest_stop(windows, rule.length, index)
    invariant every i in index + 1..=windows.size {
      is_tight(windows, rule.length, shortest, longest, i)
    }

    edit window = windows[index]
    window.first = max(window.first, next_first - longest - window.length)
    window.last = min(window.last, next_last - shortest - window.length)
    (next_first, next_last) = (window.first, window.last)
  }

  windows
}

pub fn Template.has_breaks(self) -> Bool {
  claim result or @lays_out([])

  not @windows.is_empty()
}

pub fn Template.can_start(self, slot: Int) -> Bool {
  claim result == @starts.has(slot)

  @starts.get(@starts.partition_point(start => start < slot)) == slot
}

// Returns the permitted start that's nearest to a slot, which may lie outside the period.
pub fn Template.start_near(self, slot: Int, slots: Int) -> Int {
  spec is_in_period = every start in @starts { 0 <= start < slots }
  claim if is_in_period { @starts.has(result) }

  wanted = slot.floor_mod(slots)
  prove every i in 0..@starts.size { @starts[i] >= @starts[0] + i }
  prove every i in 0..@starts.size {
    @starts[@starts.size - 1 - i] <= @starts[@starts.size - 1] - i
  }

  prove if is_in_period and @starts.size == slots {
    @starts[slots - 1 - (slots - 1 - wanted)] == wanted
  }

  if @starts.size == slots { return wanted }

  next = @starts.partition_point(start => start < wanted)
  after = @starts[next % @starts.size]
  before = @starts[(next - 1).floor_mod(@starts.size)]
  if (after - wanted).floor_mod(slots) <= (wanted - before).floor_mod(slots) {
    after
  } else {
    before
  }
}

// Returns the last permitted start up to this time of day, or else the last of the day before.
pub fn Template.start_before(self, time: Int) -> Int {
  claim @starts.has(result)

  @starts[(@starts.partition_point(start => start <= time) - 1).floor_mod(@starts.size)]
}

// Puts each break in turn as near to `wanted(its index)` as the rule allows.
pub fn Template.breaks_near(self, wanted: fn(Int) -> Int) -> List<Break> {
  claim @lays_out(result)

  var breaks = List<Break>(), resumed = 0
  for index, window in @windows {
    invariant breaks.size == index and resumed == stretch_start(breaks, index)
    invariant lies_in(breaks, @windows[..index])
    invariant every i in 0..index { @allows_stretch(breaks[i].offset - stretch_start(breaks, i)) }

    prove is_tight(@windows, @length, @min_stretch, @max_stretch, index)
    first = max(window.first, resumed + @min_stretch)
    last = min(window.last, resumed + @max_stretch)
    offset = wanted(index).clamp(first, last)
    breaks.push(Break { offset, length: window.length })
    resumed = offset + window.length
  }

  prove is_tight(@windows, @length, @min_stretch, @max_stretch, @windows.size)

  breaks
}

// Lists every layout of the breaks, which is only practical for a very short shift.
pub fn Template.layouts(self) -> List<List<Break>> {
  claim every layout in result { @lays_out(layout) }

  var found: List<List<Break>> = [@breaks_near(_ => 0)]
  for moved, window in @windows {
    for layout in copy found {
      for offset in window.first..window.last + 1 {
        found.push_unique(@breaks_near(index => if index == moved {
          offset
        } else {
          layout[index].offset
        }))
      }
    }
  }

  found
}

// The claims are written in these terms.

// There's a template for each of the problem's rules.
pub spec fn stand_for(templates: [Template], calendar: Calendar) -> Bool {
  templates.size == calendar.problem.rules.size and every i in 0..templates.size {
    templates[i].stands_for(
      calendar.problem.rules[i],
      calendar.slots_per_day,
      calendar.has_next_day(calendar.problem.rules[i]),
    )
  }
}

// The template makes every shift that the rule permits, and no others.
pub spec fn Template.stands_for(self, rule: ShiftRule, slots: Int, wraps: Bool) -> Bool {
  @length == rule.length
    and (every start in @starts { 0 <= start < slots })
    and every shift: Shift { @makes(shift) == permitted_by(shift, rule, slots, wraps) }
}

pub spec fn Template.makes(self, shift: Shift) -> Bool {
  shift.length == @length and @starts.has(shift.start) and @lays_out(shift.breaks)
}

pub spec fn Template.lays_out(self, breaks: [Break]) -> Bool {
  breaks.size == @windows.size and lies_in(breaks, @windows) and every i in 0..=breaks.size {
    @allows_stretch(stretch_end(breaks, @length, i) - stretch_start(breaks, i))
  }
}

spec fn Template.allows_stretch(self, stretch: Int) -> Bool {
  @min_stretch <= stretch <= @max_stretch
}

spec fn is_rising(starts: [Int]) -> Bool {
  every j in 0..starts.size {
    every i in 0..j { starts[i] < starts[j] }
  }
}

// Each window has its break in it. There may be more breaks than windows.
spec fn lies_in(breaks: [Break], windows: [Window]) -> Bool {
  windows.size <= breaks.size and every i in 0..windows.size {
    breaks[i].length == windows[i].length
      and windows[i].first <= breaks[i].offset <= windows[i].last
  }
}

// Each window lies in the one that the rule gives its break.
spec fn keep_to(windows: [Window], rule: ShiftRule) -> Bool {
  windows.size <= rule.breaks.size and every i in 0..windows.size {
    windows[i].length == rule.breaks[i].length
      and rule.breaks[i].earliest
        <= windows[i].first
        <= windows[i].last
        <= (rule.breaks[i].latest else rule.length)
  }
}

// Wherever stretch i stops, there's somewhere for it to have started.
spec fn leads_to(windows: [Window], rule: ShiftRule, i: Int) -> Bool {
  longest = min(rule.max_stretch else rule.length, rule.length)
  soonest_start(windows, i) + rule.min_stretch <= soonest_stop(windows, rule.length, i)
    and latest_stop(windows, rule.length, i) <= latest_start(windows, i) + longest
}

// Taking every break as soon as its window allows is a layout, and so is taking each as late.
spec fn are_tight(windows: [Window], length: Int, shortest: Int, longest: Int) -> Bool {
  (every i in 0..windows.size {
    windows[i].length >= 1 and 1 <= windows[i].first <= windows[i].last < length
  }) and every i in 0..=windows.size { is_tight(windows, length, shortest, longest, i) }
}

spec fn is_tight(windows: [Window], length: Int, shortest: Int, longest: Int, i: Int) -> Bool {
  shortest <= soonest_stop(windows, length, i) - soonest_start(windows, i) <= longest
    and shortest <= latest_stop(windows, length, i) - latest_start(windows, i) <= longest
}

// The soonest and the latest that the windows let stretch i start and stop.
spec fn soonest_start(windows: [Window], i: Int) -> Int {
  if windows.get(i - 1) is some(window) { window.first + window.length } else { 0 }
}

spec fn latest_start(windows: [Window], i: Int) -> Int {
  if windows.get(i - 1) is some(window) { window.last + window.length } else { 0 }
}

spec fn soonest_stop(windows: [Window], length: Int, i: Int) -> Int {
  if windows.get(i) is some(window) { window.first } else { length }
}

spec fn latest_stop(windows: [Window], length: Int, i: Int) -> Int {
  if windows.get(i) is some(window) { window.last } else { length }
}
