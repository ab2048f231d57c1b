// Makes the shifts that one rule permits. There are far too many ways to lay out the breaks to list
// them all, so each candidate is made when it's wanted.

import ../problem { ShiftRule }
import ../shift { Break }

pub type Template {
  pub readonly length: Int,
  // The slots in which the shift can start, in order. There's at least one.
  pub readonly starts: List<Int>,
  min_stretch: Int,
  max_stretch: Int,
  windows: List<Window>,
}

// The offsets that one break can have, given the other breaks. Each of them is in some layout.
data Window { length: Int, first: Int, last: Int }

// Returns none if the shift can start nowhere, or if there's no way to lay out its breaks.
pub fn Template.of(rule: ShiftRule, slots: Size, wraps: Bool) -> Template? {
  var starts = rule.starts else List.filled_by(slots, slot => slot)
  starts.retain(start => wraps or start + rule.length <= slots)
  starts.sort()
  starts.dedup()
  if starts.is_empty() { return none }

  (shortest, longest) = (rule.min_stretch, rule.longest_stretch())

  // Going forward, each break has to be one stretch after the end of the last.
  var windows = List<Window>(), soonest_end = 0, latest_end = 0
  for pause in rule.breaks {
    first = max(pause.earliest, soonest_end + shortest)
    last = min(pause.latest else rule.length, latest_end + longest)
    if first > last { return none }
    windows.push(Window { length: pause.length, first, last })
    (soonest_end, latest_end) = (first + pause.length, last + pause.length)
  }

  if not (soonest_end + shortest <= rule.length <= latest_end + longest) { return none }

  // Going back, each has to end one stretch before the next begins.
  var next_first = rule.length, next_last = rule.length
  for index in reverse 0..windows.size {
    edit window = windows[index]
    window.first = max(window.first, next_first - longest - window.length)
    window.last = min(window.last, next_last - shortest - window.length)
    (next_first, next_last) = (window.first, window.last)
  }

  Template { length: rule.length, starts, min_stretch: shortest, max_stretch: longest, windows }
}

pub fn Template.can_start(self, slot: Int) -> Bool {
  @starts.get(@starts.partition_point(start => start < slot)) == slot
}

// Returns the permitted start that's nearest to a slot, which may lie outside the period.
pub fn Template.start_near(self, slot: Int, slots: Int) -> Int {
  wanted = slot.floor_mod(slots)
  if @starts.size == slots { return wanted }

  next = @starts.partition_point(start => start < wanted)
  after = @starts[next % @starts.size]
  before = @starts[(next - 1).floor_mod(@starts.size)]
  if (after - wanted).floor_mod(slots) <= (wanted - before).floor_mod(slots) {
    after
  } else {
    before
  }
}

// Puts each break in turn as near to `wanted(its index)` as the rule allows.
pub fn Template.breaks_near(self, wanted: fn(Int) -> Int) -> List<Break> {
  var breaks = List<Break>(), resumed = 0
  for index, window in @windows {
    first = max(window.first, resumed + @min_stretch)
    last = min(window.last, resumed + @max_stretch)
    offset = wanted(index).clamp(first, last)
    breaks.push(Break { offset, length: window.length })
    resumed = offset + window.length
  }

  breaks
}

// The cheapest way to take the breaks up to one of them, with that one at a given offset.
// `previous` is the index of the Choice for the break before, and means nothing for the first.
data Choice { offset: Int, total: i128, previous: Int }

// Slides the breaks into the lulls. Given the price of being on a break at each offset, it returns
// the layout whose total is the lowest of all that the rule permits.
pub fn Template.cheapest_breaks(self, price: fn(Int) -> i128) -> List<Break> {
  // The start of the shift acts as a break of no length. The latest break's choices are from `row`
  // on.
  var choices = List<Choice>(), row = 0, row_length = 0
  choices.reserve(1 + @windows.sum(window => window.last - window.first + 1))
  choices.push(Choice { offset: 0, total: 0, previous: 0 })

  for window in @windows {
    row_end = choices.size
    var own: i128 = 0
    for offset in window.first..window.first + window.length - 1 { own += price(offset) }

    // The choices that this break can follow are in from..to, which moves right as the break does.
    var best = row, to = row
    for offset in window.first..=window.last {
      own += price(offset + window.length - 1)
      back_to_back = row + offset - row_length - choices[row].offset
      from = max(back_to_back - @max_stretch, row)
      if best < from { (best, to) = (from, from) }
      while to < min(back_to_back - @min_stretch + 1, row_end) {
        if choices[to].total <= choices[best].total { best = to }
        to += 1
      }

      choices.push(Choice { offset, total: choices[best].total + own, previous: best })
      own -= price(offset)
    }

    (row, row_length) = (row_end, window.length)
  }

  var at = row + (choices[row..].find_min_by(choice => choice.total) else panic("an empty window"))
  var breaks = @windows.map(window => Break { offset: 0, length: window.length })
  for index in reverse 0..breaks.size {
    breaks[index].offset = choices[at].offset
    at = choices[at].previous
  }

  breaks
}
