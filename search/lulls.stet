// Slides a template's breaks into the lulls, by dynamic programming.

part of template

// The cheapest way to take the first `taken` breaks, with the last of them at a given offset.
// `previous` is the index of the Choice for the break before. The start of the shift acts as a
// break of no length, and has no previous.
data Choice { offset: Int, total: i128, previous: Int, taken: ProofOnly<Int> }

// Given the price of being on a break at each offset, it returns the layout whose total is the
// lowest of all that the rule permits.
pub fn Template.cheapest_breaks(self, price: fn(Int) -> i128) -> List<Break> {
  claim @lays_out(result)

  // The latest break's choices are from `row` on.
  var choices = List<Choice>(), row = 0, row_length = 0
  choices.reserve(1 + @windows.sum(window => window.last - window.first + 1))
  choices.push(Choice { offset: 0, total: 0, previous: 0, taken: proof_only(0) })

  for index, window in @windows {
    invariant @ends_with_row(choices, row, index) and row_length == @window_of(index).length
    invariant @are_linked(choices)

    row_end = choices.size
    @add_row(edit choices, row, row_length, index, price)
    (row, row_length) = (row_end, window.length)
  }

  best = row + (choices[row..].find_min_by(choice => choice.total) else panic("an empty window"))
  @trace_back(choices, best)
}

// Adds a Choice for each offset that the break at `index` can have.
inline fn Template.add_row(
  self,
  edit choices: List<Choice>,
  row: Int,
  row_length: Int,
  index: Int,
  price: fn(Int) -> i128,
) {
  proved require 0 <= index < @windows.size and row_length == @window_of(index).length
  proved require @ends_with_row(choices, row, index) and @are_linked(choices)
  claim @ends_with_row(choices, old choices.size, index + 1) and @are_linked(choices)

  spec before = choices
  (window, row_end) = (@windows[index], choices.size)
  prove is_tight(@windows, @length, @min_stretch, @max_stretch, index)
  var own: i128 = 0
  for offset in window.first..window.first + window.length - 1 { own += price(offset) }

  // The choices that this break can follow are in from..to, which moves right as the break does.
  var best = row, to = row
  for offset in window.first..window.last + 1 {
    invariant choices.size == row_end + offset - window.first
    invariant every at in 0..row_end { choices[at] == before[at] }
    invariant every at in row_end..choices.size {
      choices[at].taken == index + 1 and choices[at].offset == window.first + at - row_end
    }

    invariant @are_linked(choices)
    invariant row <= best <= to <= row_end and best < row_end
    invariant best <= row + offset - row_length - before[row].offset - @min_stretch
    invariant to <= row + offset - row_length - before[row].offset - @min_stretch

    own += price(offset + window.length - 1)
    back_to_back = row + offset - row_length - choices[row].offset
    from = max(back_to_back - @max_stretch, row)
    if best < from { (best, to) = (from, from) }
    while to < min(back_to_back - @min_stretch + 1, row_end) {
      invariant from <= best <= to <= row_end and best < row_end
      invariant best <= back_to_back - @min_stretch and to <= back_to_back - @min_stretch + 1

      if choices[to].total <= choices[best].total { best = to }
      to += 1
    }

    total = choices[best].total + own
    choices.push(Choice { offset, total, previous: best, taken: proof_only(index + 1) })
    prove @is_linked(choices, choices.size - 1)
    own -= price(offset)
  }
}

// Returns the layout that ends with the Choice at `last`.
fn Template.trace_back(self, choices: [Choice], last: Int) -> List<Break> {
  proved require @are_linked(choices) and 0 <= last < choices.size
  proved require choices[last].taken == @windows.size
  claim @lays_out(result)

  var breaks = @windows.map(window => Break { offset: 0, length: window.length }), at = last
  prove is_tight(@windows, @length, @min_stretch, @max_stretch, @windows.size)
  prove @is_linked(choices, last)
  for index in reverse 0..breaks.size {
    invariant breaks.size == @windows.size
      and every i in 0..breaks.size { breaks[i].length == @windows[i].length }
    invariant 0 <= at < choices.size and choices[at].taken == index
    invariant every i in index..breaks.size {
      @windows[i].first <= breaks[i].offset <= @windows[i].last
    }

    invariant @allows_stretch(
      stretch_end(breaks, @length, index) - choices[at].offset - @window_of(index).length
    )
    invariant every i in index + 1..=breaks.size {
      @allows_stretch(stretch_end(breaks, @length, i) - stretch_start(breaks, i))
    }

    prove @is_linked(choices, at)
    breaks[index].offset = choices[at].offset
    at = choices[at].previous
  }

  prove @is_linked(choices, at)
  breaks
}

// The claims are written in these terms.

// The window of the last break of the first `taken`.
spec fn Template.window_of(self, taken: Int) -> Window {
  @windows.get(taken - 1) else Window { length: 0, first: 0, last: 0 }
}

// From `row` on, there's a Choice for each offset in one window, in order.
spec fn Template.ends_with_row(self, choices: [Choice], row: Int, taken: Int) -> Bool {
  window = @window_of(taken)
  0 <= row < choices.size
    and choices.size - row == window.last - window.first + 1
    and every at in row..choices.size {
      choices[at].taken == taken and choices[at].offset == window.first + at - row
    }
}

spec fn Template.are_linked(self, choices: [Choice]) -> Bool {
  every at in 0..choices.size { @is_linked(choices, at) }
}

// The Choice is in its window, and one stretch after the Choice for the break before.
spec fn Template.is_linked(self, choices: [Choice], at: Int) -> Bool {
  choice = choices.get(at) else return false
  if choice.taken == 0 { return choice.offset == 0 }

  before = choices.get(choice.previous) else return false
  choice.previous < at
    and before.taken == choice.taken - 1
    and @window_of(choice.taken).first <= choice.offset <= @window_of(choice.taken).last
    and @allows_stretch(choice.offset - before.offset - @window_of(before.taken).length)
}
