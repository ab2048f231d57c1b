// Slides a template's breaks into the lulls, by dynamic programming.

part of template

// The most that a price can be, in either direction.
pub const highest_price: i128 = i128(1) << 92

// One offset may have this price instead. It's above any sum of the others, so it gets no break if
// that can be helped.
pub const must_work: i128 = i128(1) << 124

// The cheapest way to take the first `taken` breaks, with the last of them at a given offset.
// `previous` is the index of the Choice for the break before. The start of the shift acts as a
// break of no length, and has no previous.
data Choice { offset: Int, total: i128, previous: Int, taken: ProofOnly<Int> }

// Given the price of being on a break at each offset, it returns the layout whose total is the
// lowest of all that the rule permits.
pub fn Template.cheapest_breaks(self, prices: [i128]) -> List<Break> {
  proved require prices.size == @length and are_in_range(prices)
  claim never panics
  claim @lays_out(result)
  claim every other: List<Break> {
    if @lays_out(other) { total_price(result, prices) <= total_price(other, prices) }
  }

  // The latest break's choices are from `row` on.
  var choices = List<Choice>(), row = 0, row_length = 0
  choices.reserve(@choice_count())
  choices.push(Choice { offset: 0, total: 0, previous: 0, taken: proof_only(0) })

  for index, window in @windows {
    // Each row is built on the one before, and gets as far as any layout does for no more.
    invariant @ends_with_row(choices, row, index) and row_length == @window_of(index).length
    invariant every other: List<Break> {
      if @lays_out(other) { @row_beats(choices, row, other, index, prices) }
    }

    row_end = choices.size
    @add_row(edit choices, row, row_length, index, prices)
    (row, row_length) = (row_end, window.length)
  }

  best = row + (choices[row..].find_min_by(choice => choice.total) else panic("an empty window"))
  @trace_back(choices, best, prices)
}

fn Template.choice_count(self) -> Int {
  claim never panics
  claim result >= 1

  prove every i in 0..@windows.size { @windows[i].first > i } by {
    prove is_tight(@windows, @length, @min_stretch, @max_stretch, i)
  }

  prove @windows.size <= max_number

  1 + @windows.sum(window => window.last - window.first + 1)
}

// Adds a Choice for each offset that the break at `index` can have.
inline fn Template.add_row(
  self,
  edit choices: List<Choice>,
  row: Int,
  row_length: Int,
  index: Int,
  prices: [i128],
) {
  proved require 0 <= index < @windows.size and row_length == @window_of(index).length
  proved require @ends_with_row(choices, row, index) and @are_linked(choices)
  proved require @are_priced(choices, prices) and prices.size == @length and are_in_range(prices)
  claim never panics
  claim @ends_with_row(choices, old choices.size, index + 1) and @are_linked(choices)
  claim @are_priced(choices, prices)
  claim every at in 0..old choices.size { choices[at] == (old choices)[at] }
  claim every at in old choices.size..choices.size {
    @follows_cheapest(choices, at, row, old choices.size, row_length)
  }

  spec before = choices
  (window, row_end) = (@windows[index], choices.size)
  proof lasts_fit(self, index)
  var own: i128 = 0
  for offset in window.first..window.first + window.length - 1 {
    invariant own == span_price(window.first, offset - window.first, prices)

    proof span_fits(window.first, offset + 1 - window.first, prices)
    own += prices[offset]
  }

  // The choices that this break can follow are in from..to, which moves right as the break does.
  var best = row, to = row
  for offset in window.first..window.last + 1 {
    invariant choices.size == row_end + offset - window.first
    invariant own == span_price(offset, window.length - 1, prices)
    invariant every at in max(
      row + offset - 1 - row_length - before[row].offset - @max_stretch,
      row,
    )..to {
      before[best].total <= before[at].total
    }

    invariant row <= best <= to <= row_end and best < row_end
    invariant best <= row + offset - row_length - before[row].offset - @min_stretch

    proof span_fits(offset, window.length, prices)
    proof span_fits(offset + 1, window.length - 1, prices)
    own += prices[offset + window.length - 1]
    prove own == span_price(offset, window.length, prices)
    back_to_back = row + offset - row_length - choices[row].offset
    from = max(back_to_back - @max_stretch, row)
    if best < from { (best, to) = (from, from) }
    while to < min(back_to_back - @min_stretch + 1, row_end) {
      invariant from <= best <= to <= row_end and best < row_end
      invariant best <= back_to_back - @min_stretch and to <= back_to_back - @min_stretch + 1
      invariant every at in from..to { before[best].total <= before[at].total }

      if choices[to].total <= choices[best].total { best = to }
      to += 1
    }

    prove @is_priced(choices, best, prices)
    proof span_fits(
      before[best].offset + row_length,
      offset - before[best].offset - row_length,
      prices,
    )
    total = choices[best].total + own
    choices.push(Choice { offset, total, previous: best, taken: proof_only(index + 1) })
    prove @follows_cheapest(choices, choices.size - 1, row, row_end, row_length)
    own -= prices[offset]
  }
}

// Returns the layout that ends with the Choice at `last`.
fn Template.trace_back(self, choices: [Choice], last: Int, _prices: [i128]) -> List<Break> {
  proved require @are_linked(choices) and 0 <= last < choices.size
  proved require choices[last].taken == @windows.size and @are_priced(choices, _prices)
  claim @lays_out(result) and total_price(result, _prices) == choices[last].total

  var breaks = @windows.map(window => Break { offset: 0, length: window.length }), at = last
  for index in reverse 0..breaks.size {
    invariant 0 <= at < choices.size and choices[at].taken == index
    invariant every i in index..breaks.size {
      @windows[i].first <= breaks[i].offset <= @windows[i].last
    }

    invariant @allows_stretch(
      stretch_end(breaks, @length, index) - choices[at].offset - @window_of(index).length
    )
    invariant every i in index + 1..=breaks.size {
      @allows_stretch(stretch_end(breaks, @length, i) - stretch_start(breaks, i))
    }

    invariant choices[at].total + total_price(breaks[index..], _prices) == choices[last].total

    breaks[index].offset = choices[at].offset
    at = choices[at].previous
  }

  breaks
}

// The claims are written in these terms.

// The window of the last break of the first `taken`.
spec fn Template.window_of(self, taken: Int) -> Window {
  @windows.get(taken - 1) else Window { length: 0, first: 0, last: 0 }
}

// From `row` on, there's a Choice for each offset in one window, in order.
spec fn Template.ends_with_row(self, choices: [Choice], row: Int, taken: Int) -> Bool {
  window = @window_of(taken)
  0 <= row < choices.size
    and choices.size - row == window.last - window.first + 1
    and every at in row..choices.size {
      choices[at].taken == taken and choices[at].offset == window.first + at - row
    }
}

spec fn Template.are_linked(self, choices: [Choice]) -> Bool {
  every at in 0..choices.size { @is_linked(choices, at) }
}

// The Choice is in its window, and one stretch after the Choice for the break before.
spec fn Template.is_linked(self, choices: [Choice], at: Int) -> Bool {
  choice = choices.get(at) else return false
  if choice.taken == 0 { return choice.offset == 0 }

  before = choices.get(choice.previous) else return false
  choice.previous < at
    and before.taken == choice.taken - 1
    and @window_of(choice.taken).first <= choice.offset <= @window_of(choice.taken).last
    and @allows_stretch(choice.offset - before.offset - @window_of(before.taken).length)
}

pub spec fn total_price(breaks: [Break], prices: [i128]) -> Int {
  breaks.sum(pause => span_price(pause.offset, pause.length, prices))
}

pub spec fn span_price(from: Int, length: Int, prices: [i128]) -> Int {
  range_list(from, from + length).sum(offset => price_at(offset, prices))
}

pub spec fn price_at(offset: Int, prices: [i128]) -> Int { prices.get(offset) else 0 }

spec fn Template.are_priced(self, choices: [Choice], prices: [i128]) -> Bool {
  every at in 0..choices.size { @is_priced(choices, at, prices) }
}

// The Choice's total is that of the Choice before, plus the price of its own break.
spec fn Template.is_priced(self, choices: [Choice], at: Int, prices: [i128]) -> Bool {
  choice = choices.get(at) else return false
  if choice.taken == 0 { return choice.total == 0 }

  before = choices.get(choice.previous) else return false
  length = @window_of(choice.taken).length
  choice.total == before.total + span_price(choice.offset, length, prices)
    and -weight(choice.offset + length, prices)
      <= choice.total
      <= weight(choice.offset + length, prices)
}

// Of the choices in row..row_end that this one could follow, it follows the cheapest.
spec fn Template.follows_cheapest(
  self,
  choices: [Choice],
  at: Int,
  row: Int,
  row_end: Int,
  row_length: Int,
) -> Bool {
  choice = choices.get(at) else return false
  0 <= row <= choice.previous < row_end <= choices.size and every other in row..row_end {
    if @allows_stretch(choice.offset - choices[other].offset - row_length) {
      choices[choice.previous].total <= choices[other].total
    }
  }
}

// The row has a Choice that gets as far as the first `taken` of these breaks, for no more.
spec fn Template.row_beats(
  self,
  choices: [Choice],
  row: Int,
  breaks: [Break],
  taken: Int,
  prices: [i128],
) -> Bool {
  choice = choices.get(row + last_offset(breaks, taken) - @window_of(taken).first) else return false
  0 <= taken <= breaks.size and choice.total <= total_price(breaks[..taken], prices)
}

spec fn last_offset(breaks: [Break], taken: Int) -> Int { breaks.get(taken - 1)?.offset else 0 }

// Every price is within highest_price, apart from at most one that's must_work.
pub spec fn are_in_range(prices: [i128]) -> Bool {
  every j in 0..prices.size {
    -highest_price <= price_at(j, prices) <= highest_price
      or (price_at(j, prices) == must_work and every i in 0..j { price_at(i, prices) != must_work })
  }
}

// No sum of the prices before `end` is further than this from 0.
spec fn weight(end: Int, prices: [i128]) -> Int {
  range_list(0, end).sum(offset => max(price_at(offset, prices), -price_at(offset, prices)))
}

proof fn span_fits(from: Int, count: Int, prices: [i128]) {
  require are_in_range(prices) and 0 <= from <= from + count <= prices.size <= max_number

  spec most = weight(from + count, prices) - weight(from, prices)
  claim -most <= span_price(from, count, prices) <= most
  claim 0 <= weight(from, prices) <= weight(from + count, prices) <= 2 * must_work

  weight_fits(from + count, prices)
}

proof fn weight_fits(end: Int, prices: [i128]) {
  require are_in_range(prices) and 0 <= end <= prices.size
  decreases end
  claim weight(end, prices) <= highest_price * end + must_work
  claim if every i in 0..end { price_at(i, prices) != must_work } {
    weight(end, prices) <= highest_price * end
  }

  if end > 0 { weight_fits(end - 1, prices) }
}

proof fn lasts_fit(template: Template, index: Int) {
  require 0 <= index < template.windows.size
  claim template.windows[index].last + template.windows[index].length < template.length
}
