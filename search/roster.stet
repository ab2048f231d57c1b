// The plan that a search is working on. A search makes a few changes, looks at their effect, and
// then commits or undoes them.

import ../problem { Costs, Problem, max_number }
import ../shift { Break, Shift }

// A shift, with the index of the template that made it.
pub data Crew { template: Int, start: Int, length: Int, breaks: List<Break>, count: Int }

// Two templates can make the same shift, and it's still only one shift.
fn Crew.is_same_shift(self, other: Crew) -> Bool {
  @start == other.start and @length == other.length and @breaks == other.breaks
}

pub fn Crew.works_in(self, slot: Int, slots: Int) -> Bool {
  offset = (slot - @start).floor_mod(slots)
  offset < @length and not @breaks.any(pause => 0 <= offset - pause.offset < pause.length)
}

// Calls visit with each range of slots that the crew works, split at midnight.
inline fn Crew.each_range(self, slots: Int, visit: fn(Int, Int)) {
  var from = @start
  for index in 0..=@breaks.size {
    to = @start + (@breaks.get(index)?.offset else @length)
    if from < slots { visit(from, min(to, slots)) }
    if to > slots { visit(max(from - slots, 0), to - slots) }
    from = to + (@breaks.get(index)?.length else 0)
  }
}

// What some changes add to each of a plan's totals. The deficit is its shortage of the minimum.
pub data Effect { shortage: Int = 0, surplus: Int = 0, deficit: Int = 0, shifts: Int = 0 }

// Lower is better, and an earlier field outweighs any amount of a later one.
pub data Score { deficit: Int = 0, cost: i128 = 0, shifts: Int = 0, waste: Int = 0 }

Score is Ordered

pub fn Effect.score(self, costs: Costs) -> Score {
  cost = costs.total(@shortage, @surplus, @shifts)
  Score { deficit: @deficit, cost, shifts: @shifts, waste: @shortage + @surplus }
}

pub type Roster {
  pub readonly problem: Problem,
  // This has a number for every slot, even if the problem's doesn't.
  pub readonly minimum: List<Int>,
  // The committed crews, in order of their starts. No two are the same shift.
  pub readonly crews: List<Crew> = [],
  // The totals for the committed crews.
  pub readonly totals: Effect,
  // This includes the pending changes.
  pub readonly coverage: List<Int>,
  // The workers that each shift is to gain, or to lose if the count is negative.
  pending: List<Crew> = [],
  pending_effect: Effect = Effect {},
}

pub fn Roster.new(problem: Problem) -> Roster {
  minimum = List.filled_by(problem.slots(), slot => problem.minimum_at(slot))
  totals = Effect { shortage: problem.demand.sum(), deficit: minimum.sum() }
  Roster { problem, minimum, totals, coverage: List.filled(problem.slots(), 0) }
}

pub fn Roster.slots(self) -> Size { @coverage.size }

// The most workers that any slot calls for.
pub fn Roster.peak(self) -> Int { max(@problem.demand.max() else 0, @minimum.max() else 0) }

pub fn Roster.score(self) -> Score { @totals.score(@problem.costs) }

pub fn Roster.deficit_at(self, slot: Int) -> Int { max(@minimum[slot] - @coverage[slot], 0) }

pub fn Roster.shifts(self) -> List<Shift> {
  @crews.map(crew => Shift {
    start: crew.start,
    length: crew.length,
    breaks: crew.breaks,
    count: crew.count,
  })
}

// Adds workers to the crew's shift, or takes them off it if the number is negative. The crew's own
// count is ignored.
pub fn Roster.change(edit self, take crew: Crew, workers: Int) {
  var shortage = 0, deficit = 0, worked = 0
  crew.each_range(@slots(), (from, to) => {
    shortage += added_shortage(@problem.demand[from..to], @coverage[from..to], workers)
    if not @problem.minimum.is_empty() {
      deficit += added_shortage(@minimum[from..to], @coverage[from..to], workers)
    }

    for edit present in @coverage[from..to] { present += workers }
    worked += to - from
  })

  // Any added work that didn't reduce the shortage is surplus.
  @pending_effect.shortage += shortage
  @pending_effect.surplus += worked * workers + shortage
  @pending_effect.deficit += deficit

  if edit @pending.first_where(other => other.is_same_shift(crew)) is some(earlier) {
    earlier.count += workers
  } else {
    @pending.push(Crew { ..crew, count: workers })
  }
}

fn added_shortage(wanted: [Int], coverage: [Int], workers: Int) -> Int {
  var total = 0
  for slot, present in coverage {
    missing = wanted[slot] - present
    total += max(missing - workers, 0) - max(missing, 0)
  }

  total
}

// Returns what the pending changes would do, or none if they'd put a count out of range.
pub fn Roster.effect(self) -> Effect? {
  var effect = @pending_effect
  for change in @pending {
    before = if @find(change) is some(index) { @crews[index].count } else { 0 }
    after = before + change.count
    if not (0 <= after <= max_number) { return none }
    effect.shifts += Int(after > 0) - Int(before > 0)
  }

  effect
}

// The pending changes have to have an effect().
pub fn Roster.commit(edit self) {
  while @pending.pop() is some(change) {
    if @find(change) is some(index) {
      @crews[index].count += change.count
      if @crews[index].count == 0 { _ = @crews.remove(index) }
    } else if change.count != 0 {
      @crews.insert(@first_from(change.start), change)
    }
  }

  @totals.shortage += @pending_effect.shortage
  @totals.surplus += @pending_effect.surplus
  @totals.deficit += @pending_effect.deficit
  @totals.shifts = @crews.size
  @pending_effect = Effect {}
}

pub fn Roster.undo(edit self) {
  while @pending.pop() is some(change) {
    change.each_range(@slots(), (from, to) => {
      for edit workers in @coverage[from..to] { workers -= change.count }
    })
  }

  @pending_effect = Effect {}
}

// Tries one change, and undoes it. It has to leave the count in range, with nothing else pending.
pub fn Roster.score_of_change(edit self, crew: Crew, workers: Int) -> Score {
  @change(crew, workers)
  effect = @effect() else panic("the count stays in range")
  @undo()
  effect.score(@problem.costs)
}

// Returns the index of the first crew that starts in the slot or later.
fn Roster.first_from(self, slot: Int) -> Size { @crews.partition_point(crew => crew.start < slot) }

fn Roster.find(self, crew: Crew) -> Int? {
  for index in @first_from(crew.start)..@crews.size {
    if @crews[index].start != crew.start { break }
    if @crews[index].is_same_shift(crew) { return index }
  }

  none
}

// Above any cost of a shift's slots, so that a break takes no slot below its minimum if it can help
// it.
const deficit_price: i128 = i128(1) << 90

// What it would cost for some workers who aren't yet on the roster to spend a slot on a break, and
// not at work. It's negative in a lull.
pub fn Roster.break_price(self, slot: Int, workers: Int) -> i128 {
  needed = (@problem.demand[slot] - @coverage[slot]).clamp(0, workers)
  price = i128(needed) * @problem.costs.shortage - i128(workers - needed) * @problem.costs.surplus
  if @coverage[slot] < @minimum[slot] { price + deficit_price } else { price }
}
