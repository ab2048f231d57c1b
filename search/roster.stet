// The plan that a search is working on. A search makes a few changes, looks at their effect, and
// then commits or undoes them.

import ../plan { excess }
import ../problem { Problem, makes_sense, max_number }
import ../shift { Break, Shift }
import ../tally { minus, plus }
import ./crew { Crew, are_distinct, legal_crew_fits, workers_in, workers_on, workers_on_one, works }
import ./effect { Effect, Score, add_crew, keeps_step }
import ./template { Template, highest_price }

pub type Roster {
  pub readonly problem: Problem,
  // This has a number for every slot, even if the problem's doesn't.
  pub readonly minimum: List<Int>,
  // The committed crews, in order of their starts. No two are the same shift.
  pub readonly crews: List<Crew> = [],
  // The totals for the committed crews.
  pub readonly totals: Effect,
  // This includes the pending changes.
  pub readonly coverage: List<Int>,
  // The workers that each shift is to gain, or to lose if the count is negative.
  pending: List<Crew> = [],
  pending_effect: Effect = Effect {},
  // The coverage without the pending changes.
  committed: ProofOnly<List<Int>>,
}
  claim makes_sense(@problem)
  claim @coverage.size == @problem.demand.size and @committed.size == @coverage.size
  claim @minimum.size == @coverage.size
    and every slot in 0..@minimum.size { @minimum[slot] == (@problem.minimum.get(slot) else 0) }
  claim are_in_order(@crews)
    and are_distinct(@crews)
    and are_staffed(@crews)
    and are_legal(@crews, @problem)
  claim are_distinct(@pending) and are_legal(@pending, @problem)
  claim every slot in 0..@committed.size {
    @committed[slot] == workers_in(@crews, slot, @committed.size)
  }
  claim @coverage.size == @committed.size and every slot in 0..@coverage.size {
    @coverage[slot] == @committed[slot] + workers_in(@pending, slot, @coverage.size)
  }
  claim is_recount(@totals, @problem, @committed) and @totals.shifts == @crews.size
  claim keeps_step(@pending_effect, Effect {}, @problem, @coverage, @committed)

pub fn Roster.new(problem: Problem) -> Roster {
  proved require makes_sense(problem)
  claim never panics
  claim result.problem == problem and result.crews.size == 0 and result.is_settled()

  minimum = List.filled_by(problem.slots(), slot => problem.minimum_at(slot))
  totals = Effect { shortage: problem.demand.sum(), deficit: problem.minimum.sum() }
  coverage = List.filled(problem.slots(), 0)
  Roster { problem, minimum, totals, committed: proof_only(coverage), coverage }
}

pub fn Roster.slots(self) -> Size { @coverage.size }

// The most workers that any slot calls for.
pub fn Roster.peak(self) -> Int { max(@problem.demand.max() else 0, @minimum.max() else 0) }

pub fn Roster.score(self) -> Score { @totals.score(@problem.costs) }

pub fn Roster.deficit_at(self, slot: Int) -> Int { max(minus(@minimum[slot], @coverage[slot]), 0) }

pub fn Roster.shifts(self) -> List<Shift> { @crews.map(crew => crew.shift()) }

// The workers who are committed to the crew's shift.
pub fn Roster.count_of(self, crew: Crew) -> Int {
  if find(@crews, crew) is some(index) { @crews[index].count } else { 0 }
}

pub fn Roster.crews_starting_at(self, slot: Int) -> List<Crew> {
  proved require 0 <= slot < @coverage.size
  claim every crew in result { @has(crew) and crew.start == slot }
  claim every crew in @crews { crew.start != slot or result.has(crew) }

  copy @crews[first_from(@crews, slot)..first_from(@crews, slot + 1)]
}

// Adds workers to the crew's shift, or takes them off it if the number is negative. The crew's own
// count is ignored.
pub fn Roster.change(edit self, take crew: Crew, workers: Int) {
  proved require crew.is_legal(@problem) and -2 * max_number <= workers <= 2 * max_number
  claim never panics except [plus, minus]
  claim @has_same_base(old self)
  claim every slot in 0..@coverage.size {
    @coverage[slot]
      == (old @coverage)[slot] + if works(crew.hours(), slot, @coverage.size) { workers } else { 0 }
  }

  claim every hours: Shift {
    @planned(hours) == (old self).planned(hours) + if hours == crew.hours() { workers } else { 0 }
  }

  claim @planned_size()
    == (old self).planned_size() + opened((old self).planned(crew.hours()), workers)

  proof legal_crew_fits(crew, @problem)
  add_crew(edit @coverage, edit @pending_effect, @problem, crew, workers)
  add_pending(
    edit @pending,
    Crew { ..crew, count: workers },
    proof_only(@crews),
    proof_only(@problem),
  )
}

fn add_pending(
  edit pending: List<Crew>,
  take change: Crew,
  _crews: ProofOnly<List<Crew>>,
  _problem: ProofOnly<Problem>,
) {
  proved require are_distinct(pending)
    and are_legal(pending, _problem)
    and change.is_legal(_problem)
  claim are_distinct(pending) and are_legal(pending, _problem)
  claim has_gained(pending, old pending, change, _problem.demand.size)
  claim openings(_crews, pending)
    == openings(_crews, old pending) + opened(
      workers_on(_crews, change.hours()) + workers_on(old pending, change.hours()),
      change.count,
    )

  proof workers_on_one(pending, change.hours())
  if pending.find_where(other => other.is_same_shift(change)) is some(index) {
    pending[index].count = plus(pending[index].count, change.count)
  } else {
    pending.push(change)
  }
}

// Returns what the pending changes would do, or none if they'd put a count out of range.
pub fn Roster.effect(self) -> Effect? {
  claim never panics except [plus]
  claim (result is not none) == @can_commit()
  claim if result is some(effect) {
    effect.shifts == @planned_size() - @crews.size and @adds_up(effect)
  }

  var effect = @pending_effect
  for done, change in @pending {
    invariant every i in 0..done { 0 <= @planned(@pending[i].hours()) <= max_number }

    before = if find(@crews, change) is some(index) { @crews[index].count } else { 0 }
    after = plus(before, change.count)
    if not (0 <= after <= max_number) { return none }
    effect.shifts += Int(after > 0) - Int(before > 0)
  }

  prove every hours: Shift { 0 <= @planned(hours) <= max_number } by {
    workers_on_one(@crews, hours)
  }

  effect
}

pub fn Roster.commit(edit self) {
  proved require @can_commit()
  claim never panics except [plus]
  claim @problem == old @problem and @coverage == old @coverage and @is_settled()
  claim @crews.size == (old self).planned_size()

  slots = @slots()
  while @pending.pop() is some(change) {
    invariant are_in_order(@crews)
      and are_distinct(@crews)
      and are_staffed(@crews)
      and are_legal(@crews, @problem)
    invariant every hours: Shift {
      0 <= workers_on(@crews, hours) + workers_on(@pending, hours) <= max_number
    }

    invariant every slot in 0..slots {
      @coverage[slot] == workers_in(@crews, slot, slots) + workers_in(@pending, slot, slots)
    }

    invariant @crews.size + openings(@crews, @pending) == (old self).planned_size()

    spec before = @crews
    prove 0 <= workers_on(@crews, change.hours()) + change.count <= max_number
    apply(edit @crews, change, proof_only(@problem))
    prove every other in @pending {
      workers_on(@crews, other.hours()) == workers_on(before, other.hours())
    }

    prove openings(@crews, @pending) == openings(before, @pending)
  }

  @totals.shortage = plus(@totals.shortage, @pending_effect.shortage)
  @totals.surplus = plus(@totals.surplus, @pending_effect.surplus)
  @totals.deficit = plus(@totals.deficit, @pending_effect.deficit)
  @totals.shifts = @crews.size
  @pending_effect = Effect {}
  @committed = proof_only(@coverage)
}

fn apply(edit crews: List<Crew>, take change: Crew, _problem: ProofOnly<Problem>) {
  proved require are_in_order(crews)
    and are_distinct(crews)
    and are_staffed(crews)
    and are_legal(crews, _problem)
  proved require change.is_legal(_problem)
    and 0 <= workers_on(crews, change.hours()) + change.count <= max_number
  claim are_in_order(crews)
    and are_distinct(crews)
    and are_staffed(crews)
    and are_legal(crews, _problem)
  claim has_gained(crews, old crews, change, _problem.demand.size)
  claim crews.size == old crews.size + opened(workers_on(old crews, change.hours()), change.count)

  if find(crews, change) is some(index) {
    crews[index].count += change.count
    if crews[index].count == 0 { _ = crews.remove(index) }
  } else if change.count != 0 {
    crews.insert(first_from(crews, change.start), change)
  }
}

pub fn Roster.undo(edit self) {
  claim never panics except [plus, minus]
  claim @has_same_base(old self) and @is_settled()

  while @pending.pop() is some(change) {
    proof legal_crew_fits(change, @problem)
    change.add_to(edit @coverage, minus(0, change.count))
  }

  prove @coverage == @committed
  @pending_effect = Effect {}
}

// Tries one change, and undoes it.
pub fn Roster.score_of_change(edit self, crew: Crew, workers: Int) -> Score {
  proved require @is_settled() and crew.is_legal(@problem)
  proved require 0 <= @planned(crew.hours()) + workers <= max_number
  claim never panics except [plus, minus]
  claim @has_same_base(old self) and @is_settled() and @coverage == old @coverage

  proof settled_counts(self)
  @change(crew, workers)
  effect = @effect() else panic("the count stays in range")
  @undo()
  effect.score(@problem.costs)
}

// Returns the index of the first crew that starts in the slot or later.
fn first_from(crews: [Crew], slot: Int) -> Size {
  proved require are_in_order(crews)
  claim result <= crews.size
    and every i in 0..crews.size { (i < result) == (crews[i].start < slot) }

  crews.partition_point(crew => crew.start < slot)
}

fn find(crews: [Crew], crew: Crew) -> Int? {
  proved require are_in_order(crews) and are_distinct(crews)
  claim if result is some(index) {
    0 <= index < crews.size
      and crews[index].hours() == crew.hours()
      and workers_on(crews, crew.hours()) == crews[index].count
  } else {
    workers_on(crews, crew.hours()) == 0 and every other in crews { other.hours() != crew.hours() }
  }

  for index in first_from(crews, crew.start)..crews.size {
    if crews[index].start != crew.start { break }
    if crews[index].is_same_shift(crew) { return index }
  }

  none
}

// Above any cost of a shift's slots, so that a break takes no slot below its minimum if it can help
// it.
const deficit_price: i128 = i128(1) << 90

// Returns the breaks that would cost the least, for some workers who aren't yet on the roster.
pub fn Roster.breaks_for(self, template: Template, start: Int, workers: Int) -> List<Break> {
  proved require 0 <= start < @coverage.size and template.length <= @coverage.size
  proved require 0 <= workers <= 2 * max_number
  claim never panics except [minus]
  claim template.lays_out(result)

  if not template.has_breaks() { return [] }
  template.cheapest_breaks(@break_prices(start, template.length, workers))
}

// Returns the break_price of each offset in a shift.
pub fn Roster.break_prices(self, start: Int, length: Int, workers: Int) -> List<i128> {
  proved require 0 <= start < @coverage.size and 0 <= length <= @coverage.size
  proved require 0 <= workers <= 2 * max_number
  claim never panics except [minus]
  claim result.size == length and every price in result { -highest_price <= price <= highest_price }

  slots = @slots()
  List.filled_by(length, offset => {
    slot = start + offset
    @break_price(if slot < slots { slot } else { slot - slots }, workers)
  })
}

// What it would cost for some workers who aren't yet on the roster to spend a slot on a break, and
// not at work. It's negative in a lull.
inline fn Roster.break_price(self, slot: Int, workers: Int) -> i128 {
  claim if workers <= 2 * max_number { -highest_price <= result <= highest_price }

  needed = minus(@problem.demand[slot], @coverage[slot]).clamp(0, workers)
  price = i128(needed * @problem.costs.shortage - (workers - needed) * @problem.costs.surplus)
  if @coverage[slot] < @minimum[slot] { price + deficit_price } else { price }
}

// The claims are written in these terms.

// Nothing is pending.
pub spec fn Roster.is_settled(self) -> Bool { @pending.size == 0 }

pub spec fn Roster.has(self, crew: Crew) -> Bool { @crews.has(crew) }

pub spec fn Roster.is_within_limit(self) -> Bool {
  @crews.size <= (@problem.max_shifts else @crews.size)
}

pub spec fn Roster.meets_minimum(self) -> Bool {
  every slot in 0..@minimum.size { @coverage[slot] >= @minimum[slot] }
}

// Someone is at work in each slot that has a minimum.
pub spec fn Roster.attends_minimum(self) -> Bool {
  every slot in 0..@minimum.size { @minimum[slot] == 0 or @coverage[slot] > 0 }
}

// The two differ at most in what's pending.
pub spec fn Roster.has_same_base(self, other: Roster) -> Bool {
  @problem == other.problem
    and @crews == other.crews
    and @totals == other.totals
    and @committed == other.committed
}

// The workers that a shift will have after a commit.
pub spec fn Roster.planned(self, hours: Shift) -> Int {
  workers_on(@crews, hours) + workers_on(@pending, hours)
}

// The number of shifts that there will be after a commit.
pub spec fn Roster.planned_size(self) -> Int { @crews.size + openings(@crews, @pending) }

pub spec fn Roster.can_commit(self) -> Bool {
  every hours: Shift { 0 <= @planned(hours) <= max_number }
}

// The effect is what lies between the totals and a recount of the coverage.
pub spec fn Roster.adds_up(self, effect: Effect) -> Bool {
  (demand, minimum) = (@problem.demand, @problem.minimum)
  @totals.shortage + effect.shortage == excess(demand, @coverage, demand.size)
    and @totals.surplus + effect.surplus == excess(@coverage, demand, demand.size)
    and @totals.deficit + effect.deficit == excess(minimum, @coverage, minimum.size)
}

spec fn is_recount(totals: Effect, problem: Problem, coverage: [Int]) -> Bool {
  totals.shortage == excess(problem.demand, coverage, problem.demand.size)
    and totals.surplus == excess(coverage, problem.demand, problem.demand.size)
    and totals.deficit == excess(problem.minimum, coverage, problem.minimum.size)
}

// 1 if adding these workers opens a shift, and -1 if it closes one.
pub spec fn opened(count: Int, workers: Int) -> Int { Int(count + workers > 0) - Int(count > 0) }

spec fn openings(crews: [Crew], changes: [Crew]) -> Int {
  changes.sum(change => opened(workers_on(crews, change.hours()), change.count))
}

// The crews have gained the change's workers, on its shift and in its slots.
spec fn has_gained(crews: [Crew], before: [Crew], change: Crew, slots: Int) -> Bool {
  (every hours: Shift {
    workers_on(crews, hours)
      == workers_on(before, hours) + if hours == change.hours() { change.count } else { 0 }
  })
    and every slot in 0..slots {
      workers_in(crews, slot, slots)
        == workers_in(before, slot, slots)
          + if works(change.hours(), slot, slots) { change.count } else { 0 }
    }
}

spec fn are_in_order(crews: [Crew]) -> Bool {
  every j in 0..crews.size {
    every i in 0..j { crews[i].start <= crews[j].start }
  }
}

spec fn are_staffed(crews: [Crew]) -> Bool {
  every crew in crews { 1 <= crew.count <= max_number }
}

spec fn are_legal(crews: [Crew], problem: Problem) -> Bool {
  every crew in crews { crew.is_legal(problem) }
}

// With nothing pending, the plan is just the crews.
pub proof fn settled_counts(roster: Roster) {
  require roster.is_settled()
  claim roster.can_commit() and roster.planned_size() == roster.crews.size
  claim every crew in roster.crews { roster.planned(crew.hours()) == crew.count }

  prove every hours: Shift { 0 <= roster.planned(hours) <= max_number }
}

pub proof fn settled_totals(roster: Roster) {
  require roster.is_settled()
  claim roster.totals.deficit >= 0 and (roster.totals.deficit == 0) == roster.meets_minimum()
  claim if roster.totals.shortage <= 0 {
    every slot in 0..roster.coverage.size { roster.coverage[slot] >= roster.problem.demand[slot] }
  }

  claim every slot in 0..roster.coverage.size {
    roster.coverage[slot] == workers_in(roster.crews, slot, roster.coverage.size) >= 0
  }

  prove roster.coverage == roster.committed

  no_excess(roster.problem.minimum, roster.coverage)
}

proof fn no_excess(wanted: [Int], coverage: [Int]) {
  require wanted.size <= coverage.size
  claim excess(wanted, coverage, wanted.size) >= 0
  claim (excess(wanted, coverage, wanted.size) == 0)
    == every slot in 0..wanted.size { coverage[slot] >= wanted[slot] }
}
