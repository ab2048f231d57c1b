// The plan that a search is working on. A search makes a few changes, looks at their effect, and
// then commits or undoes them.

import ../calendar { Calendar }
import ../daily_plan { staffed }
import ../plan { excess }
import ../problem { Problem, max_number }
import ../shift { DailyShift, Shift }
import ../tally { minus, plus }
import ./candidate { Candidate, is_open, made_shift_fits, working_day }
import ./counts { add_counts, are_between, on_day, sum_is_positive }
import ./crew {
  Crew, are_distinct, are_legal, at_work, starters, total_on, workers_in, workers_on,
  workers_on_one,
}
import ./effect { Effect, Score, add_crew, keeps_step }
import ./places { Places, are_within_caps }

pub type Roster {
  pub readonly calendar: Calendar,
  // This has a number for every slot, even if the problem's doesn't.
  pub readonly minimum: List<Int>,
  // The committed crews, in order of their starts. No two are the same shift.
  pub readonly crews: List<Crew> = [],
  // The totals for the committed crews.
  pub readonly totals: Effect,
  // This includes the pending changes.
  pub readonly coverage: List<Int>,
  // The workers that each shift is to gain on each day, or to lose if a count is negative.
  pending: List<Crew> = [],
  pending_effect: Effect = Effect {},
  // The coverage without the pending changes.
  committed: List<Int>,
  // What the committed crews leave of the caps.
  places: Places,
}
  claim @coverage.size == @calendar.problem.demand.size and @committed.size == @coverage.size
  claim @minimum.size == @coverage.size and every slot in 0..@minimum.size {
    @minimum[slot] == (@calendar.problem.minimum.get(slot) else 0)
  }
  claim are_in_order(@crews)
    and are_distinct(@crews)
    and are_staffed(@crews)
    and are_legal(@crews, @calendar)
  claim are_distinct(@pending) and are_legal(@pending, @calendar)
  claim every slot in 0..@committed.size { @committed[slot] == workers_in(@crews, slot, @calendar) }
  claim @coverage.size == @committed.size and every slot in 0..@coverage.size {
    @coverage[slot] == @committed[slot] + workers_in(@pending, slot, @calendar)
  }
  claim is_recount(@totals, @calendar.problem, @committed) and @totals.shifts == @crews.size
  claim keeps_step(@pending_effect, Effect {}, @calendar.problem, @coverage, @committed)
  claim @places.are_left_by(@crews, @calendar) and are_within_caps(@crews, @calendar)

pub fn Roster.new(calendar: Calendar) -> Roster {
  claim never panics
  claim result.calendar == calendar and result.crews.size == 0 and result.is_settled()

  problem = calendar.problem
  minimum = List.filled_by(problem.slots(), slot => problem.minimum_at(slot))
  totals = Effect { shortage: problem.demand.sum(), deficit: problem.minimum.sum() }
  coverage = List.filled(problem.slots(), 0)
  places = Places.new(calendar)
  Roster { calendar, minimum, totals, committed: coverage, coverage, places }
}

pub fn Roster.slots(self) -> Size { @coverage.size }

// The most workers that any slot calls for.
pub fn Roster.peak(self) -> Int {
  max(@calendar.problem.demand.max() else 0, @minimum.max() else 0)
}

pub fn Roster.score(self) -> Score { @totals.score(@calendar.problem.costs) }

pub fn Roster.deficit_at(self, slot: Int) -> Int { max(minus(@minimum[slot], @coverage[slot]), 0) }

// How many more workers the slot could use, for its demand or for its minimum.
pub inline fn Roster.gap_at(self, slot: Int) -> Int {
  wanted = max(@calendar.problem.demand[slot], @minimum[slot])
  wanted - @coverage[slot].clamp(0, wanted)
}

// Lists the gap in each slot that the shift works on the day.
pub fn Roster.gaps_on(self, day: Int, shift: Candidate) -> List<Int> {
  proved require shift.is_made_for(@calendar) and 0 <= day < @calendar.days
  claim never panics
  claim are_between(result, 0, max_number)

  var gaps = List<Int>()
  gaps.reserve(shift.length)
  shift.each_slot_worked(day, @calendar, slot => gaps.push(@gap_at(slot)))
  gaps
}

pub fn Roster.shifts(self) -> List<DailyShift> { @crews.map(crew => crew.daily_shift()) }

// The workers that the shift will have on each day after a commit.
pub fn Roster.planned_counts(self, shift: Candidate) -> List<Int> {
  claim never panics except [plus]
  claim result.size == @calendar.days
  claim if @is_settled() {
    every day in 0..result.size {
      result[day] == @planned(shift.hours(), day) and 0 <= result[day] <= max_number
    }
  }

  var counts = if find(@crews, shift) is some(index) {
    @crews[index].counts
  } else {
    List.filled(@calendar.days, 0)
  }

  if @pending.first_where(other => other.shift.is_same_shift(shift)) is some(change) {
    add_counts(edit counts, change.counts)
  }

  counts
}

// As many of these workers as the cap on the rule's length leaves room for on the day.
pub inline fn Roster.within_cap(self, rule_index: Int, day: Int, workers: Int) -> Int {
  spec length = @calendar.problem.rules[rule_index].length
  proved require 0 <= rule_index < @calendar.problem.rules.size and 0 <= day < @calendar.days
  proved require workers >= 0
  claim never panics except [minus]
  claim 0 <= result <= workers and (result == 0 or @has_places(length, day, result))
  claim result == workers or not @has_places(length, day, result + 1)

  left =
    @places.left_after(@pending, rule_index, day, @calendar, proof_only(@crews)) else return workers
  left.clamp(0, workers)
}

// The shifts that have changes pending, from the last to the first.
pub fn Roster.changed_shifts(self) -> List<Candidate> {
  claim every shift in result { shift.is_made_for(@calendar) }

  List.filled_by(@pending.size, i => @pending[@pending.size - 1 - i].shift)
}

pub fn Roster.crews_starting_at(self, slot: Int) -> List<Crew> {
  proved require 0 <= slot < @coverage.size
  claim every crew in result { @has(crew) and crew.shift.start == slot }
  claim every crew in @crews { crew.shift.start != slot or result.has(crew) }

  copy @crews[first_from(@crews, slot)..first_from(@crews, slot + 1)]
}

// Adds the crew's counts to its shift. A negative one takes workers off.
pub fn Roster.change(edit self, take crew: Crew) {
  proved require crew.is_legal(@calendar)
    and are_between(crew.counts, -2 * max_number, 2 * max_number)
  claim never panics except [plus, minus]
  claim @has_changed(old self, crew.hours(), crew.counts)

  proof made_shift_fits(crew.shift, @calendar)
  add_crew(edit @coverage, edit @pending_effect, @calendar, crew)
  add_pending(edit @pending, crew, proof_only(@crews), proof_only(@calendar))
}

// Takes the crew's counts off its shift.
pub fn Roster.remove(edit self, crew: Crew) {
  proved require @could_have(crew)
  claim never panics except [plus, minus]
  claim @has_same_base(old self)

  @change(crew.with_counts(crew.counts.map(count => -count)))
}

// Adds workers to the shift on just one day, or takes them off if the number is negative.
pub fn Roster.change_day(edit self, shift: Candidate, day: Int, workers: Int) {
  proved require shift.is_made_for(@calendar) and is_open(shift.hours(), day, @calendar)
  proved require -max_number <= workers <= max_number
  claim never panics except [plus, minus]
  claim @has_same_base(old self)
  claim every slot in 0..@coverage.size {
    @coverage[slot]
      == (old @coverage)[slot]
        + if working_day(shift.hours(), slot, @calendar) == day { workers } else { 0 }
  }

  claim if (old self).can_commit()
      and 0 <= (old self).planned(shift.hours(), day) + workers <= max_number
      and (workers <= 0 or (old self).has_places(shift.length, day, workers)) {
    @can_commit()
  }

  claim @planned_size()
    == (old self).planned_size() + opened((old self).planned_total(shift.hours()), workers)

  @change(Crew { shift, counts: @calendar.only_on(day, workers) })
}

fn add_pending(
  edit pending: List<Crew>,
  take change: Crew,
  _crews: ProofOnly<List<Crew>>,
  _calendar: ProofOnly<Calendar>,
) {
  proved require are_distinct(pending)
    and are_legal(pending, _calendar)
    and change.is_legal(_calendar)
  claim are_distinct(pending) and are_legal(pending, _calendar)
  claim has_gained(pending, old pending, change, _calendar)
  claim openings(_crews, pending)
    == openings(_crews, old pending) + opened(
      total_on(_crews, change.hours()) + total_on(old pending, change.hours()),
      change.counts.sum(),
    )

  proof workers_on_one(pending, change.hours())
  if pending.find_where(other => other.shift.is_same_shift(change.shift)) is some(index) {
    add_counts(edit pending[index].counts, change.counts)
  } else {
    pending.push(change)
  }
}

// Returns the pending changes' effect if each of them closed a shift, which is the best that it
// could be. It's much quicker to find than the real one.
pub fn Roster.best_case(self) -> Effect { Effect { ..@pending_effect, shifts: -@pending.size } }

// Returns what the pending changes would do, or none if they'd put a count out of range or go over
// a cap.
pub fn Roster.effect(self) -> Effect? {
  claim never panics except [plus, minus]
  claim (result is not none) == @can_commit()
  claim if result is some(effect) {
    effect.shifts == @planned_size() - @crews.size and @adds_up(effect)
  }

  if not @places.have_room_for(@pending, @calendar, proof_only(@crews)) { return none }

  var effect = @pending_effect
  for done, change in @pending {
    invariant every i in 0..done {
      every day: Int { 0 <= @planned(@pending[i].hours(), day) <= max_number }
    }

    invariant effect.shifts == openings(@crews, @pending[..done])

    proof workers_on_one(@crews, change.hours())
    before = if find(@crews, change.shift) is some(index) { @crews[index].counts[..] } else { [] }
    prove every day: Int {
      @planned(change.hours(), day) == on_day(before, day) + on_day(change.counts, day)
    }

    proof sum_is_positive(before)
    effect.shifts += Int(try is_worked(before, change.counts)) - Int(not before.is_empty())
  }

  prove every hours: Shift {
    every day: Int { 0 <= @planned(hours, day) <= max_number }
  } by {
    workers_on_one(@crews, hours)
  }

  effect
}

// Whether anyone works a shift after a change, or none if a count is then out of range. A new shift
// has no counts before.
inline fn is_worked(before: [Int], change: [Int]) -> Bool? {
  proved require before.size == 0 or before.size == change.size
  claim (result is not none)
    == every day in 0..change.size { 0 <= on_day(before, day) + change[day] <= max_number }
  claim if result is some(worked) { worked == (before.sum() + change.sum() > 0) }

  var worked = false
  for day, workers in change {
    spec so_far = before[..min(day, before.size)].sum() + change[..day].sum()

    invariant so_far >= 0 and worked == (so_far > 0)

    after = plus(before.get(day) else 0, workers)
    if not (0 <= after <= max_number) { return none }
    if after > 0 { worked = true }
  }

  worked
}

pub fn Roster.commit(edit self) {
  proved require @can_commit()
  claim never panics except [plus, minus]
  claim @calendar == old @calendar and @coverage == old @coverage and @is_settled()
  claim @crews.size == (old self).planned_size()

  slots = @slots()
  while @pending.pop() is some(change) {
    invariant are_in_order(@crews)
      and are_distinct(@crews)
      and are_staffed(@crews)
      and are_legal(@crews, @calendar)
    invariant every hours: Shift {
      every day: Int {
        0 <= workers_on(@crews, hours, day) + workers_on(@pending, hours, day) <= max_number
      }
    }

    invariant every slot in 0..slots {
      @coverage[slot] == workers_in(@crews, slot, @calendar) + workers_in(@pending, slot, @calendar)
    }

    invariant @crews.size + openings(@crews, @pending) == (old self).planned_size()
    invariant @places.are_left_by(@crews, @calendar)
    invariant every length: Int {
      every day: Int {
        starters(@crews, length, day) + starters(@pending, length, day)
          == (old self).planned_starters(length, day)
      }
    }

    invariant @committed.size == slots and every slot in 0..slots {
      @committed[slot] == @coverage[slot]
        or @committed[slot] + workers_in(@pending, slot, @calendar) == @coverage[slot]
    }

    proof made_shift_fits(change.shift, @calendar)
    change.copy_slots(edit @committed, @coverage, @calendar)
    @places.give_to(change, @calendar, proof_only(@crews))

    spec before = @crews
    apply(edit @crews, change, proof_only(@calendar))
    prove every other in @pending {
      total_on(@crews, other.hours()) == total_on(before, other.hours())
    }

    prove openings(@crews, @pending) == openings(before, @pending)
  }

  prove @committed == @coverage
  @totals.shortage = plus(@totals.shortage, @pending_effect.shortage)
  @totals.surplus = plus(@totals.surplus, @pending_effect.surplus)
  @totals.deficit = plus(@totals.deficit, @pending_effect.deficit)
  @totals.shifts = @crews.size
  @pending_effect = Effect {}
}

fn apply(edit crews: List<Crew>, take change: Crew, _calendar: ProofOnly<Calendar>) {
  proved require are_in_order(crews)
    and are_distinct(crews)
    and are_staffed(crews)
    and are_legal(crews, _calendar)
  proved require change.is_legal(_calendar) and every day: Int {
    0 <= workers_on(crews, change.hours(), day) + on_day(change.counts, day) <= max_number
  }

  claim are_in_order(crews)
    and are_distinct(crews)
    and are_staffed(crews)
    and are_legal(crews, _calendar)
  claim has_gained(crews, old crews, change, _calendar)
  claim crews.size
    == old crews.size + opened(total_on(old crews, change.hours()), change.counts.sum())

  if find(crews, change.shift) is some(index) {
    add_counts(edit crews[index].counts, change.counts)
    if crews[index].counts.all(count => count == 0) { _ = crews.remove(index) }
  } else if change.counts.any(count => count != 0) {
    crews.insert(first_from(crews, change.shift.start), change)
  }
}

pub fn Roster.undo(edit self) {
  claim never panics
  claim @has_same_base(old self) and @is_settled()

  while @pending.pop() is some(change) {
    invariant @coverage.size == @committed.size and every slot in 0..@coverage.size {
      @coverage[slot] == @committed[slot]
        or @coverage[slot] == @committed[slot] + workers_in(@pending, slot, @calendar)
    }

    proof made_shift_fits(change.shift, @calendar)
    change.copy_slots(edit @coverage, @committed, @calendar)
  }

  prove @coverage == @committed
  @pending_effect = Effect {}
}

// Tries a change on one day, and undoes it.
pub fn Roster.score_of_change(edit self, shift: Candidate, day: Int, workers: Int) -> Score {
  proved require @is_settled()
    and shift.is_made_for(@calendar)
    and is_open(shift.hours(), day, @calendar)
  proved require 0 <= @planned(shift.hours(), day) + workers <= max_number
  proved require workers <= 0 or @has_places(shift.length, day, workers)
  claim never panics except [plus, minus]
  claim @has_same_base(old self) and @is_settled() and @coverage == old @coverage

  proof settled_counts(self)
  @change_day(shift, day, workers)
  effect = @effect() else panic("the count stays in range, and within its cap")
  @undo()
  effect.score(@calendar.problem.costs)
}

// Returns the index of the first crew that starts in the slot or later.
fn first_from(crews: [Crew], slot: Int) -> Size {
  proved require are_in_order(crews)
  claim result <= crews.size
    and every i in 0..crews.size { (i < result) == (crews[i].shift.start < slot) }

  crews.partition_point(crew => crew.shift.start < slot)
}

fn find(crews: [Crew], shift: Candidate) -> Int? {
  proved require are_in_order(crews) and are_distinct(crews)
  claim if result is some(index) {
    0 <= index < crews.size and crews[index].hours() == shift.hours()
  } else {
    every other in crews { other.hours() != shift.hours() }
  }

  for index in first_from(crews, shift.start)..crews.size {
    if crews[index].shift.start != shift.start { break }
    if crews[index].shift.is_same_shift(shift) { return index }
  }

  none
}

// The claims are written in these terms.

// Nothing is pending.
pub spec fn Roster.is_settled(self) -> Bool { @pending.size == 0 }

pub spec fn Roster.has(self, crew: Crew) -> Bool { @crews.has(crew) }

pub spec fn Roster.has_shift(self, shift: Candidate) -> Bool {
  any crew in @crews { crew.shift == shift }
}

pub spec fn Roster.is_within_limit(self) -> Bool {
  @crews.size <= (@calendar.problem.max_shifts else @crews.size)
}

pub spec fn Roster.meets_minimum(self) -> Bool {
  every slot in 0..@minimum.size { @coverage[slot] >= @minimum[slot] }
}

// The two differ at most in what's pending.
pub spec fn Roster.has_same_base(self, other: Roster) -> Bool {
  @calendar == other.calendar
    and @crews == other.crews
    and @totals == other.totals
    and @committed == other.committed
}

pub spec fn Roster.could_have(self, crew: Crew) -> Bool {
  crew.is_legal(@calendar) and are_between(crew.counts, 0, max_number)
}

// There's a number of workers for each day, and a change could add that many.
pub spec fn Roster.has_days_for(self, workers: [Int]) -> Bool {
  workers.size == @calendar.days and are_between(workers, 0, 2 * max_number)
}

// The two differ by just these pending workers on one shift.
pub spec fn Roster.has_changed(self, before: Roster, shift: Shift, workers: [Int]) -> Bool {
  @has_same_base(before)
    and @coverage.size == before.coverage.size
    and (every slot in 0..@coverage.size {
      @coverage[slot] == before.coverage[slot] + at_work(shift, workers, slot, @calendar)
    })
    and (every hours: Shift {
      every day: Int {
        @planned(hours, day)
          == before.planned(hours, day) + if hours == shift { on_day(workers, day) } else { 0 }
      }
    })
    and (every hours: Shift {
      @planned_total(hours)
        == before.planned_total(hours) + if hours == shift { workers.sum() } else { 0 }
    })
    and (every length: Int {
      every day: Int {
        @planned_starters(length, day)
          == before.planned_starters(length, day)
            + if length == shift.length { on_day(workers, day) } else { 0 }
      }
    })
    and @planned_size()
      == before.planned_size() + opened(before.planned_total(shift), workers.sum())
}

// The workers that a shift will have on one day after a commit.
pub spec fn Roster.planned(self, hours: Shift, day: Int) -> Int {
  workers_on(@crews, hours, day) + workers_on(@pending, hours, day)
}

pub spec fn Roster.planned_total(self, hours: Shift) -> Int {
  total_on(@crews, hours) + total_on(@pending, hours)
}

// The number of shifts that there will be after a commit.
pub spec fn Roster.planned_size(self) -> Int { @crews.size + openings(@crews, @pending) }

// The workers who will start shifts of one length on one day after a commit.
pub spec fn Roster.planned_starters(self, length: Int, day: Int) -> Int {
  starters(@crews, length, day) + starters(@pending, length, day)
}

// This many more can start shifts of the length on the day, without going over a cap.
pub spec fn Roster.has_places(self, length: Int, day: Int, workers: Int) -> Bool {
  every cap in @calendar.problem.caps {
    cap.length != length or @planned_starters(length, day) + workers <= cap.most
  }
}

pub spec fn Roster.keeps_to_caps(self) -> Bool {
  every cap in @calendar.problem.caps {
    every day in 0..@calendar.days { @planned_starters(cap.length, day) <= cap.most }
  }
}

pub spec fn Roster.can_commit(self) -> Bool {
  @keeps_to_caps() and every hours: Shift {
    every day: Int { 0 <= @planned(hours, day) <= max_number }
  }
}

// The effect is what lies between the totals and a recount of the coverage.
pub spec fn Roster.adds_up(self, effect: Effect) -> Bool {
  (demand, minimum) = (@calendar.problem.demand, @calendar.problem.minimum)
  @totals.shortage + effect.shortage == excess(demand, @coverage, demand.size)
    and @totals.surplus + effect.surplus == excess(@coverage, demand, demand.size)
    and @totals.deficit + effect.deficit == excess(minimum, @coverage, minimum.size)
}

spec fn is_recount(totals: Effect, problem: Problem, coverage: [Int]) -> Bool {
  totals.shortage == excess(problem.demand, coverage, problem.demand.size)
    and totals.surplus == excess(coverage, problem.demand, problem.demand.size)
    and totals.deficit == excess(problem.minimum, coverage, problem.minimum.size)
}

// 1 if adding these workers opens a shift, and -1 if it closes one.
pub spec fn opened(count: Int, workers: Int) -> Int { Int(count + workers > 0) - Int(count > 0) }

spec fn openings(crews: [Crew], changes: [Crew]) -> Int {
  changes.sum(change => opened(total_on(crews, change.hours()), change.counts.sum()))
}

// The crews have gained the change's workers, on its shift and in its slots.
spec fn has_gained(crews: [Crew], before: [Crew], change: Crew, calendar: Calendar) -> Bool {
  (every hours: Shift {
    every day: Int {
      workers_on(crews, hours, day)
        == workers_on(before, hours, day)
          + if hours == change.hours() { on_day(change.counts, day) } else { 0 }
    }
  })
    and (every hours: Shift {
      total_on(crews, hours)
        == total_on(before, hours) + if hours == change.hours() { change.counts.sum() } else { 0 }
    })
    and (every length: Int {
      every day: Int {
        starters(crews, length, day)
          == starters(before, length, day)
            + if length == change.shift.length { on_day(change.counts, day) } else { 0 }
      }
    })
    and every slot in 0..calendar.problem.demand.size {
      workers_in(crews, slot, calendar)
        == workers_in(before, slot, calendar)
          + at_work(change.hours(), change.counts, slot, calendar)
    }
}

spec fn are_in_order(crews: [Crew]) -> Bool {
  every j in 0..crews.size {
    every i in 0..j { crews[i].shift.start <= crews[j].shift.start }
  }
}

spec fn are_staffed(crews: [Crew]) -> Bool {
  every crew in crews { staffed(crew.counts, crew.counts.size) }
}

// With nothing pending, the plan is just the crews.
pub proof fn settled_counts(roster: Roster) {
  require roster.is_settled()
  claim roster.can_commit() and roster.planned_size() == roster.crews.size
  claim every crew in roster.crews {
    roster.planned_total(crew.hours()) == crew.counts.sum() > 0 and every day: Int {
      roster.planned(crew.hours(), day) == on_day(crew.counts, day)
    }
  }

  prove every hours: Shift {
    every day: Int { 0 <= roster.planned(hours, day) <= max_number }
  }
}

pub proof fn settled_totals(roster: Roster) {
  require roster.is_settled()
  claim roster.totals.shortage >= 0 and roster.totals.surplus >= 0
  claim roster.totals.deficit >= 0 and (roster.totals.deficit == 0) == roster.meets_minimum()
  claim if roster.totals.shortage <= 0 {
    every slot in 0..roster.coverage.size {
      roster.coverage[slot] >= roster.calendar.problem.demand[slot]
    }
  }

  claim every slot in 0..roster.coverage.size {
    roster.coverage[slot] == workers_in(roster.crews, slot, roster.calendar) >= 0
  }

  prove roster.coverage == roster.committed

  no_excess(roster.calendar.problem.minimum, roster.coverage)
}

proof fn no_excess(wanted: [Int], coverage: [Int]) {
  require wanted.size <= coverage.size
  claim excess(wanted, coverage, wanted.size) >= 0
  claim (excess(wanted, coverage, wanted.size) == 0)
    == every slot in 0..wanted.size { coverage[slot] >= wanted[slot] }
}
