// What adding or removing workers does to a plan's totals, and how good that is.

import ../calendar { Calendar }
import ../daily_plan { days_never_overlap }
import ../plan { excess }
import ../problem { Costs, Problem, makes_sense, max_number }
import ../tally { minus, plus }
import ./candidate { Candidate, working_day, works }
import ./crew { Crew, at_work }

// What some changes add to each of a plan's totals. The deficit is its shortage of the minimum.
pub data Effect { shortage: Int = 0, surplus: Int = 0, deficit: Int = 0, shifts: Int = 0 }

// Lower is better, and an earlier field outweighs any amount of a later one.
pub data Score { deficit: Int = 0, cost: i128 = 0, shifts: Int = 0, waste: Int = 0 }

Score is Ordered

pub fn Effect.score(self, costs: Costs) -> Score {
  cost = costs.total(@shortage, @surplus, @shifts)
  Score { deficit: @deficit, cost, shifts: @shifts, waste: plus(@shortage, @surplus) }
}

// Adds the crew's workers to each slot that they work, and adds what that does to the effect.
pub inline fn add_crew(edit coverage: [Int], edit effect: Effect, calendar: Calendar, crew: Crew) {
  proved require coverage.size == calendar.problem.demand.size
    and crew.shift.fits(calendar.slots_per_day)
  proved require crew.counts.size == calendar.days
  claim every slot in 0..coverage.size {
    coverage[slot] == (old coverage)[slot] + at_work(crew.hours(), crew.counts, slot, calendar)
  }

  claim keeps_step(effect, old effect, calendar.problem, coverage, old coverage)

  for day, count in crew.counts {
    invariant every slot in 0..coverage.size {
      coverage[slot]
        == (old coverage)[slot]
          + if working_day(crew.hours(), slot, calendar) < day {
            at_work(crew.hours(), crew.counts, slot, calendar)
          } else {
            0
          }
    }

    if count == 0 { continue }
    proof days_never_overlap(crew.hours(), day, calendar)
    add_day(
      edit coverage,
      edit effect,
      calendar.problem,
      crew.shift,
      calendar.slot_at(day, crew.shift.start),
      count,
    )
  }
}

// The same for one day, on which the shift begins in the slot `begin`.
inline fn add_day(
  edit coverage: [Int],
  edit effect: Effect,
  problem: Problem,
  shift: Candidate,
  begin: Int,
  workers: Int,
) {
  proved require makes_sense(problem)
    and coverage.size == problem.demand.size
    and shift.fits(coverage.size)
    and 0 <= begin < coverage.size
  claim every slot in 0..coverage.size {
    coverage[slot]
      == (old coverage)[slot]
        + if works(shift.hours(), begin, slot, coverage.size) { workers } else { 0 }
  }

  claim keeps_step(effect, old effect, problem, coverage, old coverage)

  slots = coverage.size
  for index in 0..shift.breaks.size + 1 {
    invariant every slot in 0..slots {
      coverage[slot]
        == (old coverage)[slot]
          + if shift.works_early(index, begin, slot, slots) { workers } else { 0 }
    }

    (from, to) = shift.stretch(index, begin, slots)
    if from < slots {
      add_range(edit coverage, edit effect, problem, from, min(to, slots), workers)
    }

    if to > slots {
      add_range(edit coverage, edit effect, problem, max(from - slots, 0), to - slots, workers)
    }
  }
}

inline fn add_range(
  edit coverage: [Int],
  edit effect: Effect,
  problem: Problem,
  from: Int,
  to: Int,
  workers: Int,
) {
  proved require coverage.size == problem.demand.size and 0 <= from <= to <= coverage.size
  proved require problem.minimum.size == 0 or problem.minimum.size == coverage.size
  claim every slot in 0..coverage.size {
    coverage[slot] == (old coverage)[slot] + if from <= slot < to { workers } else { 0 }
  }

  claim keeps_step(effect, old effect, problem, coverage, old coverage)

  shortage = added_shortage(problem.demand[from..to], coverage[from..to], workers)
  if not problem.minimum.is_empty() {
    deficit = added_shortage(problem.minimum[from..to], coverage[from..to], workers)
    effect.deficit = plus(effect.deficit, deficit)
  }

  // Any added work that didn't reduce the shortage is surplus.
  effect.shortage = plus(effect.shortage, shortage)
  effect.surplus = plus(effect.surplus, plus((to - from) * workers, shortage))
  add_to_range(edit coverage, from, to, workers)
  proof range_shortage(problem.demand, old coverage, coverage, from, to, workers)
  proof if problem.minimum.size > 0 {
    range_shortage(problem.minimum, old coverage, coverage, from, to, workers)
  }
}

inline fn add_to_range(edit coverage: [Int], from: Int, to: Int, workers: Int) {
  claim every slot in 0..coverage.size {
    coverage[slot] == (old coverage)[slot] + if from <= slot < to { workers } else { 0 }
  }

  for edit present in coverage[from..to] { present = plus(present, workers) }
}

fn added_shortage(wanted: [Int], coverage: [Int], workers: Int) -> Int {
  require wanted.size == coverage.size <= max_number
    and -2 * max_number <= workers <= 2 * max_number
  claim result
    == range_list(0, coverage.size).sum(slot => shortage_step(wanted, coverage, slot, workers))

  var total = 0
  for slot, present in coverage {
    missing = minus(wanted[slot], present)

    // This is max(missing - workers, 0) - max(missing, 0), in a form that needs no overflow guards.
    total += max(missing, workers) - max(missing, 0) - workers
  }

  total
}

// The claims are written in these terms.

// The effect has changed by just what the change in coverage did to the totals.
pub spec fn keeps_step(
  effect: Effect,
  earlier: Effect,
  problem: Problem,
  after: [Int],
  before: [Int],
) -> Bool {
  (demand, minimum) = (problem.demand, problem.minimum)
  effect.shortage - earlier.shortage
      == excess(demand, after, demand.size) - excess(demand, before, demand.size)
    and effect.surplus - earlier.surplus
      == excess(after, demand, demand.size) - excess(before, demand, demand.size)
    and effect.deficit - earlier.deficit
      == excess(minimum, after, minimum.size) - excess(minimum, before, minimum.size)
    and effect.shifts == earlier.shifts
}

spec fn shortage_step(wanted: [Int], coverage: [Int], slot: Int, workers: Int) -> Int {
  missing = (wanted.get(slot) else 0) - (coverage.get(slot) else 0)
  max(missing - workers, 0) - max(missing, 0)
}

proof fn range_shortage(
  wanted: [Int],
  before: [Int],
  after: [Int],
  from: Int,
  to: Int,
  workers: Int,
) {
  spec slots = wanted.size

  require before.size == slots and after.size == slots and 0 <= from <= to <= slots
  require every slot in 0..slots {
    after[slot] == before[slot] + if from <= slot < to { workers } else { 0 }
  }

  spec added = range_list(0, to - from)
    .sum(at => shortage_step(wanted[from..to], before[from..to], at, workers))
  claim excess(wanted, after, slots) == excess(wanted, before, slots) + added
  claim excess(after, wanted, slots)
    == excess(before, wanted, slots) + added + (to - from) * workers

  prove every n in 0..slots + 1 {
    done = min(max(n - from, 0), to - from)
    some_of =
      range_list(0, done).sum(at => shortage_step(wanted[from..to], before[from..to], at, workers))
    excess(wanted, after, n) == excess(wanted, before, n) + some_of
      and excess(after, wanted, n) == excess(before, wanted, n) + some_of + done * workers
  }
}
