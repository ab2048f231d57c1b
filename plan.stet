// Counts what a set of shifts covers and costs. Every Plan is made here.

import ./problem { BadProblem, Problem, days_make_sense, has_fault, makes_sense, max_number }
import ./shift { Shift, alternates, on_break, permitted, permitted_alternates }
import ./tally { minus, plus }

pub type Plan {
  pub readonly shifts: List<Shift>,
  // The workers in each slot who aren't on a break.
  pub readonly coverage: List<Int>,
  // How far the coverage is below the demand, and how far above, added up over the slots.
  pub readonly shortage: Int,
  pub readonly surplus: Int,
  // The price of the shortage, the surplus and the shifts.
  pub readonly cost: i128,
}

Plan is Equal

// Why some shifts aren't a plan. A `shift` is an index into the list that was given.
pub type BadPlan =
  | not_permitted(shift: Int)
  | bad_count(shift: Int)
  | too_many_shifts
  | below_minimum(slot: Int)
  | over_cap(length: Int)

BadPlan is Shown {
  fn text(self) -> Text {
    match self {
      :not_permitted(shift) => "shift {shift} isn't one that the rules permit"
      :bad_count(shift) => "shift {shift}'s count must be from 1 to {max_number.with_commas()}"
      :too_many_shifts => "there are more shifts than max_shifts"
      :below_minimum(slot) => "slot {slot} is below its minimum"
      :over_cap(length) => "more people start shifts of length {length} than its cap allows"
    }
  }
}

pub fn evaluate(problem: Problem, shifts: [Shift]) -> Plan fails BadProblem | BadPlan {
  claim never panics except [plus, minus]
  claim succeeds
    == (makes_sense(problem) and days_make_sense(problem, none) and acceptable(problem, shifts))
  claim if succeeds { result.shifts == shifts and reports_truly(problem, result) }
  claim if fails BadProblem(fault) { has_fault(problem, none, fault) }
  claim if fails BadPlan(flaw) {
    makes_sense(problem) and days_make_sense(problem, none) and has_flaw(problem, shifts, flaw)
  }

  if problem.fault() is some(fault) { fail fault }
  if not problem.has_room_for(shifts.size) { fail BadPlan.too_many_shifts }
  for index, shift in shifts {
    if not (1 <= shift.count <= max_number) { fail BadPlan.bad_count(index) }
    if not shift.is_permitted(problem) { fail BadPlan.not_permitted(index) }
  }

  for cap in problem.caps {
    people = shifts.sum(shift => if shift.length == cap.length { i128(shift.count) } else { 0 })
    if people > cap.most { fail BadPlan.over_cap(cap.length) }
  }

  prove every shift in shifts { alternates(shift.breaks, shift.length) } by {
    permitted_alternates(shift, problem)
  }

  coverage = count_coverage(shifts, problem.slots())
  for slot, least in problem.minimum {
    if coverage[slot] < least { fail BadPlan.below_minimum(slot) }
  }

  shortage = total_excess(problem.demand, coverage)
  surplus = total_excess(coverage, problem.demand)
  cost = problem.costs.total(shortage, surplus, shifts.size)
  Plan { shifts, coverage, shortage, surplus, cost }
}

internal fn count_coverage(shifts: [Shift], slots: Size) -> List<Int> {
  require shifts.all(shift => 0 <= shift.start < slots and 0 <= shift.length <= slots)
  proved require every shift in shifts { alternates(shift.breaks, shift.length) }
  claim result.size == slots
  claim every slot in 0..slots { result[slot] == heads(shifts, slot, slots) }
  claim result.sum() == total_work(shifts)

  var coverage = List.filled(slots, 0)
  for shift in shifts { add_coverage(edit coverage, shift) }

  coverage
}

fn add_coverage(edit coverage: [Int], shift: Shift) {
  require 0 <= shift.start < coverage.size and 0 <= shift.length <= coverage.size
  proved require alternates(shift.breaks, shift.length)
  claim every slot in 0..coverage.size {
    coverage[slot] == (old coverage)[slot] + heads_from(shift, slot, coverage.size)
  }

  claim coverage.sum() == (old coverage).sum() + work_before(shift, shift.length)

  for offset in 0..shift.length {
    invariant every slot in 0..coverage.size {
      coverage[slot]
        == (old coverage)[slot]
          + if slots_into(shift, slot, coverage.size) < offset {
            heads_from(shift, slot, coverage.size)
          } else {
            0
          }
    }

    if shift.breaks.any(pause => pause.offset <= offset < pause.offset + pause.length) { continue }
    slot_worked = (shift.start + offset) % coverage.size
    coverage[slot_worked] = plus(coverage[slot_worked], shift.count)
  }
}

// Adds up how far one curve is above another, wherever it is.
internal fn total_excess(upper: [Int], lower: [Int]) -> Int {
  require upper.size == lower.size
  claim result == excess(upper, lower, upper.size)

  var total = 0
  for slot, height in upper {
    if height > lower[slot] { total = plus(total, minus(height, lower[slot])) }
  }

  total
}

// The claims are written in these terms, which share no code with the functions above.

// Every shift is permitted and has someone on it, there aren't too many, no length is over its cap,
// and no slot is below its minimum.
pub spec fn acceptable(problem: Problem, shifts: [Shift]) -> Bool {
  (every shift in shifts { staffed(shift) and permitted(shift, problem) })
    and (if problem.max_shifts is some(most) { shifts.size <= most } else { true })
    and (every cap in problem.caps { people_on(shifts, cap.length) <= cap.most })
    and every slot, least in problem.minimum { heads(shifts, slot, problem.demand.size) >= least }
}

// The shifts really have this flaw, in the shift, the slot or the length that it names.
pub spec fn has_flaw(problem: Problem, shifts: [Shift], flaw: BadPlan) -> Bool {
  match flaw {
    :not_permitted(i) => shifts.get(i) is some(shift) and not permitted(shift, problem)
    :bad_count(i) => shifts.get(i) is some(shift) and not staffed(shift)
    :too_many_shifts => problem.max_shifts is some(most) and shifts.size > most
    :below_minimum(slot) =>
      problem.minimum.get(slot) is some(least) and heads(shifts, slot, problem.demand.size) < least
    :over_cap(length) => any cap in problem.caps {
      cap.length == length and people_on(shifts, length) > cap.most
    }
  }
}

pub spec fn people_on(shifts: [Shift], length: Int) -> Int {
  shifts.sum(shift => if shift.length == length { shift.count } else { 0 })
}

spec fn staffed(shift: Shift) -> Bool { 1 <= shift.count <= max_number }

// Every number in the plan is what its shifts come to.
pub spec fn reports_truly(problem: Problem, plan: Plan) -> Bool {
  slots = problem.demand.size
  plan.coverage.size == slots
    and (every slot in 0..slots { plan.coverage[slot] == heads(plan.shifts, slot, slots) })
    and plan.coverage.sum() == total_work(plan.shifts)
    and plan.shortage == excess(problem.demand, plan.coverage, slots)
    and plan.surplus == excess(plan.coverage, problem.demand, slots)
    and plan.cost
      == plan.shortage * problem.costs.shortage
        + plan.surplus * problem.costs.surplus
        + plan.shifts.size * problem.costs.per_shift
}

pub spec fn heads(shifts: [Shift], slot: Int, slots: Int) -> Int {
  shifts.sum(shift => heads_from(shift, slot, slots))
}

pub spec fn heads_from(shift: Shift, slot: Int, slots: Int) -> Int {
  offset = slots_into(shift, slot, slots)
  if offset < shift.length and not on_break(shift, offset) { shift.count } else { 0 }
}

// How long ago the shift last started, which was yesterday if the slot is before its start.
pub spec fn slots_into(shift: Shift, slot: Int, slots: Int) -> Int {
  if slot >= shift.start { slot - shift.start } else { slots - shift.start + slot }
}

// This knows nothing of starts or of midnight. So if the coverage adds up to it, no work was lost
// or counted twice there, even if `slots_into` has the same mistake as the code.
pub spec fn total_work(shifts: [Shift]) -> Int {
  shifts.sum(shift => work_before(shift, shift.length))
}

spec fn work_before(shift: Shift, end: Int) -> Int {
  range_list(0, end).sum(offset => if on_break(shift, offset) { 0 } else { shift.count })
}

pub spec fn excess(upper: [Int], lower: [Int], slots: Int) -> Int {
  range_list(0, slots).sum(slot => max((upper.get(slot) else 0) - (lower.get(slot) else 0), 0))
}
