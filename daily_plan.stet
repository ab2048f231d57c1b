// Counts what some daily shifts cover and cost, by writing them out. Every DailyPlan is made here.

import ./calendar { Calendar }
import ./plan { count_coverage, excess, heads, slots_into, total_excess, total_work }
import ./problem { Cap, Problem, max_number }
import ./shift {
  DailyShift, Shift, alternates, follows_rule, hours_of, layout_alternates, on_break, permitted_on,
}
import ./tally { minus, plus }

pub type DailyPlan {
  pub readonly shifts: List<DailyShift>,
  // An ordinary shift for each day on which someone works one of those, in order of their starts,
  // which are slots of the whole period.
  pub readonly written_out: List<Shift>,
  // These are as in a Plan, and cover the whole period. Each daily shift is paid for once.
  pub readonly coverage: List<Int>,
  pub readonly shortage: Int,
  pub readonly surplus: Int,
  pub readonly cost: i128,
}

DailyPlan is Equal

// Why some daily shifts aren't a plan. A `shift` is an index into the list that was given.
pub type BadDailyPlan =
  // The day is the first on which the shift is worked but isn't permitted.
  | not_permitted(shift: Int, day: Int)
  | bad_counts(shift: Int)
  | too_many_shifts
  // The slot is one of the whole period.
  | below_minimum(slot: Int)
  // The day is the first on which this length is over its cap.
  | over_cap(length: Int, day: Int)

BadDailyPlan is Shown {
  fn text(self) -> Text {
    match self {
      :not_permitted(shift, day) => "shift {shift} isn't one that the rules permit on day {day}"
      :bad_counts(shift) =>
        "shift {shift} needs a count from 0 to {max_number.with_commas()} for each day, not all 0"
      :too_many_shifts => "there are more shifts than max_shifts"
      :below_minimum(slot) => "slot {slot} is below its minimum"
      :over_cap(length, day) =>
        "more people start shifts of length {length} on day {day} than its cap allows"
    }
  }
}

pub fn evaluate(calendar: Calendar, shifts: [DailyShift]) -> DailyPlan fails BadDailyPlan {
  spec size = calendar.slots_per_day
  claim never panics except [plus, minus]
  claim succeeds == acceptable(calendar.problem, size, shifts)
  claim if succeeds {
    result.shifts == shifts and reports_truly(calendar.problem, size, result)
  }

  claim if fails flaw { has_flaw(calendar.problem, size, shifts, flaw) }

  problem = calendar.problem
  if not problem.has_room_for(shifts.size) { fail :too_many_shifts }
  for index, shift in shifts {
    if not has_good_counts(shift, calendar.days) { fail :bad_counts(index) }
    if calendar.first_refusal(shift.hours(), shift.counts) is some(day) {
      fail :not_permitted(index, day)
    }
  }

  prove every shift in shifts { fits_days(shift, calendar) } by { permitted_fits(shift, calendar) }
  for cap in problem.caps {
    if first_day_over(cap, shifts, calendar.days) is some(day) { fail :over_cap(cap.length, day) }
  }

  written_out = write_out(shifts, calendar)
  coverage = count_coverage(written_out, problem.slots())
  for slot, least in problem.minimum {
    if coverage[slot] < least { fail :below_minimum(slot) }
  }

  shortage = total_excess(problem.demand, coverage)
  surplus = total_excess(coverage, problem.demand)
  cost = problem.costs.total(shortage, surplus, shifts.size)
  DailyPlan { shifts, written_out, coverage, shortage, surplus, cost }
}

fn has_good_counts(shift: DailyShift, days: Int) -> Bool {
  claim result == staffed(shift.counts, days)

  shift.counts.size == days
    and shift.counts.all(count => 0 <= count <= max_number)
    and shift.counts.any(count => count > 0)
}

fn first_day_over(cap: Cap, shifts: [DailyShift], days: Int) -> Int? {
  proved require every shift in shifts { shift.counts.size == days }
  claim never panics
  claim keeps_cap_before(result else days, cap, shifts)
  claim if result is some(day) {
    0 <= day < days and people_on(shifts, cap.length, day) > cap.most
  }

  for day in 0..days {
    people =
      shifts.sum(shift => if shift.length == cap.length { i128(shift.counts[day]) } else { 0 })
    if people > cap.most { return day }
  }

  none
}

fn write_out(shifts: [DailyShift], calendar: Calendar) -> List<Shift> {
  spec size = calendar.slots_per_day
  spec slots = calendar.problem.demand.size
  proved require every shift in shifts { fits_days(shift, calendar) }
  claim never panics
  claim lists_each_day(result, shifts, size)
  claim every shift in result { fits_period(shift, slots) }
  claim every slot in 0..slots {
    heads(result, slot, slots) == daily_heads(shifts, slot, slots, size)
  }

  var written = List<Shift>()
  for shift in shifts { written.append(each_day(shift, calendar)) }

  written.sort_by(shift => shift.start)
  written
}

fn each_day(shift: DailyShift, calendar: Calendar) -> List<Shift> {
  spec size = calendar.slots_per_day
  spec slots = calendar.problem.demand.size
  proved require fits_days(shift, calendar)
  claim never panics
  claim result.size == shift.counts.count(count => count > 0)
  claim every one in result { fits_period(one, slots) and is_day_of(one, shift, size) }
  claim every slot in 0..slots {
    heads(result, slot, slots) == daily_heads_from(shift, slot, slots, size)
  }

  var written = List<Shift>()
  for day, count in shift.counts {
    invariant every slot in 0..slots {
      heads(written, slot, slots)
        == if working_day(hours_of(shift), slot, slots, size) < day {
          daily_heads_from(shift, slot, slots, size)
        } else {
          0
        }
    }

    proof days_never_overlap(hours_of(shift), day, calendar)
    if count > 0 {
      one = Shift { ..shift.hours(), start: calendar.slot_at(day, shift.start), count }

      written.push(one)
    }
  }

  written
}

// The claims are written in these terms, which share no code with the functions above.

// Every shift has someone on it and is permitted whenever it's worked, there aren't too many, no
// length is over its cap on any day, and no slot is below its minimum.
pub spec fn acceptable(problem: Problem, slots_per_day: Int, shifts: [DailyShift]) -> Bool {
  slots = problem.demand.size
  slots_per_day >= 1
    and (every shift in shifts { is_good(shift, problem, slots_per_day) })
    and (if problem.max_shifts is some(most) { shifts.size <= most } else { true })
    and (every cap in problem.caps { keeps_cap_before(slots / slots_per_day, cap, shifts) })
    and every slot, least in problem.minimum {
      daily_heads(shifts, slot, slots, slots_per_day) >= least
    }
}

// The shifts really have this flaw, in the shift, the day, the slot or the length that it names.
pub spec fn has_flaw(
  problem: Problem,
  slots_per_day: Int,
  shifts: [DailyShift],
  flaw: BadDailyPlan,
) -> Bool {
  slots = problem.demand.size
  slots_per_day >= 1 and match flaw {
    :not_permitted(i, day) => shifts.get(i) is some(shift)
      and permitted_before(shift, day, problem, slots_per_day)
      and not permitted_before(shift, day + 1, problem, slots_per_day)
    :bad_counts(i) =>
      shifts.get(i) is some(shift) and not staffed(shift.counts, slots / slots_per_day)
    :too_many_shifts => problem.max_shifts is some(most) and shifts.size > most
    :below_minimum(slot) => problem.minimum.get(slot) is some(least)
      and daily_heads(shifts, slot, slots, slots_per_day) < least
    :over_cap(length, day) => any cap in problem.caps {
      cap.length == length
        and keeps_cap_before(day, cap, shifts)
        and people_on(shifts, length, day) > cap.most
    }
  }
}

// The cap is kept on each day before the day `end`.
spec fn keeps_cap_before(end: Int, cap: Cap, shifts: [DailyShift]) -> Bool {
  every day in 0..end { people_on(shifts, cap.length, day) <= cap.most }
}

// The people who start a shift of this length on the day.
pub spec fn people_on(shifts: [DailyShift], length: Int, day: Int) -> Int {
  shifts.sum(shift => if shift.length == length { shift.counts.get(day) else 0 } else { 0 })
}

pub spec fn is_good(shift: DailyShift, problem: Problem, slots_per_day: Int) -> Bool {
  slots_per_day >= 1
    and staffed(shift.counts, problem.demand.size / slots_per_day)
    and permitted_before(shift, shift.counts.size, problem, slots_per_day)
}

pub spec fn staffed(counts: [Int], days: Int) -> Bool {
  counts.size == days
    and (every count in counts { 0 <= count <= max_number })
    and any count in counts { count > 0 }
}

// Before the day `end`, the shift is permitted on each day that it's worked.
spec fn permitted_before(
  shift: DailyShift,
  end: Int,
  problem: Problem,
  slots_per_day: Int,
) -> Bool {
  every day, count in shift.counts {
    if day < end and count != 0 { permitted_on(hours_of(shift), day, problem, slots_per_day) }
  }
}

// Every number in the plan is what its shifts come to, whether they're counted by the day or as
// they're written out.
pub spec fn reports_truly(problem: Problem, slots_per_day: Int, plan: DailyPlan) -> Bool {
  slots = problem.demand.size
  plan.coverage.size == slots
    and (every slot in 0..slots {
      plan.coverage[slot] == daily_heads(plan.shifts, slot, slots, slots_per_day)
    })
    and (every slot in 0..slots { plan.coverage[slot] == heads(plan.written_out, slot, slots) })
    and lists_each_day(plan.written_out, plan.shifts, slots_per_day)
    and plan.coverage.sum() == total_work(plan.written_out)
    and plan.shortage == excess(problem.demand, plan.coverage, slots)
    and plan.surplus == excess(plan.coverage, problem.demand, slots)
    and plan.cost
      == plan.shortage * problem.costs.shortage
        + plan.surplus * problem.costs.surplus
        + plan.shifts.size * problem.costs.per_shift
}

// The list has one ordinary shift for each day that a daily one is worked, in order of their
// starts.
spec fn lists_each_day(written: [Shift], shifts: [DailyShift], slots_per_day: Int) -> Bool {
  written.size == days_worked(shifts)
    and (every one in written { comes_from(one, shifts, slots_per_day) })
    and every i in 1..written.size { written[i - 1].start <= written[i].start }
}

spec fn days_worked(shifts: [DailyShift]) -> Int {
  shifts.sum(shift => shift.counts.count(count => count > 0))
}

spec fn comes_from(one: Shift, shifts: [DailyShift], slots_per_day: Int) -> Bool {
  any shift in shifts { is_day_of(one, shift, slots_per_day) }
}

spec fn is_day_of(one: Shift, shift: DailyShift, slots_per_day: Int) -> Bool {
  slots_per_day >= 1
    and one.start % slots_per_day == shift.start
    and one.length == shift.length
    and one.breaks == shift.breaks
    and one.count > 0
    and shift.counts.get(one.start / slots_per_day) == one.count
}

pub spec fn daily_heads(shifts: [DailyShift], slot: Int, slots: Int, slots_per_day: Int) -> Int {
  shifts.sum(shift => daily_heads_from(shift, slot, slots, slots_per_day))
}

pub spec fn daily_heads_from(shift: DailyShift, slot: Int, slots: Int, slots_per_day: Int) -> Int {
  shift.counts.get(working_day(hours_of(shift), slot, slots, slots_per_day)) else 0
}

// The day whose workers on this shift are at work in the slot, or -1 if it's no day's. No shift is
// longer than a day, so only those who began it most recently can be.
pub spec fn working_day(hours: Shift, slot: Int, slots: Int, slots_per_day: Int) -> Int {
  opaque
  if slots_per_day < 1 { return -1 }
  since_first = slots_into(hours, slot, slots)
  offset = since_first % slots_per_day
  if offset < hours.length and not on_break(hours, offset) {
    since_first / slots_per_day
  } else {
    -1
  }
}

pub spec fn slots_since(begin: Int, slot: Int, slots: Int) -> Int {
  if slot >= begin { slot - begin } else { slots - begin + slot }
}

spec fn fits_days(shift: DailyShift, calendar: Calendar) -> Bool {
  0 <= shift.start < calendar.slots_per_day
    and 0 <= shift.length <= calendar.slots_per_day
    and alternates(shift.breaks, shift.length)
    and shift.counts.size == calendar.days
    and every count in shift.counts { count >= 0 }
}

spec fn fits_period(shift: Shift, slots: Int) -> Bool {
  0 <= shift.start < slots and 0 <= shift.length <= slots and alternates(shift.breaks, shift.length)
}

proof fn permitted_fits(shift: DailyShift, calendar: Calendar) {
  require is_good(shift, calendar.problem, calendar.slots_per_day)
  claim fits_days(shift, calendar)

  if calendar.problem.rules.first_where(rule => follows_rule(hours_of(shift), rule)) is some(rule) {
    layout_alternates(shift.breaks, rule)
  }
}

// One day's workers are gone before the next day's begin.
pub proof fn days_never_overlap(hours: Shift, day: Int, calendar: Calendar) {
  spec size = calendar.slots_per_day
  spec slots = calendar.problem.demand.size

  require 0 <= hours.start < size and hours.length <= size and 0 <= day < calendar.days

  claim every slot in 0..slots {
    offset = slots_since(day * size + hours.start, slot, slots)
    (offset < hours.length and not on_break(hours, offset))
      == (working_day(hours, slot, slots, size) == day)
  }
}

// The harm that a cap is there to prevent: no one shift calls for more people than the team has, so
// a length with a cap of zero isn't in the plan at all.
pub proof fn no_shift_outgrows_its_cap(
  problem: Problem,
  slots_per_day: Int,
  shifts: List<DailyShift>,
  cap: Cap,
) {
  require acceptable(problem, slots_per_day, shifts) and problem.caps.has(cap)
  claim every shift in shifts {
    shift.length != cap.length
      or (cap.most > 0 and every count in shift.counts { count <= cap.most })
  }

  prove every shift in shifts {
    every day in 0..shift.counts.size {
      shift.length != cap.length or shift.counts[day] <= people_on(shifts, cap.length, day)
    }
  }
}
