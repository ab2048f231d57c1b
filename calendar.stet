// A problem's period, cut into days, and which shifts may be worked on each.

import ./problem { Problem, ShiftRule, days_make_sense, is_capped, makes_sense }
import ./shift { Shift, applies_on, permitted_on }

pub type Calendar {
  pub readonly problem: Problem,
  pub readonly slots_per_day: Int,
  pub readonly days: Int,
  // For each rule, whether it applies on each day.
  rule_days: List<List<Bool>>,
  // For each rule, the index of the cap on its length.
  rule_caps: List<Int?>,
}
  claim makes_sense(@problem) and days_make_sense(@problem, @slots_per_day)
  claim @slots_per_day >= 1 and @days >= 1 and @days == @problem.demand.size / @slots_per_day
  claim @days * @slots_per_day == @problem.demand.size
  claim @rule_days.size == @problem.rules.size
    and every i in 0..@rule_days.size { are_days_of(@rule_days[i], @problem.rules[i], @days) }
  claim @rule_caps.size == @problem.rules.size and every i in 0..@rule_caps.size {
    is_cap_on(@rule_caps[i], @problem.rules[i].length, @problem)
  }

pub fn Calendar.new(problem: Problem, slots_per_day: Int) -> Calendar {
  proved require makes_sense(problem) and days_make_sense(problem, slots_per_day)
  claim never panics
  claim result.problem == problem and result.slots_per_day == slots_per_day

  days = problem.slots() / slots_per_day
  Calendar {
    problem,
    slots_per_day,
    days,
    rule_days: problem.rules.map(rule => days_of(rule, days)),
    rule_caps: problem.rules.map(rule => problem.caps.find_where(cap => cap.length == rule.length)),
  }
}

fn days_of(rule: ShiftRule, days: Int) -> List<Bool> {
  claim are_days_of(result, rule, days)

  listed = rule.days else return List.filled(days, true)
  var applies = List.filled(days, false)
  for day in listed { applies[day] = true }
  applies
}

// The slot of the whole period for a time on one of its days.
pub fn Calendar.slot_at(self, day: Int, time: Int) -> Int {
  proved require 0 <= day < @days and 0 <= time < @slots_per_day
  claim result == day * @slots_per_day + time and 0 <= result < @problem.demand.size

  day * @slots_per_day + time
}

// Returns a count for each day, which is 0 on all but one.
pub fn Calendar.only_on(self, day: Int, count: Int) -> List<Int> {
  proved require 0 <= day < @days
  claim result.size == @days and result.sum() == count
  claim every other in 0..@days {
    result[other] == if other == day { count } else { 0 }
  }

  var counts = List.filled(@days, 0)
  counts[day] = count
  counts
}

// Returns the first day on which the shift has a count, but isn't permitted.
pub fn Calendar.first_refusal(self, shift: Shift, counts: [Int]) -> Int? {
  proved require counts.size == @days
  claim if result is some(day) {
    0 <= day < @days and counts[day] != 0 and not permitted_on(shift, day, @problem, @slots_per_day)
  }

  claim every day in 0..(result else @days) {
    counts[day] == 0 or permitted_on(shift, day, @problem, @slots_per_day)
  }

  for day, count in counts {
    if count != 0 and not @permits(shift, day) { return day }
  }

  none
}

// Whether anyone may work the shift on this day. Its start is a time of day.
pub fn Calendar.permits(self, shift: Shift, day: Int) -> Bool {
  proved require 0 <= day < @days
  claim result == permitted_on(shift, day, @problem, @slots_per_day)

  if not (0 <= shift.start < @slots_per_day and @has_time_for(shift.start, shift.length, day)) {
    return false
  }

  for index, rule in @problem.rules {
    if @applies(index, day) and shift.follows(rule) { return true }
  }

  false
}

// Whether the rule at this index applies on the day.
pub fn Calendar.applies(self, rule_index: Int, day: Int) -> Bool {
  proved require 0 <= rule_index < @problem.rules.size and 0 <= day < @days
  claim result == applies_on(@problem.rules[rule_index], day)

  @rule_days[rule_index][day]
}

// The index of the cap on the length of the rule at this index, if there is one.
pub inline fn Calendar.cap_of(self, rule_index: Int) -> Int? {
  proved require 0 <= rule_index < @problem.rules.size
  claim is_cap_on(result, @problem.rules[rule_index].length, @problem)

  @rule_caps[rule_index]
}

// Whether a shift of this rule has any day on which it may run past midnight.
pub fn Calendar.may_pass_midnight(self, rule_index: Int) -> Bool {
  proved require 0 <= rule_index < @problem.rules.size
  claim result == @has_next_day(@problem.rules[rule_index])

  @problem.wraps or @rule_days[rule_index][..@days - 1].has(true)
}

// Whether a shift would be over by the end of a period that doesn't wrap.
pub fn Calendar.has_time_for(self, start: Int, length: Int, day: Int) -> Bool {
  @problem.wraps or day < @days - 1 or length <= @slots_per_day - start
}

// The claims are written in these terms.

pub spec fn Calendar.has_next_day(self, rule: ShiftRule) -> Bool {
  @problem.wraps or any day in 0..@days - 1 { applies_on(rule, day) }
}

// The two differ at most in what's wanted, and what that costs.
pub spec fn Calendar.permits_the_same(self, other: Calendar) -> Bool {
  @problem.rules == other.problem.rules
    and @problem.caps == other.problem.caps
    and @problem.wraps == other.problem.wraps
    and @problem.demand.size == other.problem.demand.size
    and @slots_per_day == other.slots_per_day
}

spec fn are_days_of(applies: [Bool], rule: ShiftRule, days: Int) -> Bool {
  applies.size == days and every day in 0..days { applies[day] == applies_on(rule, day) }
}

pub spec fn is_cap_on(index: Int?, length: Int, problem: Problem) -> Bool {
  at = index else return not is_capped(length, problem)
  problem.caps.get(at) is some(cap) and cap.length == length
}
