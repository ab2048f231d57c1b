// What the caller asks for. All times are counted in slots, which can be of any one duration.

// The most that a demand, a minimum, a count, a cap, a price or the number of slots can be. It
// leaves room to add up a period's demand in an Int, and its cost in an i128.
pub const max_number = 1_000_000_000

// README.md gives this number, and the claims take it from here.
claim max_number == 1_000_000_000

pub data Problem {
  // The workers that are wanted in each slot. Its size is the size of the period.
  demand: List<Int>,
  // The fewest workers that each slot may have, or an empty list if there's no hard minimum.
  minimum: List<Int> = [],
  // A shift is permitted if it follows any one of these.
  rules: List<ShiftRule>,
  costs: Costs,
  // Whether the period repeats, so that a shift can run past the last slot and into the first.
  wraps: Bool = true,
  // The most shifts that a plan may have, however many work each.
  max_shifts: Int? = none,
  // A length with no cap is unlimited.
  caps: List<Cap> = [],
}

// The most people who may start shifts of one length in a day, whatever their starts, breaks or
// rules. With no day's size, the whole period is one day.
pub data Cap { length: Int, most: Int }

// Prices, in any one unit.
pub data Costs {
  // For each worker too few, in each slot.
  shortage: Int,
  // For each worker too many, in each slot.
  surplus: Int,
  // For each shift in the plan, however many work it. This is what keeps the set small.
  per_shift: Int,
}

// One permitted length, and the breaks that go with it.
pub data ShiftRule {
  // This includes the breaks.
  length: Int,
  // A shift takes all of these, in this order.
  breaks: List<BreakRule> = [],
  // The shortest and the longest that anyone may work at a stretch: before the first break, between
  // two breaks and after the last.
  min_stretch: Int = 1,
  max_stretch: Int? = none,
  // The slots in which the shift may start, or none for any slot. With days, they're times of day.
  starts: List<Int>? = none,
  // The days on which the shift may start, or none for every day. It needs a day's size.
  days: List<Int>? = none,
}

// A break begins from `earliest` to `latest` slots after its shift does, with both ends included.
pub data BreakRule { length: Int, earliest: Int = 0, latest: Int? = none }

// Why a problem makes no sense. A `rule` is an index into its rules.
pub type BadProblem =
  | no_slots
  | too_many_slots
  | minimum_size
  | demand_out_of_range(slot: Int)
  | minimum_out_of_range(slot: Int)
  | cost_out_of_range
  | negative_max_shifts
  | bad_length(rule: Int)
  | bad_stretch(rule: Int)
  | bad_break(rule: Int)
  | bad_start(rule: Int)
  | days_without_size(rule: Int)
  | day_too_short
  | partial_day
  | longer_than_day(rule: Int)
  | start_outside_day(rule: Int)
  | day_outside_period(rule: Int)
  | cap_out_of_range(length: Int)
  | cap_without_rule(length: Int)
  | repeated_cap(length: Int)

BadProblem is Shown {
  fn text(self) -> Text {
    in_range = "must be from 0 to {max_number.with_commas()}"
    match self {
      :no_slots => "the demand has no slots"
      :too_many_slots => "the demand has more than {max_number.with_commas()} slots"
      :minimum_size => "the minimum must be empty, or have as many slots as the demand"
      :demand_out_of_range(slot) => "the demand in slot {slot} {in_range}"
      :minimum_out_of_range(slot) => "the minimum in slot {slot} {in_range}"
      :cost_out_of_range => "each cost {in_range}"
      :negative_max_shifts => "max_shifts can't be negative"
      :bad_length(rule) => "rule {rule}'s length must be from 1 to the number of slots"
      :bad_stretch(rule) => "rule {rule} needs 1 <= min_stretch <= its length and max_stretch"
      :bad_break(rule) => "rule {rule} has a break whose length or window doesn't fit its shift"
      :bad_start(rule) => "rule {rule} has a start that isn't one of the slots"
      :days_without_size(rule) => "rule {rule} lists days, but slots_per_day wasn't given"
      :day_too_short => "slots_per_day must be at least 1"
      :partial_day => "the demand's slots must make a whole number of days"
      :longer_than_day(rule) => "rule {rule} is longer than a day"
      :start_outside_day(rule) => "rule {rule} has a start that isn't one of a day's slots"
      :day_outside_period(rule) => "rule {rule} lists a day that isn't in the period"
      :cap_out_of_range(length) => "the cap on length {length} {in_range}"
      :cap_without_rule(length) => "length {length} has a cap, but no rule has that length"
      :repeated_cap(length) => "length {length} has more than one cap"
    }
  }
}

pub fn Problem.slots(self) -> Size { @demand.size }

pub fn Problem.minimum_at(self, slot: Int) -> Int {
  if @minimum.is_empty() { 0 } else { @minimum[slot] }
}

internal fn Problem.has_room_for(self, shifts: Int) -> Bool { shifts <= (@max_shifts else shifts) }

// Returns the first thing that's wrong with the problem, given a day's size or none.
internal fn Problem.fault(self, slots_per_day: Int? = none) -> BadProblem? {
  claim (result is none) == (makes_sense(self) and days_make_sense(self, slots_per_day))
  claim if result is some(fault) { has_fault(self, slots_per_day, fault) }

  if @number_fault() is some(fault) { return fault }
  if slots_per_day is some(size) { return @day_fault(size) }
  if @rules.find_where(rule => rule.days is not none) is some(index) {
    return :days_without_size(index)
  }

  none
}

internal fn Problem.number_fault(self) -> BadProblem? {
  claim (result is none) == makes_sense(self)
  claim every size: Int? {
    if result is some(fault) { has_fault(self, size, fault) }
  }

  if @demand.is_empty() { return :no_slots }
  if @slots() > max_number { return :too_many_slots }
  if not @minimum.is_empty() and @minimum.size != @slots() { return :minimum_size }
  if @demand.find_where(n => not is_in_range(n)) is some(slot) { return :demand_out_of_range(slot) }
  if @minimum.find_where(n => not is_in_range(n)) is some(slot) {
    return :minimum_out_of_range(slot)
  }

  if not [@costs.shortage, @costs.surplus, @costs.per_shift].all(is_in_range) {
    return :cost_out_of_range
  }

  if @max_shifts is some(most) and most < 0 { return :negative_max_shifts }
  for index, rule in @rules {
    if not (1 <= rule.length <= @slots()) { return :bad_length(index) }
    if not (1 <= rule.min_stretch <= rule.longest_stretch()) { return :bad_stretch(index) }
    if not rule.breaks.all(pause => pause.fits(rule.length)) { return :bad_break(index) }
    if rule.starts is some(starts) and not starts.all(start => 0 <= start < @slots()) {
      return :bad_start(index)
    }
  }

  @cap_fault()
}

fn Problem.cap_fault(self) -> BadProblem? {
  claim (result is none) == caps_make_sense(self)
  claim every size: Int? {
    if result is some(fault) { has_fault(self, size, fault) }
  }

  for index, cap in @caps {
    if not is_in_range(cap.most) { return :cap_out_of_range(cap.length) }
    if not @rules.any(rule => rule.length == cap.length) { return :cap_without_rule(cap.length) }
    if @caps[..index].any(other => other.length == cap.length) { return :repeated_cap(cap.length) }
  }

  none
}

fn Problem.day_fault(self, slots_per_day: Int) -> BadProblem? {
  proved require makes_sense(self)
  claim (result is none) == days_make_sense(self, slots_per_day)
  claim if result is some(fault) { has_fault(self, slots_per_day, fault) }

  if slots_per_day < 1 { return :day_too_short }
  if @slots() % slots_per_day != 0 { return :partial_day }
  for index, rule in @rules {
    if rule.length > slots_per_day { return :longer_than_day(index) }
    if rule.starts is some(starts) and starts.any(start => start >= slots_per_day) {
      return :start_outside_day(index)
    }

    if rule.days is some(days) and not days.all(day => 0 <= day < @slots() / slots_per_day) {
      return :day_outside_period(index)
    }
  }

  none
}

internal fn Costs.total(self, shortage: Int, surplus: Int, shifts: Int) -> i128 {
  i128(shortage) * @shortage + i128(surplus) * @surplus + i128(shifts) * @per_shift
}

fn is_in_range(number: Int) -> Bool { 0 <= number <= max_number }

internal fn ShiftRule.longest_stretch(self) -> Int { min(@max_stretch else @length, @length) }

fn BreakRule.fits(self, shift_length: Int) -> Bool {
  1 <= @length <= shift_length
    and 0 <= @earliest <= shift_length - @length
    and @earliest <= (@latest else shift_length)
}

// The claims are written in these terms, which share no code with the functions above.

// Every number in the problem is in range.
pub spec fn makes_sense(problem: Problem) -> Bool {
  slots = problem.demand.size
  1 <= slots <= max_number
    and (problem.minimum.size == 0 or problem.minimum.size == slots)
    and (every wanted in problem.demand { 0 <= wanted <= max_number })
    and (every least in problem.minimum { 0 <= least <= max_number })
    and costs_make_sense(problem.costs)
    and (problem.max_shifts else 0) >= 0
    and (every rule in problem.rules { rule_makes_sense(rule, slots) })
    and caps_make_sense(problem)
}

// The period is whole days, and each rule keeps to them. With no day's size, no rule lists days.
pub spec fn days_make_sense(problem: Problem, slots_per_day: Int?) -> Bool {
  size = slots_per_day else return every rule in problem.rules { rule.days is none }
  size >= 1 and problem.demand.size % size == 0 and every rule in problem.rules {
    rule.length <= size
      and starts_make_sense(rule, size)
      and lists_only_days(rule, problem.demand.size / size)
  }
}

// The problem really has this fault, in the slot, the rule or the length that it names.
pub spec fn has_fault(problem: Problem, slots_per_day: Int?, fault: BadProblem) -> Bool {
  slots = problem.demand.size
  match fault {
    :no_slots => slots == 0
    :too_many_slots => slots > max_number
    :minimum_size => problem.minimum.size != 0 and problem.minimum.size != slots
    :demand_out_of_range(slot) => problem.demand.get(slot) is some(n) and (n < 0 or n > max_number)
    :minimum_out_of_range(slot) =>
      problem.minimum.get(slot) is some(n) and (n < 0 or n > max_number)
    :cost_out_of_range => not costs_make_sense(problem.costs)
    :negative_max_shifts => problem.max_shifts is some(most) and most < 0
    :bad_length(i) => problem.rules.get(i) is some(rule) and not (1 <= rule.length <= slots)
    :bad_stretch(i) => problem.rules.get(i) is some(rule) and not stretches_make_sense(rule)
    :bad_break(i) => problem.rules.get(i) is some(rule) and not breaks_make_sense(rule)
    :bad_start(i) => problem.rules.get(i) is some(rule) and not starts_make_sense(rule, slots)
    :days_without_size(i) =>
      slots_per_day is none and problem.rules.get(i) is some(rule) and rule.days is not none
    :day_too_short => slots_per_day is some(size) and size < 1
    :partial_day => slots_per_day is some(size) and size >= 1 and slots % size != 0
    :longer_than_day(i) =>
      slots_per_day is some(size) and problem.rules.get(i) is some(rule) and rule.length > size
    :start_outside_day(i) => slots_per_day is some(size)
      and problem.rules.get(i) is some(rule)
      and not starts_make_sense(rule, size)
    :day_outside_period(i) => slots_per_day is some(size)
      and size >= 1
      and problem.rules.get(i) is some(rule)
      and not lists_only_days(rule, slots / size)
    :cap_out_of_range(length) => any cap in problem.caps {
      cap.length == length and (cap.most < 0 or cap.most > max_number)
    }
    :cap_without_rule(length) => is_capped(length, problem) and not has_rule(length, problem)
    :repeated_cap(length) => any j in 0..problem.caps.size {
      any i in 0..j {
        problem.caps[i].length == length and problem.caps[j].length == length
      }
    }
  }
}

spec fn caps_make_sense(problem: Problem) -> Bool {
  (every cap in problem.caps {
    0 <= cap.most <= max_number and has_rule(cap.length, problem)
  })
    and every j in 0..problem.caps.size {
      every i in 0..j { problem.caps[i].length != problem.caps[j].length }
    }
}

pub spec fn is_capped(length: Int, problem: Problem) -> Bool {
  any cap in problem.caps { cap.length == length }
}

pub spec fn has_rule(length: Int, problem: Problem) -> Bool {
  any rule in problem.rules { rule.length == length }
}

spec fn costs_make_sense(costs: Costs) -> Bool {
  0 <= costs.shortage <= max_number
    and 0 <= costs.surplus <= max_number
    and 0 <= costs.per_shift <= max_number
}

pub spec fn rule_makes_sense(rule: ShiftRule, slots: Int) -> Bool {
  1 <= rule.length <= slots
    and stretches_make_sense(rule)
    and breaks_make_sense(rule)
    and starts_make_sense(rule, slots)
}

pub spec fn stretches_make_sense(rule: ShiftRule) -> Bool {
  1 <= rule.min_stretch <= rule.length
    and if rule.max_stretch is some(most) { rule.min_stretch <= most } else { true }
}

pub spec fn breaks_make_sense(rule: ShiftRule) -> Bool {
  every pause in rule.breaks {
    pause.length >= 1
      and pause.earliest >= 0
      and pause.earliest + pause.length <= rule.length
      and if pause.latest is some(latest) { pause.earliest <= latest } else { true }
  }
}

spec fn starts_make_sense(rule: ShiftRule, slots: Int) -> Bool {
  starts = rule.starts else return true
  every start in starts { 0 <= start < slots }
}

spec fn lists_only_days(rule: ShiftRule, days: Int) -> Bool {
  listed = rule.days else return true
  every day in listed { 0 <= day < days }
}
