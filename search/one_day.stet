// The search for a problem that gives no day's size. Its whole period is then one day.

import ../calendar { Calendar }
import ../daily_plan
import ../plan { acceptable, slots_into }
import ../problem { Problem, ShiftRule, days_make_sense, makes_sense, max_number }
import ../shift { DailyShift, Shift, hours_of, on_break, permitted, permitted_by }
import ../tally { minus, plus }
import ./cover
import ./search { NoPlan, Options }

pub fn find_shifts(problem: Problem, options: Options) -> List<Shift> fails NoPlan {
  proved require makes_sense(problem) and days_make_sense(problem, none)
  claim if succeeds {
    acceptable(problem, result) and are_listed_once_in_order(result)
  }

  claim never panics except [plus, minus]
  claim if fails :too_few_shifts { problem.max_shifts is not none }
  claim if fails :caps_too_low {
    problem.caps.size > 0 and any slot: Int {
      cover.needs_capped_length(slot, problem, problem.demand.size)
    }
  }

  claim if fails :unreachable_minimum(slot) { is_unreachable(slot, problem) }
  claim (fails :unusable_rule(_)) == any rule in problem.rules { is_unusable(rule, problem) }
  claim if fails :unusable_rule(i) {
    problem.rules.get(i) is some(rule) and is_unusable(rule, problem)
  }

  calendar = Calendar.new(problem, problem.slots())
  prove every rule in problem.rules {
    is_unusable(rule, problem) == search.is_unusable(rule, problem, problem.demand.size)
  } by {
    same_unusable(rule, problem)
  }

  prove every slot: Int {
    if cover.is_unreachable(slot, problem, problem.demand.size) { is_unreachable(slot, problem) }
  } by {
    same_unreachable(slot, problem)
  }

  prove calendar.days == 1
  found = search.find_shifts(calendar, options)
  prove every shift in found { shift.counts.size == 1 }
  prove every i in 0..found.size { found[i].counts.size == 1 }
  shifts = found.map(shift => Shift { ..shift.hours(), count: shift.counts[0] })
  proof same_plan(problem, found, shifts)
  shifts
}

// The claims are written in these terms.

pub spec fn is_unusable(rule: ShiftRule, problem: Problem) -> Bool {
  not any shift: Shift {
    permitted_by(shift, rule, problem.demand.size, problem.wraps)
  }
}

pub spec fn are_listed_once_in_order(shifts: [Shift]) -> Bool {
  every j in 0..shifts.size {
    every i in 0..j {
      (first, second) = (shifts[i], shifts[j])
      first.start < second.start
        or (first.start == second.start
          and (first.length != second.length or first.breaks != second.breaks))
    }
  }
}

// The slot has a minimum, but no permitted shift works in it.
pub spec fn is_unreachable(slot: Int, problem: Problem) -> Bool {
  least = problem.minimum.get(slot) else return false
  least > 0 and every shift: Shift {
    offset = slots_into(shift, slot, problem.demand.size)
    not (permitted(shift, problem) and offset < shift.length and not on_break(shift, offset))
  }
}

// So nobody is told to give up on a problem that has a plan.
pub proof fn no_plan_reaches(problem: Problem, slot: Int, shifts: List<Shift>) {
  require is_unreachable(slot, problem)

  claim not acceptable(problem, shifts)
}

// With one day, each of those says the same as its version for days.

proof fn same_unusable(rule: ShiftRule, problem: Problem) {
  spec slots = problem.demand.size

  require slots >= 1 and rule.days is none

  claim is_unusable(rule, problem) == search.is_unusable(rule, problem, slots)
}

proof fn same_unreachable(slot: Int, problem: Problem) {
  require makes_sense(problem) and days_make_sense(problem, none)
  require cover.is_unreachable(slot, problem, problem.demand.size)
  claim is_unreachable(slot, problem)
}

proof fn same_plan(problem: Problem, daily: [DailyShift], shifts: [Shift]) {
  spec slots = problem.demand.size

  require makes_sense(problem) and days_make_sense(problem, none)
  require daily_plan.acceptable(problem, slots, daily) and search.are_listed_once_in_order(daily)
  require shifts.size == daily.size and every i in 0..daily.size {
    daily[i].counts == [shifts[i].count] and Shift { ..shifts[i], count: 1 } == hours_of(daily[i])
  }

  claim acceptable(problem, shifts) and are_listed_once_in_order(shifts)

  prove every i in 0..shifts.size {
    permitted(shifts[i], problem) and 1 <= shifts[i].count <= max_number
  }
}
