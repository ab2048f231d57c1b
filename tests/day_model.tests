// A slow, plain version of the rules for days, which calls none of the package's code.

import random
import ../problem { Problem, ShiftRule }
import ../search/search { NoPlan }
import ../shift { DailyShift, Shift }
import ./model

// Lists every shift that a rule permits on one day, each with one worker, by its time of day.
pub fn candidates(problem: Problem, day_size: Int, rule: ShiftRule, day: Int) -> List<Shift> {
  if rule.days is some(days) and not days.has(day) { return [] }
  one_day = Problem { ..problem, demand: List.filled(day_size, 0), wraps: true }
  model.candidates(one_day, rule).filter(
    shift => problem.wraps or day * day_size + shift.start + shift.length <= problem.demand.size
  )
}

// Lists, for each day, the shifts that any rule permits.
pub fn permitted(problem: Problem, day_size: Int) -> List<List<Shift>> {
  List.filled_by(problem.demand.size / day_size, day => {
    problem.rules.flat_map(rule => candidates(problem, day_size, rule, day))
  })
}

pub fn hours(shift: DailyShift) -> Shift {
  Shift { start: shift.start, length: shift.length, breaks: shift.breaks, count: 1 }
}

pub fn with_counts(shift: Shift, counts: [Int]) -> DailyShift {
  DailyShift { start: shift.start, length: shift.length, breaks: shift.breaks, counts }
}

// The days on which the shift is worked, but isn't permitted.
pub fn refused_days(shift: DailyShift, by_day: [List<Shift>]) -> List<Int> {
  List
    .filled_by(by_day.size, day => day)
    .filter(day => shift.counts[day] > 0 and not by_day[day].has(hours(shift)))
}

// Goes through the period a slot at a time, and lists the shifts that somebody starts then.
pub fn written_out(shifts: [DailyShift], slots: Int, day_size: Int) -> List<Shift> {
  var written = List<Shift>()
  for slot in 0..slots {
    for shift in shifts {
      count = shift.counts[slot / day_size]
      if shift.start == slot % day_size and count > 0 {
        written.push(Shift { ..hours(shift), start: slot, count })
      }
    }
  }

  written
}

// Returns the first capped length that too many people start in some day, and the first such day.
pub fn over_cap(problem: Problem, day_size: Int, written: [Shift]) -> (Int, Int)? {
  for cap in problem.caps {
    for day in 0..problem.demand.size / day_size {
      if model.is_over(cap, written.filter(shift => shift.start / day_size == day)) {
        return (cap.length, day)
      }
    }
  }

  none
}

// Returns what the shifts cost, or none if there are too many, they go over a cap or they leave a
// slot below its minimum.
pub fn cost(problem: Problem, day_size: Int, shifts: [DailyShift]) -> i128? {
  if problem.max_shifts is some(most) and shifts.size > most { return none }
  written = written_out(shifts, problem.demand.size, day_size)
  if over_cap(problem, day_size, written) is not none { return none }
  with_all_paid = try model.cost(Problem { ..problem, max_shifts: none, caps: [] }, written)
  with_all_paid - i128(written.size - shifts.size) * problem.costs.per_shift
}

// Tries every count of every shift on every day. Nothing is gained by a count above the highest
// demand or minimum, so pass that as `most_workers`. It returns the lowest cost with its number of
// shifts and its waste, which break ties.
pub fn best_score(problem: Problem, day_size: Int, most_workers: Int) -> (i128, Int, Int)? {
  by_day = permitted(problem, day_size)
  var plans: List<List<DailyShift>> = [[]]
  for day, shifts in by_day {
    for shift in Set.of(shifts) {
      staffed = List.filled_by(most_workers, i => {
        with_counts(shift, List.filled_by(by_day.size, other => if other == day {
          i + 1
        } else {
          0
        }))
      })

      plans = plans.flat_map(plan => [plan] + staffed.map(added => joined(plan, added)))
    }
  }

  plans
    .filter_map(plan => {
      total = try cost(problem, day_size, plan)
      (total, plan.size, model.waste(problem, written_out(plan, problem.demand.size, day_size)))
    })
    .min()
}

// Why there's no plan, whatever the caps and the limit on shifts.
pub fn obstacle(problem: Problem, day_size: Int) -> NoPlan? {
  for index, rule in problem.rules {
    by_day = permitted(Problem { ..problem, rules: [rule] }, day_size)
    if by_day.all(shifts => shifts.is_empty()) { return :unusable_rule(index) }
  }

  var everyone = List<Shift>()
  for day, shifts in permitted(problem, day_size) {
    for shift in shifts {
      everyone.push(Shift { ..shift, start: day * day_size + shift.start })
    }
  }

  reach = model.coverage(everyone, problem.demand.size)
  for slot, least in problem.minimum {
    if least > 0 and reach[slot] == 0 { return :unreachable_minimum(slot) }
  }

  none
}

// Lists the shift with another count on one day, and with other breaks on all its days.
pub fn easy_changes(problem: Problem, day_size: Int, shift: DailyShift) -> List<DailyShift> {
  by_day = permitted(problem, day_size)
  var changes = List<DailyShift>()
  for day, count in shift.counts {
    for other in [0, 1, count / 2, count - 2, count - 1, count + 1, count + 2, count * 2] {
      var changed = copy shift
      changed.counts[day] = other
      if other >= 0 and changed.counts.sum() > 0 { changes.push(changed) }
    }

    for moved in by_day[day] {
      if moved.start == shift.start and moved.length == shift.length {
        changes.push_unique(with_counts(moved, shift.counts))
      }
    }
  }

  changes.filter(changed => refused_days(changed, by_day).is_empty())
}

// Adds a shift to the list, or adds its counts to those of the same shift there.
pub fn joined(shifts: [DailyShift], added: DailyShift) -> List<DailyShift> {
  index = shifts.find_where(shift => hours(shift) == hours(added)) else return shifts + [added]
  var all = copy shifts
  for day, count in added.counts { all[index].counts[day] += count }
  all
}

// Returns a problem and its day's size. Its numbers are in range, but it may have no plan. Rules
// often share a length, so that a shift can follow different ones on different days.
pub fn random_problem(
  edit rng: random.Rng,
  most_days: Int,
  longest_day: Int,
  most_workers: Int,
) -> (Problem, Int) {
  var problem = model.random_problem(edit rng, longest_day, most_workers)
  (day_size, days) = (problem.demand.size, rng.between(1, most_days))
  problem.demand = List.filled_by(days * day_size, _ => rng.between(0, most_workers))
  if not problem.minimum.is_empty() {
    problem.minimum = problem.demand.map(_ => rng.below(3) / 2 * rng.between(0, most_workers))
  }

  for _ in 0..rng.below(3) {
    var twin = copy problem.rules[0]
    for edit pause in twin.breaks {
      pause.earliest = rng.between(0, twin.length / 2)
      pause.latest = rng.between(twin.length / 2, twin.length)
    }

    problem.rules.push(twin)
  }

  for edit rule in problem.rules {
    if rng.chance(0.5) {
      rule.days = List.filled_by(rng.between(1, days), _ => rng.below(days))
    }
  }

  (problem, day_size)
}
