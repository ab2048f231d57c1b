// The search from start to finish.

import random
import ../calendar { Calendar }
import ../daily_plan { acceptable, daily_heads, daily_heads_from, people_on }
import ../problem { Problem, ShiftRule, max_number }
import ../shift { DailyShift, Shift, applies_on, follows_rule, lies_in_period, permitted_by }
import ../tally { minus, plus }
import ./anneal { anneal }
import ./cover {
  cover_minimum, cover_within_caps, cover_within_limit, first_unreachable, is_cover, is_unreachable,
  needs_capped_length,
}
import ./crew { at_work, starters }
import ./polish { polish, take_last_savings }
import ./rebuild { rebuild }
import ./roster { Roster, settled_totals }
import ./template { Template, stand_for }
import ./tiny { best_roster, is_tiny }

pub type Effort = Int where 1 <= it <= max_number

// The same problem and options always give the same plan.
pub data Options {
  // The search makes moves in proportion to this. It doesn't limit the time that's spent polishing,
  // and a tiny problem ignores it.
  effort: Effort = 100,
  // Another seed gives another search, which may do better or worse.
  seed: Int = 0,
}

// Each round anneals the best plan so far again, from a lower temperature than the last.
const round_heats: [F64] = [1.0, 0.5, 0.25]

// With several days, the first cover wastes so much that a full heat would be far too hot.
const daily_round_heats: [F64] = [0.2, 0.5, 0.4, 0.3]

// Why a problem whose numbers make sense has no plan.
pub type NoPlan =
  // The rule at this index permits no shift at all, which is surely a mistake in it.
  | unusable_rule(rule: Int)
  // The slot has a minimum, but no permitted shift works in it.
  | unreachable_minimum(slot: Int)
  // The search found no way to meet the minimum within max_shifts. Unless the problem is tiny,
  // this doesn't show that there is none.
  | too_few_shifts
  // The same, of the caps.
  | caps_too_low

NoPlan is Shown {
  fn text(self) -> Text {
    match self {
      :unusable_rule(rule) =>
        "rule {rule} permits no shift: it has no start, or its breaks can't fit"
      :unreachable_minimum(slot) => "slot {slot} has a minimum, but no permitted shift works in it"
      :too_few_shifts => "no way was found to meet the minimum within max_shifts"
      :caps_too_low => "no way was found to meet the minimum within the caps"
    }
  }
}

pub fn find_shifts(calendar: Calendar, options: Options) -> List<DailyShift> fails NoPlan {
  spec size = calendar.slots_per_day
  claim if succeeds {
    acceptable(calendar.problem, size, result) and are_listed_once_in_order(result)
  }

  claim if succeeds {
    every shift in result { shift.counts.size == calendar.days }
  }

  claim never panics except [plus, minus]
  claim if fails :too_few_shifts { calendar.problem.max_shifts is not none }
  claim if fails :caps_too_low {
    calendar.problem.caps.size > 0
      and any slot: Int { needs_capped_length(slot, calendar.problem, size) }
  }

  claim if fails :unreachable_minimum(slot) { is_unreachable(slot, calendar.problem, size) }
  claim (fails :unusable_rule(_))
    == any rule in calendar.problem.rules { is_unusable(rule, calendar.problem, size) }
  claim if fails :unusable_rule(i) {
    calendar.problem.rules.get(i) is some(rule) and is_unusable(rule, calendar.problem, size)
  }

  templates = templates_for(calendar)
  first = first_cover(calendar, templates)
  proof settled_totals(first)
  if templates.is_empty() {
    prove first.crews.size == 0 or first.crews[0].is_legal(calendar)
    return []
  }

  best = if is_tiny(calendar.problem) {
    solve_exactly(first, templates)
  } else {
    solve_by_annealing(first, templates, options)
  }

  proof settled_totals(best)
  shifts = best.shifts()
  proof roster_is_plan(best, shifts)
  shifts
}

// Fills each slot in turn up to its minimum. The result may have too many shifts, and it's still
// below the minimum if a cap stopped it. It fails if no shift works a slot that has a minimum.
fn first_cover(calendar: Calendar, templates: [Template]) -> Roster fails NoPlan {
  proved require stand_for(templates, calendar)
  claim if succeeds { result.calendar == calendar and is_first_cover(result) }
  claim if fails why {
    why is :unreachable_minimum(slot)
      and is_unreachable(slot, calendar.problem, calendar.slots_per_day)
  }

  var roster = Roster.new(calendar)
  if cover_minimum(edit roster, templates) is some(slot) {
    if calendar.problem.caps.is_empty() { fail :unreachable_minimum(slot) }
    if first_unreachable(calendar, templates) is some(other) { fail :unreachable_minimum(other) }
  }

  proof settled_totals(roster)
  roster
}

// Both ways to solve a problem first meet the minimum within the caps, and only then keep to
// max_shifts. So if both are too tight, it's the caps that are blamed.
fn solve_exactly(take first: Roster, templates: [Template]) -> Roster fails NoPlan {
  proved require stand_for(templates, first.calendar) and is_first_cover(first)
  claim if succeeds {
    is_cover(result, old first.calendar) and result.is_within_limit()
  }

  claim if fails why { may_be_blamed(why, old first) }

  within_caps = if first.totals.deficit == 0 {
    first
  } else {
    best_roster(first, templates, max_shifts: none) else fail :caps_too_low
  }

  max_shifts = within_caps.calendar.problem.max_shifts
  best_roster(within_caps, templates, max_shifts) else fail :too_few_shifts
}

fn solve_by_annealing(take first: Roster, templates: [Template], options: Options) -> Roster
    fails NoPlan {
  proved require templates.size > 0
    and stand_for(templates, first.calendar)
    and is_first_cover(first)
  claim if succeeds {
    is_cover(result, old first.calendar) and result.is_within_limit()
  }

  claim if fails why { may_be_blamed(why, old first) }
  claim if (old first).totals.deficit == 0 and (old first).is_within_limit() { succeeds }

  stages = stages_for(first.calendar, options)
  var rng = random.new(options.seed)
  within_caps = if first.totals.deficit == 0 {
    first
  } else {
    cover_within_caps(first.calendar, templates, stages, edit rng) else fail :caps_too_low
  }

  within_limit = if within_caps.calendar.problem.has_room_for(within_caps.crews.size) {
    within_caps
  } else {
    cover_within_limit(within_caps.calendar, templates, stages, edit rng) else fail :too_few_shifts
  }

  improved(within_limit, templates, stages, edit rng)
}

// Returns the best roster that a few rounds of annealing find from a cover.
fn improved(take best: Roster, templates: [Template], stages: Int, edit rng: random.Rng) -> Roster {
  proved require templates.size > 0 and stand_for(templates, best.calendar)
  proved require best.is_settled() and best.totals.deficit <= 0 and best.is_within_limit()
  claim is_cover(result, old best.calendar) and result.is_within_limit()

  calendar = copy best.calendar
  problem = calendar.problem
  for heat in if calendar.days > 1 { daily_round_heats } else { round_heats } {
    invariant best.calendar == calendar
      and best.is_settled()
      and best.is_within_limit()
      and best.totals.deficit <= 0

    var last = copy best
    best = anneal(edit last, templates, stages, heat, edit rng)
    rebuild(edit best, templates, stages, rng)
    polish(edit best, templates)

    // The last roster is usually the better one, once it has been brought up to the minimum. If the
    // caps prevent that, its score shows it.
    _ = cover_minimum(edit last, templates)
    polish(edit last, templates)
    if problem.has_room_for(last.crews.size) and last.score() < best.score() { best = last }
  }

  take_last_savings(edit best, templates)
  best
}

fn templates_for(calendar: Calendar) -> List<Template> fails NoPlan {
  spec size = calendar.slots_per_day
  claim if succeeds { stand_for(result, calendar) }
  claim succeeds
    == every rule in calendar.problem.rules { not is_unusable(rule, calendar.problem, size) }
  claim if fails why {
    why is :unusable_rule(i)
      and calendar.problem.rules.get(i) is some(rule)
      and is_unusable(rule, calendar.problem, size)
  }

  var templates = List<Template>()
  for index, rule in calendar.problem.rules {
    invariant templates.size == index and every i in 0..index {
      templates[i].stands_for(
        calendar.problem.rules[i],
        size,
        calendar.has_next_day(calendar.problem.rules[i]),
      ) and not is_unusable(calendar.problem.rules[i], calendar.problem, size)
    }

    proof when_unusable(rule, calendar)
    if rule.days is some(days) and days.is_empty() { fail :unusable_rule(index) }
    template = Template.of(rule, calendar.slots_per_day, calendar.may_pass_midnight(index))
      else fail :unusable_rule(index)
    templates.push(template)
  }

  templates
}

// A day that takes more shifts to span gets more moves. More days don't, as a move covers them all.
fn stages_for(calendar: Calendar, options: Options) -> Int {
  proved require calendar.problem.rules.size > 0
  claim never panics

  problem = calendar.problem
  mean_length = Int(problem.rules.sum(rule => i128(rule.length)) / problem.rules.size)

  // No search lives to make Int.max_value() stages, so any more are as good as that.
  (10 * options.effort).saturating_mul(calendar.slots_per_day.ceil_div(mean_length))
}

// The claims are written in these terms.

// The rule permits no shift on any day.
pub spec fn is_unusable(rule: ShiftRule, problem: Problem, slots_per_day: Int) -> Bool {
  every shift: Shift {
    every day: Int {
      not (lies_in_period(shift, day, problem, slots_per_day)
        and applies_on(rule, day)
        and follows_rule(shift, rule))
    }
  }
}

pub spec fn are_listed_once_in_order(shifts: [DailyShift]) -> Bool {
  every j in 0..shifts.size {
    every i in 0..j {
      (first, second) = (shifts[i], shifts[j])
      first.start < second.start
        or (first.start == second.start
          and (first.length != second.length or first.breaks != second.breaks))
    }
  }
}

// Only a minimum can have called for its shifts, and only a cap can have left it below that.
spec fn is_first_cover(roster: Roster) -> Bool {
  (problem, size) = (roster.calendar.problem, roster.calendar.slots_per_day)
  roster.is_settled()
    and (roster.crews.size == 0 or problem.minimum.size > 0)
    and (roster.totals.deficit == 0
      or (problem.caps.size > 0 and any slot: Int { needs_capped_length(slot, problem, size) }))
}

// The caps are only blamed if they stopped the first cover, and max_shifts only if it's set.
spec fn may_be_blamed(why: NoPlan, first: Roster) -> Bool {
  (why is :caps_too_low and first.totals.deficit > 0)
    or (why is :too_few_shifts and first.calendar.problem.max_shifts is not none)
}

proof fn when_unusable(rule: ShiftRule, calendar: Calendar) {
  spec size = calendar.slots_per_day
  spec has_no_day = rule.days is some(days) and days.size == 0

  require calendar.problem.rules.has(rule)

  claim is_unusable(rule, calendar.problem, size)
    == (has_no_day
      or not any shift: Shift { permitted_by(shift, rule, size, calendar.has_next_day(rule)) })
}

proof fn roster_is_plan(roster: Roster, shifts: [DailyShift]) {
  spec calendar = roster.calendar
  spec size = calendar.slots_per_day
  spec slots = calendar.problem.demand.size

  require roster.is_settled() and roster.is_within_limit() and roster.meets_minimum()
  require shifts.size == roster.crews.size
    and every i in 0..shifts.size { shifts[i] == roster.crews[i].daily_shift() }

  claim acceptable(calendar.problem, size, shifts) and are_listed_once_in_order(shifts)

  prove every length: Int {
    every day: Int {
      people_on(shifts, length, day) == starters(roster.crews, length, day)
    }
  } by {
    prove every i in 0..shifts.size {
      shifts[i].length == roster.crews[i].shift.length
        and shifts[i].counts == roster.crews[i].counts
    }
  }

  prove every slot in 0..slots {
    daily_heads(shifts, slot, slots, size) == roster.coverage[slot]
  } by {
    prove every i in 0..shifts.size {
      daily_heads_from(shifts[i], slot, slots, size)
        == at_work(roster.crews[i].hours(), roster.crews[i].counts, slot, calendar)
    }
  }
}
