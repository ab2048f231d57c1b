// The search from start to finish.

import random
import ../plan { acceptable, heads, heads_from }
import ../problem { Costs, Problem, ShiftRule, makes_sense, max_number }
import ../shift { Shift, permitted, permitted_by }
import ../tally { minus, plus }
import ./anneal { anneal }
import ./cover { cover_minimum, is_unreachable }
import ./crew { workers_in, works }
import ./polish { polish, take_last_savings }
import ./roster { Roster, settled_totals }
import ./template { Template, stand_for }

pub type Effort = Int where 1 <= it <= max_number

// The same problem and options always give the same plan.
pub data Options {
  // The search takes time in proportion to this.
  effort: Effort = 100,
  // Another seed gives another search, which may do better or worse.
  seed: Int = 0,
}

// Each round anneals the best plan so far again, from a lower temperature than the last.
const round_heats = [1.0, 0.5, 0.25]

// These are lower because the search for presence starts from no shifts, which makes each seem to
// be worth a great deal.
const presence_heats = [0.02, 0.05, 0.1]

// Why a problem whose numbers make sense has no plan.
pub type NoPlan =
  // The rule at this index permits no shift at all, which is surely a mistake in it.
  | unusable_rule(rule: Int)
  // The slot has a minimum, but no permitted shift works in it.
  | unreachable_minimum(slot: Int)
  // The search found no way to meet the minimum within max_shifts. Unlike the cases above, this
  // doesn't show that there is none.
  | too_few_shifts

NoPlan is Shown {
  fn text(self) -> Text {
    match self {
      :unusable_rule(rule) =>
        "rule {rule} permits no shift: it has no start, or its breaks can't fit"
      :unreachable_minimum(slot) => "slot {slot} has a minimum, but no permitted shift works in it"
      :too_few_shifts => "no way was found to meet the minimum within max_shifts"
    }
  }
}

pub fn find_shifts(problem: Problem, options: Options) -> List<Shift> fails NoPlan {
  proved require makes_sense(problem)
  claim if succeeds {
    acceptable(problem, result) and are_listed_once_in_order(result)
  }

  claim never panics except [plus, minus]
  claim if fails :too_few_shifts { problem.max_shifts is not none }
  claim if fails :unreachable_minimum(slot) { is_unreachable(slot, problem) }
  claim (fails :unusable_rule(_)) == any rule in problem.rules { is_unusable(rule, problem) }
  claim if fails :unusable_rule(i) {
    problem.rules.get(i) is some(rule) and is_unusable(rule, problem)
  }

  templates = templates_for(problem)
  var best = Roster.new(problem)
  if cover_minimum(edit best, templates) is some(slot) { fail :unreachable_minimum(slot) }
  proof settled_totals(best)
  proof covered_is_reachable(best)
  if templates.is_empty() { return [] }

  var rng = random.new(options.seed)
  if not problem.has_room_for(best.crews.size) {
    best = cover_with_few_shifts(problem, templates, options, edit rng) else fail :too_few_shifts
  }

  for heat in round_heats {
    invariant best.problem == problem
      and best.is_settled()
      and best.is_within_limit()
      and best.totals.deficit <= 0

    var last = copy best
    best = anneal(edit last, templates, stages_for(problem, options), heat, edit rng)
    polish(edit best, templates)

    // The last roster is usually the better one, once it has been brought up to the minimum.
    cover_again(edit last, templates)
    polish(edit last, templates)
    if problem.has_room_for(last.crews.size) and last.score() < best.score() { best = last }
  }

  take_last_savings(edit best, templates)
  proof settled_totals(best)
  shifts = best.shifts()
  proof roster_is_plan(best, shifts)
  shifts
}

fn templates_for(problem: Problem) -> List<Template> fails NoPlan {
  proved require makes_sense(problem)
  claim if succeeds { stand_for(result, problem) }
  claim succeeds == every rule in problem.rules { not is_unusable(rule, problem) }
  claim if fails why {
    why is :unusable_rule(i) and problem.rules.get(i) is some(rule) and is_unusable(rule, problem)
  }

  var templates = List<Template>()
  for index, rule in problem.rules {
    template = Template.of(rule, problem.slots(), problem.wraps) else fail :unusable_rule(index)
    templates.push(template)
  }

  templates
}

// Looks for a roster that meets the minimum within max_shifts. Counts can always be raised, so all
// it needs is someone at work in each slot that has a minimum, and that's a much easier search.
fn cover_with_few_shifts(
  problem: Problem,
  templates: [Template],
  options: Options,
  edit rng: random.Rng,
) -> Roster? {
  proved require makes_sense(problem) and problem.minimum.size > 0 and can_be_covered(problem)
  proved require templates.size > 0 and stand_for(templates, problem)
  claim if result is some(roster) {
    roster.problem == problem
      and roster.is_settled()
      and roster.is_within_limit()
      and roster.totals.deficit == 0
  }

  presence = Problem {
    ..problem,
    demand: problem.minimum.map(least => min(least, 1)),
    minimum: [],
    costs: Costs { shortage: 1, surplus: 0, per_shift: 0 },
  }

  for heat in presence_heats {
    var last = Roster.new(presence)
    found = anneal(edit last, templates, stages_for(problem, options), heat, edit rng)
    if found.totals.shortage > 0 { continue }

    var roster = with_one_on_each(found, problem)
    proof settled_totals(found)
    cover_again(edit roster, templates)
    return roster
  }

  none
}

// Returns a roster for the problem that has another roster's shifts, with one worker on each.
fn with_one_on_each(other: Roster, problem: Problem) -> Roster {
  spec slots = problem.demand.size
  proved require makes_sense(problem) and other.is_settled() and other.coverage.size == slots
  proved require other.problem.rules == problem.rules and other.problem.wraps == problem.wraps
  claim result.problem == problem and result.is_settled() and result.crews.size == other.crews.size
  claim every slot in 0..slots { other.coverage[slot] == 0 or result.coverage[slot] > 0 }

  var roster = Roster.new(problem)
  for done, crew in other.crews {
    invariant roster.problem == problem and roster.planned_size() == done
    invariant every i in done..other.crews.size { roster.planned(other.crews[i].hours()) == 0 }
    invariant every slot in 0..slots {
      roster.coverage[slot] >= 0
        and (workers_in(other.crews[..done], slot, slots) == 0 or roster.coverage[slot] > 0)
    }

    roster.change(crew, 1)
  }

  roster.commit()
  roster
}

fn cover_again(edit roster: Roster, templates: [Template]) {
  proved require roster.is_settled() and stand_for(templates, roster.problem)
  proved require can_be_covered(roster.problem)
  claim never panics except [plus, minus]
  claim roster.problem == old roster.problem and roster.is_settled() and roster.totals.deficit == 0
  claim if (old roster).attends_minimum() { roster.crews.size == old roster.crews.size }

  if cover_minimum(edit roster, templates) is some(slot) { panic("slot {slot} was reached before") }
  proof settled_totals(roster)
}

// A period that takes more shifts to span gets more moves.
fn stages_for(problem: Problem, options: Options) -> Int {
  proved require makes_sense(problem) and problem.rules.size > 0
  claim never panics

  mean_length = Int(problem.rules.sum(rule => i128(rule.length)) / problem.rules.size)

  // No search lives to make Int.max_value() stages, so any more are as good as that.
  (10 * options.effort).saturating_mul(problem.slots().ceil_div(mean_length))
}

// The claims are written in these terms.

pub spec fn is_unusable(rule: ShiftRule, problem: Problem) -> Bool {
  not any shift: Shift {
    permitted_by(shift, rule, problem.demand.size, problem.wraps)
  }
}

pub spec fn are_listed_once_in_order(shifts: [Shift]) -> Bool {
  every j in 0..shifts.size {
    every i in 0..j {
      (first, second) = (shifts[i], shifts[j])
      first.start < second.start
        or (first.start == second.start
          and (first.length != second.length or first.breaks != second.breaks))
    }
  }
}

spec fn can_be_covered(problem: Problem) -> Bool {
  every slot in 0..problem.demand.size { not is_unreachable(slot, problem) }
}

proof fn covered_is_reachable(roster: Roster) {
  require roster.is_settled() and roster.meets_minimum()

  claim can_be_covered(roster.problem)
}

proof fn roster_is_plan(roster: Roster, shifts: [Shift]) {
  spec slots = roster.problem.demand.size

  require roster.is_settled() and roster.is_within_limit() and roster.meets_minimum()
  require shifts.size == roster.crews.size
    and every i in 0..shifts.size { shifts[i] == roster.crews[i].shift() }

  claim acceptable(roster.problem, shifts) and are_listed_once_in_order(shifts)

  prove every slot in 0..slots { heads(shifts, slot, slots) == roster.coverage[slot] } by {
    prove every i in 0..shifts.size {
      heads_from(shifts[i], slot, slots)
        == if works(roster.crews[i].hours(), slot, slots) { roster.crews[i].count } else { 0 }
    }
  }
}
