// The search from start to finish.

import random
import ../problem { Costs, Problem, ShiftRule, makes_sense, max_number }
import ../shift { Shift, permitted_by }
import ./anneal { anneal }
import ./cover { cover_minimum }
import ./polish { polish }
import ./roster { Roster }
import ./template { Template }

pub type Effort = Int where 1 <= it <= max_number

// The same problem and options always give the same plan.
pub data Options {
  // The search takes time in proportion to this.
  effort: Effort = 100,
  // Another seed gives another search, which may do better or worse.
  seed: Int = 0,
}

// Each round anneals the best plan so far again, from a lower temperature than the last.
const round_heats = [1.0, 0.5, 0.25]

// These are lower because the search for presence starts from no shifts, which makes each seem to
// be worth a great deal.
const presence_heats = [0.02, 0.05, 0.1]

// Why a problem whose numbers make sense has no plan.
pub type NoPlan =
  // The rule at this index permits no shift at all, which is surely a mistake in it.
  | unusable_rule(rule: Int)
  // The slot has a minimum, but no permitted shift works in it.
  | unreachable_minimum(slot: Int)
  // The search found no way to meet the minimum within max_shifts. Unlike the cases above, this
  // doesn't show that there is none.
  | too_few_shifts

NoPlan is Shown {
  fn text(self) -> Text {
    match self {
      :unusable_rule(rule) =>
        "rule {rule} permits no shift: it has no start, or its breaks can't fit"
      :unreachable_minimum(slot) => "slot {slot} has a minimum, but no permitted shift works in it"
      :too_few_shifts => "no way was found to meet the minimum within max_shifts"
    }
  }
}

pub fn find_shifts(problem: Problem, options: Options) -> List<Shift> fails NoPlan {
  proved require makes_sense(problem)
  claim (fails :unusable_rule(_)) == any rule in problem.rules { is_unusable(rule, problem) }
  claim if fails :unusable_rule(i) {
    problem.rules.get(i) is some(rule) and is_unusable(rule, problem)
  }

  templates = templates_for(problem)
  var best = Roster.new(problem)
  if cover_minimum(edit best, templates) is some(slot) { fail :unreachable_minimum(slot) }
  if templates.is_empty() { return [] }

  var rng = random.new(options.seed)
  if not problem.has_room_for(best.crews.size) {
    best = cover_with_few_shifts(problem, templates, options, edit rng) else fail :too_few_shifts
  }

  for heat in round_heats {
    var last = copy best
    best = anneal(edit last, templates, stages_for(problem, options), heat, edit rng)
    polish(edit best, templates)

    // The last roster is usually the better one, once it has been brought up to the minimum.
    cover_again(edit last, templates)
    polish(edit last, templates)
    if problem.has_room_for(last.crews.size) and last.score() < best.score() { best = last }
  }

  best.shifts()
}

fn templates_for(problem: Problem) -> List<Template> fails NoPlan {
  proved require makes_sense(problem)
  claim succeeds == every rule in problem.rules { not is_unusable(rule, problem) }
  claim if fails why {
    why is :unusable_rule(i) and problem.rules.get(i) is some(rule) and is_unusable(rule, problem)
  }

  var templates = List<Template>()
  for index, rule in problem.rules {
    template = Template.of(rule, problem.slots(), problem.wraps) else fail :unusable_rule(index)
    templates.push(template)
  }

  templates
}

// Looks for a roster that meets the minimum within max_shifts. Counts can always be raised, so all
// it needs is someone at work in each slot that has a minimum, and that's a much easier search.
fn cover_with_few_shifts(
  problem: Problem,
  templates: [Template],
  options: Options,
  edit rng: random.Rng,
) -> Roster? {
  presence = Problem {
    ..problem,
    demand: problem.minimum.map(least => min(least, 1)),
    minimum: [],
    costs: Costs { shortage: 1, surplus: 0, per_shift: 0 },
  }

  for heat in presence_heats {
    var last = Roster.new(presence)
    found = anneal(edit last, templates, stages_for(problem, options), heat, edit rng)
    if found.totals.shortage > 0 { continue }

    var roster = Roster.new(problem)
    for crew in found.crews { roster.change(crew, 1) }
    roster.commit()
    cover_again(edit roster, templates)
    return roster
  }

  none
}

fn cover_again(edit roster: Roster, templates: [Template]) {
  if cover_minimum(edit roster, templates) is some(slot) { panic("slot {slot} was reached before") }
}

// A period that takes more shifts to span gets more moves. There has to be at least one rule.
fn stages_for(problem: Problem, options: Options) -> Int {
  mean_length = problem.rules.sum(rule => rule.length) / problem.rules.size
  10 * options.effort * problem.slots().ceil_div(mean_length)
}

// The claims are written in these terms.

pub spec fn is_unusable(rule: ShiftRule, problem: Problem) -> Bool {
  not any shift: Shift {
    permitted_by(shift, rule, problem.demand.size, problem.wraps)
  }
}
