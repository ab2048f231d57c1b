// The search from start to finish.

import ../problem { Problem }
import ../shift { Shift }
import ./cover { cover_minimum }
import ./polish { polish }
import ./roster { Roster }
import ./template { Template }

// Why a problem whose numbers make sense has no plan.
pub type NoPlan =
  // The rule at this index permits no shift at all, which is surely a mistake in it.
  | unusable_rule(rule: Int)
  // The slot has a minimum, but no permitted shift works in it.
  | unreachable_minimum(slot: Int)

NoPlan is Shown {
  fn text(self) -> Text {
    match self {
      :unusable_rule(rule) =>
        "rule {rule} permits no shift: it has no start, or its breaks can't fit"
      :unreachable_minimum(slot) => "slot {slot} has a minimum, but no permitted shift works in it"
    }
  }
}

// The problem must have no fault().
pub fn find_shifts(problem: Problem) -> List<Shift> fails NoPlan {
  var templates = List<Template>()
  for index, rule in problem.rules {
    template = Template.of(rule, problem.slots(), problem.wraps) else fail :unusable_rule(index)
    templates.push(template)
  }

  var roster = Roster.new(problem)
  if cover_minimum(edit roster, templates) is some(slot) { fail :unreachable_minimum(slot) }
  polish(edit roster, templates)
  roster.shifts()
}
