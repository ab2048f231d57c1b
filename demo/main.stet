// Designs a day's shifts for a help desk that never closes, in half-hour slots, and draws them.

import shifts { BreakRule, Costs, Plan, Problem, Shift, ShiftRule }

const slots_per_hour = 2

const demand: List<Int> = [
  3, 3, 2, 2, 2, 2, 2, 2, 2, 2, 2, 3, 4, 5, 7, 9, 12, 14, 16, 17, 17, 16, 15, 13,
  11, 11, 12, 13, 14, 14, 13, 12, 11, 10, 8, 7, 7, 8, 8, 7, 6, 5, 5, 4, 4, 3, 3, 3,
]

fn help_desk() -> Problem {
  half_hour = BreakRule { length: 1 }
  lunch = BreakRule { length: 2, earliest: 6, latest: 10 }
  Problem {
    demand,
    // At least half of the demand is always met, so someone is always there.
    minimum: demand.map(wanted => wanted.ceil_div(2)),
    rules: [
      ShiftRule { length: 12, breaks: [half_hour], min_stretch: 4, max_stretch: 8 },
      ShiftRule { length: 17, breaks: [lunch], min_stretch: 4, max_stretch: 9 },
    ],
    costs: Costs { shortage: 2, surplus: 1, per_shift: 5 },
  }
}

fn clock(slot: Int) -> Text {
  minutes = slot % demand.size * 60 / slots_per_hour
  "{(minutes / 60).zero_pad(2)}:{(minutes % 60).zero_pad(2)}"
}

fn print_row(label: Str, mark: fn(Int) -> Str) {
  Console.print("{label.pad_start(17)} |{List.filled_by(demand.size, mark).join("")}|")
}

fn shift_mark(shift: Shift, slot: Int) -> Str {
  from constants

  offset = (slot - shift.start).floor_mod(demand.size)
  if offset >= shift.length { return " " }
  if shift.breaks.any(pause => 0 <= offset - pause.offset < pause.length) { "." } else { "#" }
}

fn print_chart(plan: Plan) {
  for level in reverse 1..=((demand + plan.coverage).max() else 0) {
    print_row("{level}", slot => match (plan.coverage[slot] >= level, demand[slot] >= level) {
      (true, true) => "#"
      (true, false) => "+"
      (false, true) => "-"
      (false, false) => " "
    })
  }
}

fn main() {
  plan = shifts.design(help_desk())

  Console.print("Shifts (# at work, . on a break)")
  for shift in plan.shifts {
    label = "{shift.count} x {clock(shift.start)}-{clock(shift.start + shift.length)}"
    print_row(label, slot => shift_mark(shift, slot))
  }

  Console.print("\nCoverage (# as wanted, + surplus, - shortage)")
  print_chart(plan)
  Console.print("\nShortage {plan.shortage}, surplus {plan.surplus}, cost {plan.cost}")
}
