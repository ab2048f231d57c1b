// Rules and demand like those of a real workplace, for the scripts to design.

import shifts { BreakRule, Costs, Problem, ShiftRule }

pub const costs = Costs { shortage: 3, surplus: 1, per_shift: 20 }

// Shifts of 4, 6, 8 and 9 hours. `quarter` is the number of slots in a quarter of an hour.
pub fn rules(quarter: Int) -> List<ShiftRule> {
  rest = BreakRule { length: quarter }
  lunch = BreakRule { length: 2 * quarter, earliest: 12 * quarter, latest: 22 * quarter }
  kinds: List<(Int, List<BreakRule>)> = [
    (16, [rest]),
    (24, [lunch]),
    (32, [rest, lunch, rest]),
    (36, [rest, lunch, rest]),
  ]
  kinds.map(((quarters, breaks)) => ShiftRule {
    length: quarters * quarter,
    breaks,
    min_stretch: 4 * quarter,
    max_stretch: 14 * quarter,
  })
}

// Three peaks a day, on days that get quieter through the week.
pub fn busy_days(days: Int, quarter: Int, peak: F64) -> Problem {
  per_day = 96 * quarter
  demand = List.filled_by(days * per_day, slot => {
    hour = 24.0 * F64(slot % per_day) / F64(per_day)
    level = 0.12 + 0.85 * bump(hour, 10.5) + 0.7 * bump(hour, 15.5) + 0.4 * bump(hour, 20.5)
    (peak * level * (1.0 - 0.07 * F64(slot / per_day % 7))).round().to_int()
      else panic("it's finite")
  })

  Problem { demand, minimum: demand.map(wanted => wanted * 4 / 5), rules: rules(quarter), costs }
}

fn bump(hour: F64, at: F64) -> F64 { (-(hour - at).powi(2) / 6.0).exp() }
