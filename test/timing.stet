// Fails if a search takes far longer than its effort calls for. Machines differ, so each search is
// compared with another one, and not with a number of seconds.

import shifts { BreakRule, Costs, Problem, ShiftRule }
import ./days { busy_days, costs, expect_about_as_fast, time_to_design }

fn expect_minimum_is_cheap(name: Str, problem: Problem) {
  without = time_to_design(Problem { ..problem, minimum: [] })
  expect_about_as_fast(name, time_to_design(problem), without)
}

// A shift can be any number of minutes from 4 to 10 hours.
fn any_length() -> Problem {
  breaks: List<BreakRule> = [
    BreakRule { length: 15 },
    BreakRule { length: 30 },
    BreakRule { length: 15 },
  ]
  rules = List.filled_by(361, i => ShiftRule {
    length: 240 + i,
    breaks,
    min_stretch: 30,
    max_stretch: 200,
  })

  Problem { ..busy_days(7, 15, 40.0), rules, costs: Costs { ..costs, per_shift: 300 } }
}

fn main() {
  expect_minimum_is_cheap("a week of minutes, with shifts of any length", any_length())
}
