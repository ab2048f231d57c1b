// Fails if a search takes far longer than its effort calls for. Machines differ, so each search is
// compared with another one, and not with a number of seconds.

import random
import shifts { BreakRule, Costs, Options, Problem, ShiftRule }
import ./runs { design_timed, expect_about_as_fast, lowest_effort }
import ./workplace { busy_days, costs }

fn expect_minimum_is_cheap(name: Str, problem: Problem) {
  without = design_timed(Problem { ..problem, minimum: [] }, slots_per_day: none, lowest_effort)
  run = design_timed(problem, slots_per_day: none, lowest_effort)
  expect_about_as_fast(name, run.took, without.took)
}

// README.md recommends a limit on shifts for these, which take far longer without one.
fn expect_limit_is_quick(name: Str, days: Int, peak: F64, effort: Int) {
  few = design_timed(with_30_shifts(days, 40.0), slots_per_day: 96, Options { effort })
  many = design_timed(with_30_shifts(days, peak), slots_per_day: 96, Options { effort })
  expect_about_as_fast(name, many.took, few.took)
}

fn with_30_shifts(days: Int, peak: F64) -> Problem {
  Problem { ..busy_days(days, 1, peak), max_shifts: 30 }
}

// A shift can be any number of minutes from 4 to 10 hours.
fn any_length() -> Problem {
  breaks: List<BreakRule> = [
    BreakRule { length: 15 },
    BreakRule { length: 30 },
    BreakRule { length: 15 },
  ]
  rules = List.filled_by(361, i => ShiftRule {
    length: 240 + i,
    breaks,
    min_stretch: 30,
    max_stretch: 200,
  })

  Problem { ..busy_days(7, 15, 40.0), rules, costs: Costs { ..costs, per_shift: 300 } }
}

// A day whose slots are from a minute down to five seconds, with up to 300 rules. Some rules have
// only a few of the starts, or a break that can't move.
fn random_fine_day(edit rng: random.Rng) -> Problem {
  quarter = [15, 60, 180][rng.below(3)]
  day = busy_days(1, quarter, 40.0)
  var rules: List<ShiftRule> = [ShiftRule { length: 16 * quarter }]
  for _ in 0..[2, 30, 300][rng.below(3)] {
    var lunch = BreakRule { length: 2 * quarter, earliest: 12 * quarter }
    if rng.chance(0.3) { lunch.latest = lunch.earliest }
    var rule = ShiftRule { length: rng.between(20 * quarter, 40 * quarter), breaks: [lunch] }
    if rng.chance(0.3) { rule.starts = List.filled_by(96, i => i * quarter) }
    rules.push(rule)
  }

  minimum = match rng.below(3) {
    0 => day.demand
    1 => day.demand.map(_ => 1)
    else => day.demand.map(wanted => if rng.chance(0.01) { wanted } else { 0 })
  }

  Problem { ..day, minimum, rules, wraps: rng.chance(0.5) }
}

fn main() {
  for seed in 0..10 {
    var rng = random.new(seed)
    expect_minimum_is_cheap("drawn day {seed}", random_fine_day(edit rng))
  }

  expect_minimum_is_cheap("a week of minutes, with shifts of any length", any_length())
  expect_limit_is_quick("a year for 2,000, with 30 shifts", 364, 2000.0, effort: 1)
  expect_limit_is_quick("a week for 900,000, with 30 shifts", 7, 9e5, effort: 10)
}
