// Fails if a year takes far longer than its thirteen parts would. It runs for several minutes, so
// the gate leaves it out. Build it with `stet build slow/long_periods.stet -o tmp/long_periods`.

import random
import shifts { Costs, Problem }
import ../test/runs { design_timed, expect_about_as_fast, lowest_effort }
import ../test/workplace { busy_days }

fn first_four_weeks(year: Problem) -> Problem {
  slots = year.demand.size / 13
  Problem { ..year, demand: year.demand[..slots], minimum: year.minimum.first_items(slots) }
}

fn random_year(edit rng: random.Rng) -> Problem {
  year = busy_days(364, [1, 3][rng.below(2)], F64(rng.between(20, 500)))
  Problem {
    ..year,
    minimum: if rng.chance(0.5) { year.minimum } else { [] },
    costs: Costs { ..year.costs, per_shift: rng.between(5, 60) },
    wraps: rng.chance(0.5),
  }
}

fn expect_in_proportion(name: Str, year: Problem) {
  whole = design_timed(year, slots_per_day: none, lowest_effort)
  part = design_timed(first_four_weeks(year), slots_per_day: none, lowest_effort)
  expect_about_as_fast(name, whole.took, part.took * 13)
}

fn main() {
  for seed in 0..5 {
    var rng = random.new(seed)
    expect_in_proportion("drawn year {seed}", random_year(edit rng))
  }

  expect_in_proportion("a year with up to 400 workers", busy_days(364, 1, 400.0))
}
