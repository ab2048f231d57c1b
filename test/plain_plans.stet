// Fails if a plan that can be seen by eye is refused or missed. Most runs are at a low effort, to
// save time, and slow/every_seed.stet makes them all at the default one.

import shifts { Options }
import ./by_eye { expect_found, known_cases, scarce_evenings }
import ./drawn_weeks { drawn_cases }

data NotRefused {}

fn expect_low_cap_is_refused() {
  _ = shifts.design_daily(scarce_evenings(1), 24) catch shifts.NoPlan.caps_too_low { return }
  fail NotRefused {}
}

fn main() {
  expect_low_cap_is_refused()
  for case in known_cases() {
    expect_found(case, Options {})
    for seed in 0..20 { expect_found(case, Options { effort: 5, seed }) }
  }

  for seed in 0..60 {
    for case in drawn_cases(seed) { expect_found(case, Options { effort: 5, seed }) }
  }
}
