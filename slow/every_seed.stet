// Makes the runs of test/plain_plans.stet at the default effort. That takes minutes, so the gate
// leaves it out. Build it with `stet build slow/every_seed.stet -o tmp/every_seed`.

import cores
import shifts { Options }
import ../test/by_eye { expect_found, known_cases }
import ../test/drawn_weeks { drawn_cases }

fn main() {
  _ = cores.map(List.filled_by(20, seed => seed), seed => {
    for case in known_cases() { expect_found(case, Options { seed }) }
  })

  _ = cores.map(List.filled_by(60, seed => seed), seed => {
    for case in drawn_cases(seed) { expect_found(case, Options { seed }) }
  })
}
