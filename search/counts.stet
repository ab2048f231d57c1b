// Lists that have a number of workers for each day.

import ../tally { plus }

pub fn add_counts(edit counts: [Int], more: [Int]) {
  require counts.size == more.size
  claim every day in 0..counts.size { counts[day] == (old counts)[day] + more[day] }
  claim counts.sum() == (old counts).sum() + more.sum()

  for day, count in more { counts[day] = plus(counts[day], count) }
}

// The claims are written in these terms.

pub spec fn on_day(counts: [Int], day: Int) -> Int { counts.get(day) else 0 }

pub spec fn are_between(counts: [Int], least: Int, most: Int) -> Bool {
  every count in counts { least <= count <= most }
}

pub proof fn sum_is_positive(counts: [Int]) {
  require every count in counts { count >= 0 }
  claim counts.sum() >= 0 and (counts.sum() > 0) == any count in counts { count > 0 }
}
