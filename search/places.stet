// Keeps count of the places that a roster's crews leave under its caps. The parameters named
// `_crews` are those crews, which only the claims need.

import ../calendar { Calendar }
import ../problem { is_capped }
import ../tally { minus }
import ./crew { Crew, are_legal, starters }

pub type Places {
  // For each cap, how many more may start its length on each day.
  by_cap: List<List<Int>>,
}

pub fn Places.new(calendar: Calendar) -> Places {
  claim never panics
  claim result.are_left_by([], calendar)

  Places { by_cap: calendar.problem.caps.map(cap => List.filled(calendar.days, cap.most)) }
}

// How many more may start a shift of the rule's length on the day after some changes, or none if it
// has no cap. It's negative if the changes go over the cap.
pub inline fn Places.left_after(
  self,
  changes: [Crew],
  rule_index: Int,
  day: Int,
  calendar: Calendar,
  _crews: ProofOnly<List<Crew>>,
) -> Int? {
  spec length = calendar.problem.rules[rule_index].length
  proved require 0 <= rule_index < calendar.problem.rules.size and 0 <= day < calendar.days
  proved require @are_left_by(_crews, calendar) and are_legal(changes, calendar)
  claim never panics except [minus]
  claim (result is not none) == is_capped(length, calendar.problem)
  claim every cap in calendar.problem.caps {
    cap.length != length
      or (result is some(left) and left == cap.most - starters_after(_crews, changes, length, day))
  }

  cap = try calendar.cap_of(rule_index)
  var left = @by_cap[cap][day]
  for change in changes {
    if change.shift.length == calendar.problem.caps[cap].length {
      left = minus(left, change.counts[day])
    }
  }

  left
}

// Whether the changes keep to every cap on every day.
pub inline fn Places.have_room_for(
  self,
  changes: [Crew],
  calendar: Calendar,
  _crews: ProofOnly<List<Crew>>,
) -> Bool {
  proved require @are_left_by(_crews, calendar) and are_within_caps(_crews, calendar)
  proved require are_legal(changes, calendar)
  claim never panics except [minus]
  claim result == every cap in calendar.problem.caps {
    every day in 0..calendar.days { starters_after(_crews, changes, cap.length, day) <= cap.most }
  }

  if calendar.problem.caps.is_empty() { return true }

  for done, change in changes {
    invariant every i in 0..done {
      every day in 0..calendar.days {
        keeps_cap(_crews, changes, changes[i].shift.length, day, calendar)
      }
    }

    for day in 0..calendar.days {
      invariant every earlier in 0..day {
        keeps_cap(_crews, changes, change.shift.length, earlier, calendar)
      }

      left = @left_after(changes, change.shift.rule_index, day, calendar, proof_only(_crews))
      if left is some(places) and places < 0 { return false }
    }
  }

  true
}

// Gives places to the workers that a change adds, and takes back those of any that it removes.
pub inline fn Places.give_to(
  edit self,
  change: Crew,
  calendar: Calendar,
  _crews: ProofOnly<List<Crew>>,
) {
  proved require @are_left_by(_crews, calendar) and change.is_legal(calendar)
  claim @are_left_by(_crews + [change], calendar)

  if calendar.cap_of(change.shift.rule_index) is some(cap) {
    take_places(edit @by_cap[cap], change.counts)
  }
}

fn take_places(edit places: [Int], counts: [Int]) {
  require places.size == counts.size
  claim every day in 0..places.size { places[day] == (old places)[day] - counts[day] }

  for day, count in counts { places[day] = minus(places[day], count) }
}

// The claims are written in these terms.

pub spec fn Places.are_left_by(self, crews: [Crew], calendar: Calendar) -> Bool {
  caps = calendar.problem.caps
  @by_cap.size == caps.size and every i in 0..caps.size {
    @by_cap[i].size == calendar.days and every day in 0..calendar.days {
      @by_cap[i][day] == caps[i].most - starters(crews, caps[i].length, day)
    }
  }
}

pub spec fn are_within_caps(crews: [Crew], calendar: Calendar) -> Bool {
  every cap in calendar.problem.caps {
    every day in 0..calendar.days { starters(crews, cap.length, day) <= cap.most }
  }
}

spec fn starters_after(crews: [Crew], changes: [Crew], length: Int, day: Int) -> Int {
  starters(crews, length, day) + starters(changes, length, day)
}

// After the changes, the length is within its cap on the day, if it has one.
spec fn keeps_cap(
  crews: [Crew],
  changes: [Crew],
  length: Int,
  day: Int,
  calendar: Calendar,
) -> Bool {
  every cap in calendar.problem.caps {
    cap.length != length or starters_after(crews, changes, length, day) <= cap.most
  }
}
