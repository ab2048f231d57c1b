// A shift together with its workers, as the search holds it.

import ../calendar { Calendar }
import ../daily_plan { days_never_overlap }
import ../shift { DailyShift, Shift }
import ./candidate { Candidate, is_open, working_day }
import ./counts { on_day }

// It has a count for each day.
pub data Crew { shift: Candidate, counts: List<Int> }

pub fn Crew.daily_shift(self) -> DailyShift {
  DailyShift { start: @shift.start, length: @shift.length, breaks: @shift.breaks, counts: @counts }
}

// Unlike `Crew { ..crew, counts }`, this doesn't copy the counts that it replaces.
pub inline fn Crew.with_counts(self, take counts: List<Int>) -> Crew {
  Crew { shift: @shift, counts }
}

// Whether the shift is permitted on each day that the crew has a count.
pub fn Crew.is_permitted(self, calendar: Calendar) -> Bool {
  proved require @shift.is_made_for(calendar) and @counts.size == calendar.days
  claim never panics
  claim result == @is_legal(calendar)

  for day, count in @counts {
    if count != 0 and not @shift.may_work(day, calendar) { return false }
  }

  true
}

// Copies the slots that the crew spans from one curve to another, on each day that it has a count.
pub inline fn Crew.copy_slots(self, edit to: [Int], from: [Int], calendar: Calendar) {
  proved require @shift.fits(calendar.slots_per_day) and @counts.size == calendar.days
  proved require to.size == calendar.problem.demand.size and from.size == to.size
  claim every slot in 0..to.size {
    to[slot] == from[slot]
      or (to[slot] == (old to)[slot] and at_work(@hours(), @counts, slot, calendar) == 0)
  }

  for day, count in @counts {
    invariant every slot in 0..to.size {
      to[slot] == from[slot]
        or (to[slot] == (old to)[slot]
          and (working_day(@hours(), slot, calendar) >= day
            or at_work(@hours(), @counts, slot, calendar) == 0))
    }

    if count == 0 { continue }

    begin = calendar.slot_at(day, @shift.start)
    end = min(begin + @shift.length, to.size)
    wrapped = begin + @shift.length - end
    to[begin..end].copy_from(from[begin..end])
    if wrapped > 0 { to[..wrapped].copy_from(from[..wrapped]) }
  }
}

// The claims are written in these terms.

pub spec fn Crew.hours(self) -> Shift { @shift.hours() }

// It has a count for each day, which is 0 unless the shift is permitted then.
pub spec fn Crew.is_legal(self, calendar: Calendar) -> Bool {
  @shift.is_made_for(calendar)
    and @counts.size == calendar.days
    and every day in 0..@counts.size { @counts[day] == 0 or is_open(@hours(), day, calendar) }
}

// The workers that these crews have on one shift on one day.
pub spec fn workers_on(crews: [Crew], hours: Shift, day: Int) -> Int {
  crews.sum(crew => if crew.hours() == hours { on_day(crew.counts, day) } else { 0 })
}

// The same, added up over the days.
pub spec fn total_on(crews: [Crew], hours: Shift) -> Int {
  crews.sum(crew => if crew.hours() == hours { crew.counts.sum() } else { 0 })
}

// The workers that these crews have starting shifts of one length on one day.
pub spec fn starters(crews: [Crew], length: Int, day: Int) -> Int {
  crews.sum(crew => if crew.shift.length == length { on_day(crew.counts, day) } else { 0 })
}

// The workers that these crews have at work in one slot.
pub spec fn workers_in(crews: [Crew], slot: Int, calendar: Calendar) -> Int {
  crews.sum(crew => at_work(crew.hours(), crew.counts, slot, calendar))
}

pub spec fn at_work(hours: Shift, counts: [Int], slot: Int, calendar: Calendar) -> Int {
  on_day(counts, working_day(hours, slot, calendar))
}

pub spec fn are_legal(crews: [Crew], calendar: Calendar) -> Bool {
  every crew in crews { crew.is_legal(calendar) }
}

pub spec fn are_distinct(crews: [Crew]) -> Bool {
  every j in 0..crews.size {
    every i in 0..j { crews[i].hours() != crews[j].hours() }
  }
}

// Among distinct crews, a shift has its one crew's workers, or none.
pub proof fn workers_on_one(crews: [Crew], hours: Shift) {
  require are_distinct(crews)
  decreases crews.size
  claim every crew in crews {
    if crew.hours() == hours {
      total_on(crews, hours) == crew.counts.sum()
        and every day: Int { workers_on(crews, hours, day) == on_day(crew.counts, day) }
    }
  }

  claim if every crew in crews { crew.hours() != hours } {
    total_on(crews, hours) == 0 and every day: Int { workers_on(crews, hours, day) == 0 }
  }

  if crews.size > 0 { workers_on_one(crews[..crews.size - 1], hours) }
}
