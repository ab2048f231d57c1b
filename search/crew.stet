// A shift as the search holds it, and the slots that it works.

import ../plan { slots_into }
import ../problem { Problem, makes_sense }
import ../shift { Break, Shift, alternates, on_break, permitted_by, stretch_end, stretch_start }
import ../tally { plus }

// A shift, with the index of the template that made it.
pub data Crew { template: Int, start: Int, length: Int, breaks: List<Break>, count: Int }

pub fn Crew.shift(self) -> Shift {
  Shift { start: @start, length: @length, breaks: @breaks, count: @count }
}

// Two templates can make the same shift, and it's still only one shift.
pub fn Crew.is_same_shift(self, other: Crew) -> Bool {
  claim result == (@hours() == other.hours())

  @start == other.start and @length == other.length and @breaks == other.breaks
}

pub fn Crew.works_in(self, slot: Int, slots: Int) -> Bool {
  claim if 0 <= slot < slots and 0 <= @start < slots { result == works(@hours(), slot, slots) }

  offset = (slot - @start).floor_mod(slots)
  offset < @length and not @breaks.any(pause => 0 <= offset - pause.offset < pause.length)
}

// Returns the slots in which one stretch of work starts and stops. They count on past midnight, so
// a slot of the next day is its own number plus `slots`.
pub inline fn Crew.stretch(self, index: Int, _slots: Int) -> (Int, Int) {
  proved require @fits(_slots) and 0 <= index <= @breaks.size
  claim @start <= result.0 < result.1 <= @start + _slots
  claim every slot in 0.._slots {
    is_new = result.0 <= slot < result.1 or result.0 <= slot + _slots < result.1
    (@works_early(index + 1, slot, _slots) == (@works_early(index, slot, _slots) or is_new))
      and not (is_new and @works_early(index, slot, _slots))
  }

  proof stretch_is_work(@hours(), index)
  resumed = if @breaks.get(index - 1) is some(pause) { pause.offset + pause.length } else { 0 }
  (@start + resumed, @start + (@breaks.get(index)?.offset else @length))
}

// Adds workers to each slot that the crew works. Its own count is ignored.
pub inline fn Crew.add_to(self, edit coverage: [Int], workers: Int) {
  proved require @fits(coverage.size)
  claim every slot in 0..coverage.size {
    coverage[slot]
      == (old coverage)[slot] + if works(@hours(), slot, coverage.size) { workers } else { 0 }
  }

  slots = coverage.size
  for index in 0..@breaks.size + 1 {
    invariant every slot in 0..slots {
      coverage[slot]
        == (old coverage)[slot] + if @works_early(index, slot, slots) { workers } else { 0 }
    }

    (from, to) = @stretch(index, slots)
    if from < slots { add_to_range(edit coverage, from, min(to, slots), workers) }
    if to > slots {
      add_to_range(edit coverage, max(from - slots, 0), to - slots, workers)
    }
  }
}

pub inline fn add_to_range(edit coverage: [Int], from: Int, to: Int, workers: Int) {
  claim every slot in 0..coverage.size {
    coverage[slot] == (old coverage)[slot] + if from <= slot < to { workers } else { 0 }
  }

  for edit present in coverage[from..to] { present = plus(present, workers) }
}

// The claims are written in these terms.

// What makes one shift differ from another, which is all but its count.
pub spec fn Crew.hours(self) -> Shift {
  Shift { start: @start, length: @length, breaks: @breaks, count: 1 }
}

// The rule that the crew names permits its shift.
pub spec fn Crew.is_legal(self, problem: Problem) -> Bool {
  rule = problem.rules.get(@template) else return false
  permitted_by(@hours(), rule, problem.demand.size, problem.wraps)
}

// The workers that these crews have on one shift.
pub spec fn workers_on(crews: [Crew], hours: Shift) -> Int {
  crews.sum(crew => if crew.hours() == hours { crew.count } else { 0 })
}

// The workers that these crews have at work in one slot.
pub spec fn workers_in(crews: [Crew], slot: Int, slots: Int) -> Int {
  crews.sum(crew => if works(crew.hours(), slot, slots) { crew.count } else { 0 })
}

pub spec fn are_distinct(crews: [Crew]) -> Bool {
  every j in 0..crews.size {
    every i in 0..j { crews[i].hours() != crews[j].hours() }
  }
}

pub spec fn Crew.fits(self, slots: Int) -> Bool {
  0 <= @start < slots and @length <= slots and alternates(@breaks, @length)
}

// The slot is on the shift, and not in one of its breaks.
pub spec fn works(shift: Shift, slot: Int, slots: Int) -> Bool {
  opaque
  offset = slots_into(shift, slot, slots)
  offset < shift.length and not on_break(shift, offset)
}

// The crew works the slot in one of its first few stretches.
pub spec fn Crew.works_early(self, stretches: Int, slot: Int, slots: Int) -> Bool {
  stretches > 0
    and works(@hours(), slot, slots)
    and slots_into(@hours(), slot, slots) < stretch_end(@breaks, @length, stretches - 1)
}

pub proof fn legal_crew_fits(crew: Crew, problem: Problem) {
  require makes_sense(problem) and crew.is_legal(problem)
  claim crew.fits(problem.demand.size)
}

// Among distinct crews, a shift has its one crew's workers, or none.
pub proof fn workers_on_one(crews: [Crew], hours: Shift) {
  require are_distinct(crews)
  decreases crews.size
  claim every crew in crews {
    if crew.hours() == hours { workers_on(crews, hours) == crew.count }
  }

  claim if every crew in crews { crew.hours() != hours } { workers_on(crews, hours) == 0 }

  if crews.size > 0 { workers_on_one(crews[..crews.size - 1], hours) }
}

proof fn stretch_is_work(shift: Shift, stretch: Int) {
  spec breaks = shift.breaks

  require alternates(breaks, shift.length) and 0 <= stretch <= breaks.size

  claim every offset in stretch_start(breaks, stretch)..stretch_end(breaks, shift.length, stretch) {
    not on_break(shift, offset)
  }

  claim every offset in stretch_end(breaks, shift.length, stretch - 1)..stretch_start(
    breaks, stretch,
  ) {
    on_break(shift, offset)
  }
}
