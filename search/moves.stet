// The random changes that annealing chooses among. Each leaves its changes pending on the roster,
// and every shift that it adds comes from a template, so none can break a rule. A move takes place
// on all days together, so `workers` has a number for each.

import random
import ../problem { max_number }
import ../tally { minus, plus }
import ./crew { Crew }
import ./roster { Roster, are_between }
import ./template { Template, stand_for }

pub type Mover { templates: [Template], rng: random.Rng, peak: Int }
  claim 1 <= @peak <= max_number

pub fn Mover.new(templates: [Template], peak: Int, seed: u64) -> Mover {
  proved require peak <= max_number

  Mover { templates, rng: random.new(seed), peak: max(peak, 1) }
}

pub fn Mover.propose(edit self, edit roster: Roster) {
  proved require @suits(roster)
  claim roster.has_same_base(old roster)
  claim never panics except [plus, minus]

  if roster.crews.is_empty() { return @add_crew(edit roster) }

  index = @rng.below(roster.crews.size)
  crew = copy roster.crews[index]
  match @rng.below(100) {
    0..=4 => @add_crew(edit roster)
    5..=14 => @resize(edit roster, crew)
    15..=34 => @rebalance(edit roster, crew, index)
    35..=49 => @slide_break(edit roster, crew)
    50..=69 => @move_hours(edit roster, crew)
    70..=74 => @split(edit roster, crew)
    75..=84 => @join(edit roster, crew, copy roster.crews[@neighbor(roster, index)])
    else => @move_two(edit roster, crew, copy roster.crews[@neighbor(roster, index)])
  }
}

// Opens a shift anywhere.
fn Mover.add_crew(edit self, edit roster: Roster) {
  proved require @suits(roster)
  claim roster.has_same_base(old roster)
  claim never panics except [plus, minus]

  (template, near) = (@any_template(), @rng.below(roster.calendar.slots_per_day))
  @place(edit roster, template, near, List.filled(roster.calendar.days, @up_to(@peak)))
}

fn Mover.resize(edit self, edit roster: Roster, crew: Crew) {
  proved require @suits(roster) and roster.has(crew)
  claim roster.has_same_base(old roster)
  claim never panics except [plus, minus]

  workers = @amount(crew.counts)
  add(edit roster, Crew { ..crew, counts: workers }, @sign())
}

// Moves workers between shifts that exist. Up to four take part, since a long shift and a short one
// can often stand in for another pair.
fn Mover.rebalance(edit self, edit roster: Roster, crew: Crew, index: Int) {
  proved require @suits(roster) and roster.has(crew) and 0 <= index < roster.crews.size
  claim roster.has_same_base(old roster)
  claim never panics except [plus, minus]

  workers = @amount(crew.counts)
  direction = if @rng.chance(0.8) { -1 } else { 1 }
  add(edit roster, Crew { ..crew, counts: workers }, direction)
  add(edit roster, Crew { ..roster.crews[@neighbor(roster, index)], counts: workers }, -direction)
  for _ in 0..@rng.below(3) {
    add(edit roster, Crew { ..roster.crews[@neighbor(roster, index)], counts: workers }, @sign())
  }
}

fn Mover.slide_break(edit self, edit roster: Roster, crew: Crew) {
  proved require @suits(roster) and roster.has(crew)
  claim roster.has_same_base(old roster)
  claim never panics except [plus, minus]

  if crew.breaks.is_empty() { return @move_hours(edit roster, crew) }

  prove @templates[crew.template].makes(crew.hours())
  workers = @amount(crew.counts)
  (moved, distance) = (@rng.below(crew.breaks.size), @distance(crew.length))
  breaks = @templates[crew.template].breaks_near(index => {
    crew.breaks[index].offset + if index == moved { distance } else { 0 }
  })

  prove @templates[crew.template].makes(Crew { ..crew, breaks }.hours())
  roster.remove(crew, workers)
  add(edit roster, Crew { ..crew, breaks, counts: workers })
}

fn Mover.move_hours(edit self, edit roster: Roster, crew: Crew) {
  proved require @suits(roster) and roster.has(crew)
  claim roster.has_same_base(old roster)
  claim never panics except [plus, minus]

  workers = @amount(crew.counts)
  roster.remove(crew, workers)
  @place_like(edit roster, crew, if @rng.chance(0.3) { @rescaled(workers, 2) } else { workers })
}

// Adds workers to a shift with nearly the crew's hours, or with another length and one end the
// same.
fn Mover.place_like(edit self, edit roster: Roster, crew: Crew, take workers: List<Int>) {
  proved require @suits(roster) and roster.has(crew) and roster.has_days_for(workers)
  claim roster.has_same_base(old roster)
  claim never panics except [plus, minus]

  template = if @rng.chance(0.5) { crew.template } else { @any_template() }
  start = match @rng.below(3) {
    0 => crew.start
    1 => crew.start + crew.length - @templates[template].length
    else => crew.start + @distance(crew.length)
  }

  @place(edit roster, template, start, workers)
}

// Replaces a shift with two: one that has its start, and one that has its end.
fn Mover.split(edit self, edit roster: Roster, crew: Crew) {
  proved require @suits(roster) and roster.has(crew)
  claim roster.has_same_base(old roster)
  claim never panics except [plus, minus]

  workers = @amount(crew.counts)
  roster.remove(crew, workers)
  @place(edit roster, @any_template(), crew.start, workers)
  @place_ending(edit roster, @any_template(), crew.start + crew.length, workers)
}

// Replaces two shifts with one.
fn Mover.join(edit self, edit roster: Roster, first: Crew, second: Crew) {
  proved require @suits(roster) and roster.has(first) and roster.has(second)
  claim roster.has_same_base(old roster)
  claim never panics except [plus, minus]

  if @rng.chance(0.5) {
    roster.remove(first, first.counts)
    roster.remove(second, second.counts)
    @place_like(edit roster, first, both(first, second))
  } else {
    workers = @amount(fewer(first, second))
    roster.remove(first, workers)
    roster.remove(second, workers)
    @place_like(edit roster, first, workers)
  }
}

// Changes two shifts at once, for when either change alone would leave a gap.
fn Mover.move_two(edit self, edit roster: Roster, first: Crew, second: Crew) {
  proved require @suits(roster) and roster.has(first) and roster.has(second)
  claim roster.has_same_base(old roster)
  claim never panics except [plus, minus]

  workers = @amount(fewer(first, second))
  roster.remove(first, workers)
  roster.remove(second, workers)
  @place_like(edit roster, first, workers)
  @place_like(edit roster, second, workers)
}

fn Mover.place_ending(
  edit self,
  edit roster: Roster,
  template: Int,
  end: Int,
  take workers: List<Int>,
) {
  proved require 0 <= end <= 2 * max_number
  proved require @suits(roster) and 0 <= template < @templates.size and roster.has_days_for(workers)
  claim roster.has_same_base(old roster)
  claim never panics except [plus, minus]

  @place(edit roster, template, end - @templates[template].length, workers)
}

// Adds workers to a shift that starts near a slot, and has its breaks in the lulls.
fn Mover.place(edit self, edit roster: Roster, template: Int, near: Int, take workers: List<Int>) {
  proved require @suits(roster) and 0 <= template < @templates.size and roster.has_days_for(workers)
  claim roster.has_same_base(old roster)
  claim never panics except [plus, minus]

  start = @templates[template].start_near(near, roster.calendar.slots_per_day)
  breaks = roster.breaks_for(@templates[template], start, workers)
  crew = Crew { template, start, length: @templates[template].length, breaks, counts: workers }
  add(edit roster, crew)
}

// Adds the crew's counts to its shift, or takes them off it, on the days when it's permitted.
fn add(edit roster: Roster, take crew: Crew, sign: Int = 1) {
  for day in 0..crew.counts.size {
    crew.counts[day] *= if crew.counts[day] != 0 and crew.may_work(day, roster.calendar) {
      sign
    } else {
      0
    }
  }

  roster.change(crew)
}

fn both(first: Crew, second: Crew) -> List<Int> {
  List.filled_by(first.counts.size, day => first.counts[day] + second.counts[day])
}

fn fewer(first: Crew, second: Crew) -> List<Int> {
  List.filled_by(first.counts.size, day => min(first.counts[day], second.counts[day]))
}

// Returns the index of a crew that starts soon before or after this one, if there are others.
fn Mover.neighbor(edit self, roster: Roster, index: Int) -> Int {
  proved require 0 <= index < roster.crews.size
  claim never panics
  claim 0 <= result < roster.crews.size

  (index + @sign() * @up_to(max(roster.crews.size - 1, 1))).floor_mod(roster.crews.size)
}

fn Mover.any_template(edit self) -> Int {
  proved require @templates.size > 0
  claim never panics
  claim 0 <= result < @templates.size

  @rng.below(@templates.size)
}

// How many of a crew take part in a move.
fn Mover.amount(edit self, take counts: List<Int>) -> List<Int> {
  if @rng.chance(0.5) { counts } else { @rescaled(counts, 1) }
}

// Draws a new count for the busiest day, of up to `times` its own, and keeps the others in
// proportion.
fn Mover.rescaled(edit self, take counts: List<Int>, times: Int) -> List<Int> {
  busiest = max(counts.max() else 0, 1)
  drawn = @up_to(times * busiest)
  for edit count in counts {
    count = if count == busiest { drawn } else { (count * drawn).ceil_div(busiest) }
  }

  counts
}

fn Mover.distance(edit self, length: Int) -> Int {
  proved require 1 <= length <= max_number
  claim -length <= result <= length

  @sign() * @up_to(length.ceil_div(3))
}

fn Mover.sign(edit self) -> Int {
  claim result == 1 or result == -1

  2 * @rng.below(2) - 1
}

// Returns a number from 1 to most. Each order of magnitude is about as likely as any other, so
// moves of every size are tried, whether the demand is in ones or in thousands.
fn Mover.up_to(edit self, most: Int) -> Int {
  proved require 1 <= most <= 1 << 56
  claim never panics
  claim 1 <= result <= most

  bits = 64 - Int(u64(most - 1).leading_zeros())
  @rng.between(1, min(1 << @rng.between(0, bits), most))
}

pub spec fn Mover.suits(self, roster: Roster) -> Bool {
  @templates.size > 0 and stand_for(@templates, roster.calendar)
}
