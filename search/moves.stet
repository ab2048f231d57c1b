// The random changes that annealing chooses among. Each leaves its changes pending on the roster,
// and every shift that it adds comes from a template, so none can break a rule. A move is given its
// own copy of a crew, and changes that copy's counts to those of the workers who take part.

import random
import ../problem { max_number }
import ../tally { minus, plus }
import ./break_prices { breaks_for }
import ./candidate { Candidate }
import ./counts { are_between }
import ./crew { Crew }
import ./refit { refit }
import ./roster { Roster }
import ./template { Template, stand_for }

pub type Mover {
  templates: [Template],
  rng: random.Rng,
  peak: Int,
  moves_whole_crews: Bool = false,
}
  claim 1 <= @peak <= max_number

pub fn Mover.new(templates: [Template], peak: Int, seed: u64) -> Mover {
  proved require peak <= max_number

  Mover { templates, rng: random.new(seed), peak: max(peak, 1) }
}

// Makes a move on all days or on one, and returns the share of the days that it's about.
pub fn Mover.propose(edit self, edit roster: Roster) -> F64 {
  proved require @suits(roster)
  claim roster.has_same_base(old roster)
  claim never panics except [plus, minus]

  if roster.crews.is_empty() {
    @open_shift(edit roster)
    return 1.0
  }

  (days, index) = (roster.calendar.days, @rng.below(roster.crews.size))
  crew = copy roster.crews[index]

  // At the limit there's no room for part of a crew to move to a shift of its own, so it all moves,
  // and a refit can then suit its counts to the new hours. A problem of one day gets no refit. It's
  // left out, since its seeds had to keep their plans when days were added.
  @moves_whole_crews = days > 1 and not roster.calendar.problem.has_room_for(roster.crews.size + 1)
  if days == 1 or @rng.chance(0.4) {
    @make_move(edit roster, crew, index)
    if days > 1 and @rng.chance(0.7) { @refit_near(edit roster, index) }
    return 1.0
  }

  // One day's workers seldom pay for a new shift, so most of these moves only change counts.
  day = @rng.below(days)
  on_one_day = crew.with_counts(roster.calendar.only_on(day, crew.counts[day]))
  match @rng.below(10) {
    0 => @make_move(edit roster, on_one_day, index)
    1..=3 => @nudge_counts(edit roster, on_one_day)
    else => @rebalance(edit roster, on_one_day, index)
  }

  1.0 / F64(days)
}

// The crew is some or all of the one at `index`.
inline fn Mover.make_move(edit self, edit roster: Roster, take crew: Crew, index: Int) {
  proved require @suits(roster) and roster.could_have(crew) and 0 <= index < roster.crews.size
  claim roster.has_same_base(old roster)
  claim never panics except [plus, minus]

  match @rng.below(100) {
    0..=4 => @open_shift(edit roster)
    5..=14 => @nudge_counts(edit roster, crew)
    15..=34 => @rebalance(edit roster, crew, index)
    35..=49 => @slide_break(edit roster, crew)
    50..=69 => @move_hours(edit roster, crew)
    70..=74 => @split(edit roster, crew)
    75..=84 => @join(edit roster, crew, copy roster.crews[@neighbor(roster, index)])
    else => @move_two(edit roster, crew, copy roster.crews[@neighbor(roster, index)])
  }
}

// Fits the counts of the shifts that a move has changed, and of a few others.
fn Mover.refit_near(edit self, edit roster: Roster, index: Int) {
  proved require 0 <= index < roster.crews.size
  claim roster.has_same_base(old roster)
  claim never panics except [plus, minus]

  effect = roster.effect() else return
  if not roster.calendar.problem.has_room_for(roster.crews.size + effect.shifts) { return }

  for shift in roster.changed_shifts() { refit(edit roster, shift) }
  for _ in 0..@rng.below(4) {
    refit(edit roster, roster.crews[@neighbor(roster, index)].shift)
  }
}

// Opens a shift anywhere.
fn Mover.open_shift(edit self, edit roster: Roster) {
  proved require @suits(roster)
  claim roster.has_same_base(old roster)
  claim never panics except [plus, minus]

  (rule_index, near) = (@any_rule_index(), @rng.below(roster.calendar.slots_per_day))
  @place(edit roster, rule_index, near, List.filled(roster.calendar.days, @up_to(@peak)))
}

// Adds some workers to a shift, or takes some off it.
fn Mover.nudge_counts(edit self, edit roster: Roster, take crew: Crew) {
  proved require @suits(roster) and roster.could_have(crew)
  claim roster.has_same_base(old roster)
  claim never panics except [plus, minus]

  @pick_workers(edit crew.counts)
  add(edit roster, crew, @sign())
}

// Moves workers between shifts that exist. Up to four take part, since a long shift and a short one
// can often stand in for another pair.
fn Mover.rebalance(edit self, edit roster: Roster, take crew: Crew, index: Int) {
  proved require @suits(roster) and roster.could_have(crew) and 0 <= index < roster.crews.size
  claim roster.has_same_base(old roster)
  claim never panics except [plus, minus]

  @pick_workers(edit crew.counts)
  direction = if @rng.chance(0.8) { -1 } else { 1 }
  other = roster.crews[@neighbor(roster, index)].with_counts(crew.counts)
  add(edit roster, other, -direction)
  for _ in 0..@rng.below(3) {
    add(edit roster, roster.crews[@neighbor(roster, index)].with_counts(crew.counts), @sign())
  }

  add(edit roster, crew, direction)
}

fn Mover.slide_break(edit self, edit roster: Roster, take crew: Crew) {
  proved require @suits(roster) and roster.could_have(crew)
  claim roster.has_same_base(old roster)
  claim never panics except [plus, minus]

  if crew.shift.breaks.is_empty() { return @move_hours(edit roster, crew) }

  prove @templates[crew.shift.rule_index].makes(crew.hours())
  if not @moves_whole_crews { @pick_workers(edit crew.counts) }
  roster.remove(crew)
  (moved, distance) = (@rng.below(crew.shift.breaks.size), @distance(crew.shift.length))
  crew.shift.breaks = @templates[crew.shift.rule_index].breaks_near(index => {
    crew.shift.breaks[index].offset + if index == moved { distance } else { 0 }
  })

  prove @templates[crew.shift.rule_index].makes(crew.hours())
  add(edit roster, crew)
}

fn Mover.move_hours(edit self, edit roster: Roster, take crew: Crew) {
  proved require @suits(roster) and roster.could_have(crew)
  claim roster.has_same_base(old roster)
  claim never panics except [plus, minus]

  if not @moves_whole_crews { @pick_workers(edit crew.counts) }
  roster.remove(crew)
  if @rng.chance(0.3) { @rescale(edit crew.counts, 2) }
  @place_like(edit roster, crew)
}

// Adds the crew's workers to a shift with nearly its hours, or with another length and one end the
// same.
fn Mover.place_like(edit self, edit roster: Roster, take crew: Crew) {
  proved require @suits(roster)
    and crew.shift.is_made_for(roster.calendar)
    and roster.has_days_for(crew.counts)
  claim roster.has_same_base(old roster)
  claim never panics except [plus, minus]

  rule_index = if @rng.chance(0.5) { crew.shift.rule_index } else { @any_rule_index() }
  start = match @rng.below(3) {
    0 => crew.shift.start
    1 => crew.shift.start + crew.shift.length - @templates[rule_index].length
    else => crew.shift.start + @distance(crew.shift.length)
  }

  @place(edit roster, rule_index, start, take crew.counts)
}

// Replaces a shift with two: one that has its start, and one that has its end.
fn Mover.split(edit self, edit roster: Roster, take crew: Crew) {
  proved require @suits(roster) and roster.could_have(crew)
  claim roster.has_same_base(old roster)
  claim never panics except [plus, minus]

  @pick_workers(edit crew.counts)
  roster.remove(crew)
  @place(edit roster, @any_rule_index(), crew.shift.start, crew.counts)
  @place_ending(
    edit roster,
    @any_rule_index(),
    crew.shift.start + crew.shift.length,
    take crew.counts,
  )
}

// Replaces two shifts with one.
fn Mover.join(edit self, edit roster: Roster, take first: Crew, take second: Crew) {
  proved require @suits(roster) and roster.could_have(first) and roster.could_have(second)
  claim roster.has_same_base(old roster)
  claim never panics except [plus, minus]

  is_whole = @moves_whole_crews or @rng.chance(0.5)
  if not is_whole { @pick_from_both(edit first.counts, edit second.counts) }
  roster.remove(first)
  roster.remove(second)
  if is_whole {
    for day, count in second.counts { first.counts[day] += count }
  }

  @place_like(edit roster, first)
}

// Changes two shifts at once, for when either change alone would leave a gap.
fn Mover.move_two(edit self, edit roster: Roster, take first: Crew, take second: Crew) {
  proved require @suits(roster) and roster.could_have(first) and roster.could_have(second)
  claim roster.has_same_base(old roster)
  claim never panics except [plus, minus]

  if not @moves_whole_crews { @pick_from_both(edit first.counts, edit second.counts) }
  roster.remove(first)
  roster.remove(second)
  @place_like(edit roster, first)
  @place_like(edit roster, second)
}

fn Mover.place_ending(
  edit self,
  edit roster: Roster,
  rule_index: Int,
  end: Int,
  take workers: List<Int>,
) {
  proved require 0 <= end <= 2 * max_number
  proved require @suits(roster)
    and 0 <= rule_index < @templates.size
    and roster.has_days_for(workers)
  claim roster.has_same_base(old roster)
  claim never panics except [plus, minus]

  @place(edit roster, rule_index, end - @templates[rule_index].length, workers)
}

// Adds workers to a shift that starts near a slot, and has its breaks in the lulls.
fn Mover.place(
  edit self,
  edit roster: Roster,
  rule_index: Int,
  near: Int,
  take workers: List<Int>,
) {
  proved require @suits(roster)
    and 0 <= rule_index < @templates.size
    and roster.has_days_for(workers)
  claim roster.has_same_base(old roster)
  claim never panics except [plus, minus]

  start = @templates[rule_index].start_near(near, roster.calendar.slots_per_day)
  breaks = breaks_for(roster, @templates[rule_index], start, workers)
  shift = Candidate { rule_index, start, length: @templates[rule_index].length, breaks }
  add(edit roster, Crew { shift, counts: workers })
}

// Adds the crew's counts to its shift, or takes them off it, on the days when it's permitted.
inline fn add(edit roster: Roster, take crew: Crew, sign: Int = 1) {
  proved require crew.shift.is_made_for(roster.calendar)
    and roster.has_days_for(crew.counts)
    and (sign == 1 or sign == -1)
  claim roster.has_same_base(old roster)
  claim never panics except [plus, minus]

  for day in 0..crew.counts.size {
    is_allowed = crew.counts[day] != 0 and crew.shift.may_work(day, roster.calendar)
    crew.counts[day] *= if is_allowed { sign } else { 0 }
  }

  roster.change(crew)
}

// Returns the index of a crew that starts soon before or after this one, if there are others.
fn Mover.neighbor(edit self, roster: Roster, index: Int) -> Int {
  proved require 0 <= index < roster.crews.size
  claim never panics
  claim 0 <= result < roster.crews.size

  (index + @sign() * @up_to(max(roster.crews.size - 1, 1))).floor_mod(roster.crews.size)
}

fn Mover.any_rule_index(edit self) -> Int {
  proved require @templates.size > 0
  claim never panics
  claim 0 <= result < @templates.size

  @rng.below(@templates.size)
}

// Lowers a crew's counts to those who take part in a move.
fn Mover.pick_workers(edit self, edit counts: [Int]) {
  proved require are_between(counts, 0, max_number)
  claim every day in 0..counts.size { 0 <= counts[day] <= (old counts)[day] }

  if not @rng.chance(0.5) { @rescale(edit counts, 1) }
}

// The same, with as many from one crew as from the other.
fn Mover.pick_from_both(edit self, edit first: [Int], edit second: [Int]) {
  proved require first.size == second.size
    and are_between(first, 0, max_number)
    and are_between(second, 0, max_number)
  claim every day in 0..first.size {
    0 <= first[day] <= min((old first)[day], (old second)[day]) and second[day] == first[day]
  }

  for day, edit count in first { count = min(count, second[day]) }
  @pick_workers(edit first)
  for day, edit count in second { count = first[day] }
}

// Draws a new count for the busiest day, of up to `times` its own, and keeps the others in
// proportion.
fn Mover.rescale(edit self, edit counts: [Int], times: Int) {
  proved require are_between(counts, 0, max_number) and 1 <= times <= 2
  claim every day in 0..counts.size { 0 <= counts[day] <= times * (old counts)[day] }

  busiest = max(counts.max() else 0, 1)
  drawn = @up_to(times * busiest)
  for edit count in counts {
    count = in_proportion(count, drawn, busiest, proof_only(times))
  }
}

inline fn in_proportion(count: Int, drawn: Int, busiest: Int, _times: ProofOnly<Int>) -> Int {
  proved require 0 <= count <= busiest <= max_number
    and 1 <= drawn <= _times * busiest
    and 1 <= _times <= 2
  claim 0 <= result <= _times * count

  if count == busiest { drawn } else { (count * drawn).ceil_div(busiest) }
}

fn Mover.distance(edit self, length: Int) -> Int {
  proved require 1 <= length <= max_number
  claim -length <= result <= length

  @sign() * @up_to(length.ceil_div(3))
}

fn Mover.sign(edit self) -> Int {
  claim result == 1 or result == -1

  2 * @rng.below(2) - 1
}

// Returns a number from 1 to most. Each order of magnitude is about as likely as any other, so
// moves of every size are tried, whether the demand is in ones or in thousands.
fn Mover.up_to(edit self, most: Int) -> Int {
  proved require 1 <= most <= 1 << 56
  claim never panics
  claim 1 <= result <= most

  bits = 64 - Int(u64(most - 1).leading_zeros())
  @rng.between(1, min(1 << @rng.between(0, bits), most))
}

pub spec fn Mover.suits(self, roster: Roster) -> Bool {
  @templates.size > 0 and stand_for(@templates, roster.calendar)
}
