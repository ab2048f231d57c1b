// Simulated annealing. It keeps every move that saves cost, and some that don't, fewer as it cools.
// The constants were chosen on days and weeks of quarter hours, with peaks of 8 to 2,000 workers.

import random
import ../tally { minus, plus }
import ./effect { Effect }
import ./moves { Mover }
import ./roster { Roster }
import ./template { Template, stand_for }

// A stage is this many moves, all at one temperature.
const stage_moves = 100

// Copying this many crews takes less time than a stage does. A larger roster is only looked at
// after every few stages, or keeping the best would take longer than the search.
const crews_copied_per_stage = 500

// Prices that steer the search. Surplus and shifts cost a little even if the caller made them free,
// or else the roster would fill up with them.
data Weights { shortage: F64, surplus: F64, per_shift: F64, deficit: F64 }

fn Weights.of(roster: Roster) -> Weights {
  costs = roster.calendar.problem.costs
  least = [costs.shortage, costs.surplus, costs.per_shift].filter(cost => cost > 0).min() else 1
  surplus = max(F64(costs.surplus), F64(least) / 100.0)
  per_shift = max(F64(costs.per_shift), F64(least) / 10.0)
  Weights { shortage: F64(costs.shortage), surplus, per_shift, deficit: surplus + per_shift }
}

fn Weights.energy(self, effect: Effect) -> F64 {
  waste = @shortage * F64(effect.shortage) + @surplus * F64(effect.surplus)
  waste + @per_shift * F64(effect.shifts) + @deficit * F64(effect.deficit)
}

// The lower price of one worker's waste in one slot.
fn Weights.least_waste(self) -> F64 {
  if @shortage > 0.0 { min(@shortage, @surplus) } else { @surplus }
}

// About how far the energy has to rise for one shift to give way to another.
fn Weights.shift_worth(self, roster: Roster) -> F64 {
  worth = max(@per_shift, @least_waste() * F64(roster.peak() * roster.calendar.days) / 10.0)

  // Under a limit, each shift is worth its share of the waste that more shifts could remove.
  if roster.calendar.problem.max_shifts is some(most) and most > 0 {
    return max(worth, @energy(Effect { ..roster.totals, shifts: 0 }) / F64(most))
  }

  worth
}

// Shifts come and go only near the top of the range, so most of the time is spent there. The quick
// drop at the end settles their counts.
fn temperature_at(progress: F64, hottest: F64, coldest: F64) -> F64 {
  slow_part = 0.85
  warm = max(hottest / 10.0, coldest)
  if progress < slow_part { return hottest + (warm - hottest) * progress / slow_part }
  warm * (coldest / warm).pow((progress - slow_part) / (1.0 - slow_part))
}

// Cools the roster from a temperature that `heat` scales, and returns the best that it was seen to
// be at the end of a stage. The roster itself is left as it ended, which may be below the minimum:
// good plans are often on the far side of such ones.
pub fn anneal(
  edit roster: Roster,
  templates: [Template],
  stages: Int,
  heat: F64,
  edit rng: random.Rng,
) -> Roster {
  proved require templates.size > 0 and stand_for(templates, roster.calendar)
  proved require roster.is_settled() and roster.is_within_limit()
  claim never panics except [plus, minus]
  claim roster.calendar == old roster.calendar and roster.is_settled()
  claim result.calendar == roster.calendar and result.is_settled() and result.is_within_limit()
  claim result.totals.deficit <= old roster.totals.deficit

  var weights = Weights.of(roster), best = copy roster
  var mover = Mover.new(templates, roster.peak(), rng.next())
  hottest = heat * weights.shift_worth(roster)
  coldest = 0.2 * min(weights.per_shift, weights.least_waste())

  for stage in 0..stages {
    invariant roster.calendar == old roster.calendar
      and roster.is_settled()
      and roster.is_within_limit()
      and mover.suits(roster)
    invariant best.calendar == roster.calendar and best.is_settled() and best.is_within_limit()
    invariant best.totals.deficit <= old roster.totals.deficit

    temperature = temperature_at(F64(stage + 1) / F64(stages), hottest, coldest)
    for _ in 0..stage_moves {
      invariant roster.calendar == old roster.calendar
        and roster.is_settled()
        and roster.is_within_limit()
        and mover.suits(roster)

      // A move on one day changes the energy by less, so it meets a lower temperature.
      warmth = temperature * mover.propose(edit roster)
      if weights.energy(roster.best_case()) / warmth < hopeless_rise
          and roster.effect() is some(effect)
          and roster.calendar.problem.has_room_for(roster.crews.size + effect.shifts)
          and accepts(weights.energy(effect) / warmth, edit rng) {
        roster.commit()
      } else {
        roster.undo()
      }
    }

    spacing = 1 + roster.crews.size / crews_copied_per_stage
    if (stages - 1 - stage) % spacing == 0 and roster.score() < best.score() { best = copy roster }

    // This seeks the price at which the minimum is met about half the time, and keeps it finite.
    factor = if roster.totals.deficit > 0 { 1.02 } else { 1.0 / 1.02 }
    weights.deficit = (weights.deficit * factor).clamp(coldest, 1e30)
  }

  best
}

// A rise is in units of the temperature. From this up, its chance is too small to be worth working
// out.
const hopeless_rise = 20.0

fn accepts(rise: F64, edit rng: random.Rng) -> Bool {
  rise <= 0.0 or (rise < hopeless_rise and rng.float() < (-rise).exp())
}
