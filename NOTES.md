# Notes

## Open questions
- **Are two shifts with the same hours and different breaks one shift or two?** Two, since the
  spec gives a shift "start times, lengths and breaks". Everyone on a shift takes their breaks
  together, so staggering a lunch makes the set larger.
- **How small is a "small set"?** The spec doesn't say, so the caller puts a price on each shift,
  and may also limit their number.
- **What is the hard minimum?** A second curve beside the demand, which may be left out. To make
  the demand itself hard, pass it as both.
- **Should a week reuse the same shifts each day?** It doesn't. A week is one long period, in which
  Monday's early shift and Tuesday's are two shifts.
- **May `design` miss a plan within a tight `max_shifts`?** Today it may, and says so. With the
  README's two rules, a minimum of 1 and two weeks of hours, a limit of 56 fails at the default
  effort, though four shifts a day would do. A limit of 57 works, and so does an effort of 300.
  Missing less often would take a second kind of search, just for meeting the minimum.
- **Does anyone design a year for hundreds of workers in one call?** I've assumed not. It works, but
  the time grows faster than the period, since the search keeps its shifts in one sorted list.

## Rules that must always hold
1. Every shift has a length that I permitted, and its breaks follow my rules for that length.
2. Nobody on a break is counted as coverage.
3. The coverage that I'm shown is what I get by counting heads in each slot, including the heads
   on shifts that run past midnight.
4. No slot is below my hard minimum, whatever that costs. If it can't be met, I'm told, and get no
   plan.
5. The shortage, surplus and cost that I'm shown are those of the shifts that I'm given.
6. The plan wastes little: I can't make it cheaper by moving one shift's breaks, or by changing one
   shift's count. (With hundreds of thousands of workers or more, such savings can go on one worker
   at a time for hours, so the search stops taking them after 1,000 passes over the plan.)

## Other rules
- A shift can't be longer than the period. For a longer one, give more days of demand.
- A shift begins and ends with work, and two breaks never touch.
- A minimum may be above the demand. The workers between the two are then surplus.
- Surplus is only counted against workers who are at work, so a break costs nothing in itself.
- Of the plans that the search finds at one cost, it prefers fewer shifts, and then less waste.
- `design` lists shifts in order of their starts, and never lists one twice. `evaluate` keeps the
  order that it's given, and counts a shift that's listed twice as two.
- `design` refuses a rule that permits no shift, even if the other rules would do, since that's
  surely a mistake. To `evaluate`, it's just a rule that no shift follows.
