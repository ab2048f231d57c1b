# shifts

Before anyone can be put on a roster, somebody has to decide what the shifts are. This Stet package
does that. You say how many workers or machines you want through the day or the week, and which
lengths of shift and which breaks you permit. It gives you a small set of shifts that follows your
demand with little waste, and says how many should work each. It doesn't assign people to them.

These words are used throughout:
- The *period* is the day, week or year that you're planning. It's cut into equal *slots*, such as
  hours or quarter hours. Slots are numbered from 0, and every time and length is counted in them.
- The *demand* is how many workers you want in each slot. You may also set a *minimum* for each
  slot, which is met whatever it costs.
- A *shift* has a start, a length and breaks. A *rule* says which shifts of one length you permit. A
  *plan* is a set of shifts, with a *count* of the workers on each.
- The *coverage* in a slot is the number of workers who are on a shift then, and not on a break.
- *Shortage* is how far the coverage is below the demand, added up over the slots, and *surplus* is
  how far it's above. Both are *waste*.
- You put a price on shortage, on surplus and on each shift, and a plan's *cost* is the total. The
  package looks for the plan that costs the least.

## A first plan
Add the package to your project with `stet add DIR local/shifts`, where DIR is this folder. Save
this program as src/main.stet, and run it with `stet run src/main.stet`. It plans one day, with
shifts of four hours, and shifts of eight that have an hour's break.

```stet
import local/shifts { BreakRule, Costs, Problem, ShiftRule }

fn main() {
  // Each slot here is an hour, from midnight.
  plan = shifts.design(Problem {
    demand: [2, 2, 1, 2, 2, 2, 4, 4, 7, 8, 8, 5, 5, 8, 7, 7, 6, 4, 3, 3, 3, 3, 2, 2],
    minimum: List.filled(24, 1),
    rules: [
      ShiftRule { length: 4 },
      ShiftRule { length: 8, breaks: [BreakRule { length: 1, earliest: 3, latest: 5 }] },
    ],
    costs: Costs { shortage: 3, surplus: 1, per_shift: 2 },
  })

  for shift in plan.shifts {
    breaks = shift.breaks.map(pause => (shift.start + pause.offset) % 24)
    Console.print("{shift.count} from {shift.start}:00 for {shift.length} hours, breaks at {breaks}")
  }

  Console.print("coverage {plan.coverage}")
  Console.print("shortage {plan.shortage}, surplus {plan.surplus}, cost {plan.cost}")
}
```
```text
1 from 1:00 for 8 hours, breaks at [4]
3 from 6:00 for 8 hours, breaks at [11]
3 from 8:00 for 8 hours, breaks at [12]
2 from 9:00 for 8 hours, breaks at [14]
4 from 14:00 for 4 hours, breaks at []
3 from 18:00 for 4 hours, breaks at []
2 from 22:00 for 8 hours, breaks at [2]
coverage [2, 3, 1, 3, 2, 3, 4, 4, 7, 8, 8, 5, 5, 8, 7, 9, 6, 4, 3, 3, 3, 3, 2, 2]
shortage 0, surplus 5, cost 19
```

The period repeats unless you say otherwise, so the shift from 22:00 also covers the early morning.
For a longer example, demo/main.stet designs a help desk's day and draws it. Build it with
`stet build demo/main.stet -o tmp/demo`, and run `tmp/demo`.

## The same shifts on every day
Over several days, you'll usually want the same few shifts on each. Call `design_daily` with the
number of slots in a day, and each shift gets a count for each day. This page calls that designing
*with days*.

```stet
import local/shifts { BreakRule, Costs, Problem, ShiftRule }

fn main() {
  // Each slot here is an hour, and day 0 is a Monday.
  weekday: List<Int> = [1, 1, 1, 1, 1, 1, 4, 4, 7, 7, 7, 5, 5, 7, 7, 7, 4, 4, 3, 3, 3, 3, 1, 1]
  friday = weekday.map(wanted => wanted * 3 / 2)
  weekend: List<Int> = [1, 1, 1, 1, 1, 1, 1, 1, 3, 3, 3, 3, 3, 3, 3, 3, 3, 3, 3, 3, 1, 1, 1, 1]

  week = Problem {
    demand: weekday + weekday + weekday + weekday + friday + weekend + weekend,
    minimum: List.filled(7 * 24, 1),
    rules: [
      ShiftRule { length: 4 },
      ShiftRule { length: 8, breaks: [BreakRule { length: 1, earliest: 3, latest: 5 }] },
      ShiftRule { length: 12, starts: [8, 20], days: [5, 6] },
    ],
    costs: Costs { shortage: 3, surplus: 1, per_shift: 5 },
    max_shifts: 10,
  }

  plan = shifts.design_daily(week, 24)
  for shift in plan.shifts {
    breaks = shift.breaks.map(pause => (shift.start + pause.offset) % 24)
    Console.print("{shift.counts} from {shift.start}:00 for {shift.length} hours, breaks at {breaks}")
  }

  Console.print("shortage {plan.shortage}, surplus {plan.surplus}, cost {plan.cost}")
  Console.print("written out, that's {plan.written_out.size} ordinary shifts")
}
```
```text
[1, 1, 1, 1, 1, 1, 1] from 2:00 for 4 hours, breaks at []
[1, 1, 1, 1, 1, 0, 1] from 6:00 for 8 hours, breaks at [10]
[3, 3, 3, 3, 5, 1, 0] from 6:00 for 8 hours, breaks at [11]
[3, 3, 3, 3, 4, 0, 0] from 8:00 for 8 hours, breaks at [12]
[0, 0, 0, 0, 0, 2, 2] from 8:00 for 12 hours, breaks at []
[1, 1, 1, 1, 2, 1, 1] from 10:00 for 8 hours, breaks at [13]
[3, 3, 3, 3, 4, 0, 0] from 14:00 for 4 hours, breaks at []
[3, 3, 3, 3, 4, 1, 1] from 18:00 for 4 hours, breaks at []
[1, 1, 1, 1, 1, 1, 1] from 22:00 for 4 hours, breaks at []
shortage 0, surplus 6, cost 51
written out, that's 52 ordinary shifts
```

- The demand, minimum and coverage still run over the whole period. Days are numbered from 0, and
  starts are times of day.
- A count belongs to the day on which the shift starts. Work after midnight falls on the next day,
  and after the last day on the first. If the period doesn't wrap, a shift that passes midnight has
  nobody on the last day.
- On each day that it's worked, a shift follows a rule for that day, though not always the same one.
- A shift is paid for once, and counts once toward `max_shifts`, however many days it's worked.

## A cap on one length
A *cap* is the most people who may start a shift of one length in a day. If you have only two
part-timers for the week above, import `Cap` too, and design this problem:

```stet
part_time = Problem { ..week, caps: [Cap { length: 4, most: 2 }] }
```

A cap is on all shifts of its length together, whatever their starts, breaks or rules. Without days,
the whole period counts as one day. Nobody works a length whose cap is 0. Any demand that the caps
leave uncovered is shortage.

## The calls
- `design(problem, options)` searches for the cheapest plan. You can leave out the `Options`, which
  are an `effort` (from 1 up, and 100 by default) and a `seed` for the search's random choices. The
  same input always gives the same plan.
- `evaluate(problem, shifts)` checks and counts shifts of your own, such as today's roster or a plan
  that you've edited.
- `design_daily(problem, slots_per_day, options)` and
  `evaluate_daily(problem, slots_per_day, shifts)` do the same with days.

### What you give
Demands, minimums, counts, caps and prices are whole numbers, up to 1,000,000,000, and a period can
have that many slots.

| `Problem` | |
|-|-|
| `demand` | The workers or machines wanted in each slot. Its size is the size of the period |
| `minimum` | The fewest that each slot may have. Optional. Pass the demand here to allow no shortage |
| `rules` | A `ShiftRule` for each permitted length. A shift has to follow one of them |
| `costs` | The prices. `shortage` and `surplus` are for one worker in one slot. `per_shift` is for each shift, however many work it, so raise it to get fewer shifts |
| `wraps` | Whether a shift may run past the last slot and into the first. True by default |
| `max_shifts` | The most shifts that a plan may have. Optional |
| `caps` | A `Cap` for each length that you want to limit. Optional |

| `ShiftRule` | |
|-|-|
| `length` | The length, including breaks |
| `breaks` | A `BreakRule` for each break, in order: its `length`, and optionally the `earliest` and `latest` that it may begin, counted from the shift's start |
| `min_stretch`, `max_stretch` | The shortest and longest spell of work, before, between and after the breaks. By default, 1 and no limit |
| `starts` | The slots in which it may start. By default, any |
| `days` | The days on which it may start, for the calls with days only. By default, all |

### What you get
A `Plan` has its `shifts`, `coverage`, `shortage`, `surplus` and `cost`. A `Shift` has a `start`, a
`length`, a `count` and `breaks`, each with an `offset` from the start and a `length`.

With days you get a `DailyPlan`, whose shifts are each a `DailyShift`, with `counts` in place of a
`count`. Some of those may be 0, but not all. The plan also has `written_out`, for a roster. That
lists an ordinary `Shift` for each day on which someone works one, starting at its slot of the whole
period.

### When a call fails
Every call fails with a `BadProblem` if a number makes no sense. With days, that includes a period
that isn't whole days, and a rule that's longer than a day, starts outside it or lists a day outside
the period. Without them, it includes any rule that has `days`. A cap for a length that no rule has,
and two caps for one length, are bad problems too.

Evaluating fails with a `BadPlan`, or with days a `BadDailyPlan`, if your shifts break a rule, have
a count out of range, are too many, go over a cap (`over_cap`) or leave a slot below its minimum.
The failure names the shift, the length or the slot. With days, it also names the first day on which
that shift isn't permitted, or that length is over its cap.

Designing fails with a `NoPlan`, for the first of these reasons that applies:
1. `unusable_rule` names a rule that permits no shift, which is surely a mistake in it.
2. `unreachable_minimum` names a slot that has a minimum, but that no permitted shift works.
3. `caps_too_low` says that no way was found to meet the minimum within the caps.
4. `too_few_shifts` says that no way was found to keep to `max_shifts` as well.

## What can be missed
A problem is *tiny* if its whole period has at most 6 slots, and no demand or minimum is above 3. It
may have any rules, days, prices, caps and `max_shifts`. A tiny problem is solved exactly. It gets a
plan whenever there is one, and that plan is the cheapest, whatever the seed and the effort.

Any other problem has too many plans to try them all, so it gets a random search, by simulated
annealing. That tries many changes to the shifts and their counts, and slides breaks into the lulls.
Between rounds, it takes out groups of shifts and fills the gaps afresh. It can miss in two ways.

**It can miss the cheapest plan.** On days of quarter hours, seeds often differ in cost by 5 to 15%,
so try a few, or a higher effort, if that matters. Where a few shifts would fit the demand exactly
it usually finds them, but a miss can cost many times more, and another seed or a higher effort
doesn't always mend it. When the caps leave almost nobody to spare above the minimum, its plan can
cost 40% more than one that's known to fit.

**It can fail although there is a plan.** You can get `caps_too_low` when the caps leave almost
nobody to spare. You can get `too_few_shifts` when `max_shifts` is at or near the fewest that would
do, most of all over several weeks without days. On days of quarter hours, it usually finds no plan
if neither has anything to spare. Try a higher effort, or allow another shift or two, or a few more
people.

## How fast
These times are for one core, and another machine may take two or three times as long. The problem
is `busy_days` in test/workplace.stet, which has four lengths, up to three breaks, a minimum and a
peak of 40 workers.

| Period | Effort | Without days | With days and a `max_shifts` of 10 |
|-|-|-|-|
| A day of quarter hours | 100 | 1 second | |
| A day of minutes | 100 | 4 seconds | |
| A week of quarter hours | 100 | 5 seconds | 3 seconds |
| A year of quarter hours | 5 | 25 seconds | 6 seconds |
| A year of quarter hours | 100 | 8 minutes | 2 minutes |

Tiny problems seldom take half a second, and the slowest of 1,500 took 1.5 seconds. A cap adds
little to the time, unless it makes the minimum hard to meet. Looking for a way then takes a search
of its own, and more with a tight `max_shifts`.

### What's slow, and what to do about it
Some problems take minutes even at an effort of 1, because the effort only sets the time that's
spent searching. Designing also *polishes* its plans, by trying each shift's count on each day, and
its breaks, over and over. No effort limits that, and with hundreds of shifts and many days or
workers it can take most of the time.

- **Many days, with no `max_shifts`.** With days, a peak of 2,000 and no minimum, the week takes 0.3
  seconds at an effort of 1, but a year takes about 2 minutes, at an effort of 1 or 5. Set
  `max_shifts`: at an effort of 1, that year takes 3 seconds with a limit of 30, and 8 with 100. Or
  design four weeks at a time, at 2 seconds each, though each part then gets its own shifts.
- **Very many workers.** A shift's price is then so small beside the waste that a plan gets
  thousands of shifts. With days, its minimum and a peak of 900,000, the week takes from 30 to 70
  seconds at the default effort, and can still take 30 at an effort of 10. It takes 5 with a
  `max_shifts` of 100, or with `per_shift` raised in step with the demand. Fewer shifts leave more
  waste.
- **Shifts that are very short for the day.** The search's time goes by the effort, times the number
  of shifts of the rules' mean length that it takes to span a day. With no day's size, that's the
  whole period. So a flat demand of 3 over 672 slots takes nearly 40 seconds with shifts of one
  slot, and 1 second with shifts of 32. Lower the effort: at 1, the first takes 0.4 seconds, and its
  plan is as cheap. Giving a day's size helps too.
- **A long period without days.** Lower the effort, as the table shows. But once a plan has
  thousands of shifts, time grows faster than the period: at an effort of 1, four weeks with a peak
  of 2,000 take 2 seconds, and a year takes a minute. Give a day's size and `max_shifts`, or design
  a few weeks at a time.
- **Thousands of days.** Even with a limit of ten shifts, time grows with the square of the days
  from about a thousand on. At an effort of 1, 1,000 days of four slots take under a second, and
  10,000 take 45 seconds. Design them in parts.

## What's proved
`stet prove` shows that the following hold for every input.

In every plan that any call returns:
- Every shift follows a rule for its start, length and breaks, no slot is below its minimum, and
  `max_shifts` is kept. A shift that follows a rule never has anyone work longer than its
  `max_stretch` without a break.
- Its `shifts` never have more people starting one length in a day than the cap for that length.
- The coverage in each slot is exactly the number on shift and not on a break, including shifts that
  wrap past midnight. It adds up to the work in the shifts, so none is lost or counted twice.
- The shortage, surplus and cost are exactly those of its shifts.

In every plan with days:
- Nobody is put on a shift on a day when no rule permits it, or past the end of a period that
  doesn't wrap.
- Counting heads in `written_out` gives exactly the plan's coverage, and so its shortage and
  surplus.
- `written_out` is in order of starts. Each entry is one of the plan's shifts on a day that it's
  worked, with that day's count, and there are as many entries as such days.

When a call fails, with days or without:
- It fails with a `BadProblem` exactly when one of the problem's numbers is out of range or doesn't
  fit its days, or a cap has no rule or is repeated. The slot, rule or length that it names has that
  fault.
- Otherwise evaluating accepts exactly the lists in which every shift follows a rule whenever it's
  worked and has its counts in range, no slot is below its minimum, and the caps and `max_shifts`
  are kept. The shift, slot or length that a failure names has that fault, and a day that it names
  is the first such.
- Designing returns no plan if a rule permits no shift. What `unusable_rule` and
  `unreachable_minimum` say is true, and after the second no list of shifts would do.
- Designing fails with `too_few_shifts` only if you set `max_shifts`, and with `caps_too_low` only
  if some slot has a minimum that no uncapped length can work. The proofs say no more about these
  two, even for a tiny problem, and would allow them however high the limit or the caps are.

In the search:
- A designed plan lists its shifts in order of their starts, and never lists one twice.
- The shortage, surplus and number of shifts that it keeps for each plan that it tries are exact
  recounts.
- Given a price for a break in each slot, it picks the cheapest breaks that the rule permits.

All four calls always end, and none panics, with one exception: a total of workers can overflow an
Int (see tally.stet). To evaluate, that takes shifts at the largest count whose lengths add up to
about nine billion slots, over all their days.

## What's only tested
The proofs say nothing of how cheap a plan is, of time or of running out of memory. So the following
are only tested. `stet test --scripts` runs the tests, apart from the scripts in slow/, which you
build and run by hand.

- A tiny problem is solved exactly. This is tested against a model that tries every plan, with up to
  a dozen shifts to choose from, and against known plans with every possible shift.
- A larger problem gets a plan when one is known to fit its caps or its `max_shifts`, in the cases
  that are tried.
- Designing finds the cheapest plan for 7 or 8 slots with a few shifts to choose from, recovers
  shifts that fit a demand exactly, and wastes little at real sizes, with days or without. The first
  and last are tested with caps too. slow/mean_costs.stet checks real sizes over eight seeds.
- It matches a plan made by eye in three kinds of week: where a capped length is needed for the
  evenings, where peaks stand on a steady base, and where one day's morning takes a whole cap.
  slow/every_seed.stet tries them all at the default effort.
- Until a count reaches a million, you can't make a designed plan cheaper within its caps by
  changing one shift's count on one day, by dropping a shift, or by moving one shift's breaks on all
  its days together. This is tested against a model that lists every shift, for up to 96 slots, or
  four days of nine. With caps, it's tested on just the second.
- The search puts the right price on a break in each slot. A shift that follows different rules on
  different days gets the cheapest breaks that all its days permit.
- Of the plans that it finds at one cost, it prefers fewer shifts, and then less waste.
- The same seed gives the same plan, and another seed gives another search unless the problem is
  tiny.
- A minimum adds little to the time, even with fine slots or hundreds of rules. With days and a
  limit of 30 shifts, very many workers take at most four times as long as a few. A year without
  days takes at most four times as long as its parts, for peaks of up to 500, as
  slow/long_periods.stet checks.
- The reasons for a `NoPlan` come in the order given above, and a failure's message names the same
  slot, rule, shift or length as the failure.
