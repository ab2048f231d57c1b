# shifts

A Stet package that designs a small set of shifts, with start times, lengths and breaks, whose
combined coverage follows a demand curve with little waste.

Add it to a project with `stet add DIR local/shifts`, where DIR is this folder. Then:

```stet
import local/shifts { BreakRule, Costs, Problem, ShiftRule }

fn main() {
  // Each slot here is an hour, from midnight.
  plan = shifts.design(Problem {
    demand: [2, 2, 1, 2, 2, 2, 4, 4, 7, 8, 8, 5, 5, 8, 7, 7, 6, 4, 3, 3, 3, 3, 2, 2],
    minimum: List.filled(24, 1),
    rules: [
      ShiftRule { length: 4 },
      ShiftRule { length: 8, breaks: [BreakRule { length: 1, earliest: 3, latest: 5 }] },
    ],
    costs: Costs { shortage: 3, surplus: 1, per_shift: 2 },
  })

  for shift in plan.shifts {
    breaks = shift.breaks.map(pause => (shift.start + pause.offset) % 24)
    Console.print("{shift.count} from {shift.start}:00 for {shift.length} hours, breaks at {breaks}")
  }

  Console.print("coverage {plan.coverage}")
  Console.print("shortage {plan.shortage}, surplus {plan.surplus}, cost {plan.cost}")
}
```
```text
1 from 1:00 for 8 hours, breaks at [4]
3 from 6:00 for 8 hours, breaks at [11]
3 from 8:00 for 8 hours, breaks at [12]
2 from 9:00 for 8 hours, breaks at [14]
4 from 14:00 for 4 hours, breaks at []
3 from 18:00 for 4 hours, breaks at []
2 from 22:00 for 8 hours, breaks at [2]
coverage [2, 3, 1, 3, 2, 3, 4, 4, 7, 8, 8, 5, 5, 8, 7, 9, 6, 4, 3, 3, 3, 3, 2, 2]
shortage 0, surplus 5, cost 19
```

demo/main.stet designs a help desk's day and draws it. Build it with
`stet build demo/main.stet -o tmp/demo`, and run `tmp/demo`.

## The same shifts on every day
Give the number of slots in a day, and you get a few shifts with a count for each day:

```stet
import local/shifts { BreakRule, Costs, Problem, ShiftRule }

fn main() {
  // Each slot here is an hour, and day 0 is a Monday.
  weekday: List<Int> = [1, 1, 1, 1, 1, 1, 4, 4, 7, 7, 7, 5, 5, 7, 7, 7, 4, 4, 3, 3, 3, 3, 1, 1]
  friday = weekday.map(wanted => wanted * 3 / 2)
  weekend: List<Int> = [1, 1, 1, 1, 1, 1, 1, 1, 3, 3, 3, 3, 3, 3, 3, 3, 3, 3, 3, 3, 1, 1, 1, 1]

  week = Problem {
    demand: weekday + weekday + weekday + weekday + friday + weekend + weekend,
    minimum: List.filled(7 * 24, 1),
    rules: [
      ShiftRule { length: 4 },
      ShiftRule { length: 8, breaks: [BreakRule { length: 1, earliest: 3, latest: 5 }] },
      ShiftRule { length: 12, starts: [8, 20], days: [5, 6] },
    ],
    costs: Costs { shortage: 3, surplus: 1, per_shift: 5 },
    max_shifts: 10,
  }

  plan = shifts.design_daily(week, 24)
  for shift in plan.shifts {
    breaks = shift.breaks.map(pause => (shift.start + pause.offset) % 24)
    Console.print("{shift.counts} from {shift.start}:00 for {shift.length} hours, breaks at {breaks}")
  }

  Console.print("shortage {plan.shortage}, surplus {plan.surplus}, cost {plan.cost}")
  Console.print("written out, that's {plan.written_out.size} ordinary shifts")
}
```
```text
[1, 1, 1, 1, 1, 1, 1] from 2:00 for 4 hours, breaks at []
[1, 1, 1, 1, 1, 0, 1] from 6:00 for 8 hours, breaks at [10]
[3, 3, 3, 3, 5, 1, 0] from 6:00 for 8 hours, breaks at [11]
[3, 3, 3, 3, 4, 0, 0] from 8:00 for 8 hours, breaks at [12]
[0, 0, 0, 0, 0, 2, 2] from 8:00 for 12 hours, breaks at []
[1, 1, 1, 1, 2, 1, 1] from 10:00 for 8 hours, breaks at [13]
[3, 3, 3, 3, 4, 0, 0] from 14:00 for 4 hours, breaks at []
[3, 3, 3, 3, 4, 1, 1] from 18:00 for 4 hours, breaks at []
[1, 1, 1, 1, 1, 1, 1] from 22:00 for 4 hours, breaks at []
shortage 0, surplus 6, cost 51
written out, that's 52 ordinary shifts
```

- The demand, minimum and coverage are still curves over the whole period. Days and slots are
  numbered from 0, and a rule's `starts` are times of day.
- A count belongs to the day on which the shift starts. Work after midnight falls on the next day,
  and after the last day on the first. If the period doesn't wrap, a shift that passes midnight has
  nobody on the last day.
- On each day that it's worked, a shift follows a rule for that day, though not always the same one.
- A shift is paid for once, and counts once toward `max_shifts`, however many days it's worked.

## A cap on one length
If you have only two part-timers, add `caps` to the problem, and import `Cap`:

```stet
part_time = Problem { ..week, caps: [Cap { length: 4, most: 2 }] }
```

- A cap is the most people who may start a shift of that length in one day. It's on all shifts of
  that length together, whatever their starts, breaks or rules.
- People count on the day on which their shift starts. With no day's size, the whole period is one
  day.
- A length with no cap is unlimited, and nobody works one whose cap is 0.
- Designing looks for the cheapest plan within the caps, and demand that's left uncovered is
  shortage. The minimum still has to be met, or you get no plan.
- Evaluating refuses shifts that go over a cap with `over_cap`, which names the length. With days,
  it also names the first day on which that length is over.

## The calls
- `design(problem, options)` searches for the cheapest plan. You can leave out the `Options`, which
  are an `effort` (from 1 up, and 100 by default) and a `seed`. The same input gives the same plan.
  Some problems take minutes even at an effort of 1, as "What's slow" explains below.
- `evaluate(problem, shifts)` checks and counts shifts of your own, such as today's roster or a plan
  that you've edited.
- `design_daily(problem, slots_per_day, options)` and
  `evaluate_daily(problem, slots_per_day, shifts)` do the same with shifts that the days share.

A `Plan` has `shifts`, the `coverage` in every slot, the total `shortage` and `surplus`, and the
`cost`. A `Shift` has a `start`, a `length`, a `count` and `breaks`, each with an `offset` from the
start and a `length`.

A `DailyShift` has `counts` in place of a `count`, one for each day. Some may be 0, but not all. A
`DailyPlan` is a `Plan` of those, and also has `written_out`, for a roster: an ordinary `Shift` for
each day on which someone works one, starting at its slot of the whole period, in order of starts.

All times are in slots, of whatever duration you like. Demands, minimums, counts, caps and costs are
whole numbers, up to 1,000,000,000, and a period can have that many slots.

| `Problem` | |
|-|-|
| `demand` | The workers or machines wanted in each slot of the period, such as a day or a week |
| `minimum` | The fewest that each slot may have. Optional. Pass the demand here to allow no shortage |
| `rules` | A `ShiftRule` for each permitted length. A shift has to follow one of them |
| `costs` | `shortage` and `surplus` are for one worker in one slot. `per_shift` is for each shift, however many work it, so raise it to get fewer shifts |
| `wraps` | Whether a shift may run past the last slot and into the first. True by default |
| `max_shifts` | The most shifts that a plan may have. Optional |
| `caps` | A `Cap` for any `length` that a rule has, with the `most` people who may start it in a day. Optional |

| `ShiftRule` | |
|-|-|
| `length` | The length, including breaks |
| `breaks` | A `BreakRule` for each break, in order: its `length`, and optionally the `earliest` and `latest` offset at which it may begin |
| `min_stretch`, `max_stretch` | The shortest and longest spell of work, before, between and after the breaks. By default, 1 and no limit |
| `starts` | The slots in which it may start. By default, any |
| `days` | The days on which it may start, for the daily calls only. By default, all |

Every call fails with a `BadProblem` if a number makes no sense. With days, that includes a period
that isn't whole days, and a rule that's longer than a day, starts outside it or lists a day outside
the period. Without them, it includes any rule that has `days`. A cap that's out of range, a cap for
a length that no rule has, and two caps for one length are bad problems too.

`evaluate` fails with a `BadPlan` if the shifts break a rule, a cap or the minimum, and
`evaluate_daily` with a `BadDailyPlan`, which names a shift that isn't permitted with its first such
day. Designing fails with a `NoPlan` if a rule permits no shift, if no permitted shift works a slot
that has a minimum, or if it finds no way to meet the minimum within the caps (`caps_too_low`) or
within `max_shifts` as well (`too_few_shifts`).

## How good
A problem is *tiny* if its whole period has at most 6 slots, and no demand or minimum is above 3. It
may have any rules, days, costs, caps and `max_shifts`. A tiny problem gets a plan whenever there is
one, and it's the cheapest, whatever the seed and the effort.

For any other, the search is simulated annealing over shifts and counts, which slides each
candidate's breaks into the lulls by dynamic programming. Between rounds, it takes out groups of
shifts and fills the gaps afresh. It isn't sure to find the cheapest plan. On days of quarter hours,
seeds often differ in cost by 5 to 15%, so try a few, or a higher effort, if that matters. Where a
few shifts would fit the demand exactly it usually finds them, but a miss can cost many times more,
and another seed or a higher effort doesn't always mend it.

It can also miss a plan when `max_shifts` is at or near the fewest that would do, most of all over
several weeks without days. If it fails with `too_few_shifts`, try a higher effort or another shift
or two. In the same way, it can miss a plan when the caps leave almost nobody to spare above the
minimum, and a plan that it does find then can cost 40% more than one that's known to fit. On days
of quarter hours, it usually finds none if neither the caps nor `max_shifts` have anything to spare.

## How fast
These times are for one core, and another machine may take two or three times as long. The problem is
`busy_days` in test/workplace.stet, with four lengths, up to three breaks, a minimum and a peak of 40
workers. Tiny problems seldom take half a second, and the slowest of 1,500 took 1.5.

| Period | Effort | Without days | With days and a limit of ten shifts |
|-|-|-|-|
| A day of quarter hours | 100 | 1 second | |
| A day of minutes | 100 | 4 seconds | |
| A week of quarter hours | 100 | 5 seconds | 3 seconds |
| A year of quarter hours | 5 | 25 seconds | 6 seconds |
| A year of quarter hours | 100 | 8 minutes | 2 minutes |

With days and that limit, the week costs from about 820 to 1,040, depending on the seed.

A cap adds little to the time. With no minimum, no limit on shifts and a cap of 8 on its four-hour
shifts, that week with days costs from about 750 to 830. If the caps make the minimum hard to meet,
looking for a way takes a search of its own, and more with a tight `max_shifts`.

### What's slow, and what to do about it
The effort only sets the time that's spent searching. Designing also polishes its plans, by trying each
shift's count on each day, and its breaks, over and over. No effort limits that, and with hundreds of
shifts and many days or workers it can take most of the time.

- **Many days, with no `max_shifts`.** With days, a peak of 2,000 and no minimum, the week takes 0.3
  seconds at an effort of 1, but a year takes about 2 minutes, at an effort of 1 or 5. Set
  `max_shifts`: at an effort of 1, that year takes 3 seconds with a limit of 30, and 8 with 100. Or
  design four weeks at a time, at 2 seconds each, though each part then gets its own shifts.
- **Very many workers.** A shift's price is then so small beside the waste that a plan gets thousands
  of shifts. With days, its minimum and a peak of 900,000, the week takes from 30 to 70 seconds at
  the default effort, and can still take 30 at an effort of 10. It takes 5 with a `max_shifts` of
  100, or with `per_shift` raised in step with the demand. Fewer shifts leave more waste.
- **Shifts that are very short for the day.** The search's time goes by the effort, times the number
  of shifts of the rules' mean length that it takes to span a day. With no day's size, that's the
  whole period. So a flat demand of 3 over 672 slots takes nearly 40 seconds with shifts of one slot,
  and 1 second with shifts of 32. Lower the effort: at 1, the first takes 0.4 seconds, and its plan
  is as cheap. Giving a day's size helps too.
- **A long period without days.** Lower the effort, as the table shows. But once a plan has thousands
  of shifts, time grows faster than the period: at an effort of 1, four weeks with a peak of 2,000
  take 2 seconds, and a year takes a minute. Give a day's size and `max_shifts`, or design a few
  weeks at a time.
- **Thousands of days.** Even with a limit of ten shifts, time grows with the square of the days from
  about a thousand on. At an effort of 1, 1,000 days of four slots take under a second, and 10,000
  take 45 seconds. Design them in parts.

## What's proved
For every plan that any call returns:
- Every shift follows a rule for its start, length and breaks, no slot is below its minimum, and
  `max_shifts` is kept. A shift that follows a rule never has anyone work longer than its
  `max_stretch` without a break.
- Its `shifts` never have more people starting one length in a day than the cap for that length.
- The coverage in each slot is exactly the number on shift and not on a break, including shifts that
  wrap past midnight. It adds up to the work in the shifts, so none is lost or counted twice.
- The shortage, surplus and cost are exactly those of its shifts.

And for every plan with days:
- Nobody is put on a shift on a day when no rule permits it, or past the end of a period that doesn't
  wrap.
- Counting heads in `written_out` gives exactly the plan's coverage, and so its shortage and surplus.
- `written_out` is in order of starts. Each entry is one of the plan's shifts on a day that it's
  worked, with that day's count, and there are as many entries as such days.

Of the failures, with or without days:
- A call fails with a `BadProblem` exactly when one of the problem's numbers is out of range or
  doesn't fit its days, or a cap has no rule or is repeated. The slot, rule or length that it names
  has that fault.
- Otherwise evaluating accepts exactly the lists in which every shift follows a rule whenever it's
  worked and has its counts in range, no slot is below its minimum, and the caps and `max_shifts`
  are kept. The shift, slot or length that a failure names has that fault, and a day that it names
  is the first such.
- Designing returns no plan if a rule permits no shift, and the rule that `unusable_rule` names
  permits none. The slot that `unreachable_minimum` names has a minimum that no permitted shift
  works, so no list of shifts would do.
- Otherwise designing gives you a plan, with two exceptions. It may fail with `too_few_shifts` if
  you set `max_shifts`, and with `caps_too_low` if some slot has a minimum that no uncapped length
  can work. The proofs don't show that there is then no plan, even for a tiny problem, and they
  allow these failures however high the limit or the caps are.

Of the search:
- A designed plan lists its shifts in order of their starts, and never lists one twice.
- The shortage, surplus and number of shifts that it keeps for each candidate are exact recounts.
- Given a price for a break in each slot, it picks the cheapest layout that the rule permits. That
  the prices are the right ones is only tested.

All four calls always end, and none panics, with one exception: a total of workers can overflow an
Int (see tally.stet). To evaluate, that takes shifts at the largest count whose lengths add up to
about nine billion slots, over all their days. The proofs say nothing of how cheap a plan is, of time
or of running out of memory.

## What's only tested
- That a tiny problem gets the cheapest plan, and is refused only if it has none. This is tested
  against a model that tries every plan, with up to a dozen shifts to choose from, and against known
  plans with every possible shift.
- That designing matches a plan made by eye in three kinds of week: where a capped length is needed
  for the evenings, where peaks stand on a steady base, and where one day's morning takes a whole
  cap. slow/every_seed.stet, which you run by hand, tries them all at the default effort.
- That designing finds a plan within `max_shifts`. It can miss one, and then fails with
  `too_few_shifts`.
- That it finds a way to meet a minimum that needs capped lengths. It can miss one, and then fails
  with `caps_too_low`.
- That until a count reaches a million, you can't make a plan cheaper within its caps by changing
  one shift's count on one day, by dropping a shift, or by moving one shift's breaks on all its days
  together. This is tested against a model that lists every shift, for up to 96 slots, or four days
  of nine. With caps, it's tested on just the second.
- That a shift which follows different rules on different days gets the cheapest breaks that all its
  days permit.
- That at one cost it prefers fewer shifts, and then less waste.
- That the same seed gives the same plan, and that another seed gives another search unless the
  problem is tiny.
- That it finds the cheapest plan for 7 or 8 slots with a few shifts to choose from, recovers shifts
  that fit a demand exactly, and wastes little at real sizes, with days or without. The first and
  last are tested with caps too. slow/mean_costs.stet checks the costs at real sizes over eight seeds.
- That a minimum adds little to the time, even with fine slots or hundreds of rules, and that a year
  without days takes at most four times as long as its parts. The second is for peaks of up to 500,
  and is in slow/long_periods.stet, which you run by hand.
- That with days and a limit of 30 shifts, very many workers take at most four times as long as a few.
- That a failure's message names the same slot, rule, shift or length as the failure.
