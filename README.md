# shifts

A Stet package that designs a small set of shifts, with start times, lengths and breaks, whose
combined coverage follows a demand curve with little waste.

Add it to a project with `stet add DIR local/shifts`, where DIR is this folder. Then:

```stet
import local/shifts { BreakRule, Costs, Problem, ShiftRule }

fn main() {
  // Each slot here is an hour, from midnight.
  plan = shifts.design(Problem {
    demand: [2, 2, 1, 2, 2, 2, 4, 4, 7, 8, 8, 5, 5, 8, 7, 7, 6, 4, 3, 3, 3, 3, 2, 2],
    minimum: List.filled(24, 1),
    rules: [
      ShiftRule { length: 4 },
      ShiftRule { length: 8, breaks: [BreakRule { length: 1, earliest: 3, latest: 5 }] },
    ],
    costs: Costs { shortage: 3, surplus: 1, per_shift: 2 },
  })

  for shift in plan.shifts {
    breaks = shift.breaks.map(pause => (shift.start + pause.offset) % 24)
    Console.print("{shift.count} from {shift.start}:00 for {shift.length} hours, breaks at {breaks}")
  }

  Console.print("coverage {plan.coverage}")
  Console.print("shortage {plan.shortage}, surplus {plan.surplus}, cost {plan.cost}")
}
```
```text
1 from 1:00 for 8 hours, breaks at [4]
3 from 6:00 for 8 hours, breaks at [11]
3 from 8:00 for 8 hours, breaks at [12]
2 from 9:00 for 8 hours, breaks at [14]
4 from 14:00 for 4 hours, breaks at []
3 from 18:00 for 4 hours, breaks at []
2 from 22:00 for 8 hours, breaks at [2]
coverage [2, 3, 1, 3, 2, 3, 4, 4, 7, 8, 8, 5, 5, 8, 7, 9, 6, 4, 3, 3, 3, 3, 2, 2]
shortage 0, surplus 5, cost 19
```

demo/main.stet designs a help desk's day and draws it. Build it with
`stet build demo/main.stet -o tmp/demo`, and run `tmp/demo`.

## The calls
- `design(problem, options)` searches for the cheapest plan. You can leave out the `Options`, which
  are an `effort` (from 1 up, and 100 by default) and a `seed`. Time is roughly in proportion to
  the effort. The same input gives the same plan.
- `evaluate(problem, shifts)` checks and counts shifts of your own, such as today's roster or a plan
  that you've edited.

A `Plan` has `shifts`, the `coverage` in every slot, the total `shortage` and `surplus`, and the
`cost`. A `Shift` has a `start`, a `length`, a `count` and `breaks`, each with an `offset` from the
start and a `length`.

All times are in slots, of whatever duration you like. Demands, minimums, counts and costs are whole
numbers, up to 1,000,000,000, and a period can have that many slots.

| `Problem` | |
|-|-|
| `demand` | The workers or machines wanted in each slot of the period, such as a day or a week |
| `minimum` | The fewest that each slot may have. Optional. Pass the demand here to allow no shortage |
| `rules` | A `ShiftRule` for each permitted length. A shift has to follow one of them |
| `costs` | `shortage` and `surplus` are for one worker in one slot. `per_shift` is for each shift, however many work it, so raise it to get fewer shifts |
| `wraps` | Whether a shift may run past the last slot and into the first. True by default |
| `max_shifts` | The most shifts that a plan may have. Optional |

| `ShiftRule` | |
|-|-|
| `length` | The length, including breaks |
| `breaks` | A `BreakRule` for each break, in order: its `length`, and optionally the `earliest` and `latest` offset at which it may begin |
| `min_stretch`, `max_stretch` | The shortest and longest spell of work, before, between and after the breaks. By default, 1 and no limit |
| `starts` | The slots in which it may start. By default, any |

Both calls fail with a `BadProblem` if a number makes no sense, and `evaluate` fails with a
`BadPlan` if the shifts break a rule or the minimum. `design` fails with a `NoPlan` if a rule permits
no shift, if no permitted shift works a slot that has a minimum, or if it finds no way to meet the
minimum within `max_shifts`.

## How good and how fast
The search is simulated annealing over shifts and counts, which slides each candidate's breaks into
the lulls by dynamic programming. It isn't sure to find the cheapest plan. On days of quarter hours,
seeds often differ in cost by 5 to 15%, so try a few, or a higher effort, if that matters. Where a
few shifts would fit the demand exactly it usually finds them, but a miss can cost many times more.

It can also miss a plan when `max_shifts` is at or near the fewest that would do, most of all over
several weeks. If it fails with `too_few_shifts`, try a higher effort or another shift or two.

With four lengths and up to three breaks, on one core, the default effort takes about 2 seconds for a
day of quarter hours, 10 for a day of minutes and 12 for a week of quarter hours. A year of quarter
hours takes 70 seconds and 10 MB at an effort of 5. Those are for a peak of 40 workers. Once a plan
has thousands of shifts, time grows faster than the period: a year with 2,000 workers takes nearly
3 minutes at an effort of 1. It's quicker to design such a year a few weeks at a time.

## What's proved
For every plan that either call returns:
- Every shift follows a rule for its start, length and breaks, no slot is below its minimum, and
  `max_shifts` is kept. A shift that follows a rule never has anyone work longer than its
  `max_stretch` without a break.
- The coverage in each slot is exactly the number on shift and not on a break, including shifts that
  wrap past midnight. It adds up to the work in the shifts, so none is lost or counted twice.
- The shortage, surplus and cost are exactly those of its shifts.

Of the failures:
- Either call fails with a `BadProblem` exactly when one of the problem's numbers is out of range,
  and the slot or rule that it names has that fault.
- Otherwise `evaluate` accepts exactly the lists in which every shift follows a rule and has a count
  in range, no slot is below its minimum, and `max_shifts` is kept. The shift or slot that a
  `BadPlan` names has that fault.
- `design` returns no plan if a rule permits no shift, and the rule that `unusable_rule` names
  permits none. The slot that `unreachable_minimum` names has a minimum that no permitted shift
  works, so no list of shifts would do. Without `max_shifts`, `design` fails in no other way.

Of the search:
- `design` lists its shifts in order of their starts, and never lists one twice.
- The shortage, surplus and number of shifts that it keeps for each candidate are exact recounts.
- Given a price for a break in each slot, it picks the cheapest layout that the rule permits. That
  the prices are the right ones is only tested.

Both calls always end, and neither panics, with one exception: a total of workers can overflow an
Int (see tally.stet). For `evaluate`, that takes shifts at the largest count whose lengths add up to
about nine billion slots. The proofs say nothing of how cheap a plan is, of time or of running out
of memory.

## What's only tested
- That `design` finds a plan within `max_shifts`. It can miss one, and then fails with
  `too_few_shifts`.
- That changing one shift's count, or moving one shift's breaks, wouldn't make the plan cheaper.
  This is tested against a model that lists every shift, for up to 96 slots and 2,000 workers.
- That at one cost it prefers fewer shifts, and then less waste.
- That the same seed gives the same plan, and another seed gives another search.
- That it finds the cheapest plan for tiny problems, recovers shifts that fit a demand exactly, and
  wastes little at real sizes.
- That a minimum adds little to the time, even with fine slots or hundreds of rules, and that a year
  takes at most four times as long as its parts. The second is in slow/long_periods.stet, which you
  run by hand.
- That a failure's message names the same slot, rule or shift as the failure.
