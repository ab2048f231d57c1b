# Notes

## Open questions
None.

## Rules that must always hold
1. Every shift has a length that I permitted, and its breaks follow my rules for that length.
2. Nobody on a break is counted as coverage.
3. The coverage that I'm shown is what I get by counting heads in each slot, including the heads
   on shifts that run past midnight.
4. No slot of any day is below my hard minimum, whatever that costs. If it can't be met, I'm told,
   and get no plan.
5. The shortage, surplus and cost that I'm shown are those of the shifts that I'm given.
6. The plan wastes little: I can't make it cheaper by changing one shift's count on one day, by
   dropping a shift, or by moving one shift's breaks on all its days together. That's of the changes
   that keep to my caps. It holds, with or without days, until any one count in the plan reaches a
   million.
7. Written out day by day, a plan has exactly the coverage, shortage and surplus that I was shown.
8. Nobody is put on a shift on a day when no rule permits it.
9. No plan that I'm given has more people starting shifts of one length in a day than my cap for it.
10. A tiny problem gets a plan whenever there is one, and it's the cheapest, whatever the seed.
    README.md says how small that is.

## Other rules
- Two shifts with the same hours and different breaks are two shifts.
- When the caps leave no way to meet the minimum, there's no plan, and designing fails with
  `caps_too_low`.
- Within a tight `max_shifts`, the search may miss a plan for a problem that isn't tiny. It then says
  only that it found none.
- The same goes for tight caps, if a slot with a minimum can only be worked by capped lengths. If the
  search meets the minimum within the caps, but not within `max_shifts` too, it blames `max_shifts`.
- A rule whose length has a cap of zero still permits its shifts. So it isn't refused as unusable,
  and a shift of my own of that length is refused as over the cap.
- If my shifts go over several caps, the one that's named is the first in my list of caps.
- A shift can't be longer than the period, or than a day if a day's size is given.
- A shift begins and ends with work, and two breaks never touch.
- A minimum may be above the demand. The workers between the two are then surplus.
- Surplus is only counted against workers who are at work, so a break costs nothing in itself.
- Of the plans that the search finds at one cost, it prefers fewer shifts, and then less waste.
- A designed plan lists shifts in order of their starts, and never lists one twice. Evaluating keeps
  the order that it's given, and counts a shift that's listed twice as two.
- Designing refuses a rule that permits no shift, even if the other rules would do, since that's
  surely a mistake. To evaluating, it's just a rule that no shift follows. An empty list of days
  makes such a rule. So does listing only the last day of a period that doesn't wrap, if every start
  would pass midnight.
- With days, a shift has a count for each day, and at least one of them is above zero. A count
  belongs to the day on which the shift starts, and so does a rule's list of days.
- On each day that a shift is worked, it follows a rule for that day, though not always the same one.
- A shift's price is paid once, and it counts once toward the limit, however many days it's worked.
- A shift of my own that isn't permitted is named with the first day on which it's worked and isn't
  permitted. A failure about the minimum names a slot of the whole period.
- With days, the shifts that start together in the written-out plan keep the plan's own order.
- A rule's days may be in any order, and a day that's listed twice counts once.
