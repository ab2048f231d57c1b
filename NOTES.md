# Notes

## Open questions
None.

## Rules that must always hold
1. On each day that a shift is worked, one of my rules for that day permits its start, its length
   and its breaks.
2. The coverage that I'm shown is what I get by counting heads in each slot. That leaves out anyone
   on a break, and includes those on shifts that run past midnight.
3. No slot of any day is below my hard minimum, whatever that costs. If it can't be met, I'm told,
   and get no plan.
4. The shortage, surplus and cost that I'm shown are those of the shifts that I'm given. Written out
   day by day, those shifts have exactly the same coverage, shortage and surplus.
5. The plan wastes little: I can't make it cheaper by changing one shift's count on one day, by
   dropping a shift, or by moving one shift's breaks on all its days together. That's of the changes
   that keep to my caps. It holds, with or without days, until any one count in the plan reaches a
   million.
6. No plan that I'm given has more people starting shifts of one length in a day than my cap for it.
7. A tiny problem gets a plan whenever there is one, and it's the cheapest, whatever the seed.
   README.md says how small that is.

## Other rules
- Two shifts with the same hours and different breaks are two shifts.
- A shift can't be longer than the period.
- A shift begins and ends with work, and two breaks never touch.
- A minimum may be above the demand. The workers between the two are then surplus.
- A rule's days may be in any order, and a day that's listed twice counts once.
- A rule permits no shift if its list of days is empty. The same goes if it lists only the last day
  of a period that doesn't wrap, and every start would pass midnight. Designing refuses such a rule
  even if the others would do. To evaluating, it's just a rule that no shift follows.
- A rule whose length has a cap of zero still permits its shifts. So it isn't refused as unusable,
  and a shift of my own of that length is refused as over the cap.
- Evaluating keeps the order that it's given, and counts a shift that's listed twice as two.
- If my shifts go over several caps, the one that's named is the first in my list of caps.
- With days, a failure about the minimum names a slot of the whole period.
- With days, the shifts that start together in the written-out plan keep the plan's own order.
