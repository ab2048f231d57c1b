# Reviews

## 2027-01-09, at c014f2c
Two bugs, both when a cap is on a length whose permitted starts are hours apart. In each input a
slot is an hour, the period wraps, and the costs are shortage 3, surplus 1 and 2 a shift. Hours such
as 8..12 leave out their end. The options are the default ones unless others are given.

### Bug 1: `caps_too_low`, when a quarter of the cap would do
Input, to `design_daily` with days of 24 slots:
- Seven days. Every day wants 8 in hours 8..12, days 0 to 4 also want 2 in hours 18..22, and all
  other slots want 0. The minimum is the demand.
- The rules are `ShiftRule { length: 8, starts: [8] }` and
  `ShiftRule { length: 4, starts: [8, 18] }`.
- The cap is `Cap { length: 4, most: 8 }`.

The right answer is a plan. `evaluate_daily` accepts 8 people on the long shift every day and 2 from
18:00 on days 0 to 4, which uses 2 of the cap's 8. With seed 1, designing finds one that costs 46.
README.md warns of a miss only "when the caps leave almost nobody to spare above the minimum". Here
6 of the 8 are spare, and the other length has no cap.

The program fails with `caps_too_low`. So do 7 of the seeds from 0 to 19, and so does the default
seed at an effort of 3,000. Yet *lower* caps of 2, 4 and 7 each give a plan, on all eight seeds that
I tried.

### Bug 2: nobody is put on the evening shift all week, though the cap has room
Input, to `design_daily` with days of 24 slots:
- Seven days. Day 5 wants 8 in hours 6..14, the other days want 3 in hours 6..22, and all other
  slots want 0. There's no minimum.
- The one rule is `ShiftRule { length: 8, starts: [6, 14] }`.
- The cap is `Cap { length: 8, most: 8 }`.

The right answer costs 4, and fits the demand exactly: counts of 3 3 3 3 3 8 3 from 6:00, and of 3 3
3 3 3 0 3 from 14:00. It's within the cap, and `evaluate_daily` accepts it. With no cap, or a cap of
9, all of 20 seeds find it. The ticket says that designing looks for the cheapest plan within the
caps. The search needn't always find that, but here there are only two shifts to choose from.

The program returns just the shift from 6:00, with a shortage of 144 and a cost of 434. Six evenings
have nobody, while 5 of the cap's 8 are unused on each. It does so for 11 of the seeds from 0 to 19,
and for the default seed at an effort of 10,000. The demand needn't fit exactly: with 12 wanted on
day 5, it's 530 against 100. The first week repeated for a year costs 22,466 against 4.

Without days there's a milder case. Give `design` 24 slots that want 3 in hours 6..11 and 14..22,
the same rule and a cap of 2. It returns 2 from 6:00 at a cost of 95, as do 9 of the seeds from 0 to
19. The same two from 14:00 cost 71.

### For the owner to decide
README.md or NOTES.md admits each of these, but they could hurt a user.
- **A cap with nobody to spare can be refused even in a tiny problem.** Take a demand and a minimum
  of 3 1 3 2, one rule of length 3 and a cap of 3. `design` fails with `caps_too_low` on all of
  eight seeds, though 1 from slot 0 and 2 from slot 2 would do. That name reads as if more staff
  were needed.
- **Tight caps are missed more often with `max_shifts`, or over a year.** I capped each length at
  what a plan of ten shifts uses, with a limit of ten and the minimum at the demand. On days and
  weeks of quarter hours, 15 of 16 runs found no plan. A year with a known plan under caps of 16 was
  refused at 16 with the default effort, and at 18 by three of four seeds with an effort of 5.
- **Very large counts with days are slow.** The week of quarter hours takes 6 s at a peak of 2,000,
  16 s at 100,000 (35 s with a cap) and 56 s at 900,000. At 100,000,000, I stopped it after 150 s.

### What I tried, and found right
- 8,000 drawn problems built from a known plan, with days and without, against a model of my own.
  They had caps, limits, rules by day, repeated starts and days, and costs from 0 to a billion.
  Every plan kept the rules and recounted exactly, and I found no easy saving in any. None panicked.
- 2,000 drawn problems of 1 to 28 days of hours, with caps from 1 to 1.5 times a known plan's use.
  Caps seldom made a plan much worse than it was without them.
- A cap of a billion against none, a cap of 0 against taking the rule out, cover around the clock
  with nobody to spare, other rules on each day, and days of minutes.
- README.md's two examples print what it shows, and the ticket's case 7 costs 747.
  slow/long_periods.stet passes, with each year taking 1.8 to 3.2 times as long as its parts.

## 2027-01-09, at 9793bfa
A second look at the same code, mostly without caps. It found one more bug. I didn't go over the two
above again. Every period here wraps, hours such as 7..9 leave out their end, and the options are
the default ones unless others are given.

### Bug 3: permitting a long shift puts everyone on it, at 24 times the cost of not permitting it
Input, to `design_daily` with days of 96 slots, so that a slot is a quarter of an hour:
- Seven days of a canteen. Each wants 7 in hours 7..9, 12..14 and 17..19, 2 in the hours between
  those, and 0 otherwise.
- The rules are `ShiftRule { length: 8 }` and `ShiftRule { length: 48 }`, or 2 and 12 hours.
- The costs are shortage 10, surplus 1 and 5 a shift. There's no minimum, cap or limit on shifts.

The right answer costs 20, and wastes nothing: on every day, 2 on the long shift from slot 28, and 5
on a short one from each of slots 28, 48 and 68. `evaluate_daily` accepts it. Designing finds a plan
of that cost if the long shift is *capped* at 2. With the long rule *taken out* it finds one of 35,
which is still permitted with the rule in.

The program returns one shift, with 7 on the long one every day. The surplus is 840 slots, or 210
hours, and the cost is 845. README.md says that where a few shifts fit exactly it usually finds
them, that a miss can cost many times more, and to try other seeds or a higher effort. I count this
as a bug all the same, since neither helps: all of the seeds from 0 to 19 give 845, and so do those
from 0 to 3 at an effort of 3,000.

- With the minimum at the demand, and costs of 3, 1 and 2, it's 842 on all of eight seeds.
- With peaks of 7, 6, 7, 8, 9, 10 and 5 on the seven days, it's 917 on all of eight seeds, against
  35 without the long rule.
- One such day, given to `design`, costs 125 for 17 of 20 seeds, against 20.
- It needs fairly flat peaks. When I changed each open slot's demand by up to 1, it didn't show.

It shows with hours too. Give `design` 168 slots that want 7 in hours 8..16 of each day and 2
otherwise, rules of length 8 and 168 (a machine hired for the week), and costs of 3, 1 and 2. It
returns 7 on the long shift at a cost of 562, for all of 20 seeds and at an effort of 10,000. Two
on the long shift and 5 from 8:00 on each day cost 16, and without the long rule it finds 42.

### For the owner to decide
- **A year with days and no `max_shifts` is slow even at the lowest effort.** README.md times a year
  only with a limit of ten or without days. `busy_days(364, 1, 2000.0)` of test/days.stet, with no
  minimum, takes 115 s at an effort of 1, and its week takes 0.3 s. The year costs 824,346, where
  that week's plan repeated would cost 578,632. With the demand varied by up to 10%, the year takes
  69 s at an effort of 1 and 90 s at 5, so time is far from in proportion to the effort.
- **Very short shifts are slow, and README.md doesn't say so.** A flat demand of 3 over 672 slots
  takes 30 s with one rule of length 1, and 1 s with one of length 32. Over 1,440 slots it takes
  73 s, though the answer is just the demand.
- **With slots of five minutes, nearly every seed can miss an exact fit.** One drawn week, which
  four shifts fit at a cost of 40, got from 184 to 2,276 on 19 of 20 seeds. Its lengths were 3, 12
  and 24 hours, the last two with a break, and its costs were 100, 1 and 10. README.md admits such
  misses.

### What I tried, and found right
- 1,500 drawn problems of up to 28 days of hours, built from a known plan, with sparse starts, rules
  by day and tight limits on shifts. None was refused, and only one cost much more than its known
  plan. Of 500 more with finer slots and lengths of up to a day, 7 did.
- 2,000 drawn problems of up to 60 days, with counts in the hundreds of thousands, caps, free costs,
  and breaks that differ by day, at efforts of 1 and 3. By my own model, every plan kept its rules
  and caps, and cost what it said. None with counts below a million could be made cheaper by one
  worker more or fewer, by dropping a shift or by other breaks. Two failed with `caps_too_low`, and
  none panicked.
- Changing one argument of a real day or week: a shortage priced at a million against a hard
  minimum, a free surplus or shift, a limit of 1,000 against none, limits down to four shifts, no
  wrapping, and a rule for each date of a year. Also one event in a year, and cover around the clock
  with no shift to spare.
