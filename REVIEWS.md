# Reviews

## 2027-01-07, at c3c3593

### What was tried
- 50,000 made-up small stores and 2,000 weeks of 6 to 30 people, with both kinds of offer and late
  pay. The weeks also had roles, shifts in parts and newcomers. None panicked or failed to end.
- 65,000 stores of 2 or 3 people, compared with every possible plan where there were at most 30,000.
  No plan broke cover or a guarantee. The missed budgets that I read follow from the rule that
  volunteers come first.
- The weeks of up to 12 people again: with the staff reversed, with an offer taken away, and with a
  budget that's only just in reach. The order changed nobody's loss, and those budgets were all met.
- Named times across clock changes in seven zones, badly written periods and numbers, odd names, and
  files that are empty, cut short, doubled or have a field twice. Nothing was wrong.
- 200 people shaved by the minute took 8 s, and 1,000 by the quarter hour 23 s.

### Bug: naming a time that stops short of a shift's end moves the cut to another day
```json
{"week_starts": "2027-01-11", "budget": 435, "minimum_shift_hours": 4, "cover": [],
 "staff": [
   {"name": "Ann", "rate": 15, "shifts": ["mon 08:00-17:00", "fri 08:00-17:00"],
    "volunteer_times": ["fri 13:00-16:00"]},
   {"name": "Ben", "rate": 15, "shifts": ["tue 08:00-17:00", "thu 08:00-17:00"]}]}
```

**The right answer** takes Ann's cut from Friday. She leaves at 13:00, and Ben loses the other 3:00.
Her even share is 3:30, which is more than her offer of 3:00, and far more than the one hour that's
in its way. The ticket says that "someone whose share is more than their offer loses the offered time
first". NOTES.md says of such time, "Once an even share of the cut reaches it, it goes ahead of any
other cut against someone's will."

**The program** cuts her Monday to 08:00-13:30, leaves her Friday whole, takes 3:30 from Ben and
exits with 0. All seven hours are lost unwillingly, where four would do. Without `volunteer_times`,
she leaves at 13:30 on Friday, so she'd have had most of that time off if she hadn't asked for it.

One minute in the way is enough. Make all four shifts 16:00-24:00 and the budget 390, and let Ann
name `"fri 20:00-23:59"`. Offered shows 3:59, but she loses 3:00 on Monday and nothing on Friday.

### For the owner to decide
README.md or NOTES.md allows each of these, but each could hurt someone. Rates are 15, the week
starts on Monday, and the minimum shift is 4 hours unless it's given.

1. **Naming half an hour can cost someone her whole week.** This is the open question in NOTES.md.
   One cashier is needed 08:00-12:00, and Di works that every day. Cy works it on Monday and Tuesday,
   and names 11:45-12:00 on both. With a minimum of 3 hours and a budget of 420, Cy loses 100% and Di
   nothing. With `"volunteer_hours": 0.5`, Cy loses nothing and Di 28.6%.
2. **A store that never closes isn't warned of whole unstaffed days at the start of the week.** With
   cover of 00:00-24:00, and shifts that fill only Wednesday to Sunday, the report lists no short
   cover. Last week's night shift can't have covered 48 hours.
3. **A small named time can lose a budget that's in reach.** Ann is guaranteed 5 hours, works Monday
   08:00-13:00 and Tuesday 08:00-12:00, and names `"mon 12:45-13:00"`. With no cover and a budget of
   75, it reports 45.00 not saved, and doesn't say why. With no offer, or an offer of 0.25 hours,
   Tuesday is removed and the budget is met.
4. **Late pay outranks named time in the middle of a shift.** In the bug's file, let Ann name
   `"mon 13:00-16:00"`, with 50% late pay on Monday alone and a budget of 400. She loses 4:45, all on
   Friday. Named time at the end of a shift goes first even with late pay.
5. **Large stores miss such time more often than README.md's tables suggest.** Let everyone work
   08:00-17:00 from Monday to Friday and name `"fri 13:00-16:00"`, with a budget of 585 each. All
   lose 6:00, which has room for it. All of 30 people get it, but 7 of 100 and 48 of 200 get none.
6. **The end of the week's last night shift can't be named by itself.** For `"sun 22:00-06:00"`,
   `"mon 03:00-06:00"` is accepted and offers nothing. The only sign is 0:00 under Offered.
7. **One longer list of recent weeks puts the whole cut on a newcomer.** One person lists four weeks
   with no loss, and has no shifts. Ann lists three in which she lost 2 of 18 hours, and Nia is new.
   Both have 18 hours, and Nia loses all of a 4-hour cut. The owner has settled this rule, but the
   report gives no warning.

## 2027-01-07, a second review, at 036ab98

### What was tried
The first review looked mostly at named times, so this one looked at offers of hours and evenness.
- 3,000 made-up weeks of 4 to 12 people with offers of hours, each compared with the same week when
  only offers may be cut. That found bug 1. Where the offers were enough, nobody else was cut.
- About 14,000 stores of 3 to 200 people with no cover, some with late pay, guarantees and recent
  weeks. The largest percentage lost was compared with the least possible. That found bug 2.
- 3,000 stores with odd steps, minimum shifts, rates and late pay. None panicked or failed to end.
- 300 files with no named times print just what they did before the ticket, and as fast.
- Twelve weeks in a row in 20 stores, each report giving the next file's `recent_weeks`. With a cut
  of 10%, nobody lost more than 11.1% in all.
- The library from another project, with no staff, the same person twice, and extreme rates, shifts
  and notice. Links, pipes, a byte order mark, a full disk, and the report fed back in. The edges of
  the notice period, and a week in which the clocks skip a day. Nothing was wrong.
- 200 people who all volunteer, with late pay, took 6 s, or 14 s when shaved by the minute.

### Bug 1: an offer of hours is passed over, and someone else loses his week, because he costs more
```json
{"week_starts": "2027-01-11", "budget": 170, "minimum_shift_hours": 4,
 "cover": [{"days": ["mon"], "time": "08:00-16:00", "people": 1},
           {"days": ["tue"], "time": "08:00-12:00", "people": 1}],
 "staff": [
   {"name": "Ann", "rate": 15, "shifts": ["mon 08:00-16:00", "tue 08:00-13:00"],
    "volunteer_hours": 4},
   {"name": "Ben", "rate": 16, "shifts": ["mon 12:00-16:00"]}]}
```

**The right answer** has Ann leave at 12:00 on both days, keeps Ben's shift and reports 14.00 not
saved. SPEC.md takes volunteers first, and NOTES.md says that this holds "even if cutting someone
else in their place would save more". It lets "a fairer plan" leave an offer untaken, but the
program's plan is less fair, since its worst off loses 100% and not 38.5%.

**The program** takes only 1:00 of Ann's four hours, and removes Ben's only shift. That saves 4.00
more, and still misses the budget by 10.00. It's the plan that it makes with no offer at all. With a
budget of 183 it does the same, and exits with 0.

It gives the right answer if Ann offers 5 hours, or names `"mon 12:00-16:00"`, though the two kinds
of offer should rank equally. At least 6 of the 3,000 weeks left an offer untaken for a plan that
saved more and was less even. All six were still over their budgets.

### Bug 2: with short shifts, one of four people loses twice what her equal does
```json
{"week_starts": "2027-01-11", "budget": 432, "minimum_shift_hours": 4, "cover": [],
 "staff": [
  {"name": "Ann", "rate": 15, "shifts": ["tue 08:00-12:00", "wed 08:00-11:00", "sun 08:00-11:00"]},
  {"name": "Ben", "rate": 15, "shifts": ["mon 08:00-12:00", "wed 08:00-12:00", "sat 08:00-13:00"]},
  {"name": "Cy", "rate": 15, "shifts": ["mon 08:00-11:00", "thu 08:00-11:00", "sun 08:00-12:00"]},
  {"name": "Di", "rate": 15, "shifts": ["mon 08:00-12:00", "wed 08:00-12:00", "sat 08:00-11:00"]}]}
```

**The right answer** costs nobody more than 40%. Removing one four-hour shift from each saves just
what the program's plan does. NOTES.md accepts a plan that's "nearly the best" while README.md says
how often that happens. For 3 to 5 people, README.md says 1 in 10,000, at worst 29.6% for 28.5%.

**The program** takes 6:00 from Cy, which is 60%, and 3:00 from Ann, who has the same hours. Ben
loses 30.8% and Di 27.3%. It exits with 0.

In these stores, everyone has 2 to 4 shifts at one rate, and the cut is 5% to 35%. There's no cover,
guarantee, offer or late pay. The table counts those where the worst off lost more than they had to.

| Shifts, in hours | Minimum | 3 to 5 people | 12 people |
|-|-|-|-|
| 3, 4 or 5 | 4 | 51 of 2,000, and 12 by over 5 points | 19 of 200 |
| 4, 4.5, 5 or 6 | 4 | 24 of 2,000 | 6 of 200 |
| 3, 4 or 5 | 3 | 5 of 2,000 | 1 of 200 |
| 4, 5, 6, 7 or 8 | 4 | 0 of 2,000 | 0 of 200 |

### For the owner to decide
The documents allow each of these, and the first review doesn't list them.

1. **A budget that's out of reach can cost someone his week for four cents.** In bug 1's file, take
   away Ann's offer and pay Ben 15.01. He loses 100%, so that 10.00 isn't saved in place of 10.04.
2. **"mon 9:00-5:00" is a shift of 20 hours, with no warning.** Give Ann that, meaning nine to five,
   and Ben 16 hours, both at 15. The week should fit a budget of 360, but Ben loses 5:15.
3. **A notice that's `given` as a date alone counts from that day's first minute.** With
   `"2027-01-11"`, 24 hours owed and a budget of 0, Monday's 08:00 shift is removed, and Tuesday's
   is removed with no late pay. If the staff were told at noon, the first had begun and the second
   was late. README.md doesn't say that the time can be left out.
4. **Unpaid breaks could cost someone her benefits.** Someone with 32 hours and a threshold of 30 is
   cut to exactly 30:00. NOTES.md says that there are no unpaid breaks, but README.md doesn't tell a
   store that has them to raise its thresholds and guarantees.
