# Reviews

## 2027-01-07, at c3c3593

### What was tried
- 50,000 made-up small stores and 2,000 weeks of 6 to 30 people, with both kinds of offer and late
  pay. The weeks also had roles, shifts in parts and newcomers. None panicked or failed to end.
- 65,000 stores of 2 or 3 people, compared with every possible plan where there were at most 30,000.
  No plan broke cover or a guarantee. The missed budgets that I read follow from the rule that
  volunteers come first.
- The weeks of up to 12 people again: with the staff reversed, with an offer taken away, and with a
  budget that's only just in reach. The order changed nobody's loss, and those budgets were all met.
- Named times across clock changes in seven zones, badly written periods and numbers, odd names, and
  files that are empty, cut short, doubled or have a field twice. Nothing was wrong.
- 200 people shaved by the minute took 8 s, and 1,000 by the quarter hour 23 s.

### Bug: naming a time that stops short of a shift's end moves the cut to another day
```json
{"week_starts": "2027-01-11", "budget": 435, "minimum_shift_hours": 4, "cover": [],
 "staff": [
   {"name": "Ann", "rate": 15, "shifts": ["mon 08:00-17:00", "fri 08:00-17:00"],
    "volunteer_times": ["fri 13:00-16:00"]},
   {"name": "Ben", "rate": 15, "shifts": ["tue 08:00-17:00", "thu 08:00-17:00"]}]}
```

**The right answer** takes Ann's cut from Friday. She leaves at 13:00, and Ben loses the other 3:00.
Her even share is 3:30, which is more than her offer of 3:00, and far more than the one hour that's
in its way. The ticket says that "someone whose share is more than their offer loses the offered time
first". NOTES.md says of such time, "Once an even share of the cut reaches it, it goes ahead of any
other cut against someone's will."

**The program** cuts her Monday to 08:00-13:30, leaves her Friday whole, takes 3:30 from Ben and
exits with 0. All seven hours are lost unwillingly, where four would do. Without `volunteer_times`,
she leaves at 13:30 on Friday, so she'd have had most of that time off if she hadn't asked for it.

One minute in the way is enough. Make all four shifts 16:00-24:00 and the budget 390, and let Ann
name `"fri 20:00-23:59"`. Offered shows 3:59, but she loses 3:00 on Monday and nothing on Friday.

### For the owner to decide
README.md or NOTES.md allows each of these, but each could hurt someone. Rates are 15, the week
starts on Monday, and the minimum shift is 4 hours unless it's given.

1. **Naming half an hour can cost someone her whole week.** This is the open question in NOTES.md.
   One cashier is needed 08:00-12:00, and Di works that every day. Cy works it on Monday and Tuesday,
   and names 11:45-12:00 on both. With a minimum of 3 hours and a budget of 420, Cy loses 100% and Di
   nothing. With `"volunteer_hours": 0.5`, Cy loses nothing and Di 28.6%.
2. **A store that never closes isn't warned of whole unstaffed days at the start of the week.** With
   cover of 00:00-24:00, and shifts that fill only Wednesday to Sunday, the report lists no short
   cover. Last week's night shift can't have covered 48 hours.
3. **A small named time can lose a budget that's in reach.** Ann is guaranteed 5 hours, works Monday
   08:00-13:00 and Tuesday 08:00-12:00, and names `"mon 12:45-13:00"`. With no cover and a budget of
   75, it reports 45.00 not saved, and doesn't say why. With no offer, or an offer of 0.25 hours,
   Tuesday is removed and the budget is met.
4. **Late pay outranks named time in the middle of a shift.** In the bug's file, let Ann name
   `"mon 13:00-16:00"`, with 50% late pay on Monday alone and a budget of 400. She loses 4:45, all on
   Friday. Named time at the end of a shift goes first even with late pay.
5. **Large stores miss such time more often than README.md's tables suggest.** Let everyone work
   08:00-17:00 from Monday to Friday and name `"fri 13:00-16:00"`, with a budget of 585 each. All
   lose 6:00, which has room for it. All of 30 people get it, but 7 of 100 and 48 of 200 get none.
6. **The end of the week's last night shift can't be named by itself.** For `"sun 22:00-06:00"`,
   `"mon 03:00-06:00"` is accepted and offers nothing. The only sign is 0:00 under Offered.
7. **One longer list of recent weeks puts the whole cut on a newcomer.** One person lists four weeks
   with no loss, and has no shifts. Ann lists three in which she lost 2 of 18 hours, and Nia is new.
   Both have 18 hours, and Nia loses all of a 4-hour cut. The owner has settled this rule, but the
   report gives no warning.
