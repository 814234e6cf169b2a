# share-cut

share-cut is for the manager of a convenience store whose hours have been cut. It trims the week's
roster to a smaller labor budget, by shaving the ends of shifts or removing whole ones, while keeping
the registers covered and everyone's guaranteed hours. It takes volunteers first, and then evens out
the percentage that each person has lost over recent weeks. It's a library, with a small command
that drives it.

## Trimming a roster
Write the week in a file, such as [examples/small-store.json](examples/small-store.json). This
roster costs 600.00, the budget is 525.00, and Cy would gladly work three and a half hours less.

```json
{
  "week_starts": "2027-01-11",
  "budget": 525,
  "minimum_shift_hours": 4,
  "cover": [{"days": ["mon", "tue"], "time": "08:00-20:00", "people": 1}],
  "staff": [
    {"name": "Ann", "rate": 15, "shifts": ["mon 08:00-16:00", "tue 08:00-16:00"]},
    {"name": "Ben", "rate": 15, "shifts": ["mon 12:00-20:00"]},
    {"name": "Cy", "rate": 15, "shifts": ["mon 10:00-18:00", "tue 12:00-20:00"],
     "volunteer_hours": 3.5}
  ]
}
```

Then build the command, and give it the file:

    stet build
    tmp/main examples/small-store.json

It prints the revised roster, each person's loss and any saving that it couldn't make:

```text
Revised roster for the week of 2027-01-11

Name  Shift                   Was
Ann   Mon 11 Jan 08:00-15:00  Mon 11 Jan 08:00-16:00
      Tue 12 Jan 08:00-16:00
Ben   Mon 11 Jan 12:30-20:00  Mon 11 Jan 12:00-20:00
Cy    Mon 11 Jan 10:00-14:30  Mon 11 Jan 10:00-18:00
      Tue 12 Jan 12:00-20:00

Hours lost

Name    Was    Now  Lost  Offered  This week  With recent  Late pay  Saving
Ann   16:00  15:00  1:00     0:00       6.3%         6.3%      0.00   15.00
Ben    8:00   7:30  0:30     0:00       6.3%         6.3%      0.00    7.50
Cy    16:00  12:30  3:30     3:30      21.9%        21.9%      0.00   52.50

Cost before      600.00
Saving            75.00
Cost now         525.00
Budget           525.00
Saving not made    0.00
```

Cy's offer is taken first, and then Ann and Ben lose the same percentage. "With recent" counts any
recent weeks in the file too, and is what's evened out.
[examples/corner-store.json](examples/corner-store.json) is a fuller file to start from.

With no file, the command reads standard input. It exits with 0 if the budget is met, 1 if it isn't,
2 for bad input and 3 if the output was lost. A store of 30 people takes a few seconds, and one of
200 up to fifteen. Shaving by the minute can take half a minute, and a hundred kinds of cover about
a minute.

## What's proved
These rules are proved for every roster:
- No cut leaves any kind of cover with fewer people than it needs in any minute. Where it was
  already short, it loses nobody who counts toward it. People count only toward roles that they
  hold, and time off the registers counts only toward cover in the store. So the last keyholder is
  never sent home while one is needed in the store.
- No cut takes anyone below their guaranteed hours, or a benefit threshold that they had reached.
- Each shift is kept, removed, or shaved by whole steps to one piece of itself that's at least the
  minimum length. One that has begun, or that would be paid in full anyway, is left alone.
- Each person's saving is their removed minutes at their rate, less late change pay, to the nearest
  cent. The total is the sum of those, and the saving not made is what's still over the budget. The
  rounding can make the new cost differ from payroll by a cent for each person.
- Each recent week that a newcomer lacks counts as rostered for her hours this week. That time counts
  as lost at the percentage of one of the people with the longest list of weeks who lost time in
  those weeks, or at 0% if there's nobody. Nobody gets any other credit.
- The plan lists just the minutes when each kind of cover was already short, within the limits under
  [Short cover](#short-cover), and says how many people were missing.
- If some saving isn't made, the plan lists just the shifts where a further cut would break
  [other cover](#keyholders-and-other-cover) and no other rule, with the kinds that it would break.
  If the budget is met, it lists none.
- A roster that's within its budget isn't cut, and trimming never panics.

Less is proved about which cuts are chosen. Each of these points is about changing one shift of the
finished plan, while the others stay as they are:
- **The cuts don't stop early.** If some saving isn't made, no shift could be cut further
  without breaking a rule above.
- **Volunteers go first.** If anyone loses time against their will, no volunteer's shift could be
  cut further within their offer. "Anyone" includes the volunteer. The exception is where the only
  such loss is in that same shift, and the further cut would carry on from it.
- **Only what the budget needs is taken.** Giving back time on a shift, in whole steps and to at
  least the minimum length, would leave the roster over its budget. The exception is volunteered
  time off, which is kept while other time is lost against someone's will.
- **A cut outside someone's named times never counts as volunteered.** If they lose such a minute,
  it couldn't be given back within the budget, and no other volunteer's shift could be cut further
  within their offer. That they bear only their share of such cuts is only tested.

The proofs begin with a `Roster` and end with a `Plan`, so they don't cover the file or the report.
They don't show that the search always ends, and they assume that memory doesn't run out and that
Stet's libraries do what they claim.

## What's only tested
The search is a heuristic, so a saving not made isn't proof that no plan could make it. A better
plan might move a cut to another shift, or to the other end of the same one. These are only tested:
- **The loss is even.** Holders of a role take their share where cover can do without them, and the
  order of the staff doesn't change the plan.
- **Offering time off does no harm.** An offer isn't held against a volunteer who loses more than
  it, or passed over just to save more. Other cuts don't use up the cover or the hours that a named
  time needs, and a cut starts at the end that reaches one. Naming part of a shift doesn't cost all
  of it, apart from the exception under [Volunteers](#volunteers).
- **A newcomer gets the right credit,** and it counts in evening out.
- **Late pay isn't wasted.** Nobody's own shifts could be cut another way so that they lose the same
  time for less late pay, or lose less time and still meet the budget, apart from time off that a
  volunteer keeps. That's tested in weeks of up to 30 people, though with named times only in small
  stores and two of 30.
- **The file and the report are right.** Made-up files go through the real command, and a separate
  reader checks the cover, hours, money and exit code on what's printed. Those weeks include both of
  Chicago's clock changes, but no other zone's. Other tests check that bad or damaged files are
  refused without a panic, that "Keys" and "keys" are one role, and that the lists of short cover
  and kept shifts are in order, with nothing twice.

### How often the search misses the best plan
`slow/survey.sh` compares the search with the best plan in made-up stores. This table says how many
plans missed it, and by how much at worst. `stet test` runs a few of each kind, apart from those
marked *. Evenness is least sure when the budget is barely in reach.

| Stores | What's compared | Plain | With roles | With named times |
|-|-|-|-|-|
| 3 to 5 people, with and without volunteers | Every possible plan | 0 of 10,000 | 0 of 5,000 | 0 of 10,000 |
| A week of 12 people | The largest saving | 1 of 200, by 0.36 | 1 of 200, by 0.10 | |
| The same, with guarantees and thresholds | The largest saving | 0 of 200 | 0 of 200 | |
| The same, with 30 people | The largest saving | 1 of 50, by 18.52 * | 0 of 50, shaved by the hour | |
| 12 people, whose budget needs about 30% or 60% of the possible cuts | The most even plan | 0 of 200 | 0 of 200 | |
| The same, with about 90% * | The most even plan | 3 of 100, by 3:00 for one person | 1 of 100, by 0:15 | |
| 12 people, whose offers aren't enough | Every offer taken in full | 0 of 100 | 1 of 100, by 1:15 | 3 of 1,000, each rightly, to spare a whole shift |
| 12 people, where volunteers name only part of their share | Every offer taken in full | | | 0 of 1,000 |
| The same | The most even plan | | | 0 of 1,000 |

The whole weeks are built so that the best plan is known (src/ordinary.tests). None has late pay, and
a real week may be harder. Those with roles have three, each held by about half the staff, and need
two people in the store in the evening. In those with named times, a third of the staff name times,
and half the weeks have roles. No plain store has a shift in parts, but many with roles do, and
`stet test` finds the best plan in 100 more small stores that do.

The survey also counts some particular harms. In the stores with short shifts, everyone has 2 to 4
shifts of 3 to 5 hours, the minimum is 4, and the cut is 5% to 35%. Any cover there is one cashier
each morning. The last three rows are for stores of three, most with little spare cover. In a large
store the search gives each offer less time, and may miss more often.

| What shouldn't happen | Happened |
|-|-|
| With short shifts and 3 to 5 people, anyone loses more than necessary | 0 of 5,000 |
| The same, with cover | 3 of 5,000. In 1 it was the worst off, by 0.3 percentage points |
| The same with 12 people, without cover and with it | 0 of 500 each |
| An offer of hours, or a named time, is passed over just to save more | 0 of 10,000 |
| Someone loses a whole shift for naming part of it, where a more even plan comes as near the budget | 0 of 5,000 |
| Her share would reach named time in mid-shift, but her cut takes none of it | 1 of 5,000 |

## The roster file
| Field | Meaning |
|-|-|
| `week_starts` | The date of the week's first day, which can be any weekday. |
| `time_zone` | Optional. Without it, every day has 24 hours, even when the clocks change. |
| `budget` | The most that the week's wages should come to. |
| `minimum_shift_hours` | No shift is shaved to less than this. |
| `step_minutes` | Optional. Shifts are shaved by multiples of this, which is 15 by default. |
| `notice` | Optional. The staff are told of the cuts at the local time `given`, such as `"2027-01-10T09:00"`. A date alone counts from that day's first minute. Time that's removed from a shift that starts less than `owed_hours` later is still paid at `late_pay_percent` of the rate. |
| `cover` | A list. The registers need `people` during `time`, on the `days` that are listed, or else every day. |
| `role` | Optional, in a cover entry. Only those who hold this role count toward it. |
| `in_store` | Optional, in a cover entry. If it's `true`, time off the registers counts too. |
| `staff` | A list of people, each with a `name`, an hourly `rate` and any of the fields below. |
| `roles` | A list of the roles that they hold, such as `["keys", "alcohol"]`. |
| `shifts` | Their shifts on the registers, such as `"mon 06:00-14:00"`. |
| `off_register_shifts` | Their other work, such as stocking, which counts only toward cover in the store. |
| `guaranteed_hours` | They aren't cut below this. |
| `benefit_thresholds` | A list of weekly hours. They aren't cut below any that they had reached. |
| `volunteer_hours` | The most time off that they've volunteered for. |
| `volunteer_times` | A list of the times that they'd like off, written as shifts are. It's refused if `volunteer_hours` is above 0 too, unless it's empty. |
| `recent_weeks` | A list, oldest first, of the hours that they were first `rostered` for, and the hours of those `lost`. The report's Was and Lost columns give next week's entry. List a week away with 0 rostered. |

Hours are written as `7.5` or `"7:30"`. There are no unpaid breaks, so a store that has them must
raise its guarantees and thresholds to allow for them.

Times use the 24-hour clock, and a period that ends before it starts, such as `22:00-06:00`, runs
overnight. So that `9:00-5:00` isn't taken for 20 hours, any period is refused if it starts before
13:00, runs overnight, and writes its end's hour as a single digit from 1 to 9. Write `9:00-17:00`,
or `09:00-05:00` if it does run overnight. `22:00-6:00` is fine, and `2:00-10:00` is the morning.

Register and off-register periods that touch, such as `"mon 06:00-12:00"` and then
`"mon 12:00-14:00"`, are the parts of one shift. It's kept, removed whole or shaved at its two outer
ends, and the report gives each part a row. Periods that overlap, and two of the same kind that
touch, are refused.

### Volunteers
A volunteer offers either a number of hours at any time in the week, or the times that she names.
The two rank equally, and go before anyone loses time against their will, herself included. Only
what the budget needs is taken, in whole steps and with any late pay, and it counts as lost in
evening out.

Say that Ann works 08:00-17:00 on Friday, and has `"volunteer_times": ["fri 13:00-18:00"]`. She
offers all her rostered time within that period, on or off the registers, and no other, so her
Offered column shows 4:00. Time where periods overlap counts once, and one with no work in it is
fine. A named time falls in this week, and doesn't repeat. So the end of the week's last night shift
can be named only by a period that starts before midnight, such as `"sun 23:59-06:00"`.

A shift is never split, so time in its middle can't go first. If Ann named only 13:00-16:00, the
hour after it would be against her will. But if she'd lose more than that hour against her will
anyway, her cut starts at 17:00 on Friday, where cover, her hours, the minimum length and the other
offers allow. Her named time then goes before any further cut against anyone's will. Like any offer,
this comes before late pay and evenness, and can miss a budget that's otherwise in reach.

No offer, and no part of one, is passed over just to save more, even if that would meet the budget.
But if taking an offer of hours would cost its volunteer more than she offered, a more even plan may
leave it untaken.

In the same way, naming part of a shift doesn't put Ann first in line to lose all of it. Where the
plan that takes her time would remove the whole shift, a more even plan that comes as near the budget
wins. If removing a colleague's shift would do just as well, Ann is the one who's spared. There's one
exception. If removing the colleague's would save more but be no more even, Ann's offer is taken and
her shift is removed, though with no offer it would have been the colleague's.

### Keyholders and other cover
[examples/keyholders.json](examples/keyholders.json) asks for a cashier, a keyholder anywhere in the
store, someone on the registers who can sell alcohol, and two people in the store after dark. It
prints [examples/keyholders.txt](examples/keyholders.txt).

Entries with the same role, or none, and the same `in_store` are one kind of cover. Every kind but
the first above is "other cover". Each kind is kept on its own, and outranks volunteers, the budget
and evenness. One person counts toward all that they meet at once. Where a kind was already short,
it loses nobody who counts toward it, but others may still be cut.

Roles match as names do, so "Keys" is "keys". One that's listed twice counts once, and one that no
entry needs is fine. A blank role is refused, and so is an entry whose role nobody holds.

If some saving isn't made, "Shifts kept for other cover" shows where another keyholder would help.
It lists each shift that could be shaved further or removed if it weren't for other cover, with
every kind that such a cut would break.

### Newcomers
Someone whose `recent_weeks` is shorter than the longest lacks the oldest weeks, and is credited
with them. Each counts as rostered for their hours this week, before cuts. To find how much of that
counts as lost, the people with the longest list who lost any time in those weeks are ranked by the
percentage that they lost over those weeks together, largest first. The one a quarter of the way
down sets the percentage: the first of up to four, the second of five to eight, and so on. With
nobody, it's 0%. The result is rounded to the nearest minute, with a half going up. The credit
counts in evening out and in "With recent", and in no other column. A week away earns none.

Keep the same number of weeks for everyone who was there. Only the longest lists set the credit, so
if one person's list is longer than the rest and she lost nothing, a newcomer is credited at 0%.

### Short cover
The report lists the times when the registers were already short. It starts at the week's first
minute that needs no register cover, or at the first shift if that's earlier, so a store that never
closes isn't warned of the hours that last week's night shift covers. It goes up to the midnight
that ends the seventh day, or to the end of the last shift if that's later. Short cover doesn't
change the exit code.

Other cover that was already short has its own section, by kind and then by time. The limits are the
same, and each kind starts at the first minute that needs none of that kind, or at the store's first
shift if that's earlier.

## The library
In your own project, run `stet add DIR store/share_cut`, where DIR is this folder. Then build a
`Roster` (src/roster.stet), and pass it to `trim`. Times are minutes from the start of the week.
[share_cut.stet](share_cut.stet) explains how to give it shifts in parts, offers and roles.

```stet
import store/share_cut { Cover, Person, Roster, Shift }

test "two cashiers share a cut" {
  ann = Person { name: "Ann", rate: 15, shifts: [Shift { start: 6 * 60, end: 14 * 60 }] }
  ben = Person { name: "Ben", rate: 15, shifts: [Shift { start: 12 * 60, end: 20 * 60 }] }
  open = Cover { start: 6 * 60, end: 20 * 60, people: 1 }
  week = Roster { staff: [ann, ben], cover: [open], budget: 200, minimum_shift: 4 * 60 }

  result = share_cut.trim(week)
  expect result.losses.map(loss => loss.minutes) == [60, 60]
  expect result.saving == 30 and result.shortfall == 10
}
```

A `Roster` is checked at run time, as it's built. Its numbers and the size of its staff have to be in
range. One person's shifts can't overlap or touch, and nor can their `off_register` periods, which
have to lie within those shifts. No role can be blank, and nobody can offer both hours and times.
The command refuses such a file, and a caller of the library gets a panic.
