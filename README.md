# share-cut

Trims a convenience store's weekly roster to a smaller labor budget, by shaving the ends of shifts
or removing whole ones. It takes volunteers first, and then evens out the percentage that each
person has lost over recent weeks. It prints the revised roster, each person's loss and any saving
that it couldn't make. It's a library, with a small command that drives it.

    stet build
    tmp/main examples/corner-store.json

That prints [examples/corner-store.txt](examples/corner-store.txt). With no file, it reads standard
input. It exits with 0 if the budget is met, 1 if it isn't, 2 for bad input and 3 if the output was
lost. A store of 30 people takes a few seconds, with three roles or none, and one of 200 up to
fifteen. Shaving by the minute can take half a minute, and a hundred kinds of cover about a minute.

## The roster file
[examples/corner-store.json](examples/corner-store.json) is one to start from. Hours are written as
`7.5` or `"7:30"`. A period that ends before it starts, such as `22:00-06:00`, runs overnight.

Times use the 24-hour clock. So that `9:00-5:00` isn't taken for 20 hours, a period is refused if it
starts before 13:00, runs overnight, and writes its end's hour as a single digit from 1 to 9. That
goes for both kinds of shift, cover and named times. Write `9:00-17:00`, or `09:00-05:00` if it does
run overnight. `22:00-6:00` and `6:00-14:30` are fine. `2:00-10:00` is still read as the morning.

| Field | Meaning |
|-|-|
| `week_starts` | The date of the week's first day, which can be any weekday. |
| `time_zone` | Optional. Without it, every day has 24 hours, even when the clocks change. |
| `budget` | The most that the week's wages should come to. |
| `minimum_shift_hours` | No shift is shaved to less than this. |
| `step_minutes` | Optional. Shifts are shaved by multiples of this, which is 15 by default. |
| `notice` | Optional. The staff are told of the cuts at the local time `given`. Time that's removed from a shift that starts less than `owed_hours` later is still paid at `late_pay_percent` of the rate. |
| `cover` | A list. The registers need `people` during `time`, on the `days` that are listed, or else every day. |
| `role` | Optional, in a cover entry. Only those who hold this role count toward it. |
| `in_store` | Optional, in a cover entry. If it's `true`, time off the registers counts too. |
| `staff` | A list of people, each with a `name`, an hourly `rate` and any of the fields below. |
| `roles` | A list of the roles that they hold, such as `["keys", "alcohol"]`. |
| `shifts` | Their shifts on the registers, such as `"mon 06:00-14:00"`. |
| `off_register_shifts` | Their other work, such as stocking, which counts only toward cover in the store. |
| `guaranteed_hours` | They aren't cut below this. |
| `benefit_thresholds` | A list of weekly hours. They aren't cut below any that they had reached. |
| `volunteer_hours` | The most time off that they've volunteered for. |
| `volunteer_times` | A list of the times that they'd like off, written as shifts are. It's refused if `volunteer_hours` is above 0 too, unless it's empty. |
| `recent_weeks` | A list, oldest first, of the hours that they were first `rostered` for, and the hours of those `lost`. The report's Was and Lost columns give next week's entry. List a week away with 0 rostered. |

Register and off-register periods that touch, such as `"mon 06:00-12:00"` and then
`"mon 12:00-14:00"`, are the parts of one shift. It's kept, removed whole or shaved at its two outer
ends, and the report gives each part a row. Periods that overlap, and two of the same kind that
touch, are refused.

In the report, "This week" is the percentage of this week's hours that someone loses. "With recent"
counts their recent weeks too, and is what's evened out.

### Named times
Ann would gladly leave at one on Friday, or have Wednesday off:

```json
{"name": "Ann", "rate": 16, "shifts": ["mon 08:00-17:00", "wed 08:00-14:00", "fri 08:00-17:00"],
 "volunteer_times": ["fri 13:00-18:00", "wed 00:00-24:00"]}
```

She offers all her rostered time within those periods, on or off the registers, and no other, so her
Offered column shows 10:00. Time where periods overlap counts once, and one with no work in it is
fine. Her named time goes before anyone loses time against their will, and that includes her own
Monday. Otherwise it's like an offer of hours, and ranks equally with one. Only what the budget
needs is taken, in whole steps and with any late pay, and it counts as lost in evening out.

A shift is never split, so time in its middle can't go first. If Ann named only 13:00-16:00, the
hour after it would be against her will. But if she'd lose more than that hour anyway, her cut
starts at 17:00 on Friday, where the other rules allow. Her named time then goes before any further
cut against anyone's will.

Naming part of a shift doesn't put her first in line to lose all of it. Where the plan that takes her
time would remove the whole shift, a more even plan that comes as near the budget wins, even if it
leaves that offer untaken. An offer of hours can be left untaken for a more even plan too. Neither
kind is passed over just to save more, even if that would meet the budget. That makes one exception:
if removing a colleague's shift would save more but be no more even, it's her shift that's removed,
though with no offer it would have been the colleague's.

### Keyholders, and other cover
This asks for a cashier, a keyholder anywhere in the store, someone on the registers who can sell
alcohol, and two people in the store after dark:

```json
"cover": [
  {"time": "14:00-22:00", "people": 1},
  {"time": "14:00-22:00", "people": 1, "role": "keys", "in_store": true},
  {"time": "17:00-22:00", "people": 1, "role": "alcohol"},
  {"time": "20:00-22:00", "people": 2, "in_store": true}
]
```

[examples/keyholders.json](examples/keyholders.json) has that for one day, with staff such as
`{"name": "Ann", "roles": ["keys", "alcohol"], …}`. It prints
[examples/keyholders.txt](examples/keyholders.txt).

Entries with the same role, or none, and the same `in_store` are one kind of cover. Every kind but
the first above is "other cover". Each kind is kept on its own, and outranks volunteers, the budget
and evenness. One person counts toward all that they meet at once. Where a kind was already short,
it loses nobody who counts toward it, but others may still be cut.

Roles match as names do, so "Keys" is "keys". One that's listed twice counts once, and one that no
entry needs is fine. A blank role is refused, and so is an entry whose role nobody holds.

If some saving isn't made, "Shifts kept for other cover" shows where another keyholder would help.
It lists each shift that could be shaved further or removed if it weren't for other cover, with
every kind that such a cut would break.

### Newcomers
Someone whose `recent_weeks` is shorter than the longest lacks the oldest weeks, and is credited
with them. Each counts as rostered for their hours this week, before cuts. To find how much of that
counts as lost, the people with the longest list who lost any time in those weeks are ranked by the
percentage that they lost over those weeks together, largest first. The one a quarter of the way
down sets the percentage: the first of up to four, the second of five to eight, and so on. With
nobody, it's 0%. The result is rounded to the nearest minute, with a half going up. The credit
counts in evening out and in "With recent", and in no other column. A week away earns none.

Keep the same number of weeks for everyone who was there. Only the longest lists set the credit, so
if one person's list is longer than the rest and she lost nothing, a newcomer is credited at 0%.

### Short cover
The report lists the times when the registers were already short. It starts at the week's first
minute that needs no register cover, or at the first shift if that's earlier, so a store that never
closes isn't warned of the hours that last week's night shift covers. It goes up to the midnight
that ends the seventh day, or to the end of the last shift if that's later. Short cover doesn't
change the exit code.

Other cover that was already short has its own section, by kind and then by time. The limits are the
same, and each kind starts at the first minute that needs none of that kind, or at the store's first
shift if that's earlier.

## The library
In your own project, run `stet add DIR store/share_cut`, where DIR is this folder. Then build a
`Roster` (src/roster.stet), and pass it to `trim`. Times are minutes from the start of the week.

```stet
import store/share_cut { Cover, Person, Roster, Shift }

test "two cashiers share a cut" {
  ann = Person { name: "Ann", rate: 15, shifts: [Shift { start: 6 * 60, end: 14 * 60 }] }
  ben = Person { name: "Ben", rate: 15, shifts: [Shift { start: 12 * 60, end: 20 * 60 }] }
  open = Cover { start: 6 * 60, end: 20 * 60, people: 1 }
  week = Roster { staff: [ann, ben], cover: [open], budget: 200, minimum_shift: 4 * 60 }

  result = share_cut.trim(week)
  expect result.losses.map(loss => loss.minutes) == [60, 60]
  expect result.saving == 30 and result.shortfall == 10
}
```

A `Shift` is a whole stretch of work. A person's `off_register` lists the time within their shifts
that's other work, so register 06:00-12:00 and then stocking 12:00-14:00 is one shift of
06:00-14:00, with 12:00-14:00 in `off_register`. `person.parts(shift)` divides a shift, or what's
left of it, into its parts. `recent_weeks` is a list of `PastWeek`, and the plan's `recent` has each
person's total, with any credit. If the clocks change, set the roster's `week_end`, which is
otherwise 168 hours in.

A volunteer has either `offered` minutes or `offered_times: Times([Shift { start: 0, end: 540 }])`,
whose periods may overlap and come in any order. `person.minutes_offered()` is the Offered column.

For other cover, give a `Person` `roles: [Role("keys")]`, and a `Cover` `role: Role("keys")`,
`in_store: true` or both. The plan's `shortages` has each kind of other cover that was already
short, with its gaps, and its `held` has the shifts kept for other cover. `week.kind_name(kind)`
writes one of the roster's kinds as the report does. The library doesn't refuse a role that nobody
holds, and lists its cover as already short.

The search (src/search/) only proposes changes. A draft (src/draft.stet) refuses
any that would break the rules in src/rules.stet. The search's last pass (src/search/finish.stet) makes any
change that the rules in src/fairness.stet still call for.

## What's proved, and what's tested
### Proved
These hold for every `Roster`, and the plan that `trim` returns for it:
- No cut leaves any kind of cover with fewer people than it needs in any minute. Where it was
  already short, it loses nobody who counts toward it. People count only toward roles that they
  hold, and time off the registers counts only toward cover in the store. So the last keyholder is
  never sent home while one is needed in the store.
- No cut takes anyone below their guaranteed hours, or below a benefit threshold that they had
  reached.
- Each shift is kept, removed, or shaved by whole steps to one piece of itself that's at least the
  minimum length, whatever its parts. One that has begun, or that would be paid in full anyway, is
  left alone.
- Each person's saving is their removed minutes at their rate, less late change pay, to the nearest
  cent. The total is the sum of those, and the saving not made is what's still over the budget.
- In the plan's `recent`, each week that someone lacks counts as rostered for their hours this week.
  That time counts as lost at the percentage of one of the people with the longest list who lost
  time in those weeks, or at 0% if there's nobody. Nobody gets any other credit.
- The plan's `gaps` have every minute that the registers were already short within the limits under
  "Short cover", and no other, and say how many people were missing. Its `shortages` have the same
  for each kind of other cover.
- If some saving isn't made, the plan's `held` has every shift where some further cut would break
  other cover and no other rule, and no other shift. Each has just the kinds that such cuts would
  break. If the budget is met, it's empty.
- A roster that's within its budget isn't cut.
- `trim` never panics.

For the rules on which cuts are chosen, just this much is proved. Each point is about changing one
shift of the finished plan, while the others stay as they are:
- **The cuts don't stop early.** If some saving isn't made, no shift could be cut further
  without breaking a rule above.
- **Volunteers go first.** If anyone loses time against their will, no volunteer's shift could be
  cut further within their offer. "Anyone" includes the volunteer. The exception is where the only
  such loss is in that same shift, and the further cut would carry on from it.
- **Only what the budget needs is taken.** Giving back time on a shift, in whole steps and to at
  least the minimum length, would leave the roster over its budget. The exception is volunteered
  time off, which is kept while other time is lost against someone's will.
- **A cut outside someone's named times never counts as volunteered.** If they lose such a minute,
  it couldn't be given back within the budget, and no other volunteer's shift could be cut further
  within their offer. That they bear only their share of such cuts is only tested.

The proofs stop at these points:
- Those four points say nothing about evenness, and don't rule out a better plan that moves a cut to
  another shift, or to the other end of the same one. So it's only tested that a cut starts at the
  end that reaches named time, that naming part of a shift doesn't cost all of it, and that an offer
  doesn't lose its cover to a cut that saves more.
- The budget is compared with the rounded cost less the rounded savings. That can differ from
  payroll by a cent for each person.
- They compare roles by the keys that `Role` gives them. That "Keys" and "keys" get the same key is
  only tested. So are the order of `shortages` and `held`, and that neither lists anything twice.
- They begin with a `Roster` and end with a `Plan`, so they don't cover the file or the report.
- It isn't proved that `trim` always ends. They assume that memory doesn't run out, and that Stet's
  libraries do what they claim.

### Only tested
**Which cuts are chosen.** The search is a heuristic, so a saving not made isn't proof that no plan
could make it. The tests compare it with the best plan in made-up stores. `slow/survey.sh` gives
these figures, and the gate runs a few of each kind, apart from those marked *.

| Stores | What's compared | Missed the best | At worst |
|-|-|-|-|
| 3 to 5 people, with and without volunteers | Every possible plan | 0 of 10,000 | |
| A week of 12 people | The largest saving | 1 of 200 | 0.36 less |
| The same, with guarantees and thresholds | The largest saving | 0 of 200 | |
| The same, with 30 people * | The largest saving | 1 of 50 | 18.52 less |
| 12 people, whose budget needs about 30% or 60% of the possible cuts | The most even plan | 0 of 200 | |
| The same, with about 90% * | The most even plan | 3 of 100 | Someone lost 3:00 too much |
| 12 people, whose offers aren't enough | Every offer taken in full | 0 of 100 | |

Plans with roles come about as near. These weeks have three roles, each held by about half the
staff, and need two people in the store in the evening. The small stores' other cover is random.

| Stores with roles | What's compared | Missed the best | At worst |
|-|-|-|-|
| 3 to 5 people, with and without volunteers | Every possible plan | 0 of 5,000 | |
| A week of 12 people | The largest saving | 1 of 200 | 0.10 less |
| The same, with guarantees and thresholds | The largest saving | 0 of 200 | |
| The same, with 30 people, shaved by the hour | The largest saving | 0 of 50 | |
| 12 people, whose budget needs about 30% or 60% of the possible cuts | The most even plan | 0 of 200 | |
| The same, with about 90% * | The most even plan | 1 of 100 | Someone lost 0:15 too much |
| 12 people, whose offers aren't enough | Every offer taken in full | 1 of 100 | 1:15 of an offer wasn't taken |

So do plans with named times. In the small stores, those are random, and a third have roles. Half
of the weeks have roles, and in each a third of the staff name times.

| Stores with named times | What's compared | Missed the best | At worst |
|-|-|-|-|
| 3 to 5 people, some of whom offer hours | Every possible plan | 0 of 10,000 | |
| 12 people, whose offers aren't enough | Every offer taken in full | 3 of 1,000 | Each was rightly left untaken, since it would have cost a whole shift |
| 12 people, where volunteers name only part of their share | Every offer taken in full | 0 of 1,000 | |
| The same | The most even plan | 0 of 1,000 | |

Shifts near the minimum length can mostly only be removed whole. In these stores, everyone has 2 to
4 shifts of 3 to 5 hours, the minimum is 4, and the cut is 5% to 35%. With cover, one cashier is
needed each morning. Each is compared with its most even plan.

| Stores with short shifts | The worst off lost more than necessary | At worst | Anyone did |
|-|-|-|-|
| 3 to 5 people | 0 of 5,000 | | 0 |
| The same, with cover | 1 of 5,000 | 0.3 percentage points more | 3 |
| 12 people | 0 of 500 | | 0 |
| The same, with cover | 0 of 500 | | 0 |

The rules on when an offer is left untaken, or reached in mid-shift, are checked against every
possible plan in stores of three. Most have little spare cover, and many a budget that's out of
reach. In a large store the search gives each offer less time, and may miss more often.

| What mustn't happen | Happened |
|-|-|
| An offer of hours, or a named time, is passed over just to save more | 0 of 10,000 |
| Someone loses a whole shift for naming part of it, where a more even plan comes as near the budget | 0 of 5,000 |
| Her share would reach named time in mid-shift, but her cut takes none of it | 1 of 5,000 |

So evenness is least sure when the budget is barely in reach. The whole weeks are built so that the
best plan is known (src/ordinary.tests), which sets their guarantees, offers and recent weeks. None
has late pay, and a real week may be harder. No store in the first table has a shift in parts, but
many in the second do, and the gate compares 100 more small ones that do with every possible plan,
and all get the best. It's also only tested that holders of a role take their even share where cover
can do without them, that the order of the staff doesn't change the plan, that an offer of hours
isn't held against a volunteer who loses more than it, and that cuts against someone's will don't
use up the cover or the hours that a named time needs.

**Newcomers.** That their percentage is the one a quarter of the way down is tested against a plain
model. That it counts in evening out is tested in made-up stores, where a newcomer has to lose just
what her colleagues do.

**Late pay isn't wasted.** Nobody's own shifts could be cut another way, with everyone else's as
they are, so that they lose the same time for less late pay, or lose less time and still meet the
budget. A volunteer keeps their time off as above. That's tested in made-up weeks of up to 30
people. For someone who names times, it's tested in the small stores above, and in two of 30.

**From the file to the report.** Made-up files go through the real command. A separate reader, with
its own calendar, checks every kind of cover, hours, money, the gaps that were already there, the
shifts kept for other cover and the exit code on what's printed. That covers joining a file's
periods into shifts, dividing them into rows again, and the Offered column. Those weeks include both
of Chicago's clock changes, but no other zone's. That the command refuses a role that nobody holds
or a badly written period, and doesn't panic on a damaged file, is only tested too.

### Checked at run time
The ranges of the numbers, the size of the staff, that one person's shifts don't overlap or touch,
and that their `off_register` periods don't either and lie within those shifts, are checked as a
`Roster` is built. So is that no role is blank, and that nobody offers both hours and times. The
command refuses such a file, and a caller of the library gets a panic.
