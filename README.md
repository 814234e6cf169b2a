# share-cut

Trims a convenience store's weekly roster to a smaller labor budget, by shaving the ends of shifts
or removing whole ones. It takes volunteers first, and then evens out the percentage that each
person has lost over recent weeks. It prints the revised roster, each person's loss and any saving
that it couldn't make. It's a library, with a small command that drives it.

    stet build
    tmp/main examples/corner-store.json

That prints [examples/corner-store.txt](examples/corner-store.txt). With no file, it reads standard
input. It exits with 0 if the budget is met, 1 if it isn't, 2 for bad input and 3 if the output was
lost. A store of 30 people takes about a second, and one of 200 under ten.

## The roster file
[examples/corner-store.json](examples/corner-store.json) is one to start from. Hours are written as
`7.5` or `"7:30"`. A period that ends before it starts, such as `22:00-06:00`, runs overnight.

| Field | Meaning |
|-|-|
| `week_starts` | The date of the week's first day, which can be any weekday. |
| `time_zone` | Optional. Without it, every day has 24 hours, even when the clocks change. |
| `budget` | The most that the week's wages should come to. |
| `minimum_shift_hours` | No shift is shaved to less than this. |
| `step_minutes` | Optional. Shifts are shaved by multiples of this, which is 15 by default. |
| `notice` | Optional. The staff are told of the cuts at the local time `given`. Time that's removed from a shift that starts less than `owed_hours` later is still paid at `late_pay_percent` of the rate. |
| `cover` | A list. The registers need `people` during `time`, on the `days` that are listed, or else every day. |
| `staff` | A list of people, each with a `name`, an hourly `rate` and any of the fields below. |
| `shifts` | Their shifts on the registers, such as `"mon 06:00-14:00"`. |
| `off_register_shifts` | Their other shifts, such as stocking, which don't count as cover. |
| `guaranteed_hours` | They aren't cut below this. |
| `benefit_thresholds` | A list of weekly hours. They aren't cut below any that they had reached. |
| `volunteer_hours` | The most time off that they've volunteered for. |
| `recent_weeks` | A list of the hours that they were first `rostered` for, and the hours of those `lost`. The report's Was and Lost columns give next week's entry. |

In the report, "This week" is the percentage of this week's hours that someone loses. "With recent"
counts their recent weeks too, and is what's evened out.

## The library
Build a `Roster` (src/roster.stet), and pass it to `trim` (src/plan.stet). Times are minutes from
the start of the week. This goes in a file in src/:

```stet
import ./plan
import ./roster { Cover, Person, Roster, Shift }

test "two cashiers share a cut" {
  ann = Person { name: "Ann", rate: 15, shifts: [Shift { start: 6 * 60, end: 14 * 60 }] }
  ben = Person { name: "Ben", rate: 15, shifts: [Shift { start: 12 * 60, end: 20 * 60 }] }
  open = Cover { start: 6 * 60, end: 20 * 60, people: 1 }
  week = Roster { staff: [ann, ben], cover: [open], budget: 200, minimum_shift: 4 * 60 }

  result = plan.trim(week)
  expect result.losses.map(loss => loss.minutes) == [60, 60]
  expect result.saving == 30 and result.shortfall == 10
}
```

The search (src/search.stet and src/improve.stet) only proposes changes. A draft (src/draft.stet)
refuses any that would break the rules in src/rules.stet.

## What's proved, and what's tested
These are proved of every plan that `trim` returns:
- No cut leaves the registers with fewer people than they need in any minute. Where they were
  already short, they lose nobody.
- No cut takes anyone below their guaranteed hours, or below a benefit threshold that they had
  reached.
- Each shift is kept, removed, or shaved to one piece of itself that's at least the minimum length.
  One that has begun is left alone.
- Each person's saving is their removed minutes at their rate, less late change pay, to the nearest
  cent. The total is the sum of those, and the saving not made is what's still over the budget.

These are only tested:
- Which cuts are chosen: that volunteers go first, that the loss is even, that no more is cut than
  is needed, and that the budget is met when it can be. The search is a heuristic, so it may miss a
  fairer plan or a larger saving, more likely in a large store. Compared with every possible plan
  in 10,000 stores of three to five people, it missed the best in one. The tests keep 151 of those.
- Reading the file, converting clock times, finding where cover was already short, and printing
  the report.

The ranges of the numbers, and that one person's shifts don't overlap or touch, are checked at run
time. It isn't proved that `trim` never panics.
