# Notes

## Rules that must always hold
1. No cut leaves any kind of cover short, or shorter than it was, even if I volunteer.
2. No cut takes me below my guaranteed hours, or below a benefit threshold that I had reached,
   even if I volunteer. The budget is missed instead.
3. My shift is kept, shaved at its ends or removed. It's never lengthened, moved, split in two or
   shaved to less than the minimum, whatever its parts, and it's left alone once it has begun.
4. The reported saving is the removed minutes at each person's rate, less late change pay, and
   whatever is still over the budget is reported.
5. I don't lose time against my will while a volunteer's offer could still be taken. That includes
   the times that I named myself. Nobody's offer is passed over just because my hours save more.
6. Nobody loses time against their will that the budget doesn't need, and what's lost is spread so
   as to even out the percentage lost over recent weeks.
7. Weeks before I joined count as they did for my colleagues, so being new doesn't put me first in
   line for a cut.
8. I count only toward roles that I hold, and my time off the registers counts only toward cover in
   the store.
9. Holding a role doesn't spare me my share of a cut where cover can do without me.
10. If I name times, a cut outside them never counts as volunteered.
11. Naming part of a shift never puts me first in line to lose all of it. The one exception comes
    from rule 5: if removing someone else's shift would save more but be no more even, my offer is
    taken and my shift is removed.

## Other rules that a user would notice
### Choosing a plan
- Volunteers come first, even if cutting someone else in their place would spare a third person. The
  budget comes next, and then evenness. So a budget that's barely in reach, or out of it, falls
  harder on those whose hours save the most.
- "Even" means that the largest percentage lost is as small as it can be, then the next largest,
  and so on. Among plans that are equally even, the one with less late pay is preferred. Next is the
  one that takes less from a volunteer whose partly named shift would have been removed. Then, if
  anyone loses time against their will, it's the one that takes more named time, and last the one
  with fewer changes to shifts.
- A plan that's nearly the best will do, with no warning.
- The same input always gives the same plan. Between two people who are alike, the choice is
  arbitrary, and next week's history corrects for it.

### Offers
- Offers are taken so as to save the most, and not to give the most time off. A volunteer may get
  two hours with notice, where four hours with late pay would save no more.
- A volunteer can lose more than she offered, but only on the same terms as everyone else. A step or
  a removal that's only partly within her named times is against her will.
- Where an offer is left untaken for a fairer plan, its spare cover may go to someone else's cut.
  The volunteer's named time in other shifts still goes first.
- Named times in the middle of shifts are reached one at a time, the nearest to an end first, and
  shares are worked out again after each. Another isn't reached for someone whose only unwilling
  loss is on the way to the ones that she has. If either end would do, it's the one that takes more
  named time, then the one that comes nearer the budget, and then the nearer end.
- A share that's too small to reach such time stops short of it, unless reaching it is at least as
  even. Once it's reached, all of it is taken if there's any other cut against someone's will, so two
  people who reach theirs both get all of it. Otherwise only what the budget needs is taken.

### Shifts and pay
- A shift in parts is shaved in steps counted from its two outer ends, and a shave may take a whole
  part and go on into the next. A part that's gone shows as "removed". The minimum length applies to
  the whole shift, and the start of its first part decides whether it has begun and whether late pay
  is due.
- A shift that's already shorter than the minimum is kept whole or removed.
- Someone who's rostered for less than their guarantee loses nothing, and is given nothing.
- A shift is paid in full, in the week that it starts. There's no overtime, and no flat fee for a
  late change.
- Each person's cost, saving and late pay are rounded once for the week, with half a cent going up.
  "Cost now" is the rounded cost less the rounded saving, and is what has to meet the budget.

### Cover
- Where periods of one kind of cover overlap, the largest number applies. They don't add up.
- Every kind of cover repeats weekly, so next week's first morning protects the end of this week's
  last night.
- A store that never closes and has no shifts gets no warning of short cover.
- A shift that has begun, or would be paid in full anyway, is never listed as kept for other cover,
  since another keyholder wouldn't let it be cut.
- A cover entry whose role nobody holds is refused even if it asks for 0 people. Someone with no
  shifts this week still holds their roles.

### The file and the report
- A file is refused if it has an unknown field, or two people with the same name. A rate has to be
  above 0, and at most 10,000,000. There can be at most 10,000,000 people.
- A time that the clocks show twice means the first, and the report marks the second with the zone's
  abbreviation. One that they skip means when they jump, so a named time that they skip offers
  nothing, and isn't refused.
- A period of a day or more is printed with the day that it ends, as well as the time.
