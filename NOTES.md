# Notes

## Rules that must always hold
1. No cut leaves any kind of cover short, or shorter than it was, even if I volunteer.
2. No cut takes me below my guaranteed hours, or below a benefit threshold that I had reached,
   even if I volunteer. The budget is missed instead.
3. My shift is kept, shaved at its ends or removed. It's never lengthened, moved, split in two or
   shaved to less than the minimum, whatever its parts, and it's left alone once it has begun.
4. The reported saving is the removed minutes at each person's rate, less late change pay, and
   whatever is still over the budget is reported.
5. I don't lose time against my will while a volunteer's offer could still be taken. That includes
   the times that I named myself. Nobody's offer is passed over just because my hours save more.
6. Nobody loses time against their will that the budget doesn't need, and what's lost is spread so
   as to even out the percentage lost over recent weeks.
7. Weeks before I joined count as they did for my colleagues, so being new doesn't put me first in
   line for a cut.
8. I count only toward roles that I hold, and my time off the registers counts only toward cover in
   the store.
9. Holding a role doesn't spare me my share of a cut where cover can do without me.
10. If I name times, a cut outside them never counts as volunteered.
11. Naming part of a shift never puts me first in line to lose all of it. The one exception comes
    from rule 5: if removing someone else's shift would save more but be no more even, my offer is
    taken and my shift is removed.

## Other rules that a user would notice
- If removing either of two shifts would do just as well, the one that was partly named is spared.
- The budget isn't among the rules that can keep a cut from starting at the end that reaches named
  time. So reaching that time can miss a budget that's otherwise in reach.
- Volunteers come first, even if cutting someone else in their place would save more, or would spare
  a third person. The budget comes next, and then evenness. So a budget that's barely in reach, or
  out of it, falls harder on those whose hours save the most.
- A plan that's nearly the best will do, with no warning, while README.md says how often that
  happens.
- Volunteered time counts as lost, so a volunteer isn't cut further until the others have caught up.
- Late pay is a percentage of the removed pay, for volunteers too. There's no flat fee for a change.
- One person's register and off-register periods that touch are the parts of one shift. It's shaved
  at its two outer ends, in steps counted from those ends, and a shave may take a whole part and go
  on into the next. The minimum length applies to the whole shift. The start of its first part
  decides whether it has begun, and whether late pay is due.
- The report gives each part of a shift its own row, and one that's gone shows "removed".
- "Even" means that the largest percentage lost is as small as it can be, then the next largest,
  and so on. Among plans that are equally even, the one with less late pay is preferred. Then, if
  anyone loses time against their will, it's the one that takes more named time, and last the one
  with fewer changes to shifts.
- The same input always gives the same plan, in whatever order it lists the staff. Between two
  people who are alike, the choice is arbitrary, and next week's history corrects for it.
- An offer is a number of hours at any time in the week, or all the rostered time within the times
  that someone names. The two rank equally, and nobody can make both. A volunteer can lose more, but
  only on the same terms as everyone else. If taking an offer of hours would lead to that, a fairer
  plan may leave the offer untaken, and give the spare cover to someone else's cut. That goes for each
  part of each offer: none is left untaken just to save more, even if that would meet the budget.
- Where the plan that takes a named time removes that whole shift, partly against its volunteer's
  will, a more even plan that comes as near the budget wins, even if it leaves that time untaken. So
  does one that's as even, with the same saving and late pay, and takes less from her. Her named time in other
  shifts still goes first.
- A step or a removal that's only partly within someone's named times is against their will. So time
  in the middle of a shift isn't taken first, since the time beyond it would have to go too. But if,
  without naming it, she'd lose more against her will than lies between it and an end of the shift,
  her cut starts at that end, where cover, her hours, the minimum length and the other offers allow.
  That comes before late pay, evenness and a larger saving, as any offer does. A smaller share stops
  short of it, unless reaching it is at least as even.
- Once a cut reaches such time, it goes ahead of any other cut against someone's will. If there's no
  other, only what the budget needs is taken. So two people who reach theirs both get all of it.
- Such times are reached one at a time, the nearest to an end first, and shares are worked out again
  after each. Another isn't reached for someone whose only unwilling loss is on the way to the ones
  that she has. If either end would do, it's the one that takes more named time, then the one that
  comes nearer the budget, and then the nearer end.
- A named time falls in this week, as a shift does, and doesn't repeat. So in a week that starts on
  Monday, "mon 03:00-06:00" isn't the end of Sunday's night shift. One that the clocks skip offers
  nothing, and isn't refused.
- Offers are taken so as to save the most, and not to give the most time off. A volunteer may get
  two hours with notice, where four hours with late pay would save no more.
- A shift that's already shorter than the minimum is kept whole or removed.
- Someone who's rostered for less than their guarantee loses nothing, and is given nothing.
- Where periods of one kind of cover overlap, the largest number applies. They don't add up.
- Every kind of cover repeats weekly, so next week's first morning protects the end of this week's
  last night.
- A store that never closes and has no shifts gets no warning of short cover.
- A shift that has begun, or would be paid in full anyway, is never listed as kept for other cover,
  since another keyholder wouldn't let it be cut.
- A cover entry whose role nobody holds is refused even if it asks for 0 people. Someone with no
  shifts this week still holds their roles.
- A period of a day or more is printed with the day that it ends, as well as the time.
- A shift is paid in full, in the week that it starts. There are no unpaid breaks and no overtime.
- Each person's cost, saving and late pay are rounded once for the week, with half a cent going up.
  "Cost now" is the rounded cost less the rounded saving, and is what has to meet the budget.
- A file is refused if it has an unknown field, two people with the same name, or a person with two
  periods that overlap, or two of the same kind that touch. A rate has to be above 0, and at most
  10,000,000. There can be at most 10,000,000 people.
- A time that the clocks show twice means the first, and one that they skip means when they jump.
  The report marks the second with the zone's abbreviation.
