# Notes

## Open questions
The spec is silent on these. Each says what the program does until the owner decides.

- **May a cut cost someone a benefit?** The spec supplies thresholds, but doesn't list them among
  the things that no cut breaks. They're never crossed, even for a volunteer, and the budget is
  missed instead.
- **What is late change pay?** The manager gives the notice that's owed and a percentage of the
  rate. It's paid on every minute removed from a shift that starts inside that notice. Volunteers
  get it too, though some laws would let it be waived. There's no flat fee for a change.
- **Does volunteered time count as lost?** Yes, so a volunteer isn't cut further until the others
  have caught up.
- **Which gives way, the volunteers, the budget or evenness?** Volunteers come first, even if
  cutting someone else in their place would save more, or would spare a third person. The budget
  comes next, so one that's barely in reach, or out of it, falls harder on those whose hours save
  the most.
- **Should a newcomer start level with the others?** They start at 0% lost, so after weeks of cuts
  they can bear all of a small one. Beside two people who are each at 8%, a new cashier loses the
  first 1:30 of her 20 hours alone. She could be started at the store's average instead.
- **Is a plan that's nearly the best good enough?** The search can miss the most even plan or the
  largest saving, and the report doesn't warn of it. README.md says how often. Being sure would need
  an exact solver, which has no bound on its time.
- **May one day's work be partly on the registers?** Register 06:00-12:00 and then stocking
  12:00-14:00 is refused, as two shifts that touch. They could be taken as one shift, with one
  minimum length.
- **Should short cover be reported at the ends of the week?** It's only reported from the start of
  the first shift to the end of the last, since other weeks' shifts aren't known. So a last day with
  nobody rostered gets no warning. Reporting all seven days would wrongly warn of the hours that
  last week's night shift covers.
- **Does the budget have to match payroll to the cent?** "Cost now" is a rounded cost less a rounded
  saving, which can differ from payroll by a cent a person. Cutting 8:00 to 7:45 at 15.50 meets a
  budget of 120.12, though payroll would round to 120.13. Rounding the new cost instead would move
  that cent into the saving.

## Rules that must always hold
1. No cut leaves the registers with fewer people than they need.
2. No cut takes me below my guaranteed hours, or below a benefit threshold that I had reached.
3. My shift is kept, shaved at its ends or removed. It's never lengthened, moved, split in two or
   shaved to less than the minimum, and it's left alone once it has begun.
4. The reported saving is the removed minutes at each person's rate, less late change pay, and
   whatever is still over the budget is reported.
5. I don't lose time against my will while a volunteer's offer could still be taken.
6. Nobody loses time against their will that the budget doesn't need, and what's lost is spread so
   as to even out the percentage lost over recent weeks.

## Other rules that a user would notice
- "Even" means that the largest percentage lost is as small as it can be, then the next largest,
  and so on. Among plans that are equally even, the one with less late pay is preferred, and then
  the one with fewer changes to shifts.
- The same input always gives the same plan, in whatever order it lists the staff. Between two
  people who are alike, the choice is arbitrary, and next week's history corrects for it.
- An offer is a number of hours at any time in the week. A volunteer can lose more than that, but
  only on the same terms as everyone else. If taking their offer would lead to that, a fairer plan
  may leave the offer untaken, and give the spare cover to someone else's cut.
- Offers are taken so as to save the most, and not to give the most time off. A volunteer may get two
  hours with notice, where four hours with late pay would save no more.
- A shift that's already shorter than the minimum is kept whole or removed.
- Someone who's rostered for less than their guarantee loses nothing, and is given nothing.
- Where periods of cover overlap, the largest number applies. They don't add up.
- Cover repeats weekly, so next week's first morning protects the end of this week's last night.
- A period of a day or more is printed with the day that it ends, as well as the time.
- A shift is paid in full, in the week that it starts. There are no unpaid breaks and no overtime.
- Each person's cost, saving and late pay are rounded once for the week, with half a cent going up.
- A file is refused if it has an unknown field, two people with the same name, or a person with two
  shifts that overlap or touch. A rate has to be above 0, and at most 10,000,000. There can be at
  most 10,000,000 people.
- A time that the clocks show twice means the first, and one that they skip means when they jump.
  The report marks the second with the zone's abbreviation.
