# Notes

## Open questions
The spec is silent on these. Each says what the program does until the owner decides.

- **May a cut cost someone a benefit?** The spec supplies thresholds, but doesn't list them among
  the things that no cut breaks. They're never crossed, even for a volunteer, and the budget is
  missed instead.
- **What is late change pay?** The manager gives the notice that's owed and a percentage of the
  rate. It's paid on every minute removed from a shift that starts inside that notice. Volunteers
  get it too, though some laws would let it be waived. There's no flat fee for a change.
- **Does volunteered time count as lost?** Yes, so a volunteer isn't cut further until the others
  have caught up.
- **Which gives way, the volunteers, the budget or evenness?** Volunteers come first, even if
  cutting someone else in their place would save more. The budget comes next, so one that's barely
  in reach, or out of it, falls harder on those whose hours save the most.

## Rules that must always hold
1. No cut leaves the registers with fewer people than they need.
2. No cut takes me below my guaranteed hours, or below a benefit threshold that I had reached.
3. My shift is kept, shaved at its ends or removed. It's never lengthened, moved, split in two or
   shaved to less than the minimum, and it's left alone once it has begun.
4. The reported saving is the removed minutes at each person's rate, less late change pay, and
   whatever is still over the budget is reported.
5. I don't lose time against my will while a volunteer's offer could still be taken.
6. Nobody loses time against their will that the budget doesn't need, and what's lost is spread so
   as to even out the percentage lost over recent weeks.
