// The search's last pass, which makes any change to one shift that src/fairness.stet calls for.
// `settle` is meant to leave none. This pass is simple enough to prove, so those rules hold however
// the rest of the search is changed.
part of search

fn Search.finish(edit self) {
  claim never panics
  claim @is_fair()

  while @overdue() is some(change) { _ = @apply(change) }
}

spec fn Search.is_fair(self) -> Bool {
  fairness.is_fair(@draft.roster.value, @draft.kept, @spare())
}

spec fn Search.is_fair_to(self, p: Int, i: Int) -> Bool {
  fairness.is_fair_to(@draft.roster.value, @draft.kept, p, i, @spare())
}

fn Search.overdue(self) -> Change? {
  claim never panics
  claim if result is some(change) { is_in(@draft.roster.value, change.slot) } else { @is_fair() }

  for p, person in @draft.roster.staff {
    for i in 0..person.shifts.size {
      invariant every j in 0..i { @is_fair_to(p, j) }

      if @overdue_on(Slot { person: p, shift: i }) is some(change) { return change }
    }
  }

  none
}

fn Search.overdue_on(self, slot: Slot) -> Change? {
  proved require is_in(@draft.roster.value, slot)
  claim never panics
  claim if result is some(change) {
    change.slot == slot
  } else {
    @is_fair_to(slot.person, slot.shift)
  }

  if @is_short() { return @cut_from(slot, :imposed) }
  if @person(slot.person).names_times() and @is_imposing() {
    return @cut_from(slot, :offered) else @return_to(slot)
  }

  is_sparing = not @is_imposed_on(slot.person) and @is_imposing()
  if is_sparing { @cut_from(slot, :offered) } else { @return_to(slot) }
}

// It only has to try the smallest cuts, since the rules allow those if they allow a larger one.
fn Search.cut_from(self, slot: Slot, allowed: Consent) -> Change? {
  proved require is_in(@draft.roster.value, slot)
  spec roster = @draft.roster.value
  spec p = slot.person
  spec i = slot.shift
  claim never panics
  claim if result is some(change) { change.slot == slot }
  claim if result is none and allowed == :imposed {
    fairness.is_cut_to_the_limit(roster, @draft.kept, p, i)
  }

  claim if result is none {
    if @person(p).names_times() {
      fairness.is_owed_time_taken(roster, @draft.kept, p, i)
    } else {
      fairness.is_offer_taken(roster, @draft.kept, p, i)
    }
  }

  left = try @draft.left(slot)
  cuts = moves.cuts(left, @draft.roster.step)
  for at, kept in cuts {
    invariant every j in 0..at { not @may_make(Change { slot, kept: cuts[j] }, allowed) }

    if @may_make(Change { slot, kept }, allowed) { return Change { slot, kept } }
  }

  prove every rest: Shift? {
    if fairness.can_cut(roster, @draft.kept, p, i, rest) {
      cuts.has(moves.first_step(left, rest, roster.step))
        and @draft.allows(Change { slot, kept: moves.first_step(left, rest, roster.step) })
        and rules.contains(moves.first_step(left, rest, roster.step), rest)
    }
  } by {
    moves.first_step_is_fair(roster, @draft.rostered(slot), left, rest)
    draft.allows_less(@draft, slot, moves.first_step(left, rest, roster.step), rest)
  }

  // A cut at both ends starts at the back, but it may be only the front that's owed.
  prove every rest: Shift {
    if fairness.can_cut(roster, @draft.kept, p, i, rest) and left.start < rest.start {
      left.start + roster.step <= rest.start
        and @draft.allows(Change { slot, kept: Shift { ..left, start: left.start + roster.step } })
    }
  } by {
    moves.first_step_is_fair(roster, @draft.rostered(slot), left, Shift {
      ..left,
      start: rest.start,
    })

    draft.allows_less(@draft, slot, Shift { ..left, start: left.start + roster.step }, rest)
  }

  none
}
