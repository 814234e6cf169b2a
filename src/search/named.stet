// Someone who names their times can lose some time willingly and some against their will, even in
// one shift. So it isn't enough to count what they lose, as it is for an offer of hours.
part of search

// Says whether the time between two revisions of a shift is owed to its volunteer: they named it,
// and someone loses other time against their will. That leaves out the cut that reaches it from the
// shift's end, which it can't replace.
fn Search.is_owed(self, slot: Slot, longer: Shift, shorter: Shift?) -> Bool {
  proved require is_in(@draft.roster.value, slot)
  claim never panics
  claim result
    == fairness.is_owed(@draft.roster.value, @draft.kept, slot.person, slot.shift, longer, shorter)

  named = @person(slot.person).offered_times
  if not named.has_cut(longer, shorter) { return false }
  if @is_imposing_besides(slot) { return true }

  rest = shorter else return false
  shift = @draft.rostered(slot)
  (longer.start < rest.start and not named.has_all(longer.end, shift.end))
    or (rest.end < longer.end and not named.has_all(shift.start, longer.start))
}

fn Search.is_imposing_besides(self, slot: Slot) -> Bool {
  proved require is_in(@draft.roster.value, slot)
  claim never panics
  claim result
    == fairness.is_imposing_besides(@draft.roster.value, @draft.kept, slot.person, slot.shift)

  (any i in 0..@person(slot.person).shifts.size {
    i != slot.shift and @is_cut_outside_times(Slot { ..slot, shift: i })
  }) or any p in 0..@losses.size { p != slot.person and @is_imposed_on(p) }
}

fn Search.is_cut_outside_times(self, slot: Slot) -> Bool {
  proved require is_in(@draft.roster.value, slot)
  claim never panics
  claim result
    == not fairness.is_named_cut(@person(slot.person), @draft.rostered(slot), @draft.left(slot))

  not @person(slot.person).offered_times.has_cut(@draft.rostered(slot), @draft.left(slot))
}

fn Search.named_minutes_worked(self) -> Int {
  claim never panics

  var minutes = 0
  for p, person in @draft.roster.staff {
    invariant 0 <= minutes <= p * horizon * horizon

    if not person.names_times() { continue }
    proof fit_in_the_week(person.shifts)
    for kept in @draft.kept[p] {
      if kept is some(rest) { minutes += person.offered_times.minutes_of(rest) }
    }
  }

  minutes
}

// Returns the shortest way to give back time on a shift, other than time that's owed.
fn Search.shortest_unowed(self, slot: Slot) -> Shift? {
  proved require is_in(@draft.roster.value, slot)
  claim never panics
  claim if result is some(longer) { @draft.gives_back(Change { slot, kept: longer }) }
  claim every more: Shift {
    if @is_unowed(slot, more) {
      result is some(longer) and longer.minutes() <= more.minutes()
    }
  }

  (shift, left) = (@draft.rostered(slot), @draft.left(slot))
  if not @is_cut_outside_times(slot) and @is_imposing_besides(slot) { return none }

  for cut in reverse 0..shift.minutes() - minutes_in(left) {
    invariant every more: Shift {
      if @is_unowed(slot, more) { shift.minutes() - more.minutes() < cut }
    }

    ways = moves.restored_to(shift, left, cut, @draft.roster.value)
    if @best_unowed(slot, ways) is some(longer) { return longer }
  }

  none
}

// Of the ways that give back time that isn't owed, returns the one that leaves most of the offer
// taken.
fn Search.best_unowed(self, slot: Slot, ways: [Shift]) -> Shift? {
  proved require is_in(@draft.roster.value, slot)
  proved require every longer in ways { rules.contains(@draft.rostered(slot), longer) }
  claim never panics
  claim if result is some(longer) {
    ways.has(longer)
  } else {
    every longer in ways { not @is_unowed(slot, longer) }
  }

  named = @person(slot.person).offered_times
  var best: Shift? = none, best_order = (0, 0)
  for longer in ways {
    if @is_owed(slot, longer, @draft.left(slot)) { continue }
    order: (Int, Int) =
      (minutes_in(@left_by_grantable_part(slot, longer)), named.minutes_of(longer))
    if best is none or order < best_order { (best, best_order) = (longer, order) }
  }

  best
}

spec fn Search.is_unowed(self, slot: Slot, more: Shift) -> Bool {
  @draft.gives_back(Change { slot, kept: more })
    and fairness.is_shorter(@draft.left(slot), more)
    and not fairness.is_owed(
      @draft.roster.value,
      @draft.kept,
      slot.person,
      slot.shift,
      more,
      @draft.left(slot),
    )
}
