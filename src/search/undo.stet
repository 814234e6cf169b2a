// Undoes cuts so that a trial has room, and makes them again afterward.
part of search

fn Search.restore(edit self, slot: Slot) {
  proved require is_in(@draft.roster.value, slot)
  claim never panics

  @give(Change { slot, kept: @draft.rostered(slot) })
}

// Returns the changes that would bring these shifts back to how they are now.
fn Search.snapshot(self, group: [Slot]) -> List<Change> {
  proved require @has_all(group)
  claim never panics
  claim every change in result { is_in(@draft.roster.value, change.slot) }

  var changes = List<Change>()
  for slot in group { changes.push(Change { slot, kept: @draft.left(slot) }) }
  changes
}

// The shifts are all restored first, so that the draft has no reason to refuse any of the changes.
fn Search.put_back(edit self, changes: [Change]) {
  proved require every change in changes { is_in(@draft.roster.value, change.slot) }
  claim never panics

  for change in changes { @restore(change.slot) }
  for change in changes { _ = @apply(change) }
}

// Gives a shift back, so that it can be cut another way. Its grantable time stays cut if other
// time may be, unless the shift is waived.
fn Search.make_room(edit self, slot: Slot, terms: Terms) {
  proved require is_in(@draft.roster.value, slot)
  proved require @suits(terms)
  claim never panics

  if terms.allowed == :offered or terms.waives(slot) {
    @restore(slot)
  } else {
    _ = @apply(Change { slot, kept: @left_by_grantable_cut(slot) })
  }
}

fn Search.with_room(self, terms: Terms) -> Search {
  proved require @suits(terms)
  claim never panics
  claim result.has_same_job(self)

  var other = copy self
  for slot in @open_slots(terms.allowed) { other.make_room(slot, terms) }
  other
}

// Makes a change, and then gives the volunteers their grants again, as they had them in `before` if
// it can. Says whether it could do both.
fn Search.cut_first(edit self, change: Change, before: Search, terms: Terms) -> Bool {
  proved require is_in(@draft.roster.value, change.slot) and @has_same_job(before)
  claim never panics

  if not @apply(change) { return false }
  for earlier in before.snapshot(@open_slots(:offered)) {
    p = earlier.slot.person
    if p != change.slot.person and @minutes_grantable(p) < @grants[p].minutes {
      @cut_further(earlier)
    }
  }

  for p in copy @turns {
    if not @take_offer(p, @grants[p].minutes, terms) { return false }
  }

  true
}

// Cuts a volunteer within their offer until they have this much time off, and says whether it
// could.
fn Search.take_offer(edit self, p: Size, minutes: Int, terms: Terms) -> Bool {
  proved require p < @losses.size
  claim never panics

  while @minutes_grantable(p) < minutes {
    _ = @apply(@gentlest_cut(p, :offered, terms)?.0 else return false)
  }

  true
}

// Makes the rest of an earlier plan's cuts where they're still allowed, and settles.
fn Search.cut_as(edit self, before: Search, terms: Terms) {
  proved require @has_same_job(before)
  claim never panics

  for earlier in before.snapshot(@open_slots(:imposed)) { @cut_further(earlier) }
  @settle(terms)
}

fn Search.cut_further(edit self, change: Change) {
  proved require is_in(@draft.roster.value, change.slot)
  claim never panics

  if moves.contains(@draft.left(change.slot), change.kept) { _ = @apply(change) }
}
