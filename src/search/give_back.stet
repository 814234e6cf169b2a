// Removing a whole shift can overshoot the target, so this gives back the time that isn't needed.
part of search

// Gives time back to the people with one kind of loss, the largest share first, and says whether
// there was any. A shave that reaches named time is the last to be given back, so someone who has
// nothing else to get back is put off until the queue is empty.
fn Search.give_back(edit self, kind: Consent, terms: Terms) -> Bool {
  claim never panics

  var queue = Heap<(Int, Size)>(), put_off = Heap<Size>(), has_given = false
  for turn, p in @turns { queue.push((@share(p), turn), (a, b) => a > b) }

  loop {
    invariant every entry in queue.items() { entry.1 < @turns.size }
    invariant every waiting in put_off.items() { waiting < @turns.size }

    queued = queue.pop((a, b) => a > b)?.1
    turn = queued else put_off.pop((a, b) => a > b) else break
    p = @turns[turn]
    if @consent(p) != kind { continue }

    may_put_off = queued is not none and @has_reached_middle(p)
    change = @next_return(p, terms, may_be_grantable: not may_put_off) else {
      if may_put_off { put_off.push(turn, (a, b) => a > b) }
      continue
    }

    @give(change)
    queue.push((@share(p), turn), (a, b) => a > b)
    has_given = true
  }

  has_given
}

// Returns a way to give this person some time back that still meets the target.
fn Search.next_return(self, p: Size, terms: Terms, may_be_grantable: Bool) -> Change? {
  proved require p < @losses.size
  claim never panics
  claim if result is some(change) { @draft.gives_back(change) }

  for i in 0..@person(p).shifts.size {
    slot = Slot { person: p, shift: i }
    if terms.ignores_middles_of(@person(p)) and @return_ignoring_middles(slot) is some(change) {
      return change
    }

    change = @return_to(slot) else continue
    if may_be_grantable or @keeps_grantable(change) { return change }
  }

  none
}

// Returns a way to give back some of a shift, as if time in its middle hadn't been named.
fn Search.return_ignoring_middles(self, slot: Slot) -> Change? {
  proved require is_in(@draft.roster.value, slot)
  claim never panics
  claim if result is some(change) { @draft.gives_back(change) }

  for longer in moves.restored(@draft.rostered(slot), @draft.left(slot), @draft.roster.value) {
    change = Change { slot, kept: longer }
    if @keeps_grantable(change) and @can_afford(change) { return change }
  }

  none
}

fn Search.return_to(self, slot: Slot) -> Change? {
  proved require is_in(@draft.roster.value, slot)
  claim never panics
  claim if result is some(change) { change.slot == slot and @draft.gives_back(change) }
  spec roster = @draft.roster.value
  spec p = slot.person
  spec i = slot.shift
  claim if result is none {
    fairness.is_cut_needed_or_owed(roster, @draft.kept, p, i, @spare())
  }

  claim if result is none and not @person(p).names_times() {
    fairness.is_cut_needed(roster, @draft.kept, p, i, @spare())
  }

  least = try @least_return(slot)
  if not @person(slot.person).names_times() { return least }
  unowed = Change { slot, kept: try @shortest_unowed(slot) }
  if @can_afford(unowed) { return unowed }

  prove every more: Shift? {
    if fairness.can_give_back(roster, @draft.kept, p, i, more, @spare()) {
      rules.length_of(more) < rules.length_of(unowed.kept)
    }
  } by {
    if rules.length_of(unowed.kept) <= rules.length_of(more) {
      pay.longer_saves_less(@person(p), @draft.kept[p], i, unowed.kept, more, roster.notice)
    }
  }

  none
}

fn Search.can_afford(self, change: Change) -> Bool {
  proved require @draft.gives_back(change)
  claim never panics

  p = change.slot.person
  var kept = copy @draft.kept[p]
  kept[change.slot.shift] = change.kept
  loss = pay.loss(@person(p), kept, @draft.roster.notice)
  @saving + loss.saving - @losses[p].saving >= @target
}

// Gives back as little of a shift as it can, named time or not, if that still meets the target.
fn Search.least_return(self, slot: Slot) -> Change? {
  proved require is_in(@draft.roster.value, slot)
  spec roster = @draft.roster.value
  spec spare = @spare()
  claim never panics
  claim if result is some(change) { change.slot == slot and @draft.gives_back(change) }
  claim if result is none {
    fairness.is_cut_needed(roster, @draft.kept, slot.person, slot.shift, spare)
  }

  (p, i) = (slot.person, slot.shift)
  ways = moves.restored(@draft.rostered(slot), @draft.left(slot), @draft.roster.value)
  for at, longer in ways {
    invariant every j in 0..at {
      @losses[p].saving.units
          - pay.cents_saved(@person(p), @draft.kept[p].with_item_at(i, ways[j]), roster.notice)
        > spare
    }

    if @can_afford(Change { slot, kept: longer }) { return Change { slot, kept: longer } }
  }

  prove every more: Shift? {
    every longer in ways {
      if longer.end - longer.start <= rules.length_of(more) {
        pay.cents_saved(@person(p), @draft.kept[p].with_item_at(i, more), roster.notice)
          <= pay.cents_saved(@person(p), @draft.kept[p].with_item_at(i, longer), roster.notice)
      }
    }
  } by {
    pay.longer_saves_less(@person(p), @draft.kept[p], i, longer, more, roster.notice)
  }

  none
}
