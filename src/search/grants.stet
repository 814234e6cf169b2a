// The time off that volunteers get before others are cut is granted, and a later plan has to keep
// it. But keeping a grant can cost its volunteer much more than she offered. Then it's waived, for
// the sake of a more even plan, and never just for a larger saving.
part of search

// The smaller grants that will do, for a plan that stands no higher than the one that kept them
// all.
data Waiver { grants: List<Grant>, bar: Standing }

// Time off that one person has to keep, not counting named time in the shifts that are `waived`.
data Grant { minutes: Minutes, waived: List<Size> = [] }

// Grants each volunteer the time off that they have now. Hours that only came with a cut against
// their will add nothing to a grant, or that cut would keep another volunteer from her offer.
fn Search.grant(edit self) {
  claim never panics

  @granted = List.filled_by(@losses.size, p => {
    if @has_overrun_hours(p) { @granted[p] } else { @minutes_grantable(p) }
  })
}

fn Search.has_overrun_hours(self, p: Size) -> Bool {
  proved require p < @losses.size

  not @person(p).names_times() and @is_imposed_on(p)
}

// Counts the part of a person's loss that could be granted: the hours within their offer, or else
// what's cut within their `grantable_times`. It leaves out the shifts that are `waived`.
fn Search.minutes_grantable(self, p: Size, waived: [Size] = []) -> Minutes {
  proved require p < @losses.size
  claim never panics

  if not @person(p).names_times() { return min(@losses[p].minutes, @person(p).offered) }
  var minutes = 0
  for i, shift in @person(p).shifts {
    invariant 0 <= minutes <= if i == 0 { 0 } else { @person(p).shifts[i - 1].end }

    if waived.has(i) { continue }
    left = @left_by_grantable_cut(Slot { person: p, shift: i })
    minutes += shift.minutes() - minutes_in(left)
  }

  minutes
}

// Returns what would be left of a shift, if its cut went only as far as its `grantable_times`.
fn Search.left_by_grantable_cut(self, slot: Slot) -> Shift? {
  proved require is_in(@draft.roster.value, slot)
  claim never panics
  claim rules.contains(@draft.rostered(slot), result)

  @left_by_grantable_part(slot, @draft.left(slot))
}

// The same, for a cut that would leave `kept`.
fn Search.left_by_grantable_part(self, slot: Slot, kept: Shift?) -> Shift? {
  proved require is_in(@draft.roster.value, slot)
  proved require rules.contains(@draft.rostered(slot), kept)
  claim never panics
  claim rules.contains(@draft.rostered(slot), result)

  grantable = @grantable_times[slot.person]
  moves.within_times(@draft.rostered(slot), kept, grantable, @draft.roster.value)
}

// Says whether a change leaves its person with just as many grantable minutes.
fn Search.keeps_grantable(self, change: Change) -> Bool {
  proved require is_in(@draft.roster.value, change.slot)
  proved require rules.contains(@draft.rostered(change.slot), change.kept)
  claim never panics

  minutes_in(@left_by_grantable_part(change.slot, change.kept))
    == minutes_in(@left_by_grantable_cut(change.slot))
}

// Counts the time off that volunteers had been granted, and no longer have.
fn Search.minutes_taken_back(self) -> Int {
  claim never panics

  var minutes = 0
  for p, granted in @granted {
    if granted > 0 { minutes += max(granted - @minutes_grantable(p), 0) }
  }

  if minutes > 0 and @waiver is some(waiver) and @standing() <= waiver.bar {
    minutes = 0
    for p, grant in waiver.grants {
      minutes += max(grant.minutes - @minutes_grantable(p, grant.waived), 0)
    }
  }

  minutes
}

// Counts what's lost by those whose named time would have cost them a whole shift.
fn Search.minutes_lost_if_waived(self) -> Int {
  claim never panics

  waiver = @waiver else return 0
  var minutes = 0
  for p, grant in waiver.grants {
    if not grant.waived.is_empty() { minutes += @losses[p].minutes }
  }

  minutes
}

// Looks for a more even plan without the grants that cost their volunteers more than they offered.
fn Search.waive(edit self) {
  claim never panics

  (bar, most_rounds) = (@standing(), @most_rounds)
  var grants = @granted.map(minutes => Grant { minutes })
  loop {
    smaller = List.filled_by(grants.size, p => @without_overrun(p, grants[p]))
    if smaller == grants { break }
    grants = smaller
    @waiver = Waiver { grants, bar }

    // Each run may remove other shifts with named time, so a large roster's runs get shorter.
    if grants.any(grant => not grant.waived.is_empty()) {
      @most_rounds = max(@most_rounds / 3, max_rounds / 10)
    }

    @run(:imposed)
  }

  if @waiver is none { return }
  (@waiver, @most_rounds) = (none, most_rounds)
  @grant()
  @reclaim()
}

// Restores a shift and removes the rival that hurts least, if that's better. Random trials would
// miss some of these in a large store.
fn Search.pass_on_removal(edit self, slot: Slot) {
  proved require is_in(@draft.roster.value, slot)
  claim never panics

  var trial = copy self
  trial.restore(slot)
  rivals = @overlapping(@open_slots(:imposed), slot).filter(other => {
    @draft.left(other) is not none and trial.draft.allows(Change { slot: other, kept: none })
  })

  rival = rivals.min_by(other => @share_without(other)) else return
  _ = trial.apply(Change { slot: rival, kept: none })
  trial.settle(:imposed)
  if trial.rank() < @rank() { self = trial }
}

fn Search.share_without(self, slot: Slot) -> Int {
  proved require is_in(@draft.roster.value, slot)
  claim never panics

  @share_after(slot.person, @losses[slot.person].minutes + minutes_in(@draft.left(slot)))
}

// Someone who loses more hours than they offered is on the same terms as everyone else. If they
// kept their grant, it would count against the plans that spare them. The same goes for a shift
// that's removed, where only part of it was named. Other named time stays granted.
fn Search.without_overrun(self, p: Size, grant: Grant) -> Grant {
  proved require p < @losses.size
  claim never panics

  if @has_overrun_hours(p) { return Grant { minutes: 0 } }
  var waived = copy grant.waived
  for i, shift in @person(p).shifts {
    named = @person(p).offered_times.minutes_of(shift)
    if @draft.kept[p][i] is none and 0 < named < shift.minutes() { waived.push_unique(i) }
  }

  Grant { minutes: min(grant.minutes, @minutes_grantable(p, waived)), waived }
}

fn Search.is_waived(self, slot: Slot) -> Bool {
  proved require slot.person < @losses.size

  @waiver is some(waiver) and waiver.grants[slot.person].waived.has(slot.shift)
}
