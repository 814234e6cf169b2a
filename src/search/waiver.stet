// Keeping a grant can cost its volunteer much more than she offered. Then it's waived, for the sake
// of a more even plan, and never just for a larger saving.
part of search

// Lets a plan keep these smaller grants in place of the full ones, so long as its standing is at or
// below `bar`, which is that of the plan that kept them in full.
data Waiver { grants: List<Grant>, bar: Standing }

fn Waiver.has_shifts(self) -> Bool { @grants.any(grant => not grant.waived.is_empty()) }

// Adds the grants that this draft overruns to a waiver. Returns none if it has them all.
fn Search.widened(self, waiver: Waiver) -> Waiver? {
  proved require waiver.grants.size == @losses.size
  claim never panics
  claim if result is some(wider) { wider.grants.size == @losses.size }

  grants = List.filled_by(@losses.size, p => @without_overrun(p, waiver.grants[p]))
  if grants == waiver.grants { none } else { Waiver { grants, bar: waiver.bar } }
}

// Someone who loses more hours than they offered is on the same terms as everyone else. If they
// kept their grant, it would count against the plans that spare them. The same goes for a shift
// that's removed, where only part of it was named. Other named time stays granted.
fn Search.without_overrun(self, p: Size, grant: Grant) -> Grant {
  proved require p < @losses.size
  claim never panics

  if @has_overrun_hours(p) { return Grant { minutes: 0 } }
  var waived = copy grant.waived
  for i, shift in @person(p).shifts {
    named = @person(p).offered_times.minutes_of(shift)
    if @draft.kept[p][i] is none and 0 < named < shift.minutes() { waived.push_unique(i) }
  }

  Grant { minutes: min(grant.minutes, @minutes_grantable(p, waived)), waived }
}

// Counts all that's lost by those whose named time would have cost them a whole shift.
fn Search.minutes_lost_by_waived(self, terms: Terms) -> Int {
  proved require @suits(terms)
  claim never panics

  waiver = terms.waiver else return 0
  var minutes = 0
  for p, grant in waiver.grants {
    if not grant.waived.is_empty() { minutes += @losses[p].minutes }
  }

  minutes
}

// Tries to remove another shift in place of each that's waived. Random trials would miss some of
// these in a large store.
fn Search.pass_on_removals(edit self, terms: Terms) {
  proved require @suits(terms)
  claim never panics

  for slot in @open_slots(:offered) {
    if terms.waives(slot) and @draft.left(slot) is none { @pass_on_removal(slot, terms) }
  }
}

// Restores a shift and removes the rival that hurts least, if that's better.
fn Search.pass_on_removal(edit self, slot: Slot, terms: Terms) {
  proved require is_in(@draft.roster.value, slot)
  proved require @suits(terms)
  claim never panics

  var trial = copy self
  trial.restore(slot)
  rivals = @overlapping(@open_slots(:imposed), slot).filter(other => {
    @draft.left(other) is not none and trial.draft.allows(Change { slot: other, kept: none })
  })

  rival = rivals.min_by(other => @share_without(other)) else return
  _ = trial.apply(Change { slot: rival, kept: none })
  trial.settle(terms)
  if trial.rank(terms) < @rank(terms) { self = trial }
}

fn Search.share_without(self, slot: Slot) -> Int {
  proved require is_in(@draft.roster.value, slot)
  claim never panics

  @share_after(slot.person, @losses[slot.person].minutes + minutes_in(@draft.left(slot)))
}
