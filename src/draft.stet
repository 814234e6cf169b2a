// A roster that's being cut. It refuses any change that would break a rule, so the search that
// proposes the changes can't do harm, whatever it tries.
import ./pay
import ./roster { Kept, Kind, Person, Roster, Shift, minutes_in, on_register }
import ./rules
import ./tally { Tally, spares_what_it_may }

// Which shift: a position in the staff, and one in that person's shifts.
pub data Slot { person: Size, shift: Size }

// Sets what's left of one shift. That may give time back, as well as take it away.
pub data Change { slot: Slot, kept: Shift? }

pub type Draft {
  pub readonly roster: Frozen<Roster>,
  pub readonly kept: List<Kept>,
  tallies: List<Tally>,  // One for each kind of cover.
}
  claim @kept.size == @roster.staff.size
  claim every p, person in @roster.staff { rules.keeps_rights(@roster.value, person, @kept[p]) }
  claim every tally in @tallies { tally.is_right(@roster.value, @kept) }
  claim every cover in @roster.cover {
    any tally in @tallies { tally.kind == rules.kind_of(cover) }
  }

pub spec fn is_in(roster: Roster, slot: Slot) -> Bool {
  slot.person < roster.staff.size and slot.shift < roster.staff[slot.person].shifts.size
}

// Starts with nothing cut.
pub fn Draft.new(roster: Roster) -> Draft {
  claim never panics
  claim result.roster.value == roster
  claim every p, person in roster.staff {
    every i, shift in person.shifts { result.kept[p][i] == shift }
  }

  kept = roster.staff.map(person => uncut(person))
  tallies = roster.kinds().map(kind => Tally(roster, kind))
  Draft { roster: Frozen.of(roster), kept, tallies }
}

pub fn Draft.rostered(self, slot: Slot) -> Shift { @roster.staff[slot.person].shifts[slot.shift] }

pub fn Draft.left(self, slot: Slot) -> Shift? { @kept[slot.person][slot.shift] }

pub spec fn Draft.kept_after(self, change: Change) -> [Kept] {
  require is_in(@roster.value, change.slot)

  rules.revised(@kept, change.slot.person, change.slot.shift, change.kept)
}

pub spec fn Draft.gives_back(self, change: Change) -> Bool {
  is_in(@roster.value, change.slot)
    and rules.is_fair_revision(@roster.value, @rostered(change.slot), change.kept)
    and rules.contains(change.kept, @left(change.slot))
}

pub fn Draft.allows(self, change: Change) -> Bool {
  proved require is_in(@roster.value, change.slot)
  claim never panics

  // It allows just what the rules do, and they always allow time to be given back.
  claim result == rules.keeps_rules(@roster.value, @kept_after(change))
  claim if @gives_back(change) { result }

  proof cover_is_kept(self, change)
  @keeps_rights(change) and @tallies.all(tally => @can_spare(tally, change))
}

// Says whether a change would break this kind of cover, and no rule but other cover.
pub fn Draft.is_stopped_by(self, kind: Kind, change: Change) -> Bool {
  proved require is_in(@roster.value, change.slot)
  claim never panics
  claim result == rules.breaks_only_other_cover(@roster.value, @kept_after(change), kind)

  @keeps_rights(change) and @breaks(kind, change) and not @breaks(on_register, change)
}

// Makes the change if the rules allow it, and says whether they did.
pub fn Draft.apply(edit self, change: Change) -> Bool {
  proved require is_in(@roster.value, change.slot)
  claim never panics
  claim @roster == old @roster
  claim result == (old self).allows(change)
  claim @kept == if result { (old self).kept_after(change) } else { old @kept }

  if not @allows(change) { return false }
  for edit tally in @tallies {
    tally.revise(@roster.value, @kept, change.slot.person, change.slot.shift, change.kept)
  }

  @kept[change.slot.person][change.slot.shift] = change.kept
  true
}

fn uncut(person: Person) -> Kept { person.shifts.map(shift => some(shift)) }

fn Draft.breaks(self, kind: Kind, change: Change) -> Bool {
  proved require is_in(@roster.value, change.slot)
  claim never panics
  claim result == not rules.keeps_kind(@roster.value, kind, @kept_after(change))

  proof cover_is_kept(self, change)
  @tallies.any(tally => tally.kind == kind and not @can_spare(tally, change))
}

fn Draft.can_spare(self, tally: Tally, change: Change) -> Bool {
  tally.can_spare(@roster.staff[change.slot.person], @left(change.slot), change.kept)
}

fn Draft.keeps_rights(self, change: Change) -> Bool {
  proved require is_in(@roster.value, change.slot)
  spec p = change.slot.person
  claim never panics
  claim result == rules.keeps_rights(@roster.value, @roster.staff[p], @kept_after(change)[p])

  Change { slot, kept } = change
  minutes = @kept[slot.person].sum(rest => Int(minutes_in(rest)))
  may_become(@roster.value, @rostered(slot), kept)
    and minutes - minutes_in(@left(slot)) + minutes_in(kept) >= floor(@roster.staff[slot.person])
}

fn may_become(roster: Roster, shift: Shift, kept: Shift?) -> Bool {
  claim result == rules.is_fair_revision(roster, shift, kept)

  is_fixed = shift.start < roster.notice.given_at or pay.is_paid_anyway(shift, roster.notice)
  rest = kept else return not is_fixed
  if rest == shift { return true }

  is_inside = shift.start <= rest.start and rest.end <= shift.end
  not is_fixed
    and is_inside
    and rest.minutes() >= roster.minimum_shift
    and (rest.start - shift.start) % roster.step == 0
    and (shift.end - rest.end) % roster.step == 0
}

// Returns the fewest minutes that a cut may leave this person.
fn floor(person: Person) -> Int {
  claim every minutes: Int { rules.keeps_hours(person, minutes) == (minutes >= result) }

  rostered = person.rostered()
  var least = min(person.guaranteed, rostered)
  for threshold in person.benefit_thresholds {
    if threshold <= rostered { least = max(least, threshold) }
  }

  least
}

// A change keeps each kind of cover just if that kind's tally can spare the time.
proof fn cover_is_kept(draft: Draft, change: Change) {
  require is_in(draft.roster.value, change.slot)

  spec roster = draft.roster.value
  spec (p, i) = (change.slot.person, change.slot.shift)
  claim every tally in draft.tallies {
    tally.can_spare(roster.staff[p], draft.left(change.slot), change.kept)
      == rules.keeps_kind(roster, tally.kind, draft.kept_after(change))
  } by {
    spares_what_it_may(tally, roster, draft.kept, p, i, change.kept)
  }
}

// If the rules allow a cut, they allow a smaller one.
pub proof fn allows_less(draft: Draft, slot: Slot, smaller: Shift?, larger: Shift?) {
  require is_in(draft.roster.value, slot) and draft.allows(Change { slot, kept: larger })
  require rules.is_fair_revision(draft.roster.value, draft.rostered(slot), smaller)
  require rules.contains(smaller, larger)
  claim draft.allows(Change { slot, kept: smaller })
}

// If a kind of cover stops a shave at both ends, it stops the shave at one of them.
pub proof fn stops_one_end(draft: Draft, kind: Kind, slot: Slot, left: Shift, rest: Shift) {
  require is_in(draft.roster.value, slot) and draft.left(slot) == left
  require rules.contains(left, rest) and draft.is_stopped_by(kind, Change { slot, kept: rest })

  spec front = Change { slot, kept: Shift { ..left, start: rest.start } }
  spec back = Change { slot, kept: Shift { ..left, end: rest.end } }
  claim (left.start < rest.start and draft.is_stopped_by(kind, front))
    or (rest.end < left.end and draft.is_stopped_by(kind, back))

  prove draft.keeps_rights(front) and draft.keeps_rights(back)
  prove every tally in draft.tallies {
    draft.can_spare(tally, Change { slot, kept: rest })
      == (draft.can_spare(tally, front) and draft.can_spare(tally, back))
  }
}
