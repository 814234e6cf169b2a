// What the search knows about its draft, and the one way that it changes it.
part of search

type Target = Money where it > 0

type Search {
  draft: Draft,
  target: Target,
  recent: Frozen<List<History>>,
  turns: List<Size>,   // Positions in the staff, in the order that the search visits them.
  losses: List<Loss>,  // These two are kept up to date by `apply`.
  saving: Money = 0,
  grants: List<Grant>,           // What volunteers got before others were cut, and have to keep.
  grantable_times: List<Times>,  // Named times, and the unwilling shaves chosen to reach them.
}
  claim @losses.size == @draft.roster.staff.size and @grants.size == @losses.size
  claim @recent.size == @losses.size and @grantable_times.size == @losses.size
  claim every p in @turns { p < @losses.size }
  claim every p, person in @draft.roster.staff {
    @losses[p].minutes == fairness.minutes_lost(person, @draft.kept[p])
      and @losses[p].saving.units == pay.cents_saved(person, @draft.kept[p], @draft.roster.notice)
  }
  claim @saving == @losses.sum(loss => loss.saving)
  claim every method {
    @draft.roster == old @draft.roster and @target == old @target
  }

// A loss is offered while it's within the hours or the times that its person volunteered, and
// imposed beyond that.
type Consent = offered | imposed

fn Search.new(roster: Roster, target: Target) -> Search {
  claim never panics
  claim result.draft.roster.value == roster and result.target == target

  losses = List.filled(roster.staff.size, Loss { minutes: 0, late_pay: 0, saving: 0 })
  recent = Frozen.of(history.histories(roster.staff))
  uncut = Draft(roster)
  prove every p, person in roster.staff {
    pay.cents_saved(person, uncut.kept[p], roster.notice) == 0
  } by {
    pay.uncut_saves_nothing(person, uncut.kept[p], roster.notice)
  }

  grants = List.filled(losses.size, Grant { minutes: 0 })
  grantable_times = roster.staff.map(person => person.offered_times)
  Search {
    draft: uncut,
    target,
    recent,
    turns: turns_of(roster.staff),
    losses,
    grants,
    grantable_times,
  }
}

// Orders people by their shifts first, so that the plan doesn't depend on how the staff are listed.
// A name only decides between people who have the same shifts.
fn turns_of(staff: [Person]) -> List<Size> {
  claim every p in result { p < staff.size }

  parts = staff.map(person => person.shifts.flat_map(shift => person.parts(shift)))
  List.filled_by(staff.size, p => Size(p)).sorted_by(p => (parts[p], staff[p]))
}

spec fn Search.has_all(self, slots: [Slot]) -> Bool {
  every slot in slots { is_in(@draft.roster.value, slot) }
}

spec fn Search.has_same_job(self, other: Search) -> Bool {
  @draft.roster == other.draft.roster and @target == other.target
}

spec fn Search.spare(self) -> Int { @saving.units - @target.units }

fn Search.person(self, p: Size) -> read Person { @draft.roster.staff[p] }

fn Search.share(self, p: Size) -> Int { @share_after(p, @losses[p].minutes) }

// Returns the part of their recent hours, this week's included, that a person will have lost, in
// billionths.
fn Search.share_after(self, p: Size, lost_now: Int) -> Int {
  proved require p < @losses.size and 0 <= lost_now <= 2 * horizon
  claim never panics
  claim result >= 0

  rostered = @recent[p].rostered + @person(p).rostered()
  if rostered == 0 { return 0 }
  Int(i128(@recent[p].lost + lost_now) * 1_000_000_000 / rostered)
}

fn Search.consent(self, p: Size) -> Consent {
  proved require p < @losses.size
  claim never panics

  if @is_imposed_on(p) { :imposed } else { :offered }
}

fn Search.is_within(self, allowed: Consent, change: Change) -> Bool {
  proved require is_in(@draft.roster.value, change.slot)
  claim never panics

  if allowed == :imposed { return true }
  Change { slot, kept } = change
  (p, left) = (slot.person, @draft.left(slot))
  if not @person(p).names_times() {
    return @losses[p].minutes + minutes_in(left) - minutes_in(kept) <= @person(p).offered
  }

  // A cut against their will may have reached named time that neither the budget nor anyone needs.
  if left is some(rest) and not @is_short() and @is_cut_outside_times(slot) {
    return @is_owed(slot, rest, kept)
  }

  @person(p).offered_times.has_cut(left, kept)
}

fn Search.is_imposed_on(self, p: Size) -> Bool {
  proved require p < @losses.size
  claim never panics
  claim result == fairness.is_imposed_on(@person(p), @draft.kept[p])

  person = @person(p)
  if not person.names_times() { return @losses[p].minutes > person.offered }
  any i in 0..person.shifts.size { @is_cut_outside_times(Slot { person: p, shift: i }) }
}

fn Search.is_imposing(self) -> Bool {
  claim result == fairness.is_imposing(@draft.roster.value, @draft.kept)

  any p in 0..@losses.size { @is_imposed_on(p) }
}

fn Search.is_short(self) -> Bool { @saving < @target }

fn Search.needs_every_offer(self) -> Bool { @is_short() or @is_imposing() }

fn Search.costs_late_pay(self, shift: Shift) -> Bool {
  @draft.roster.notice.late_pay > 0 and pay.is_late(shift, @draft.roster.notice)
}

fn Search.may_make(self, change: Change, allowed: Consent) -> Bool {
  proved require is_in(@draft.roster.value, change.slot)
  claim never panics

  @is_within(allowed, change) and @draft.allows(change)
}

// Makes the change if the draft allows it, and says whether it did.
fn Search.apply(edit self, change: Change) -> Bool {
  proved require is_in(@draft.roster.value, change.slot)
  claim never panics
  claim result == (old @draft).allows(change)

  if not @draft.apply(change) { return false }
  p = change.slot.person
  loss = pay.loss(@draft.roster.staff[p], @draft.kept[p], @draft.roster.notice)
  @saving += loss.saving - @losses[p].saving
  @losses[p] = loss
  true
}

fn Search.give(edit self, change: Change) {
  proved require @draft.gives_back(change)
  claim never panics

  if not @apply(change) { panic("giving time back breaks no rule") }
}
