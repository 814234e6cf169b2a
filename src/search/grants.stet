// The time off that volunteers get before others are cut is granted, and a later plan has to keep
// it. Otherwise a cut that saves more could take the cover that an offer needs.
part of search

// The time off that one person has to keep.
data Grant {
  minutes: Minutes,         // As `minutes_grantable` counts them.
  waived: List<Size> = [],  // Their shifts whose named time doesn't count toward that.
}

// Grants each volunteer the time off that they have now. Hours that only came with a cut against
// their will add nothing to a grant, or that cut would keep another volunteer from her offer.
fn Search.grant(edit self) {
  claim never panics

  @grants = List.filled_by(@losses.size, p => {
    if @has_overrun_hours(p) { @grants[p] } else { Grant { minutes: @minutes_grantable(p) } }
  })
}

fn Search.has_overrun_hours(self, p: Size) -> Bool {
  proved require p < @losses.size

  not @person(p).names_times() and @is_imposed_on(p)
}

// Counts the part of a person's loss that could be granted: the hours within their offer, or else
// what's cut within their `grantable_times`. It leaves out the shifts that are `waived`.
fn Search.minutes_grantable(self, p: Size, waived: [Size] = []) -> Minutes {
  proved require p < @losses.size
  claim never panics

  if not @person(p).names_times() { return min(@losses[p].minutes, @person(p).offered) }
  var minutes = 0
  for i, shift in @person(p).shifts {
    invariant 0 <= minutes <= if i == 0 { 0 } else { @person(p).shifts[i - 1].end }

    if waived.has(i) { continue }
    left = @left_by_grantable_cut(Slot { person: p, shift: i })
    minutes += shift.minutes() - minutes_in(left)
  }

  minutes
}

// Returns what would be left of a shift, if its cut went only as far as its `grantable_times`.
fn Search.left_by_grantable_cut(self, slot: Slot) -> Shift? {
  proved require is_in(@draft.roster.value, slot)
  claim never panics
  claim rules.contains(@draft.rostered(slot), result)

  @left_by_grantable_part(slot, @draft.left(slot))
}

// The same, for a cut that would leave `kept`.
fn Search.left_by_grantable_part(self, slot: Slot, kept: Shift?) -> Shift? {
  proved require is_in(@draft.roster.value, slot)
  proved require rules.contains(@draft.rostered(slot), kept)
  claim never panics
  claim rules.contains(@draft.rostered(slot), result)

  grantable = @grantable_times[slot.person]
  moves.within_times(@draft.rostered(slot), kept, grantable, @draft.roster.value)
}

// Says whether a change leaves its person with just as many grantable minutes.
fn Search.keeps_grantable(self, change: Change) -> Bool {
  proved require is_in(@draft.roster.value, change.slot)
  proved require rules.contains(@draft.rostered(change.slot), change.kept)
  claim never panics

  minutes_in(@left_by_grantable_part(change.slot, change.kept))
    == minutes_in(@left_by_grantable_cut(change.slot))
}

// Counts the time off that volunteers had been granted, and no longer have.
fn Search.minutes_taken_back(self, terms: Terms) -> Int {
  proved require @suits(terms)
  claim never panics

  missing = @minutes_missing(@grants)
  if missing > 0 and terms.waiver is some(waiver) and @standing() <= waiver.bar {
    return @minutes_missing(waiver.grants)
  }

  missing
}

fn Search.minutes_missing(self, grants: [Grant]) -> Int {
  proved require grants.size == @losses.size
  claim never panics

  var minutes = 0
  for p, grant in grants {
    if grant.minutes > 0 {
      minutes += max(grant.minutes - @minutes_grantable(p, grant.waived), 0)
    }
  }

  minutes
}
