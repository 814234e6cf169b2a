// Picks the shifts that a pass works on.
part of search

// Lists the shifts that are worth trying to cut.
fn Search.open_slots(self, allowed: Consent) -> List<Slot> {
  claim never panics
  claim @has_all(result)

  var slots = List<Slot>()
  for p in @turns {
    person = @person(p)
    if allowed == :offered and person.minutes_offered() == 0 { continue }
    for i, shift in person.shifts {
      if not pay.is_paid_anyway(shift, @draft.roster.notice) {
        slots.push(Slot { person: p, shift: i })
      }
    }
  }

  slots
}

fn Search.rivals(self, slots: [Slot], chosen: Slot) -> List<Slot> {
  proved require is_in(@draft.roster.value, chosen) and @has_all(slots)
  claim never panics
  claim @has_all(result) and result.size <= slots.size

  shift = @draft.rostered(chosen)
  slots.filter(slot => slot.person == chosen.person or moves.overlap(@draft.rostered(slot), shift))
}

fn Search.overlapping(self, slots: [Slot], chosen: Slot) -> List<Slot> {
  proved require @has_all(slots) and is_in(@draft.roster.value, chosen)
  claim never panics
  claim every slot in result { slots.has(slot) }

  shift = @draft.rostered(chosen)
  slots.filter(slot => moves.overlap(@draft.rostered(slot), shift))
}

fn Search.changed_since(self, before: Search) -> List<Slot> {
  proved require @has_same_job(before)
  claim never panics
  claim @has_all(result)

  @open_slots(:imposed).filter(slot => @draft.left(slot) != before.draft.left(slot))
}
