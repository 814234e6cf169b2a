// Finds the shifts that only other cover keeps from being cut further, which shows the manager
// where another keyholder would help.
import ./draft { Change, Draft, Slot, is_in, stops_one_end }
import ./fairness
import ./roster { Kept, Kind, Roster, Shift, on_register }
import ./rules

pub data HeldShift {
  person: Size,       // A position in the staff.
  shift: Size,        // A position in that person's shifts.
  left: Shift,        // What's left of the whole shift.
  kinds: List<Kind>,  // Every kind that keeps it, in the roster's order.
}

// They're in the order of the staff, and then by time.
pub fn find_held(draft: Draft) -> List<HeldShift> {
  claim never panics
  claim are_the_held(draft.roster.value, draft.kept, result)

  spec roster = draft.roster.value
  other_kinds = draft.roster.other_kinds()
  var found = List<HeldShift>()
  for p, own in draft.kept {
    invariant every q in 0..p {
      every j in 0..draft.kept[q].size { is_listed_if_held(roster, draft.kept, q, j, found) }
    }

    for i, kept in own {
      invariant found.all(held => is_right(roster, draft.kept, held))
      invariant every j in 0..i { is_listed_if_held(roster, draft.kept, p, j, found) }

      left = kept else continue
      kinds = held_by(draft, other_kinds, Slot { person: p, shift: i }, left)
      if not kinds.is_empty() { found.push(HeldShift { person: p, shift: i, left, kinds }) }
    }
  }

  found
}

fn held_by(draft: Draft, other_kinds: [Kind], slot: Slot, left: Shift) -> List<Kind> {
  proved require is_in(draft.roster.value, slot) and draft.left(slot) == left
  proved require every cover in draft.roster.cover {
    rules.kind_of(cover) == on_register or other_kinds.has(rules.kind_of(cover))
  }

  spec roster = draft.roster.value
  claim never panics
  claim every kind: Kind {
    result.has(kind) == is_held_by(roster, draft.kept, slot.person, slot.shift, kind)
  }

  prove every kind: Kind {
    if is_held_by(roster, draft.kept, slot.person, slot.shift, kind) { other_kinds.has(kind) }
  }

  var kinds = List<Kind>()
  for at, next in other_kinds {
    invariant every k in 0..at {
      if is_held_by(roster, draft.kept, slot.person, slot.shift, other_kinds[k]) {
        kinds.has(other_kinds[k])
      }
    }

    if holds(draft, next, slot, left) { kinds.push(next) }
  }

  kinds
}

// It only has to shave one end at a time, since what a shave at both ends breaks is broken by one
// of its halves.
fn holds(draft: Draft, kind: Kind, slot: Slot, left: Shift) -> Bool {
  proved require is_in(draft.roster.value, slot) and draft.left(slot) == left
  claim never panics
  claim result == is_held_by(draft.roster.value, draft.kept, slot.person, slot.shift, kind)

  if draft.is_stopped_by(kind, Change { slot, kept: none }) { return true }
  for at in left.start + 1..left.end {
    invariant every rest: Shift {
      if (left.start < rest.start < at and rest.end == left.end)
          or (rest.start == left.start and rest.end < at) {
        not stops(draft, kind, slot, rest)
      }
    }

    if draft.is_stopped_by(kind, Change { slot, kept: Shift { ..left, start: at } }) { return true }
    if draft.is_stopped_by(kind, Change { slot, kept: Shift { ..left, end: at } }) { return true }
  }

  prove every rest: Shift? {
    if fairness.is_shorter(rest, left) { not stops(draft, kind, slot, rest) }
  } by {
    if rest is some(piece) and stops(draft, kind, slot, piece) {
      stops_one_end(draft, kind, slot, left, piece)
    }
  }

  false
}

spec fn stops(draft: Draft, kind: Kind, slot: Slot, rest: Shift?) -> Bool {
  require is_in(draft.roster.value, slot)

  after = rules.revised(draft.kept, slot.person, slot.shift, rest)
  rules.breaks_only_other_cover(draft.roster.value, after, kind)
}

// The list has every shift that other cover holds, and no other, with just the kinds that hold it.
pub spec fn are_the_held(roster: Roster, kept: [Kept], found: [HeldShift]) -> Bool {
  found.all(held => is_right(roster, kept, held)) and every p, own in kept {
    every i in 0..own.size { is_listed_if_held(roster, kept, p, i, found) }
  }
}

spec fn is_right(roster: Roster, kept: [Kept], held: HeldShift) -> Bool {
  fairness.has_shift(roster, kept, held.person, held.shift)
    and kept[held.person][held.shift] == held.left
    and held.kinds.size > 0
    and every kind: Kind {
      held.kinds.has(kind) == is_held_by(roster, kept, held.person, held.shift, kind)
    }
}

spec fn is_listed_if_held(
  roster: Roster,
  kept: [Kept],
  p: Int,
  i: Int,
  found: [HeldShift],
) -> Bool {
  found.any(held => held.person == p and held.shift == i)
    or every kind: Kind { not is_held_by(roster, kept, p, i, kind) }
}

// Some further cut to this shift alone would break this kind, and no rule but other cover.
spec fn is_held_by(roster: Roster, kept: [Kept], p: Int, i: Int, kind: Kind) -> Bool {
  opaque

  fairness.has_shift(roster, kept, p, i) and any rest: Shift? {
    fairness.is_shorter(rest, kept[p][i])
      and rules.breaks_only_other_cover(roster, rules.revised(kept, p, i, rest), kind)
  }
}
