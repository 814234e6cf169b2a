// Works out every way to cut one person's shifts, while the others' stay as they are.
part of search

// A way to cut one person's shifts, or the first few of them.
data Way { kept: Kept, late_minutes: Int, changes: Int }

// Says whether each way is for this many shifts, and has counts that can't overflow.
spec fn are_for(ways: [Way?], shifts: Int) -> Bool {
  every lost, found in ways {
    if found is some(way) {
      way.kept.size == shifts and 0 <= way.late_minutes <= lost and 0 <= way.changes <= 2 * shifts
    }
  }
}

// For each number of minutes up to `most`, returns the way to cut a person further so that they
// lose just that many in all, if there is one. It has the fewest minutes with late pay, and then
// the fewest changes.
fn Search.ways_to_lose(self, p: Size, most: Minutes, allowed: Consent) -> List<Way?> {
  proved require p < @losses.size
  claim never panics
  claim result.size == most + 1 and are_for(result, @person(p).shifts.size)

  var ways: List<Way?> = List.filled(most + 1, none)
  ways[0] = Way { kept: [], late_minutes: 0, changes: 0 }
  for i, shift in @person(p).shifts {
    invariant ways.size == most + 1 and are_for(ways, i)

    var next: List<Way?> = List.filled(most + 1, none)
    for kept in @revisions(Slot { person: p, shift: i }, allowed) {
      invariant next.size == most + 1 and are_for(next, i + 1)

      cut = shift.minutes() - minutes_in(kept)
      late = if @costs_late_pay(shift) { cut } else { 0 }
      changed = moves.change_count(shift, kept)
      for lost in cut..most + 1 {
        invariant next.size == most + 1 and are_for(next, i + 1)

        way = ways[lost - cut] else continue
        (late_minutes, changes) = (way.late_minutes + late, way.changes + changed)
        rival = next[lost].map(other => (other.late_minutes, other.changes))
        if rival is some(order) and order <= (late_minutes, changes) { continue }
        next[lost] = Way { kept: way.kept + [kept], late_minutes, changes }
      }
    }

    ways = next
  }

  ways
}

// Lists a revision of each length that a shift could be cut to, shaved at one end if it can be.
fn Search.revisions(self, slot: Slot, allowed: Consent) -> List<Shift?> {
  proved require is_in(@draft.roster.value, slot)
  claim never panics
  claim every kept in result { minutes_in(kept) <= @draft.rostered(slot).minutes() }

  shift = @draft.left(slot) else return [none]
  var all: List<Shift?> = [none, shift], front = 0
  for steps in 1..=moves.spare_steps(shift, @draft.roster.value) {
    cut = steps * @draft.roster.step
    if @may_make(Change { slot, kept: moves.without(shift, :front, cut) }, allowed) { front = cut }

    at_back = moves.without(shift, :back, cut)
    at_front_first = Shift { ..shift, start: shift.start + front, end: shift.end - (cut - front) }
    is_back_free = @may_make(Change { slot, kept: at_back }, allowed)
    all.push(if is_back_free { at_back } else { at_front_first })
  }

  all.filter(kept => @may_make(Change { slot, kept }, allowed))
}

// Of the ways to lose at least `least` minutes and fewer than `limit`, returns one that saves most.
fn best_saving(ways: [Way?], least: Minutes, limit: Size, late_pay: Percent) -> Way? {
  claim if result is some(way) { ways.has(way) }

  var best: Way? = none, most_unpaid = 0
  for lost in least..limit {
    way = ways[lost] else continue
    unpaid = lost * 100 - way.late_minutes * late_pay
    if best is none or unpaid > most_unpaid { (best, most_unpaid) = (way, unpaid) }
  }

  best
}

fn Search.follow(edit self, p: Size, way: Way) {
  proved require p < @losses.size and way.kept.size == @person(p).shifts.size
  claim never panics

  for i, kept in way.kept {
    _ = @apply(Change { slot: Slot { person: p, shift: i }, kept })
  }
}
