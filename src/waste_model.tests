// A slow and obvious search for wasted late pay and hours, which calls none of the library's code.
import ./model {
  cents_short, is_paid_anyway, keeps_cover, late_cents, length, minutes_lost, minutes_lost_late,
  revisions, uncut,
}
import ./offer_model { is_imposing, names_times }
import ./roster { Cover, Kept, Roster, Shift }

// Lists the people who could lose the same time for less late pay, if their own shifts were cut
// another way and nobody else's changed, or could lose less and meet the budget or get nearer to
// it.
pub fn cut_wastefully(roster: Roster, kept: [Kept]) -> List<Text> {
  short = cents_short(roster, kept)
  is_offer_needed = short > 0 or is_imposing(roster, kept)
  var names = List<Text>()
  for p, person in roster.staff {
    // Their own shifts can't be cut just any way, so they're judged against every possible plan.
    if names_times(person) { continue }

    lost = minutes_lost(person, kept[p])
    for own in ways_to_lose(roster, kept, p, at_most: lost) {
      var other = copy kept
      other[p] = own
      is_better = if minutes_lost(person, own) == lost {
        late_cents(roster, person, own) < late_cents(roster, person, kept[p])
      } else if is_offer_needed and minutes_lost(person, own) < person.offered {
        false
      } else {
        cents_short(roster, other) < max(short, 1)
      }

      if is_better { names.push_unique(person.name) }
    }
  }

  names
}

// Lists the ways to cut one person's shifts that keep cover, if the others stay as they are. Of
// those that lose as many minutes, and as many of them late, it keeps just one.
fn ways_to_lose(roster: Roster, kept: [Kept], p: Size, at_most: Int) -> List<Kept> {
  person = roster.staff[p]
  var ways: List<Kept> = [uncut(roster)[p]]
  for i, shift in person.shifts {
    var found = Map<(Int, Int), Kept>()
    for revision in covered_revisions(roster, kept, p, i) {
      if is_paid_anyway(roster, shift) and revision != shift { continue }
      for way in ways {
        var own = copy way
        own[i] = revision
        lost = minutes_lost(person, own)
        if lost <= at_most { found[(lost, minutes_lost_late(roster, person, own))] = own }
      }
    }

    ways = found.values()
  }

  ways
}

// Lists a revision of each length that one shift can have and keep cover.
fn covered_revisions(roster: Roster, kept: [Kept], p: Size, i: Size) -> List<Shift?> {
  // Only the cover during the shift can be harmed, and it's much quicker to check just that.
  shift = roster.staff[p].shifts[i]
  cover = roster.cover.filter(period => period.start < shift.end and shift.start < period.end)
  during = Roster {
    ..roster,
    cover: cover.map(period => {
      Cover { ..period, start: max(period.start, shift.start), end: min(period.end, shift.end) }
    }),
  }

  var other = copy kept, found = Map<Int, Shift?>()
  for revision in revisions(roster, shift) {
    other[p][i] = revision
    if not found.has(length(revision)) and keeps_cover(during, other) {
      found[length(revision)] = revision
    }
  }

  found.values()
}
