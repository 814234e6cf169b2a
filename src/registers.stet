// How many people the registers have, and need, before any cut.
import ./roster { Minute, Person, Roster, Shift }
import ./rules

// A period in which the roster, as it was supplied, has too few people on the registers.
pub data Gap { start: Minute, end: Minute, missing: Int }

// Only looks from the start of the first shift to the end of the last, since the weeks on either
// side have rosters of their own.
pub fn find_gaps(roster: Roster) -> List<Gap> {
  claim never panics

  shifts = roster.staff.flat_map(person => person.shifts)
  first = shifts.map(shift => shift.start).min() else return []
  last = shifts.map(shift => shift.end).max() else return []

  var gaps = List<Gap>()
  for minute in first..last {
    missing = required_on(roster, minute) - rostered_on(roster, minute)
    if missing <= 0 { continue }
    if edit gaps.last() is some(gap) and gap.end == minute and gap.missing == missing {
      gap.end += 1
    } else {
      gaps.push(Gap { start: minute, end: minute + 1, missing })
    }
  }

  gaps
}

pub fn rostered_on(roster: Roster, minute: Int) -> Int {
  claim never panics
  claim result == rules.rostered_on(roster.staff, minute)

  roster.staff.sum(person => Int(person.shifts.count(shift => is_covering(person, shift, minute))))
}

pub fn required_on(roster: Roster, minute: Int) -> Int {
  claim every cover in roster.cover {
    if cover.start <= minute < cover.end { result >= cover.people }
  }

  claim result == 0
    or any cover in roster.cover { cover.start <= minute < cover.end and result == cover.people }

  var most = 0
  for cover in roster.cover {
    if cover.start <= minute < cover.end { most = max(most, cover.people) }
  }

  most
}

pub fn is_covering(person: Person, kept: Shift?, minute: Int) -> Bool {
  kept is some(shift) and shift.start <= minute < shift.end and not person.is_off_register(minute)
}
