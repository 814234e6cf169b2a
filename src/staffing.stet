// How many people each kind of cover has, and needs, before any cut.
import ./roster { Kind, Minute, Person, Roster, Shift, horizon, on_register }
import ./rules

// A period in which the roster, as it was supplied, has too few people for a kind of cover.
pub data Gap { start: Minute, end: Minute, missing: Int }

// A kind of cover that was already short, and when.
pub data Shortage { kind: Kind, gaps: List<Gap> }

// Lists each kind of other cover that has any gaps.
pub fn find_shortages(roster: Roster) -> List<Shortage> {
  claim never panics
  claim are_the_shortages(roster, result)

  roster.other_kinds()
    .map(kind => Shortage { kind, gaps: find_gaps(roster, kind) })
    .filter(shortage => not shortage.gaps.is_empty())
}

pub fn find_gaps(roster: Roster, kind: Kind) -> List<Gap> {
  claim never panics
  claim are_the_gaps(roster, kind, result, horizon)

  (first, last) = reported_period(roster, kind)
  var gaps = List<Gap>()
  for minute in first..last {
    invariant are_the_gaps(roster, kind, gaps, minute)
    invariant every gap in gaps { gap.start < gap.end }

    missing = required_on(roster, kind, minute) - rostered_on(roster, kind, minute)
    if missing <= 0 { continue }
    if edit gaps.last() is some(gap) and gap.end == minute and gap.missing == missing {
      gap.end += 1
    } else {
      gaps.push(Gap { start: minute, end: minute + 1, missing })
    }
  }

  gaps
}

// Starts at the first minute that needs none of this kind, or at the store's first shift if that's
// earlier, since last week's night shift may cover the time before. It lasts until the week and its
// last shift end.
fn reported_period(roster: Roster, kind: Kind) -> (Minute, Minute) {
  claim never panics
  claim every minute in 0..horizon {
    is_ours(roster, kind, minute) == (result.0 <= minute < result.1)
  }

  shifts = roster.staff.flat_map(person => person.shifts)
  end = max(roster.week_end, shifts.map(shift => shift.end).max() else 0)
  first_shift = shifts.map(shift => shift.start).min() else end
  for minute in 0..first_shift {
    if required_on(roster, kind, minute) == 0 { return (minute, end) }
  }

  (first_shift, end)
}

pub fn rostered_on(roster: Roster, kind: Kind, minute: Int) -> Int {
  claim never panics
  claim result == rules.rostered_on(kind, roster.staff, minute)

  roster.staff.sum(
    person => Int(person.shifts.count(shift => is_covering(kind, person, shift, minute)))
  )
}

pub fn required_on(roster: Roster, kind: Kind, minute: Int) -> Int {
  claim every cover in roster.cover {
    if cover.start <= minute < cover.end and rules.kind_of(cover) == kind { result >= cover.people }
  }

  claim result == 0 or any cover in roster.cover {
    cover.start <= minute < cover.end and rules.kind_of(cover) == kind and result == cover.people
  }

  var most = 0
  for cover in roster.cover {
    if cover.start <= minute < cover.end and cover.kind() == kind { most = max(most, cover.people) }
  }

  most
}

pub fn is_covering(kind: Kind, person: Person, kept: Shift?, minute: Int) -> Bool {
  kept is some(shift)
    and shift.start <= minute < shift.end
    and person.qualifies_for(kind)
    and (kind.in_store or not person.is_off_register(minute))
}

// Each kind of other cover is listed with its gaps, unless it has none.
pub spec fn are_the_shortages(roster: Roster, shortages: [Shortage]) -> Bool {
  are_right = every shortage in shortages {
    shortage.kind != on_register and are_the_gaps(roster, shortage.kind, shortage.gaps, horizon)
  }

  are_right and every cover in roster.cover {
    kind = rules.kind_of(cover)
    kind == on_register
      or are_the_gaps(roster, kind, [], horizon)
      or any shortage in shortages { shortage.kind == kind }
  }
}

// The gaps have every minute before `end` that's short and is this roster's to cover, and no other.
// Each says how many people are missing.
pub spec fn are_the_gaps(roster: Roster, kind: Kind, gaps: [Gap], end: Int) -> Bool {
  gaps.all(gap => gap.missing > 0) and every minute in 0..horizon {
    is_due = minute < end and is_ours(roster, kind, minute)
    missing_in(gaps, minute) == if is_due { max(missing_on(roster, kind, minute), 0) } else { 0 }
  }
}

spec fn missing_in(gaps: [Gap], minute: Int) -> Int {
  gaps.sum(gap => if gap.start <= minute < gap.end { gap.missing } else { 0 })
}

// A minute may be last week's to cover until this kind isn't needed, or a shift has started. It's
// next week's once the week and all its shifts have ended.
spec fn is_ours(roster: Roster, kind: Kind, minute: Int) -> Bool {
  has_paused = any earlier in 0..=minute { required_on(roster, kind, earlier) == 0 }
  has_started = any person in roster.staff {
    any shift in person.shifts { shift.start <= minute }
  }

  has_work_left = any person in roster.staff {
    any shift in person.shifts { minute < shift.end }
  }

  (has_paused or has_started) and (minute < roster.week_end or has_work_left)
}

spec fn missing_on(roster: Roster, kind: Kind, minute: Int) -> Int {
  required_on(roster, kind, minute) - rules.rostered_on(kind, roster.staff, minute)
}
