// The rules that no cut may break, as the claims use them. None of this runs, and it shares no
// helper with the code that it judges.
import ./roster { Cover, Kept, Kind, Person, Role, Roster, Shift, on_register }

// `kept` has what's left of each person's shifts, in the order of the staff.
pub spec fn keeps_rules(roster: Roster, kept: [Kept]) -> Bool {
  kept.size == roster.staff.size
    and every p, person in roster.staff { keeps_rights(roster, person, kept[p]) }
    and every cover in roster.cover { keeps_cover(roster, cover, kept) }
}

// A period of cover has the people that it needs in every minute. If it was already short, it loses
// nobody who counts toward it.
pub spec fn keeps_cover(roster: Roster, cover: Cover, kept: [Kept]) -> Bool {
  require kept.size == roster.staff.size

  kind = kind_of(cover)
  every minute in cover.start..cover.end {
    on_duty(kind, roster.staff, kept, minute)
      >= min(cover.people, rostered_on(kind, roster.staff, minute))
  }
}

pub spec fn keeps_kind(roster: Roster, kind: Kind, kept: [Kept]) -> Bool {
  require kept.size == roster.staff.size

  every cover in roster.cover {
    if kind_of(cover) == kind { keeps_cover(roster, cover, kept) }
  }
}

// The plan breaks this kind of cover. It may break other kinds of other cover, but no other rule.
pub spec fn breaks_only_other_cover(roster: Roster, kept: [Kept], kind: Kind) -> Bool {
  opaque

  kept.size == roster.staff.size
    and every p, person in roster.staff { keeps_rights(roster, person, kept[p]) }
    and keeps_kind(roster, on_register, kept)
    and not keeps_kind(roster, kind, kept)
}

pub spec fn kind_of(cover: Cover) -> Kind {
  Kind { role: cover.role?.key, in_store: cover.in_store }
}

pub spec fn keeps_rights(roster: Roster, person: Person, kept: Kept) -> Bool {
  kept.size == person.shifts.size
    and every i, shift in person.shifts { is_fair_revision(roster, shift, kept[i]) }
    and keeps_hours(person, kept.sum(rest => length_of(rest)))
}

// Someone who was rostered for less than their guarantee loses nothing.
pub spec fn keeps_hours(person: Person, minutes: Int) -> Bool {
  rostered = person.shifts.sum(shift => shift.end - shift.start)
  minutes >= min(person.guaranteed, rostered) and every threshold in person.benefit_thresholds {
    if rostered >= threshold { minutes >= threshold }
  }
}

// A shift that has begun, or would be paid in full anyway, is left as it is. Any other may be
// removed, or shaved by whole steps to one piece of itself that's at least the minimum length.
pub spec fn is_fair_revision(roster: Roster, shift: Shift, kept: Shift?) -> Bool {
  if kept == shift { return true }
  notice = roster.notice
  if shift.start < notice.given_at { return false }
  if shift.start < notice.given_at + notice.owed and notice.late_pay == 100 { return false }
  rest = kept else return true
  shift.start <= rest.start
    and rest.end <= shift.end
    and (rest.start - shift.start) % roster.step == 0
    and (shift.end - rest.end) % roster.step == 0
    and rest.end - rest.start >= roster.minimum_shift
}

// The same plan, but with `rest` left of one shift.
pub spec fn revised(kept: [Kept], p: Int, i: Int, rest: Shift?) -> [Kept] {
  require 0 <= p < kept.size and 0 <= i < kept[p].size

  kept.with_item_at(p, kept[p].with_item_at(i, rest))
}

pub spec fn rostered_on(kind: Kind, staff: [Person], minute: Int) -> Int {
  staff.sum(person => person.shifts.count(shift => covers(kind, person, shift, minute)))
}

pub spec fn on_duty(kind: Kind, staff: [Person], kept: [Kept], minute: Int) -> Int {
  require kept.size == staff.size

  range_list(0, kept.size)
    .sum(p => kept[p].count(rest => rest is some(shift) and covers(kind, staff[p], shift, minute)))
}

// Someone counts only toward the roles that they hold, and their time off the registers counts only
// toward cover in the store.
pub spec fn covers(kind: Kind, person: Person, shift: Shift, minute: Int) -> Bool {
  shift.start <= minute < shift.end
    and (kind.role is none or any role in person.roles { kind.role == role.key })
    and (kind.in_store
      or every period in person.off_register { minute < period.start or period.end <= minute })
}

// The harm that roles are there to prevent: the store had someone who could lock up when that was
// needed, and the cuts sent them all home.
pub spec fn sends_last_holder_home(roster: Roster, kept: [Kept]) -> Bool {
  require kept.size == roster.staff.size

  any cover in roster.cover {
    cover.in_store
      and cover.people > 0
      and cover.role is some(role)
      and any minute in cover.start..cover.end {
        had_holder(roster.staff, role, minute) and not has_holder(roster.staff, kept, role, minute)
      }
  }
}

spec fn had_holder(staff: [Person], role: Role, minute: Int) -> Bool {
  any person in staff {
    person.roles.any(own => own.key == role.key)
      and person.shifts.any(shift => shift.start <= minute < shift.end)
  }
}

spec fn has_holder(staff: [Person], kept: [Kept], role: Role, minute: Int) -> Bool {
  require kept.size == staff.size

  any p, person in staff {
    person.roles.any(own => own.key == role.key)
      and kept[p].any(rest => rest is some(shift) and shift.start <= minute < shift.end)
  }
}

pub proof fn keeps_a_holder(roster: Roster, kept: [Kept]) {
  require keeps_rules(roster, kept)
  claim not sends_last_holder_home(roster, kept)

  prove every cover in roster.cover {
    every minute in cover.start..cover.end {
      if cover.in_store
          and cover.people > 0
          and cover.role is some(role)
          and had_holder(roster.staff, role, minute) {
        has_holder(roster.staff, kept, role, minute)
      }
    }
  } by {
    if cover.role is some(role) { holders_are_counted(roster.staff, kept, role, minute) }
  }
}

proof fn holders_are_counted(staff: [Person], kept: [Kept], role: Role, minute: Int) {
  require kept.size == staff.size

  spec kind = Kind { role: role.key, in_store: true }
  claim if had_holder(staff, role, minute) { rostered_on(kind, staff, minute) > 0 }
  claim if on_duty(kind, staff, kept, minute) > 0 { has_holder(staff, kept, role, minute) }
}

// Says whether `outer` has all the minutes of `inner`.
pub spec fn contains(outer: Shift?, inner: Shift?) -> Bool {
  part = inner else return true
  outer is some(whole) and whole.start <= part.start and part.end <= whole.end
}

pub spec fn length_of(kept: Shift?) -> Int {
  if kept is some(shift) { shift.end - shift.start } else { 0 }
}
