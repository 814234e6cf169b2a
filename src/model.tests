// A slow and obvious reading of the spec, which calls none of the library's code. The rules on
// offers are in offer_model.tests, and those on waste in waste_model.tests.
import ./roster { Cover, Kept, PastWeek, Person, Roster, Shift }

pub fn length(kept: Shift?) -> Int {
  if kept is some(shift) { shift.end - shift.start } else { 0 }
}

pub fn uncut(roster: Roster) -> List<Kept> {
  roster.staff.map(person => person.shifts.map(shift => some(shift)))
}

pub fn minutes_lost(person: Person, kept: Kept) -> Int {
  person.shifts.sum(shift => length(shift)) - kept.sum(rest => length(rest))
}

pub fn all_minutes_lost(roster: Roster, kept: [Kept]) -> List<Int> {
  List.filled_by(kept.size, p => minutes_lost(roster.staff[p], kept[p]))
}

// Says whether `outer` has all the minutes of `inner`.
pub fn contains(outer: Shift?, inner: Shift?) -> Bool {
  part = inner else return true
  outer is some(whole) and whole.start <= part.start and part.end <= whole.end
}

pub fn is_paid_anyway(roster: Roster, shift: Shift) -> Bool {
  roster.notice.late_pay == 100 and shift.start < roster.notice.given_at + roster.notice.owed
}

pub fn cuts_for_nothing(roster: Roster, kept: [Kept]) -> Bool {
  any p, person in roster.staff {
    any i, shift in person.shifts { is_paid_anyway(roster, shift) and kept[p][i] != shift }
  }
}

// Returns the plans that have the best score.
pub fn best_of(roster: Roster, plans: [List<Kept>]) -> List<List<Kept>> {
  best = plans.map(kept => score(roster, kept)).min()
  plans.filter(kept => score(roster, kept) == best)
}

// Lists all that may be left of a shift, if it's shaved in whole steps.
pub fn revisions(roster: Roster, shift: Shift) -> List<Shift?> {
  var all: List<Shift?> = [shift]
  if shift.start < roster.notice.given_at { return all }
  all.push(none)
  steps = length(shift) / roster.step
  for front in 0..=steps {
    for back in 0..=steps {
      (start, end) = (shift.start + front * roster.step, shift.end - back * roster.step)
      if front + back > 0 and end - start >= roster.minimum_shift {
        all.push(Shift { ..shift, start, end })
      }
    }
  }

  all
}

pub fn keeps_hours(roster: Roster, kept: [Kept]) -> Bool {
  for p, person in roster.staff {
    before = person.shifts.sum(shift => length(shift))
    after = kept[p].sum(rest => length(rest))
    if after < before and after < person.guaranteed { return false }
    if person.benefit_thresholds.any(threshold => after < threshold <= before) { return false }
  }

  true
}

pub fn keeps_cover(roster: Roster, kept: [Kept]) -> Bool {
  // The numbers of people who are needed and present only change at these times.
  var times = roster.cover.map(cover => cover.start)
  before = uncut(roster)
  for own in before + kept {
    for shift in own.filter_map(rest => rest) { times.extend([shift.start, shift.end]) }
  }

  for person in roster.staff {
    for period in person.off_register { times.extend([period.start, period.end]) }
  }

  for cover in roster.cover {
    for time in times {
      if not (cover.start <= time < cover.end) { continue }
      present = counted(roster, cover, kept, time)
      if present < cover.people and present < counted(roster, cover, before, time) { return false }
    }
  }

  true
}

// Returns the cents by which the revised roster is over the budget, or else 0.
pub fn cents_short(roster: Roster, kept: [Kept]) -> Int {
  var total = 0
  for p, person in roster.staff {
    rostered = person.shifts.sum(shift => length(shift))
    late = minutes_lost_late(roster, person, kept[p])
    on_time = minutes_lost(person, kept[p]) - late
    unpaid = on_time * 100 + late * (100 - roster.notice.late_pay)
    total += cents(person, rostered * 100) - cents(person, unpaid)
  }

  max(total - roster.budget.units, 0)
}

pub fn minutes_lost_late(roster: Roster, person: Person, kept: Kept) -> Int {
  var late = 0
  for i, shift in person.shifts {
    if shift.start - roster.notice.given_at < roster.notice.owed {
      late += length(shift) - length(kept[i])
    }
  }

  late
}

pub fn late_cents(roster: Roster, person: Person, kept: Kept) -> Int {
  cents(person, minutes_lost_late(roster, person, kept) * roster.notice.late_pay)
}

pub fn cents(person: Person, minute_percents: Int) -> Int {
  person.rate.units.mul_div(minute_percents, 60 * 100, :half_up) else panic("the pay is small")
}

// Returns how many people count toward this cover's kind.
pub fn counted(roster: Roster, cover: Cover, kept: [Kept], time: Int) -> Int {
  var present = 0
  for p, own in kept {
    if own.any(rest => counts_toward(cover, roster.staff[p], rest, time)) { present += 1 }
  }

  present
}

pub fn counts_toward(cover: Cover, person: Person, kept: Shift?, time: Int) -> Bool {
  shift = kept else return false
  is_there = if cover.in_store {
    shift.start <= time < shift.end
  } else {
    covers(person, kept, time)
  }

  role = cover.role else return is_there
  is_there and person.roles.any(held => held.name.equals_no_case_ascii(role.name))
}

// Says whether someone is on the registers.
pub fn covers(person: Person, kept: Shift?, time: Int) -> Bool {
  kept is some(shift)
    and shift.start <= time < shift.end
    and not person.off_register.any(period => period.start <= time < period.end)
}

pub fn is_other(cover: Cover) -> Bool { cover.in_store or cover.role is not none }

pub fn kind_name(cover: Cover) -> Text {
  prefix = cover.role.map(role => "{role.name} ") else ""
  if cover.in_store { "{prefix}in store" } else { "{prefix}on register" }
}

// Returns the periods of each kind of other cover, in the order that the kinds first appear.
pub fn other_cover(roster: Roster) -> List<List<Cover>> {
  roster.cover.filter(is_other).group_by(cover => kind_name(cover).lower_ascii()).values()
}

// Lists the shifts that some further cut would take from other cover, while breaking no other rule.
// Each has its person, what's left of it, and the kinds that such cuts would break.
pub fn held_shifts(roster: Roster, kept: [Kept]) -> List<(Size, Shift, List<Text>)> {
  registers = Roster { ..roster, cover: roster.cover.filter(cover => not is_other(cover)) }
  var held = List<(Size, Shift, List<Text>)>()
  for p, person in roster.staff {
    for i, shift in person.shifts {
      left = kept[p][i] else continue
      if is_paid_anyway(roster, shift) { continue }

      var plans = List<List<Kept>>()
      for revision in revisions(roster, shift).filter(rest => contains(left, rest)) {
        var other = copy kept
        other[p][i] = revision
        if keeps_hours(roster, other) and keeps_cover(registers, other) { plans.push(other) }
      }

      broken = other_cover(roster).filter(cover => {
        plans.any(other => not keeps_cover(Roster { ..roster, cover }, other))
      })

      if not broken.is_empty() {
        held.push((p, left, broken.map(cover => kind_name(cover[0]))))
      }
    }
  }

  held
}

// Lists every revised roster that keeps the rules.
pub fn all_plans(roster: Roster) -> List<List<Kept>> {
  var plans: List<List<Kept>> = [uncut(roster)]
  for p, person in roster.staff {
    for i, shift in person.shifts {
      var longer = List<List<Kept>>()
      for plan in plans {
        for revision in revisions(roster, shift) {
          var next = copy plan
          next[p][i] = revision
          if keeps_hours(roster, next) and keeps_cover(roster, next) { longer.push(next) }
        }
      }

      plans = longer
    }
  }

  plans
}

// Returns the minutes that count as rostered in a person's recent weeks, and as lost.
pub fn recent(roster: Roster, person: Person) -> (Int, Int) {
  (rostered, lost) = add_up(person.recent_weeks)
  longest = roster.staff.map(other => other.recent_weeks.size).max() else 0
  missing = longest - person.recent_weeks.size
  credited = missing * person.shifts.sum(shift => length(shift))
  losers = roster.staff
    .filter(other => other.recent_weeks.size == longest)
    .map(other => add_up(other.recent_weeks[..missing]))
    .filter(((_, part)) => part > 0)

  // The first of up to four, the second of five to eight, and so on.
  place = losers.size.ceil_div(4)
  for (whole, part) in losers {
    above = losers.count(other => other.1 * whole > part * other.0)
    level = losers.count(other => other.1 * whole == part * other.0)
    if above < place <= above + level {
      return (rostered + credited, lost + (2 * credited * part + whole) / (2 * whole))
    }
  }

  (rostered + credited, lost)
}

fn add_up(weeks: [PastWeek]) -> (Int, Int) {
  (weeks.sum(week => Int(week.rostered)), weeks.sum(week => Int(week.lost)))
}

// Lower is better: first the cents over the budget, then the shares lost in millionths, from the
// largest down, and then the cents of late pay.
pub fn score(roster: Roster, kept: [Kept]) -> (Int, List<Int>, Int) {
  var shares = List<Int>(), late_pay = 0
  for p, person in roster.staff {
    late_pay += late_cents(roster, person, kept[p])
    (was_rostered, was_lost) = recent(roster, person)
    rostered = person.shifts.sum(shift => length(shift)) + was_rostered
    lost = minutes_lost(person, kept[p]) + was_lost
    if rostered > 0 { shares.push(lost * 1_000_000 / rostered) }
  }

  (cents_short(roster, kept), shares.sorted().reversed(), late_pay)
}
