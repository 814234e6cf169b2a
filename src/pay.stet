// What a roster costs, and what a cut saves. Each person's amounts are rounded to the nearest cent
// once for the whole week, with halves going up.
import ./roster { Kept, Money, Notice, Percent, Person, Rate, Roster, Shift, minutes_in }

// What one person loses, and what that saves the store.
pub data Loss { minutes: Int, wages: Money, late_pay: Money }

pub fn Loss.saving(self) -> Money { @wages - @late_pay }

pub fn is_late(shift: Shift, notice: Notice) -> Bool { shift.start - notice.owed < notice.given_at }

// Returns the cost of the roster before any cut.
pub fn cost(roster: Roster) -> Money {
  claim result.units == cents_rostered(roster.staff)

  roster.staff.sum(person => pay_for(person.rostered(), person.rate, 100))
}

// Returns what a person loses if they keep only this much of their shifts.
pub fn loss(person: Person, kept: Kept, notice: Notice) -> Loss {
  require kept.size == person.shifts.size
  claim is_priced(result, person, kept, notice)

  var minutes = 0, late_minutes = 0
  for i, shift in person.shifts {
    invariant minutes == range_list(0, i).sum(j => removed_from(person, kept, j))
    invariant late_minutes == range_list(0, i).sum(j => removed_late(person, kept, j, notice))

    removed = shift.minutes() - minutes_in(kept[i])
    minutes += removed
    if is_late(shift, notice) { late_minutes += removed }
  }

  Loss {
    minutes,
    wages: pay_for(minutes, person.rate, 100),
    late_pay: pay_for(late_minutes, person.rate, notice.late_pay),
  }
}

fn pay_for(minutes: Int, rate: Rate, percent: Percent) -> Money {
  claim is_nearest_cent(result, minutes, rate, percent)

  Money.units((minutes * rate.units * percent + 3000).floor_div(6000))
}

// A loss is the removed minutes at the person's rate, with late pay on those that were removed
// without enough notice.
pub spec fn is_priced(loss: Loss, person: Person, kept: Kept, notice: Notice) -> Bool {
  shifts = range_list(0, person.shifts.size)
  late_minutes = shifts.sum(i => removed_late(person, kept, i, notice))
  loss.minutes == shifts.sum(i => removed_from(person, kept, i))
    and is_nearest_cent(loss.wages, loss.minutes, person.rate, 100)
    and is_nearest_cent(loss.late_pay, late_minutes, person.rate, notice.late_pay)
}

pub spec fn cents_rostered(staff: [Person]) -> Int {
  staff.sum(person => {
    minutes = person.shifts.sum(shift => shift.end - shift.start)
    (minutes * person.rate.units + 30).floor_div(60)
  })
}

// The amount is a percentage of the pay for these minutes. Both sides are in 6,000ths of a cent.
pub spec fn is_nearest_cent(amount: Money, minutes: Int, rate: Rate, percent: Int) -> Bool {
  -3000 < amount.units * 6000 - minutes * rate.units * percent <= 3000
}

spec fn removed_from(person: Person, kept: Kept, i: Int) -> Int {
  shift = person.shifts.get(i) else return 0
  left = if kept.get(i) is some(some(rest)) { rest.end - rest.start } else { 0 }
  shift.end - shift.start - left
}

spec fn removed_late(person: Person, kept: Kept, i: Int, notice: Notice) -> Int {
  shift = person.shifts.get(i) else return 0
  if shift.start < notice.given_at + notice.owed { removed_from(person, kept, i) } else { 0 }
}
