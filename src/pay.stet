// What a roster costs, and what a cut saves. Each person's amounts are rounded to the nearest cent
// once for the whole week, with halves going up.
import ./roster { Kept, Minutes, Money, Notice, Person, Rate, Roster, Shift, minutes_in }
import ./rules

// What one person loses, and what that saves the store once their late pay is taken off.
pub data Loss { minutes: Minutes, late_pay: Wages, saving: Wages }

// The most is a whole week at the highest rate.
pub type Wages = Money where 0 <= it <= 2_160_000_000

pub fn is_late(shift: Shift, notice: Notice) -> Bool { shift.start - notice.owed < notice.given_at }

// Says whether cutting this shift would save nothing.
pub fn is_paid_anyway(shift: Shift, notice: Notice) -> Bool {
  notice.late_pay == 100 and is_late(shift, notice)
}

// Returns the cost of the roster before any cut.
pub fn cost(roster: Roster) -> Money {
  claim never panics
  claim result.units == cents_rostered(roster.staff) and result >= 0

  roster.staff.sum(person => pay_for(person.rostered() * 100, person.rate))
}

// Returns what a person loses if they keep only this much of their shifts.
pub fn loss(person: Person, kept: Kept, notice: Notice) -> Loss {
  require kept.size == person.shifts.size
  proved require every i, shift in person.shifts { minutes_in(kept[i]) <= shift.minutes() }
  claim never panics
  claim is_priced(result, person, kept, notice)
  claim result.saving.units == cents_saved(person, kept, notice)
  claim result.minutes
    == person.shifts.sum(shift => shift.end - shift.start) - kept.sum(rest => rules.length_of(rest))

  var minutes = 0, late_minutes = 0
  for i, shift in person.shifts {
    // No more is removed late than is removed, and no more is removed than was rostered.
    invariant 0 <= late_minutes <= minutes <= person.shifts[..i].sum(done => done.end - done.start)
    invariant minutes <= if i == 0 { 0 } else { person.shifts[i - 1].end }

    // This is the sum that `is_priced` takes late pay on.
    invariant late_minutes == range_list(0, i).sum(j => removed_late(person, kept, j, notice))

    removed = shift.minutes() - minutes_in(kept[i])
    minutes += removed
    if is_late(shift, notice) { late_minutes += removed }
  }

  Loss {
    minutes,
    late_pay: pay_for(late_minutes * notice.late_pay, person.rate),
    saving: saving_on(minutes, late_minutes, person.rate, notice),
  }
}

// The subtraction comes before the rounding, or a larger cut could seem to save a cent less.
pub fn saving_on(minutes: Minutes, late_minutes: Minutes, rate: Rate, notice: Notice) -> Wages {
  proved require late_minutes <= minutes

  pay_for(minutes * 100 - late_minutes * notice.late_pay, rate)
}

// The time is in hundredths of a minute, so that a percentage of it is exact.
fn pay_for(time: Int, rate: Rate) -> Money {
  claim is_nearest_cent(result, time * rate.units)

  Money.units((time * rate.units + 3000).floor_div(6000))
}

// The saving is the removed minutes at the person's rate, less late pay on those that were removed
// without enough notice.
pub spec fn is_priced(loss: Loss, person: Person, kept: Kept, notice: Notice) -> Bool {
  shifts = range_list(0, person.shifts.size)
  late_minutes = shifts.sum(i => removed_late(person, kept, i, notice))
  wages = loss.minutes * 100 * person.rate.units
  late_pay = late_minutes * notice.late_pay * person.rate.units
  loss.minutes == shifts.sum(i => removed_from(person, kept, i))
    and is_nearest_cent(loss.saving, wages - late_pay)
    and is_nearest_cent(loss.late_pay, late_pay)
}

pub spec fn cents_saved(person: Person, kept: [Shift?], notice: Notice) -> Int {
  (time_unpaid(person, kept, notice) * person.rate.units + 3000).floor_div(6000)
}

// In hundredths of a minute.
spec fn time_unpaid(person: Person, kept: [Shift?], notice: Notice) -> Int {
  shifts = range_list(0, person.shifts.size)
  shifts.sum(i => removed_from(person, kept, i)) * 100
    - shifts.sum(i => removed_late(person, kept, i, notice)) * notice.late_pay
}

pub proof fn uncut_saves_nothing(person: Person, kept: Kept, notice: Notice) {
  require kept.size == person.shifts.size and every i, shift in person.shifts { kept[i] == shift }
  claim cents_saved(person, kept, notice) == 0
}

// Keeping more of a shift never saves more.
pub proof fn longer_saves_less(
  person: Person,
  kept: Kept,
  i: Int,
  short: Shift?,
  long: Shift?,
  notice: Notice,
) {
  require 0 <= i < kept.size and kept.size == person.shifts.size
  require rules.length_of(short) <= rules.length_of(long)
  claim cents_saved(person, kept.with_item_at(i, long), notice)
    <= cents_saved(person, kept.with_item_at(i, short), notice)

  spec (a, b) = (kept.with_item_at(i, long), kept.with_item_at(i, short))
  spec shifts = range_list(0, person.shifts.size)
  spec more =
    shifts.sum(j => removed_from(person, b, j)) - shifts.sum(j => removed_from(person, a, j))
  spec more_late = shifts.sum(j => removed_late(person, b, j, notice))
    - shifts.sum(j => removed_late(person, a, j, notice))

  // Late pay is owed on no more than the extra minutes, and at no more than the full rate.
  prove more_late <= more
}

pub spec fn cents_rostered(staff: [Person]) -> Int {
  staff.sum(person => {
    minutes = person.shifts.sum(shift => shift.end - shift.start)
    (minutes * person.rate.units + 30).floor_div(60)
  })
}

// `exact` is in 6,000ths of a cent, as minutes times a percentage times cents an hour is.
pub spec fn is_nearest_cent(amount: Money, exact: Int) -> Bool {
  -3000 < amount.units * 6000 - exact <= 3000
}

spec fn removed_from(person: Person, kept: [Shift?], i: Int) -> Int {
  shift = person.shifts.get(i) else return 0
  left = if kept.get(i) is some(some(rest)) { rest.end - rest.start } else { 0 }
  shift.end - shift.start - left
}

spec fn removed_late(person: Person, kept: [Shift?], i: Int, notice: Notice) -> Int {
  shift = person.shifts.get(i) else return 0
  if shift.start < notice.given_at + notice.owed { removed_from(person, kept, i) } else { 0 }
}
