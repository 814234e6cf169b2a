// Reads the manager's file, whose format README.md describes.
import json { Json }
import tzdata
import unicode
import zone
import ./roster {
  Budget, Cover, Kind, Length, Notice, PastWeek, Percent, Person, Rate, Role, Roster, Shift, Shifts,
  Staff, horizon,
}
import ./times { Times }
import ./week { FirstDay, Period, Week, Weekday, hours_text, read_hours_and_minutes }

pub data Input { roster: Roster, week: Week }

pub data Invalid { message: Text }

pub fn parse(source: [u8]) -> Input {
  file = json.decode_strict<RosterFile>(source) catch e { fail Invalid { message: "{e}" } }
  clocks = tzdata.load(file.time_zone)
    else fail Invalid { message: "there's no time zone called {file.time_zone}" }
  week = Week(file.week_starts, clocks)

  var staff = List<Person>(), names = Set<Text>()
  for entry in file.staff {
    if not names.add(unicode.name_key(entry.name)) { fail entry.invalid("is listed twice") }
    staff.push(entry.to_person(week))
  }

  check_roles_are_held(file.cover, staff)
  roster = Roster {
    staff: Staff.of(staff) else fail Invalid { message: "there are too many staff to add up" },
    cover: all_cover(file.cover, week),
    budget: file.budget,
    minimum_shift: file.minimum_shift_hours.minutes,
    step: file.step_minutes,
    notice: file.notice.map(entry => entry.to_notice(week)) else Notice { given_at: 0 },
    week_end: week.minute_on(7, 0),
  }

  Input { roster, week }
}

data RosterFile is Json {
  week_starts: FirstDay,
  time_zone: Text = "UTC",
  budget: Budget,
  minimum_shift_hours: ShiftHours,
  step_minutes: Length = 15,
  notice: NoticeEntry?,
  cover: List<CoverEntry>,
  staff: List<PersonEntry>,
}

data NoticeEntry { given: zone.LocalTime, owed_hours: Hours, late_pay_percent: Percent }

data CoverEntry {
  days: Days?,
  time: Clear<Period>,
  people: Size,
  role: Name?,
  in_store: Bool = false,
}

data PersonEntry {
  name: Name,
  rate: Rate,
  roles: List<Name> = [],
  shifts: List<Clear<ShiftEntry>> = [],
  off_register_shifts: List<Clear<ShiftEntry>> = [],
  guaranteed_hours: WeekHours = Hours { minutes: 0 },
  benefit_thresholds: List<WeekHours> = [],
  volunteer_hours: WeekHours = Hours { minutes: 0 },
  volunteer_times: List<Clear<ShiftEntry>> = [],
  recent_weeks: List<PastWeekEntry> = [],
}

data PastWeekEntry { rostered: WeekHours, lost: WeekHours = Hours { minutes: 0 } }
  where lost.minutes <= rostered.minutes, "can't have lost more hours than were rostered"

type Name = Text where not it.is_blank(), "can't be blank"
type Days = List<Weekday> where not it.is_empty(), "needs a day, or leave it out for every day"
type WeekHours = Hours where it.minutes <= 168 * 60, "can't be more than the 168 hours of a week"
type ShiftHours = WeekHours where it.minutes > 0, "must be more than 0"

// A period or a shift that can't have been meant by the 12-hour clock, as 9:00-5:00 could.
data Clear<T> { value: T }

Clear<T: HasPeriod + Plain> is StandIn {
  rejection = "would run overnight, since times use the 24-hour clock: "
    + "write 17:00 for 5 pm, or 05:00 for 5 am"

  fn stand_in(self) -> T { @value }

  fn from_stand_in(take value: T) -> Clear<T>? {
    if value.as_period().looks_12_hour { none } else { Clear { value } }
  }
}

trait HasPeriod { as_period(self) -> Period uses nothing }

Period is HasPeriod {
  fn as_period(self) -> Period { self }
}

ShiftEntry is HasPeriod {
  fn as_period(self) -> Period { @period }
}

// Written as 7.5 or "7:30".
data Hours { minutes: u32 }

type DecimalHours = Decimal(2)

Hours is Shown {
  fn text(self) -> Text { hours_text(@minutes) }
}

Hours is FromText {
  is_number = true
  misfit = "must be hours that come to whole minutes, such as 7.5 or \"7:20\""

  fn read(text: Str) -> Hours? {
    if text.has(':') { return Hours { minutes: try read_hours_and_minutes(text) } }
    hundredths = try u32.of((try DecimalHours.read(text)).units)
    if hundredths % 5 != 0 { return none }
    Hours { minutes: hundredths / 5 * 3 }
  }
}

// Written as "mon 06:00-14:00".
data ShiftEntry { day: Weekday, period: Period }

ShiftEntry is Shown {
  fn text(self) -> Text { "{@day.name} {@period}" }
}

ShiftEntry is FromText {
  misfit = "must be a day and two different times, such as \"mon 06:00-14:00\""

  fn read(text: Str) -> ShiftEntry? {
    (day, period) = text.cut(' ')
    ShiftEntry {
      day: try Weekday.from_name(day.lower_ascii()),
      period: try Period.read(try period),
    }
  }
}

// Returns none if the clocks skip all of it.
fn ShiftEntry.in_week(self, week: Week) -> Shift? {
  day = week.day_of(@day)
  (start, end) = (week.minute_on(day, @period.start), week.minute_on(day, @period.end))
  if start == end { none } else { Shift { start, end } }
}

fn NoticeEntry.to_notice(self, week: Week) -> Notice {
  Notice {
    given_at: week.minute_at(@given),
    owed: @owed_hours.minutes,
    late_pay: @late_pay_percent,
  }
}

// A role that nobody holds is probably misspelled, and would protect nobody's shifts.
fn check_roles_are_held(entries: [CoverEntry], staff: [Person]) {
  for entry in entries {
    role = entry.role else continue
    kind = entry.kind()
    if not staff.any(person => person.qualifies_for(kind)) {
      fail Invalid { message: "cover needs the role {role}, which nobody holds" }
    }
  }
}

fn CoverEntry.kind(self) -> Kind {
  Kind { role: @role.map(name => Role(name).key), in_store: @in_store }
}

// A kind's first entry sets its place and its spelling, even if the clocks skip that entry's time.
fn all_cover(entries: [CoverEntry], week: Week) -> List<Cover> {
  var periods = List<Cover>()
  for _, group in entries.group_by(entry => entry.kind()) {
    role = group[0].role.map(name => Role(name))
    for entry in group { periods.append(entry.to_cover(role, week)) }
  }

  periods
}

// Cover repeats every week. The days on either side of this one count too, or the end of the last
// night's shift could be cut while the store is open.
fn CoverEntry.to_cover(self, role: Role?, week: Week) -> List<Cover> {
  var periods = List<Cover>()
  for day in -1..=7 {
    if @days is some(days) and not days.has(week.weekday(day)) { continue }
    start = max(week.minute_on(day, @time.value.start), 0)
    end = min(week.minute_on(day, @time.value.end), horizon)
    if start < end {
      periods.push(Cover { start, end, people: @people, role, in_store: @in_store })
    }
  }

  periods
}

fn PersonEntry.to_person(self, week: Week) -> Person {
  (on_register, off_register) = (@to_shifts(@shifts, week), @to_shifts(@off_register_shifts, week))
  shifts = @checked(joined((on_register + off_register).sorted()))
  if @volunteer_hours.minutes > 0 and not @volunteer_times.is_empty() {
    fail @invalid("can't have both volunteer_times and volunteer_hours")
  }

  Person {
    name: @name,
    rate: @rate,
    shifts,
    off_register,
    guaranteed: @guaranteed_hours.minutes,
    benefit_thresholds: @benefit_thresholds.map(threshold => threshold.minutes),
    offered: @volunteer_hours.minutes,
    offered_times: Times(@volunteer_times.filter_map(entry => entry.value.in_week(week))),
    recent_weeks: @recent_weeks.map(past => PastWeek {
      rostered: past.rostered.minutes,
      lost: past.lost.minutes,
    }),
    roles: @roles.map(name => Role(name)),
  }
}

// Two periods of the same kind may not even touch.
fn PersonEntry.to_shifts(self, entries: [Clear<ShiftEntry>], week: Week) -> Shifts {
  @checked(entries.map(entry => @to_shift(entry.value, week)).sorted())
}

// Periods that touch are the parts of one shift. Any that overlap are left as they are.
fn joined(periods: [Shift]) -> List<Shift> {
  var shifts = List<Shift>()
  for period in periods {
    if edit shifts.last() is some(shift) and shift.end == period.start {
      shift.end = period.end
    } else {
      shifts.push(period)
    }
  }

  shifts
}

fn PersonEntry.checked(self, take shifts: List<Shift>) -> Shifts {
  Shifts.of(shifts) else fail @invalid("has two shifts that overlap, or have no time between them")
}

fn PersonEntry.to_shift(self, entry: ShiftEntry, week: Week) -> Shift {
  entry.in_week(week) else fail @invalid("has a shift that the clocks skip: {entry}")
}

fn PersonEntry.invalid(self, problem: Str) -> Invalid { Invalid { message: "{@name} {problem}" } }
