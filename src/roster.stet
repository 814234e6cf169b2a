// What the manager supplies: the week's shifts, the rules that protect them, and the budget.
import unicode
import ./times { Times }

pub const minutes_per_day = 24 * 60

// A week, with room for a shift that begins on its last day, and for a change of the clocks.
pub const horizon = 9 * minutes_per_day

// A time, counted in minutes from the start of the week.
pub type Minute = Int where 0 <= it <= horizon

// An amount of time within one week.
pub type Minutes = Int where 0 <= it <= horizon

pub type Length = Minutes where it > 0

pub type Money = Decimal(2)

// Pay for an hour. The upper limit is only there to keep the arithmetic from overflowing.
pub type Rate = Money where 0 < it <= 10_000_000

pub type Budget = Money where it >= 0

pub type Percent = Int where 0 <= it <= 100

// The minutes from `start` up to, but not including, `end`.
pub data Shift { start: Minute, end: Minute } where start < end

pub Shift is Ordered

pub fn Shift.minutes(self) -> Length { @end - @start }

// One person's shifts are in order, with time between them. If two overlapped, the person would
// count twice toward cover. If two touched, a shave where they meet would split a day's work, so
// that's one shift, even if only some of it is on the registers.
pub type Shifts = List<Shift> where every i in 1..it.size { it[i - 1].end < it[i].start }

pub proof fn are_in_order(shifts: Shifts) {
  claim every j in 0..shifts.size {
    every i in 0..j { shifts[i].end < shifts[j].start }
  }
}

// The minutes that someone was first rostered for in one week, and how many of them were cut.
pub data PastWeek { rostered: Minutes, lost: Minutes = 0 } where lost <= rostered

pub PastWeek is Ordered

// Something that only some people can do, such as locking up. `Role("Keys")` matches
// `Role("keys")`, since roles are compared by their keys, as names are.
pub type Role { pub readonly key: Text, pub readonly name: Text }

pub Role is Ordered

pub fn Role.new(name: Str) -> Role {
  require not name.is_blank()

  Role { key: unicode.name_key(name), name }
}

// A kind of cover says who counts toward it.
pub data Kind {
  role: Text?,     // The key of the role that they have to hold, if there is one.
  in_store: Bool,  // Whether their time off the registers counts too.
}

// Every other kind is "other cover".
pub const on_register = Kind { role: none, in_store: false }

pub data Person {
  name: Text,
  rate: Rate,
  shifts: Shifts,
  off_register: Shifts = [],  // The time within those that's other work, such as stocking.
  guaranteed: Minutes = 0,
  benefit_thresholds: List<Minutes> = [],
  offered: Minutes = 0,               // The most time off that they've volunteered for.
  offered_times: Times = Times([]),   // Or they offer all their work in these times, and no other.
  recent_weeks: List<PastWeek> = [],  // The oldest is first.
  roles: List<Role> = [],
}
  where offered == 0 or offered_times.periods.is_empty(),
    every period in off_register {
      any shift in shifts { shift.start <= period.start and period.end <= shift.end }
    }

pub Person is Ordered

pub fn Person.names_times(self) -> Bool { not @offered_times.periods.is_empty() }

// Returns how much time off they've volunteered for, in either way.
pub fn Person.minutes_offered(self) -> Int {
  if @names_times() { @shifts.sum(shift => @offered_times.minutes_of(shift)) } else { @offered }
}

pub fn Person.is_off_register(self, minute: Int) -> Bool {
  @off_register.any(period => period.start <= minute < period.end)
}

// Says whether this person holds the role that a kind of cover asks for, if it asks for one.
pub fn Person.qualifies_for(self, kind: Kind) -> Bool {
  key = kind.role else return true
  @roles.any(role => role.key == key)
}

// A stretch of a shift that's all on the registers, or all off them.
pub data Part { start: Minute, end: Minute, is_on_register: Bool }

pub Part is Ordered

// Returns the parts of one of this person's shifts, or of what's left of it, in order.
pub fn Person.parts(self, shift: Shift) -> List<Part> {
  claim never panics

  var parts = List<Part>(), at = shift.start
  for period in @off_register {
    (start, end) = (max(period.start, at), min(period.end, shift.end))
    if start >= end { continue }
    if at < start {
      parts.push(Part { start: at, end: start, is_on_register: true })
    }

    parts.push(Part { start, end, is_on_register: false })
    at = end
  }

  if at < shift.end {
    parts.push(Part { start: at, end: shift.end, is_on_register: true })
  }

  parts
}

pub fn Person.rostered(self) -> Minutes {
  claim never panics
  claim result == @shifts.sum(shift => shift.end - shift.start)

  proof fit_in_the_week(@shifts)
  @shifts.sum(shift => Int(shift.minutes()))
}

// One person's shifts don't overlap, so they can't add up to more than the week.
pub proof fn fit_in_the_week(shifts: Shifts) {
  claim shifts.size <= shifts.sum(shift => shift.end - shift.start) <= horizon

  prove every n in 1..=shifts.size {
    shifts[..n].sum(shift => shift.end - shift.start) <= shifts[n - 1].end
  }
}

// The limit is only there to keep the sum of their pay from overflowing.
pub type Staff = List<Person> where it.size <= 10_000_000

// This many people are needed throughout a period. Where periods of one kind overlap, the largest
// number applies.
pub data Cover {
  start: Minute,
  end: Minute,
  people: Size,
  role: Role? = none,      // Only its holders count.
  in_store: Bool = false,  // Time off the registers counts too.
} where start < end

pub fn Cover.kind(self) -> Kind { Kind { role: @role?.key, in_store: @in_store } }

// When the staff are told of the cuts, and what they're owed if that's late.
pub data Notice {
  given_at: Int,  // Minutes from the start of the week, so it's negative if they're told before.
  owed: u32 = 0,  // Minutes of notice.
  late_pay: Percent = 0,  // The part of their rate that's still paid for a minute removed late.
}

pub data Roster {
  staff: Staff,
  cover: List<Cover>,
  budget: Budget,
  minimum_shift: Length,
  step: Length = 15,  // Shifts are shaved by multiples of this.
  notice: Notice = Notice { given_at: 0 },
  week_end: Minute = 7 * minutes_per_day,  // It's earlier or later if the clocks change.
}

// Lists the kinds of cover, in the order of their first periods in `cover`.
pub fn Roster.kinds(self) -> List<Kind> {
  claim never panics
  claim every cover in @cover { result.has(cover.kind()) }
  claim every kind in result {
    any cover in @cover { cover.kind() == kind }
  }

  var kinds = List<Kind>()
  for cover in @cover { kinds.push_unique(cover.kind()) }
  kinds
}

pub fn Roster.other_kinds(self) -> List<Kind> { @kinds().filter(kind => kind != on_register) }

// Returns a text such as "keys in store". The role is spelled as in the kind's first period.
pub fn Roster.kind_name(self, kind: Kind) -> Text {
  first = @cover.first_where(cover => cover.kind() == kind)
    else panic("the roster has this kind of cover")
  place = if kind.in_store { "in store" } else { "on register" }
  if first.role is some(role) { "{role.name} {place}" } else { place }
}

// What's left of each of one person's shifts, in the same order. It's none for one that's removed.
pub type Kept = List<Shift?>

// Returns how long what's left of a shift is.
pub fn minutes_in(kept: Shift?) -> Minutes {
  if kept is some(shift) { shift.minutes() } else { 0 }
}

test "one person's shifts can't touch, overlap or be out of order" {
  first = Shift { start: 600, end: 900 }
  expect Shifts.of([first, Shift { start: 901, end: 1200 }]) is not none
  expect Shifts.of([first, Shift { start: each(900, 899), end: 1200 }]) is none
  expect Shifts.of([first, Shift { start: 0, end: 300 }]) is none
}

test "a shift has a part for each stretch on or off the registers" {
  (day, night) = (Shift { start: 0, end: 50 }, Shift { start: 90, end: 99 })
  off_register: Shifts = [Shift { start: 0, end: 10 }, Shift { start: 20, end: 30 }, night]
  ann = Person { name: "Ann", rate: 15, shifts: [day, night], off_register }
  expect ann.parts(day).map(part => (part.start, part.end, part.is_on_register))
    == [(0, 10, false), (10, 20, true), (20, 30, false), (30, 50, true)]
  expect ann.parts(Shift { start: 10, end: 25 }).map(part => (part.start, part.end))
    == [(10, 20), (20, 25)]
  expect ann.parts(night) == [Part { start: 90, end: 99, is_on_register: false }]
}
