// Makes up a manager's file, along with what it means. It has its own calendar and clock changes,
// and calls none of the code that reads a file or converts times.
import random
import ./roster { Cover, Money, Notice, PastWeek, Person, Role, Roster, Shift, horizon }
import ./samples { naming, part_of_cost, random_role }

pub const day = 24 * 60

// Each starts on a Monday. In Chicago, the clocks move at 02:00 on the Sunday after it.
pub table Month | number: Int | title: Str | monday: Int | clocks_move: Int {
  january       | 1           | "Jan"      | 11          | 0
  march         | 3           | "Mar"      | 8           | 60
  november      | 11          | "Nov"      | 1           | -60
}

// `offset` is the days from the month's Monday to the first day of the week.
pub data Calendar { month: Month, offset: Int }

pub fn Calendar.weekday(self, index: Int) -> Str {
  ["Mon", "Tue", "Wed", "Thu", "Fri", "Sat", "Sun"][(@offset + index).floor_mod(7)]
}

pub fn Calendar.day_of_month(self, index: Int) -> Int { @month.monday + @offset + index }

// Returns the minutes that really pass from the start of the week until the clocks first show a
// time, or jump past it.
pub fn Calendar.elapsed(self, on_clock: Int) -> Int {
  change = (6 - @offset) * day + 120
  if on_clock < change { on_clock } else { max(on_clock - @month.clocks_move, change) }
}

pub data File { text: Text, calendar: Calendar, roster: Roster }

// Most shifts are around two nights in a row, so that they overlap. One is often the night that the
// clocks change, or the last of the week.
pub fn random_file(seed: Int, has_roles: Bool = false, has_times: Bool = false) -> File {
  var rng = random.new(seed)
  calendar = Calendar { month: Month.all[rng.below(3)], offset: rng.below(7) }
  busy = [max(5 - calendar.offset, 0), 6, rng.below(7)][rng.below(3)]

  var staff =
    List.filled_by(rng.between(2, 5), p => random_person(edit rng, "P{p}", calendar, busy))
  var cover = List.filled_by(rng.between(1, 3), _ => random_cover(edit rng, calendar))
  if has_roles {
    staff = staff.map(((text, person)) => add_roles(edit rng, text, person))
    held = staff.flat_map(((_, person)) => person.roles)
    for _ in 0..rng.between(1, 5) {
      entry = random_other_cover(edit rng, calendar, held)
      cover.insert(rng.between(0, cover.size), entry)
    }
  }

  if has_times {
    staff = staff.map(((text, person)) => add_times(edit rng, text, person, calendar, busy))
  }

  notice = if rng.chance(0.6) { random_notice(edit rng, calendar, busy) } else { none }
  people = staff.map(entry => entry.1)
  roster = Roster {
    staff: people,
    cover: cover.flat_map(entry => entry.1),
    budget: part_of_cost(people, rng.between(30, 105)),
    minimum_shift: rng.between(4, 16) * 15,
    step: [15, 20, 30, 60][rng.below(4)],
    notice: notice.map(entry => entry.1) else Notice { given_at: 0 },
    week_end: calendar.elapsed(7 * day),
  }

  text = """
    \{"week_starts": "{date_text(calendar, 0)}", "time_zone": "America/Chicago",
     "budget": {roster.budget}, "step_minutes": {roster.step}, {notice.map(entry => entry.0) else ""}
     "minimum_shift_hours": {hours_text(roster.minimum_shift)},
     "cover": [{cover.map(entry => entry.0).join(", ")}],
     "staff": [{staff.map(entry => entry.0).join(",\n")}]}
    """
  File { text, calendar, roster }
}

fn random_person(edit rng: random.Rng, name: Str, calendar: Calendar, busy: Int) -> (Text, Person) {
  var shifts = List<Shift>(), away = List<Shift>()
  var on_register = List<Text>(), off_register = List<Text>()
  for index in 0..7 {
    if not rng.chance(if busy - 1 <= index <= busy { 0.8 } else { 0.05 }) { continue }

    // A start after midnight falls on the next day.
    start = index * day + rng.between(16 * 12, 27 * 12) * 5
    end = start + rng.between(2 * 12, 10 * 12) * 5
    if start >= 7 * day { continue }

    shifts.push(Shift { start: calendar.elapsed(start), end: calendar.elapsed(end) })

    var is_on_register = rng.chance(0.75)
    for (from, to) in random_parts(edit rng, calendar, start, end) {
      if not is_on_register {
        away.push(Shift { start: calendar.elapsed(from), end: calendar.elapsed(to) })
      }

      edit listed = if is_on_register { on_register } else { off_register }
      entry = "\"{calendar.weekday(from / day)} {clock_text(from)}-{clock_text(to)}\""
      listed.insert(rng.between(0, listed.size), entry)
      is_on_register = not is_on_register
    }
  }

  past = List.filled_by(rng.below(3), _ => (rng.between(600, 2400), rng.below(300)))
  person = Person {
    name,
    rate: Money.units(rng.between(1200, 2200)),
    shifts,
    off_register: away,
    guaranteed: if rng.chance(0.3) { rng.below(48) * 15 } else { 0 },
    benefit_thresholds: List.filled_by(rng.below(4) / 2, _ => rng.below(200) * 5),
    offered: if rng.chance(0.3) { rng.below(24) * 15 } else { 0 },
    recent_weeks: past.map(((rostered, lost)) => PastWeek { rostered, lost }),
  }

  weeks =
    past.map(((was, lost)) => "\{\"rostered\": {hours_text(was)}, \"lost\": {hours_text(lost)}}")
  text = """
    \{"name": "{name}", "rate": {person.rate}, "recent_weeks": [{weeks.join(", ")}],
     "shifts": [{on_register.join(", ")}], "off_register_shifts": [{off_register.join(", ")}],
     "guaranteed_hours": {hours_text(person.guaranteed)},
     "benefit_thresholds": [{person.benefit_thresholds.map(least => hours_text(least)).join(", ")}],
     "volunteer_hours": {hours_text(person.offered)}}
    """
  (text, person)
}

fn add_roles(edit rng: random.Rng, text: Str, person: Person) -> (Text, Person) {
  roles = List.filled_by(rng.below(4), _ => random_role(edit rng))
  names = roles.map(role => "\"{role.name}\"").join(", ")
  ("\{\"roles\": [{names}], {text[1..]}", Person { ..person, roles })
}

// Someone who offers hours gets an empty list.
fn add_times(
  edit rng: random.Rng,
  text: Str,
  person: Person,
  calendar: Calendar,
  busy: Int,
) -> (Text, Person) {
  var periods = List<Shift>(), entries = List<Text>()
  for _ in 0..if person.offered > 0 { 0 } else { rng.below(5) } {
    start = (busy * day + rng.between(-24, 60) * 30).floor_mod(7 * day)
    end = start + rng.between(1, 96) * 10
    entries.push("\"{calendar.weekday(start / day)} {clock_text(start)}-{clock_text(end)}\"")
    if calendar.elapsed(start) < calendar.elapsed(end) {
      periods.push(Shift { start: calendar.elapsed(start), end: calendar.elapsed(end) })
    }
  }

  volunteer = if entries.is_empty() { person } else { naming(person, periods) }
  ("\{\"volunteer_times\": [{entries.join(", ")}], {text[1..]}", volunteer)
}

// Divides a shift by the clock. Each part has to start within the week, and take some real time.
fn random_parts(
  edit rng: random.Rng,
  calendar: Calendar,
  start: Int,
  end: Int,
) -> List<(Int, Int)> {
  var parts = List<(Int, Int)>(), from = start
  while rng.chance(0.4) {
    to = from + rng.between(1, 48) * 5
    if to < 7 * day and calendar.elapsed(from) < calendar.elapsed(to) < calendar.elapsed(end) {
      parts.push((from, to))
      from = to
    }
  }

  parts + [(from, end)]
}

fn random_cover(edit rng: random.Rng, calendar: Calendar) -> (Text, List<Cover>) {
  start = if rng.chance(0.3) { 0 } else { rng.below(48) * 30 }
  end = if start == 0 { day } else { start + rng.between(1, 47) * 30 }
  (people, is_daily) = (rng.between(1, 2), rng.chance(0.5))
  days = rng.sample(List.filled_by(7, index => index), if is_daily { 7 } else { rng.between(1, 5) })

  var periods = List<Cover>()
  for index in -7..14 {
    from = max(calendar.elapsed(index * day + start), 0)
    to = min(calendar.elapsed(index * day + end), horizon)
    if days.has(index.floor_mod(7)) and from < to {
      periods.push(Cover { start: from, end: to, people })
    }
  }

  names = days.map(index => "\"{calendar.weekday(index).lower_ascii()}\"").join(", ")
  listed = if is_daily { "" } else { "\"days\": [{names}], " }
  time = "{clock_text(start)}-{if end == day { "24:00" } else { clock_text(end) }}"
  ("\{{listed}\"time\": \"{time}\", \"people\": {people}}", periods)
}

fn random_other_cover(
  edit rng: random.Rng,
  calendar: Calendar,
  held: [Role],
) -> (Text, List<Cover>) {
  (text, periods) = random_cover(edit rng, calendar)
  role: Role? = if rng.chance(0.8) { rng.choice(held) } else { none }
  in_store = role is none or rng.chance(0.5)
  listed = role.map(needed => "\"role\": \"{needed.name}\", ") else ""
  (
    "\{{listed}\"in_store\": {in_store}, {text[1..]}",
    periods.map(period => Cover { ..period, role, in_store }),
  )
}

fn random_notice(edit rng: random.Rng, calendar: Calendar, busy: Int) -> (Text, Notice) {
  given = max(busy * day + rng.between(-72, 12) * 30, (1 - calendar.day_of_month(0)) * day)
  notice = Notice {
    given_at: calendar.elapsed(given),
    owed: u32(rng.below(48) * 60),
    late_pay: [0, 33, 50, 100][rng.below(4)],
  }

  text = """
    "notice": \{"given": "{date_text(calendar, given.floor_div(day))}T{clock_text(given)}",
     "owed_hours": {hours_text(notice.owed)}, "late_pay_percent": {notice.late_pay}},
    """
  (text, notice)
}

fn date_text(calendar: Calendar, index: Int) -> Text {
  "2027-{calendar.month.number.zero_pad(2)}-{calendar.day_of_month(index).zero_pad(2)}"
}

fn clock_text(minutes: Int) -> Text {
  "{(minutes.floor_mod(day) / 60).zero_pad(2)}:{minutes.floor_mod(60).zero_pad(2)}"
}

// Uses the decimal form where it's exact.
fn hours_text(minutes: Int) -> Text {
  if minutes % 15 == 0 {
    return "{minutes / 60}.{(minutes % 60 * 100 / 60).zero_pad(2)}"
  }

  "\"{minutes / 60}:{(minutes % 60).zero_pad(2)}\""
}
