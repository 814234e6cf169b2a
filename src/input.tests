import ./files
import ./model

const sample = """
  \{
    "week_starts": "2027-01-11",
    "budget": 100.50,
    "minimum_shift_hours": 3,
    "notice": \{"given": "2027-01-10T09:00", "owed_hours": 72, "late_pay_percent": 50},
    "cover": [\{"days": ["mon"], "time": "00:00-06:00", "people": 2}],
    "staff": [\{
      "name": "Ann",
      "rate": 15.25,
      "shifts": ["Sun 22:00-06:00", "mon 06:00-14:00"],
      "off_register_shifts": ["tue 09:00-12:00"],
      "guaranteed_hours": 7.5,
      "benefit_thresholds": [20, "12:20"],
      "volunteer_hours": 2,
      "recent_weeks": [\{"rostered": 20, "lost": 1.25}, \{"rostered": 10}]
    }]
  }
  """

// Returns what's wrong with the sample once a part of it is replaced.
fn problem(part: Str, replacement: Str) -> Text {
  expect sample.contains(part)
  _ = parse(sample.replace(part, replacement)) catch e { return e.message }
  "nothing"
}

test "every field reaches the roster" {
  ann = Person {
    name: "Ann",
    rate: 15.25,
    shifts: [
      Shift { start: 360, end: 840 },
      Shift { start: 1980, end: 2160 },
      Shift { start: 9960, end: 10_440 },
    ],
    off_register: [Shift { start: 1980, end: 2160 }],
    guaranteed: 450,
    benefit_thresholds: [1200, 740],
    offered: 120,
    recent_weeks: [PastWeek { rostered: 1200, lost: 75 }, PastWeek { rostered: 600 }],
  }

  expect parse(sample).roster == Roster {
    staff: [ann],
    cover: [
      Cover { start: 0, end: 360, people: 2 },
      Cover { start: 10_080, end: 10_440, people: 2 },
    ],
    budget: 100.50,
    minimum_shift: 180,
    notice: Notice { given_at: -900, owed: 4320, late_pay: 50 },
  }
}

test "periods on and off the registers that touch are one shift, even across midnight" {
  ann = parse(
    sample
      .replace(`"tue 09:00-12:00"`, `"mon 14:00-02:00", "mon 05:00-06:00"`)
      .replace("Sun 22:00", "tue 02:00")
  ).roster.staff[0]
  expect ann.shifts == [Shift { start: 300, end: 1800 }]
  expect ann.off_register == [Shift { start: 300, end: 360 }, Shift { start: 840, end: 1560 }]
}

test "overnight cover reaches into the week from the day before" {
  source = sample.replace(`["mon"], "time": "00:00-06:00"`, `["sun"], "time": "22:00-06:00"`)
  expect parse(source).roster.cover.map(cover => (cover.start, cover.end))
    == [(0, 360), (9960, 10_440)]
}

test "cover with no days is for every day" {
  expect parse(sample.replace(`"days": ["mon"], `, "")).roster.cover.map(cover => cover.start)
    == List.filled_by(8, day => day * 1440)
}

test "a time zone makes a night longer when the clocks go back" {
  source = sample.replace(`"2027-01-11"`, `"2027-11-01", "time_zone": "America/Chicago"`)
  expect parse(source.replace("Sun 22", "Sat 22")).roster.staff[0].shifts[2].minutes() == 540
}

test "any file means what a plain calendar says that it does" (seed: Int) {
  check_is_read(seed, each(false, true), each(false, true))
}

test "500 fixed files mean what a plain calendar says that they do" {
  (has_roles, has_times) = each((false, false), (true, false), (false, true))
  for seed in 0..500 { check_is_read(seed, has_roles, has_times) }
}

fn check_is_read(seed: Int, has_roles: Bool, has_times: Bool) {
  file = files.random_file(seed, has_roles, has_times)
  found = parse(file.text).roster

  // Cover that begins after the eighth day can't reach any shift.
  periods = file.roster.cover.filter(period => period.start < file.calendar.elapsed(8 * files.day))

  // A kind's periods are together, and spelled as the first is.
  kinds = periods.group_by(period => model.kind_name(period).lower_ascii()).values()
  cover = kinds.flat_map(kind => kind.map(period => Cover { ..period, role: kind[0].role }))
  expect found == Roster { ..file.roster, cover }
}

test "a mistake in a field says where it is" {
  expect problem("guaranteed_hours", "guarantee").ends_with("Did you mean guaranteed_hours?")
  expect problem("7.5", each("7.33", "-1", `"7:60"`))
    .starts_with(`"staff[0].guaranteed_hours": must be hours that come to whole minutes`)
  expect problem("7.5", "169")
    == `"staff[0].guaranteed_hours": can't be more than the 168 hours of a week`
  expect problem("15.25", each("0", "10000000.01"))
    == `"staff[0].rate": must be more than 0 and at most 10000000`
  expect problem("15.25", "15.255") == `"staff[0].rate": must have at most 2 digits after the point`
  expect problem("100.50", "-1") == `"budget": must be at least 0`
  expect problem(`hours": 3`, `hours": 0`) == `"minimum_shift_hours": must be more than 0`
  expect problem("1.25", "21")
    == `"staff[0].recent_weeks[0]": can't have lost more hours than were rostered`
  expect problem("Sun 22", "Sunday 22").starts_with(`"staff[0].shifts[0]": must be a day`)
  expect problem(`["mon"]`, "[]") == `"cover[0].days": needs a day, or leave it out for every day`
  expect problem("2027-01-11", "9999-12-31") == `"week_starts": must be in the years 1970 to 9998`
}

test "a roster that can't be worked is refused" {
  refusal = "Ann has two shifts that overlap, or have no time between them"
  expect problem("tue 09:00-12:00", each("mon 13:00-16:00", "mon 06:00-14:00", "mon 07:00-08:00"))
    == refusal
  expect problem("Sun 22:00-06:00", "mon 14:00-18:00") == refusal
  expect problem(`"tue 09:00-12:00"`, `"mon 14:00-15:00", "mon 15:00-16:00"`) == refusal
  expect problem(`"tue 09:00-12:00"`, `"mon 05:00-06:00", "mon 13:00-15:00"`) == refusal
  expect problem(`"staff": [`, `"staff": [{"name": "ann ", "rate": 9}, `) == "Ann is listed twice"
  expect problem(`"budget"`, `"time_zone": "Mars", "budget"`) == "there's no time zone called Mars"

  spring = sample.replace(`"2027-01-11"`, `"2027-03-08", "time_zone": "America/Chicago"`)
  expect parse(spring.replace("Sun 22:00-06:00", "sun 02:00-03:00")) fails Invalid {
    message: "Ann has a shift that the clocks skip: sun 02:00-03:00",
  }
}

// The sample, with these roles for Ann, and with these cover entries before its own.
fn sample_with(roles: Str, entries: Str) -> Text {
  sample
    .replace(`"rate"`, "\"roles\": [{roles}], \"rate\"")
    .replace(`"cover": [`, "\"cover\": [{entries}, ")
}

const keys_entry =
  `{"days": ["tue"], "time": "09:00-10:00", "people": 1, "role": "Keys", "in_store": true}`

test "roles reach the roster, and match as names do" {
  roster = parse(sample_with(`" keys", "first aid"`, keys_entry)).roster
  expect roster.staff[0].roles == [Role(" keys"), Role("first aid")]
  expect roster.cover[0]
    == Cover { start: 1980, end: 2040, people: 1, role: Role("Keys"), in_store: true }
  expect parse(sample_with(`"CLE\u0301S"`, keys_entry.replace("Keys", "clés"))) succeeds
}

test "a blank role is refused, and so is cover by a role that nobody holds" {
  blank = each("", " ", `\u200b`)
  expect parse(sample_with("\"keys\", \"{blank}\"", keys_entry)) fails Invalid {
    message: `"staff[0].roles[1]": can't be blank`,
  }

  expect parse(sample_with(`"keys"`, keys_entry.replace("Keys", blank))) fails Invalid {
    message: `"cover[0].role": can't be blank`,
  }

  expect parse(
    sample_with(each("", `"key"`), keys_entry.replace(": 1,", each(": 1,", ": 0,")))
  ) fails Invalid { message: "cover needs the role Keys, which nobody holds" }
}

test "a kind's first entry sets its place and its spelling, even if the clocks skip it" {
  entries = `{"days": ["sun"], "time": "02:00-03:00", "people": 1, "role": "KEYS"}, `
    + `{"days": ["tue"], "time": "09:00-10:00", "people": 1, "role": "Keys", "in_store": true}, `
    + `{"days": ["tue"], "time": "09:00-10:00", "people": 1, "role": "keys"}`
  source = sample_with(`"keys"`, entries)
    .replace(`"2027-01-11"`, `"2027-03-08", "time_zone": "America/Chicago"`)
  expect parse(source).roster.cover.filter_map(cover => cover.role?.name) == ["KEYS", "Keys"]
}

// The sample, with these times in place of Ann's offer of hours.
fn sample_naming(periods: Str) -> Text {
  sample.replace(`"volunteer_hours": 2`, "\"volunteer_times\": [{periods}]")
}

test "named times offer the work within them, on the registers or off" {
  periods = `"tue 00:00-24:00", "Sun 23:00-01:00", "tue 10:00-11:00", "fri 08:00-09:00"`
  expect parse(sample_naming(periods)).roster.staff[0].minutes_offered() == 300
}

test "a time on the week's first morning doesn't name the end of its last night" {
  expect parse(sample_naming(`"mon 03:00-06:00"`)).roster.staff[0].minutes_offered() == 0
}

test "a named time that the clocks skip offers nothing" {
  source = sample_naming(`"sun 02:00-03:00"`)
    .replace(`"2027-01-11"`, `"2027-03-08", "time_zone": "America/Chicago"`)
  expect parse(source).roster.staff[0].minutes_offered() == 0
}

test "a badly written time is refused as a shift is" {
  period = each(`"fri"`, `"13:00-18:00"`, `"fri 13:00-13:00"`, `"fri 13:00-25:00"`)
  expect problem(`"volunteer_hours": 2`, "\"volunteer_times\": [{period}]")
    == problem(`"Sun 22:00-06:00"`, period).replace("shifts", "volunteer_times")
}

// Returns where each kind of period is in the sample, and what's wrong once it's this one.
fn problems_with(period: Str) -> List<(Text, Text)> {
  named = "\"volunteer_times\": [\"thu {period}\"]"
  [
    ("staff[0].shifts[1]", problem("mon 06:00-14:00", "thu {period}")),
    ("staff[0].off_register_shifts[0]", problem("tue 09:00-12:00", "thu {period}")),
    ("cover[0].time", problem("00:00-06:00", period)),
    ("staff[0].volunteer_times[0]", problem(`"volunteer_hours": 2`, named)),
  ]
}

test "no day's work that's written by the 12-hour clock is read as running overnight" {
  from = each(1..13)
  start = each("{from}:59", "{from.zero_pad(2)}:30")
  for to in 1..=min(from, 9) {
    for (place, message) in problems_with("{start}-{to}:15") {
      expect message.starts_with("\"{place}\": ") and message.contains("24-hour")
    }
  }
}

test "every other way to write two hours is read" {
  (from, to) = (each(0..24), each(0..24))
  var periods: List<Text> = ["{from}:00-{to.zero_pad(2)}:15"]
  if from >= 13 or to >= from or to == 0 { periods.push("{from}:00-{to}:15") }
  for period in periods {
    expect problems_with(period).all(((_, message)) => message == "nothing")
  }
}

test "nobody can offer both hours and times, but an empty list is no offer" {
  expect problem(`"rate"`, `"volunteer_times": ["fri 08:00-09:00"], "rate"`)
    == "Ann can't have both volunteer_times and volunteer_hours"
  expect parse(sample.replace(`"rate"`, `"volunteer_times": [], "rate"`)).roster
    == parse(sample).roster
}

test "a damaged file is read or refused, and never panics" (position: u16, new_byte: u8?) {
  text: Text =
    each("{sample}", sample_with(`"keys"`, keys_entry), sample_naming(`"sun 23:00-22:00"`))
  var source = copy text.bytes
  index = Int(position) % source.size
  if new_byte is some(byte) { source[index] = byte } else { source.truncate(index) }
  _ = parse(source) catch Invalid(_) { return }
}
