// Gives made-up files to the real main, and checks the rules on what it prints, as a manager would.
import server/scenarios { run_command }
import ./files { Calendar, File, day }
import ./main
import ./model { length }
import ./offer_model
import ./roster { Cover, Kept, Money, Person, Roster, Shift }

test "the printed roster keeps the rules, and its figures add up" (seed: Int) with scenarios {
  file = files.random_file(seed, each(false, true), each(false, true))
  scenarios.run(main.main, autostart: false, () => check_printed(file))
}

test "the reports for 150 fixed files keep the rules and add up" with scenarios {
  set_time_limit(120s)
  scenarios.run(main.main, autostart: false, () => {
    for seed in 0..150 { check_printed(files.random_file(seed)) }
  })
}

test "the reports for 100 fixed files with roles keep the rules and add up" with scenarios {
  set_time_limit(120s)
  scenarios.run(main.main, autostart: false, () => {
    for seed in 0..100 { check_printed(files.random_file(seed, has_roles: true)) }
  })
}

test "the reports for 100 fixed files with named times keep the rules and add up" with scenarios {
  set_time_limit(120s)
  scenarios.run(main.main, autostart: false, () => {
    for seed in 0..100 {
      check_printed(files.random_file(seed, seed % 2 == 0, has_times: true))
    }
  })
}

fn check_printed(file: File) {
  result = run_command("", input: file.text)
  expect result.stderr == ""
  parts = result.stdout.split_text("\n\n").map(part => rows_of(part))
  roster = file.roster

  kept = read_shifts(file, parts[1][1..])
  expect model.keeps_cover(roster, kept) and model.keeps_hours(roster, kept)
  expect not offer_model.passes_over_an_offer(roster, kept)
    and not model.cuts_for_nothing(roster, kept)

  expect parts[3][1..] == List.filled_by(kept.size, p => loss_row(roster, roster.staff[p], kept[p]))
  check_cover_sections(file, kept, parts[4..parts.size - 1])

  unlimited = Roster { ..roster, budget: 0 }
  before = Money.units(model.cents_short(unlimited, model.uncut(roster)))
  now = Money.units(model.cents_short(unlimited, kept))
  expect parts[parts.size - 1] == [
    ["Cost before", "{before}"],
    ["Saving", "{before - now}"],
    ["Cost now", "{now}"],
    ["Budget", "{roster.budget}"],
    ["Saving not made", "{max(now - roster.budget, 0)}"],
  ]
  expect result.exit_code == if now > roster.budget { 1 } else { 0 }
}

// Cells have at least two spaces between them. Empty ones are dropped.
fn rows_of(table: Str) -> List<List<Text>> {
  table.lines().map(line => {
    line.split_text("  ").filter(cell => not cell.is_blank()).map(cell => "{cell.trim()}")
  })
}

// Each part of a shift has a row, which shows what it was if that has changed. The parts that are
// left have to join up, and make a shift that the rules allow.
fn read_shifts(file: File, rows: [List<Text>]) -> List<Kept> {
  var kept = model.uncut(file.roster), at = 0
  for p, person in file.roster.staff {
    for i, shift in person.shifts {
      var left: Shift? = none
      for j, part in parts_of(person, shift) {
        is_first = i == 0 and j == 0
        if is_first { expect rows[at][0] == person.name }
        cells = rows[at][if is_first { 1 } else { 0 }..].map(cell => read_part(file.calendar, cell))
        expect cells[1..] == if cells[0] == part { [] } else { [part] }
        at += 1

        (rest, is_on_register) = cells[0] else continue
        expect model.contains(part.0, rest) and is_on_register == part.1
        if left is some(earlier) { expect earlier.end == rest.start }
        left = Shift { start: left?.start else rest.start, end: rest.end }
      }

      expect model.revisions(file.roster, shift).has(left)
      kept[p][i] = left
    }
  }

  expect at == rows.size
  kept
}

// Returns each part's times, and whether it's on the registers.
fn parts_of(person: Person, shift: Shift) -> List<(Shift, Bool)> {
  minutes = List.filled_by(length(shift), i => shift.start + i)
  minutes.chunks_by(minute => model.covers(person, shift, minute)).map(run => {
    (Shift { start: run[0], end: run[0] + run.size }, model.covers(person, shift, run[0]))
  })
}

fn read_part(calendar: Calendar, text: Str) -> (Shift, Bool)? {
  if text == "removed" { return none }
  (start, end) = read_period(calendar, text.trim_suffix(" off register"))
  (Shift { start, end }, not text.ends_with(" off register"))
}

// Reads a text such as "Sat 06 Nov 22:00-01:30 CST". An end with no day of its own is the next time
// that the clocks show it.
fn read_period(calendar: Calendar, text: Str) -> (Int, Int) {
  (from, some(to)) = text.cut('-') else panic("a period has an end")
  index = read_day(calendar, from[..10])
  start = read_time(calendar, index, from[11..])
  if to[0].is_letter() {
    return (start, read_time(calendar, read_day(calendar, to[..10]), to[11..]))
  }

  is_same_day = read_time(calendar, index, to) > start
  (start, read_time(calendar, if is_same_day { index } else { index + 1 }, to))
}

fn read_day(calendar: Calendar, text: Str) -> Int {
  index = (text[4..6].to_int() else panic("that's a day")) - calendar.day_of_month(0)
  expect text[..3] == calendar.weekday(index) and text[7..] == calendar.month.title
  index
}

fn read_time(calendar: Calendar, index: Int, text: Str) -> Int {
  (some(hours), some(minutes)) =
    (text[..2].to_int(), text[3..5].to_int()) else panic("that's a time")
  calendar.elapsed(index * day + hours * 60 + minutes) + if text[5..] == " CST" { 60 } else { 0 }
}

fn loss_row(roster: Roster, person: Person, kept: Kept) -> List<Text> {
  (was, now) = (person.shifts.sum(shift => length(shift)), kept.sum(rest => length(rest)))
  (was_rostered, was_lost) = model.recent(roster, person)
  still_paid = model.minutes_lost_late(roster, person, kept) * roster.notice.late_pay
  [
    person.name,
    hours(was),
    hours(now),
    hours(was - now),
    hours(offer_model.minutes_offered(person)),
    percent(was - now, was),
    percent(was - now + was_lost, was + was_rostered),
    "{Money.units(model.cents(person, still_paid))}",
    "{Money.units(model.cents(person, (was - now) * 100 - still_paid))}",
  ]
}

fn hours(minutes: Int) -> Text { "{minutes / 60}:{(minutes % 60).zero_pad(2)}" }

type Tenths = Decimal(1)

fn percent(part: Int, whole: Int) -> Text {
  Tenths.from_ratio(part * 100, whole, :half_up).map(share => "{share}%") else "-"
}

// `parts` has a title and then a table for each section that's printed.
fn check_cover_sections(file: File, kept: [Kept], parts: [List<List<Text>>]) {
  titles: List<Text> = [
    "Registers that were already short",
    "Other cover that was already short",
    "Shifts kept for other cover",
  ]
  sections = Map.of(parts.chunks(2).list(), section => (section[0][0][0], section[1]))
  expect sections.keys() == titles.filter(title => sections.has(title))
  expect sections.size * 2 == parts.size and sections.all((_, rows) => not rows.is_empty())
  tables = titles.map(title => sections.get(title) else List<List<Text>>())

  roster = file.roster
  registers = roster.cover.filter(cover => not model.is_other(cover))
  expect read_gaps(file, tables[0]) == short_times(file, registers, [])
  expect read_gaps(file, tables[1])
    == model.other_cover(roster)
      .flat_map(kind => short_times(file, kind, [model.kind_name(kind[0])]))

  if model.cents_short(roster, kept) == 0 {
    expect tables[2].is_empty()
  } else {
    expect tables[2].map(row => (row[0], read_period(file.calendar, row[1]), row[2]))
      == model.held_shifts(roster, kept).map(((p, left, kinds)) => {
        (roster.staff[p].name, (Int(left.start), Int(left.end)), kinds.join(", "))
      })
  }
}

// Returns the rest of a row for each time in its period. The files' times are all multiples of 5
// minutes.
fn read_gaps(file: File, rows: [List<Text>]) -> List<(Int, List<Text>)> {
  var printed = List<(Int, List<Text>)>()
  for row in rows {
    (start, end) = read_period(file.calendar, row[0])
    for time in start..end by 5 { printed.push((time, copy row[1..])) }
  }

  printed
}

// Returns the same for every time that one kind of cover was short. That's from when it's first not
// needed or the first shift starts, until the week and its last shift have both ended.
fn short_times(file: File, kind: [Cover], label: [Text]) -> List<(Int, List<Text>)> {
  shifts = file.roster.staff.flat_map(person => person.shifts)
  uncut = model.uncut(file.roster)
  end = max(file.calendar.elapsed(7 * day), shifts.map(shift => Int(shift.end)).max() else 0)
  var short = List<(Int, List<Text>)>(), has_begun = false
  for time in 0..end by 5 {
    periods = kind.filter(cover => cover.start <= time < cover.end)
    missing = periods
        .map(cover => cover.people - model.counted(file.roster, cover, uncut, time))
        .max()
      else 0
    if periods.is_empty() or shifts.any(shift => shift.start == time) { has_begun = true }
    if has_begun and missing > 0 { short.push((time, ["{missing} too few"] + label)) }
  }

  short
}
