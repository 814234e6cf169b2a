// Converts between days and times as people write them, and the minutes that the library counts.
// Those are minutes that really pass, so a night is an hour longer when the clocks go back.
import time
import zone
import ./roster { Minute, minutes_per_day }

pub type Weekday = mon | tue | wed | thu | fri | sat | sun

// Minutes after midnight on the clock. It's past 24:00 for the end of a period that runs overnight.
type ClockTime = Int where 0 <= it < 2 * minutes_per_day

// A part of a day, such as 06:00-14:00, 22:00-06:00 or 00:00-24:00.
pub data Period {
  start: ClockTime,
  end: ClockTime,
  looks_12_hour: Bool = false,  // It runs overnight, but is written like 9:00-5:00.
}

pub Period is Shown {
  fn text(self) -> Text {
    end = if @end > minutes_per_day { @end - minutes_per_day } else { @end }
    "{clock_text(@start)}-{clock_text(end)}"
  }
}

pub Period is FromText {
  misfit = "must be two different times, such as 06:00-14:00"

  fn read(text: Str) -> Period? {
    (from, some(to)) = text.cut('-') else return none
    (start, end) = (try read_clock(from), try read_clock(to))
    if start == end or start == minutes_per_day { return none }
    if start < end { return Period { start, end } }

    looks_12_hour = start < 13 * 60 and to.bytes is ['1'..='9', ':', ..]
    Period { start, end: end + minutes_per_day, looks_12_hour }
  }
}

// This leaves room on both sides for the days around the week.
pub type FirstDay = time.Date where 1970 <= it.year <= 9998, "must be in the years 1970 to 9998"

pub type Week { pub readonly first_day: FirstDay, clocks: zone.Zone }

pub fn Week.new(first_day: FirstDay, clocks: zone.Zone) -> Week { Week { first_day, clocks } }

// Days are counted from the week's first, which is 0, and may be just outside the week.
pub fn Week.weekday(self, day: Int) -> Weekday { Weekday.all[@date(day).weekday() - 1] }

pub fn Week.day_of(self, weekday: Weekday) -> Int {
  (Int(weekday) + 1 - @first_day.weekday()).floor_mod(7)
}

// Returns the minutes from the start of the week to a time on a day's clock.
pub fn Week.minute_on(self, day: Int, clock: ClockTime) -> Int {
  @minute_at(zone.LocalTime {
    date: @date(day + clock / minutes_per_day),
    time: time.TimeOfDay.from_ms_since_midnight(clock % minutes_per_day * 60_000),
  })
}

// A time that the clocks show twice is the first of them, and one that they skip is when they jump.
pub fn Week.minute_at(self, local: zone.LocalTime) -> Int {
  moment = match @clocks.to_moment(local) {
    :unique(only) => only
    :ambiguous(first, _) => first
    :skipped(before, _) => @clocks.next_change(before) else panic("the clocks jump after this")
  }

  (moment - @start()).ms().ceil_div(60_000)
}

// Returns a text such as "Mon 11 Jan 22:00-06:00". The end has its day too if the clock has come
// full circle by then, since the period would otherwise seem shorter than it is.
pub fn Week.describe(self, start: Minute, end: Minute) -> Text {
  (from, to) = (@clocks.to_local(@start() + 1m * start), @clocks.to_local(@start() + 1m * end))
  is_long = from.date.plus_days(1) is some(next_day) and (to.date, to.time) >= (next_day, from.time)
  end_day = if is_long { "{@day_at(end)} " } else { "" }
  "{@day_at(start)} {@clock_at(start)}-{end_day}{@clock_at(end)}"
}

fn Week.day_at(self, minute: Minute) -> Text { @clocks.format("%a %d %b", @start() + 1m * minute) }

// When the clocks show a time for the second time, it's followed by the zone's abbreviation.
fn Week.clock_at(self, minute: Minute) -> Text {
  moment = @start() + 1m * minute
  is_repeat = @clocks.to_moment(@clocks.to_local(moment)) is :ambiguous(_, last) and last == moment
  @clocks.format(if is_repeat { "%H:%M %Z" } else { "%H:%M" }, moment)
}

fn Week.start(self) -> Moment { @clocks.start_of_day(@first_day) }

fn Week.date(self, day: Int) -> time.Date {
  @first_day.plus_days(day) else panic("a week is far from the ends of the calendar")
}

// Returns a text such as 7:05.
pub fn hours_text(minutes: Int) -> Text { "{minutes / 60}:{(minutes % 60).zero_pad(2)}" }

fn clock_text(minutes: Int) -> Text { hours_text(minutes).pad_start(5, '0') }

// Reads a time from 0:00 to 24:00.
fn read_clock(text: Str) -> ClockTime? {
  minutes = try read_hours_and_minutes(text)
  if minutes <= minutes_per_day { minutes } else { none }
}

// Reads a text such as 7:05 as a number of minutes.
pub fn read_hours_and_minutes(text: Str) -> u32? {
  (whole, some(part)) = text.cut(':') else return none
  (hours, minutes) = (try u32.of(try whole.parse_digits(10)), try part.parse_digits(10))
  if part.size != 2 or minutes > 59 { return none }
  u32.of(Int(hours) * 60 + Int(minutes))
}
