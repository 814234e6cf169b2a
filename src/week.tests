import tzdata

fn chicago(first_day: Str) -> Week {
  date = time.Date.read(first_day) else panic("that's a date")
  Week(date, tzdata.load("America/Chicago") else panic("that's a zone"))
}

test "a period may run overnight, or to midnight" {
  expect Period.read("6:00-14:30") == Period { start: 360, end: 870 }
  expect Period.read("22:00-06:00") == Period { start: 1320, end: 1800 }
  expect Period.read(each("16:00-24:00", "16:00-00:00")) == Period { start: 960, end: 1440 }
  expect Period.read("00:00-24:00") == Period { start: 0, end: 1440 }

  text = each("06:00-14:30", "22:00-06:00", "00:00-24:00")
  expect Period.read(text).map(period => "{period}") == text
}

test "a period that's empty or isn't on the clock is refused" {
  expect Period.read(each("08:00-08:00", "24:00-02:00", "08:00-24:01", "08:60-10:00")) is none
  expect Period.read(each("", "08:00", "8-16", "8:0-16:00", "08:00-", "+8:00-16:00")) is none
}

test "a week may start on any day" {
  week = chicago("2027-01-10")
  expect (week.day_of(:sun), week.day_of(:mon), week.day_of(:sat)) == (0, 1, 6)
  expect (week.weekday(-1), week.weekday(0), week.weekday(7)) == (:sat, :sun, :sun)
  expect week.minute_on(1, 1800) == 3240 and week.minute_on(-1, 1380) == -60
  expect week.describe(2760, 3240) == "Mon 11 Jan 22:00-06:00"
}

test "a period of a day or more says which day it ends" {
  week = chicago("2027-01-11")
  expect week.describe(1320, 2759) == "Mon 11 Jan 22:00-21:59"
  expect week.describe(1320, 2760) == "Mon 11 Jan 22:00-Tue 12 Jan 22:00"
  expect week.describe(1320, 4680) == "Mon 11 Jan 22:00-Thu 14 Jan 06:00"
  expect chicago("2027-03-13").describe(1320, 2700) == "Sat 13 Mar 22:00-Sun 14 Mar 22:00"
}

test "a night is seven hours when the clocks go forward" {
  week = chicago("2027-03-13")
  expect week.minute_on(0, 1800) - week.minute_on(0, 1320) == 420
  expect week.minute_on(1, each(120, 150, 180)) == 1560
  expect week.describe(1320, 1560) == "Sat 13 Mar 22:00-03:00"
}

test "a night is nine hours when the clocks go back" {
  week = chicago("2027-11-06")
  expect week.minute_on(0, 1800) - week.minute_on(0, 1320) == 540
  expect week.minute_on(1, 90) == 1530
  expect week.describe(1320, 1530) == "Sat 06 Nov 22:00-01:30"
  expect week.describe(1320, 1590) == "Sat 06 Nov 22:00-01:30 CST"
}
