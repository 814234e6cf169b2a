const ann = Person {
  name: "Ann",
  rate: 15.50,
  shifts: [Shift { start: 600, end: 1080 }, Shift { start: 2040, end: 2280 }],
}

const early = Notice { given_at: -20_160, owed: 20_160, late_pay: 50 }

test "a roster costs each person's minutes at their own rate" {
  ben = Person { name: "Ben", rate: 20, shifts: [Shift { start: 0, end: 90 }] }
  expect cost(Roster { staff: [ann, ben], cover: [], budget: 0, minimum_shift: 60 }) == 216
}

test "a loss counts shaved ends and removed shifts" {
  expect loss(ann, [Shift { start: 630, end: 1050 }, none], early)
    == Loss { minutes: 300, late_pay: 0, saving: 77.50 }
}

test "late pay is owed only for shifts that start inside the notice" {
  kept: Kept = [Shift { start: 600, end: 1020 }, none]
  expect loss(ann, kept, Notice { given_at: 0, owed: 600, late_pay: 50 }).late_pay == 0
  expect loss(ann, kept, Notice { given_at: 0, owed: 601, late_pay: 50 }).late_pay == 7.75
  expect loss(ann, kept, Notice { given_at: 0, owed: 2041, late_pay: 50 }).saving == 38.75
}

test "the week is rounded once, and not each shift" {
  // A quarter of an hour is 3.875.
  first = Shift { start: 615, end: 1080 }
  expect loss(ann, [first, ann.shifts[1]], early).saving == 3.88
  expect loss(ann, [first, Shift { start: 2055, end: 2280 }], early).saving == 7.75
}

test "a cut that's paid in full doesn't move the saving by a rounded cent" {
  notice = Notice { given_at: 0, owed: 601, late_pay: 100 }
  first = Shift { start: each(600, 615, 630), end: 1080 }
  expect loss(ann, [first, Shift { start: 2055, end: 2280 }], notice).saving == 3.88
}

test "notice that's given far from the week doesn't overflow" {
  expect is_late(ann.shifts[0], Notice { given_at: Int.max_value(), owed: 1 })
  expect not is_late(ann.shifts[0], Notice { given_at: Int.min_value(), owed: 1 })
}
