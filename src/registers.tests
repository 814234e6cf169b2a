import ./samples { cashier, cover, hours, shift, store }

const staff = [cashier("Ann", [shift(8, 12)]), cashier("Ben", [shift(14, 20)])]

fn gap(from: Int, to: Int, missing: Int) -> Gap {
  Gap { start: hours(from), end: hours(to), missing }
}

test "a gap lasts while the same number of people are missing" {
  expect find_gaps(store(staff, [cover(8, 20, 1), cover(11, 13, 2), cover(18, 19, 2)]))
    == [gap(11, 12, 1), gap(12, 13, 2), gap(13, 14, 1), gap(18, 19, 1)]
}

test "the time before the first shift and after the last isn't a gap" {
  expect find_gaps(store(staff, [cover(0, 30, 1)])) == [gap(12, 14, 1)]
  expect find_gaps(store([], [cover(0, 30, 1)])) == []
}
