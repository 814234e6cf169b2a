import ./samples { cashier, cover, hours, shift, store }

const staff = [cashier("Ann", [shift(8, 12)]), cashier("Ben", [shift(14, 20)])]

fn gap(from: Int, to: Int, missing: Int) -> Gap {
  Gap { start: hours(from), end: hours(to), missing }
}

test "a gap lasts while the same number of people are missing" {
  expect find_gaps(store(staff, [cover(8, 20, 1), cover(11, 13, 2), cover(18, 19, 2)]))
    == [gap(11, 12, 1), gap(12, 13, 2), gap(13, 14, 1), gap(18, 19, 1)]
}

test "gaps start at the first minute that needs no cover, or at the first shift if that's earlier" {
  expect find_gaps(store(staff, [cover(0, 30, 1)])) == [gap(12, 14, 1), gap(20, 30, 1)]
  expect find_gaps(store(staff, [cover(0, 2, 1), cover(2, 3, 0), cover(3, 12, 1)]))
    == [gap(3, 8, 1)]
  expect find_gaps(store([], [cover(0, 30, 1), cover(32, 40, 2)])) == [gap(32, 40, 2)]
}

test "they stop at the end of the week, or of the last shift if that's later" {
  night = [cashier("Cy", [shift(166, 174)])]
  expect find_gaps(store(staff, [cover(160, 180, 1)])) == [gap(160, 168, 1)]
  expect find_gaps(Roster { ..store(staff, [cover(160, 180, 1)]), week_end: hours(169) })
    == [gap(160, 169, 1)]
  expect find_gaps(store(night, [cover(166, 180, 2)])) == [gap(166, 174, 1)]
}

test "a store that never closes and has no shifts has nowhere for gaps to start" {
  expect find_gaps(store([], [cover(0, 192, 1)])) == []
}
