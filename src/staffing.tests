import ./samples { cashier, cover, holding, hours, in_store, role_cover, shift, store }

const staff = [cashier("Ann", [shift(8, 12)]), cashier("Ben", [shift(14, 20)])]

fn gap(from: Int, to: Int, missing: Int) -> Gap {
  Gap { start: hours(from), end: hours(to), missing }
}

fn register_gaps(roster: Roster) -> List<Gap> { find_gaps(roster, on_register) }

test "a gap lasts while the same number of people are missing" {
  expect register_gaps(store(staff, [cover(8, 20, 1), cover(11, 13, 2), cover(18, 19, 2)]))
    == [gap(11, 12, 1), gap(12, 13, 2), gap(13, 14, 1), gap(18, 19, 1)]
}

test "gaps start at the first minute that needs no cover, or at the first shift if that's earlier" {
  expect register_gaps(store(staff, [cover(0, 30, 1)])) == [gap(12, 14, 1), gap(20, 30, 1)]
  expect register_gaps(store(staff, [cover(0, 2, 1), cover(2, 3, 0), cover(3, 12, 1)]))
    == [gap(3, 8, 1)]
  expect register_gaps(store([], [cover(0, 30, 1), cover(32, 40, 2)])) == [gap(32, 40, 2)]
}

test "gaps stop at the end of the week, or of the last shift if that's later" {
  night = [cashier("Cy", [shift(166, 174)])]
  expect register_gaps(store(staff, [cover(160, 180, 1)])) == [gap(160, 168, 1)]
  expect register_gaps(Roster { ..store(staff, [cover(160, 180, 1)]), week_end: hours(169) })
    == [gap(160, 169, 1)]
  expect register_gaps(store(night, [cover(166, 180, 2)])) == [gap(166, 174, 1)]
}

test "a store that never closes and has no shifts has nowhere for gaps to start" {
  expect register_gaps(store([], [cover(0, 192, 1)])) == []
}

test "each kind of other cover has its own gaps, and one that has none is left out" {
  needs = [
    role_cover(11, 15, "Keys"),
    cover(8, 20, 1),
    in_store(cover(8, 12, 1)),
    in_store(role_cover(7, 9, "keys")),
    role_cover(5, 6, "keys"),
  ]
  roster = store([holding(staff[0], ["keys"]), staff[1]], needs)
  expect find_shortages(roster).map(shortage => (roster.kind_name(shortage.kind), shortage.gaps))
    == [("Keys on register", [gap(5, 6, 1), gap(12, 15, 1)]), ("keys in store", [gap(7, 8, 1)])]
}

test "a kind starts when it's first not needed, or at the first shift, whoever works that" {
  roster = store(staff, [role_cover(0, 10, "keys"), cover(2, 10, 1), role_cover(3, 4, "alcohol")])
  expect register_gaps(roster) == [gap(2, 8, 1)]
  expect find_shortages(roster).map(shortage => shortage.gaps) == [[gap(8, 10, 1)], [gap(3, 4, 1)]]
}
