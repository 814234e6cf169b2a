import ./roster { Cover, Notice }
import ./samples { cashier, cover, holding, hours, in_store, role_cover, shift, store }

const ann = cashier("Ann", [shift(8, 16)])
const ben = cashier("Ben", [shift(12, 20)])

// Changes a person's first shift.
fn keep(person: Size, kept: Shift?) -> Change { Change { slot: Slot { person, shift: 0 }, kept } }

test "a shift may be shaved to the minimum or removed, but not lengthened or moved" {
  draft = Draft(Roster { ..store([ann]), step: 1 })
  expect draft.allows(keep(0, each(shift(8, 11), shift(13, 16), shift(10, 13))))
  expect draft.allows(keep(0, none))
  expect not draft.allows(keep(0, Shift { start: hours(8), end: hours(11) - 1 }))
  expect not draft.allows(keep(0, each(shift(7, 16), shift(8, 17), shift(14, 18))))
}

test "a shift that's already below the minimum is kept whole or removed" {
  draft = Draft(store([cashier("Cy", [shift(8, 10)])]))
  expect draft.allows(keep(0, shift(8, 10))) and draft.allows(keep(0, none))
  expect not draft.allows(keep(0, shift(8, 9)))
}

test "a shift that has begun is left alone" {
  draft = Draft(Roster { ..store([ann, ben]), notice: Notice { given_at: hours(12) } })
  expect not draft.allows(keep(0, shift(8, 15))) and not draft.allows(keep(0, none))
  expect draft.allows(keep(1, none))
}

test "a shift that would be paid in full anyway is left alone" {
  notice = Notice { given_at: 0, owed: u32(hours(12)), late_pay: 100 }
  draft = Draft(Roster { ..store([ann, ben]), notice })
  expect not draft.allows(keep(0, shift(8, 15))) and not draft.allows(keep(0, none))
  expect draft.allows(keep(1, none))
}

test "each end is shaved by whole steps" {
  draft = Draft(store([ann]))
  expect draft.allows(keep(0, Shift { start: hours(8) + 15, end: hours(16) - 30 }))
  expect not draft.allows(keep(0, Shift { start: hours(8) + 5, end: hours(16) - each(0, 10) }))
  expect not draft.allows(keep(0, Shift { start: hours(8), end: hours(16) - 5 }))
}

test "only one of two people can leave an overlap, until the time is given back" {
  var draft = Draft(Roster { ..store([ann, ben], [cover(8, 20, 1)]), step: 1 })
  expect not draft.apply(keep(0, Shift { start: hours(8), end: hours(12) - 1 }))
  expect draft.apply(keep(0, shift(8, 12)))
  expect not draft.apply(keep(1, shift(13, 20)))
  expect draft.apply(keep(0, shift(8, 13))) and draft.apply(keep(1, shift(13, 20)))
  expect draft.kept == [[shift(8, 13)], [shift(13, 20)]]
}

test "registers that are already short lose nobody, but other times can be cut" {
  draft = Draft(store([ann], [cover(8, 12, 1), cover(11, 13, 2)]))
  expect draft.allows(keep(0, shift(8, 13)))
  expect not draft.allows(keep(0, shift(8, 12)))
}

test "work away from the registers isn't cover" {
  stocker = Person { ..cashier("Sam", [shift(8, 16)]), off_register: [shift(8, 16)] }
  draft = Draft(store([ann, stocker], [cover(8, 16, 1)]))
  expect not draft.allows(keep(0, shift(8, 15)))
  expect draft.allows(keep(1, none))
}

test "a shift in parts is cover only while it's on the registers" {
  mixed = Person { ..ann, off_register: [shift(8, 9), shift(12, 14)] }
  var draft = Draft(store([mixed, cashier("Cy", [shift(11, 16)])], [cover(8, 16, 1)]))
  expect draft.allows(keep(0, shift(9, 12))) and not draft.allows(keep(0, shift(10, 16)))
  expect not draft.allows(keep(1, shift(13, 16)))
  expect draft.apply(keep(1, shift(11, 14))) and not draft.allows(keep(0, shift(8, 15)))
}

test "the minimum length is for the whole shift, and a shave may go on into the next part" {
  draft = Draft(store([Person { ..ann, off_register: [shift(9, 10), shift(11, 12)] }]))
  expect draft.allows(keep(0, each(shift(8, 11), shift(10, 13))))
  expect not draft.allows(keep(0, shift(8, 10)))
}

test "only a role's holders count toward it, however they spell it" {
  needs = [cover(12, 16, 1), role_cover(12, 16, "keys")]
  alone = Draft(store([holding(ann, ["keys", "KEYS"]), holding(ben, ["key"])], needs))
  expect not alone.allows(keep(0, shift(8, 15))) and alone.allows(keep(1, none))

  var both = Draft(store([holding(ann, ["keys"]), holding(ben, ["alcohol", " Keys"])], needs))
  expect both.apply(keep(0, none)) and not both.allows(keep(1, shift(13, 20)))
}

test "time off the registers counts only toward cover in the store" {
  stocker = Person { ..ann, name: "Sam", off_register: [shift(12, 16)] }
  staff = [holding(ann, ["keys"]), holding(stocker, ["keys"])]
  needs = each(cover(8, 16, 1), role_cover(8, 16, "keys"))
  expect not Draft(store(staff, [needs])).allows(keep(0, shift(8, 15)))

  var draft = Draft(store(staff, [in_store(needs)]))
  expect draft.apply(keep(0, none)) and not draft.allows(keep(1, shift(8, 15)))
}

test "one person counts toward every kind that they meet, and each is kept on its own" {
  staff = [holding(ann, ["keys", "alcohol"]), holding(ben, ["alcohol"])]
  needs = [cover(12, 16, 1), role_cover(12, 16, "alcohol"), in_store(role_cover(8, 14, "keys"))]
  draft = Draft(store(staff, needs))
  expect draft.allows(keep(1, none))
  expect draft.allows(keep(0, shift(8, 14))) and not draft.allows(keep(0, shift(8, 13)))
}

test "a kind that's already short loses none of its holders, but others can be cut" {
  needs = [role_cover(12, 16, "keys"), Cover { ..role_cover(13, 15, "Keys"), people: 3 }]
  staff = [holding(ann, ["keys"]), holding(ben, ["keys"]), cashier("Cy", [shift(12, 16)])]
  draft = Draft(store(staff, needs))
  expect draft.allows(keep(0, shift(8, 15))) and not draft.allows(keep(0, shift(8, 14)))
  expect draft.allows(keep(2, none))
}

test "a guarantee and the thresholds that were reached set a floor" {
  expect floor(ann) == 0
  expect floor(Person { ..ann, guaranteed: hours(5) }) == hours(5)
  expect floor(Person { ..ann, guaranteed: hours(9) }) == hours(8)
  expect floor(Person { ..ann, benefit_thresholds: [hours(9), hours(6), hours(4)] }) == hours(6)
  expect floor(Person { ..ann, benefit_thresholds: [hours(8)] }) == hours(8)

  draft = Draft(store([Person { ..ann, guaranteed: hours(5) }]))
  expect draft.allows(keep(0, shift(8, 13)))
  expect not draft.allows(keep(0, shift(8, 12))) and not draft.allows(keep(0, none))
}
