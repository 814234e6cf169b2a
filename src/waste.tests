// Late pay isn't wasted, and nobody loses extra time to make up for it.
import ./waste_model
import ./pay { Loss }
import ./plan { trim }
import ./roster { Money, Notice, Person, Roster, Shift }
import ./samples { Few, cashier, hours, in_parts, late_week, naming, shift, store, with_roles }

test "late pay isn't spent where the same time off could be given with notice" {
  cy = cashier("Cy", [shift(56, 60), shift(80, 85), shift(104, 108)])
  notice = Notice { given_at: 0, owed: 72 * 60, late_pay: 25 }
  plan = trim(Roster { ..store([cy], budget: 105), minimum_shift: hours(4), notice })
  expect plan.kept == [[shift(56, 60), shift(80, 85), none]]
}

// Each cashier's last shift is the only one that's outside the notice, and saves 40.00 of their
// 220.00. Once their other shifts have been shaved, their guarantee is in the way of removing it.
fn late_store(named: [Shift], budget_each: Int) -> Roster {
  shifts = [shift(8, 14), shift(32, 38), shift(56, 62), shift(80, 84)]
  staff = List.filled_by(30, p => Person {
    ..naming(cashier("P{p}", shifts), named),
    guaranteed: hours(16),
  })

  notice = Notice { given_at: 0, owed: 72 * 60, late_pay: 50 }
  Roster {
    ..store(staff, budget: Money.units(3000 * budget_each)),
    minimum_shift: hours(4),
    notice,
  }
}

test "in a store of 30, nobody loses extra hours to make up for late pay that wasn't needed" {
  set_time_limit(120s)
  expect trim(late_store([], 180)).losses
    == List.filled(30, Loss { minutes: hours(4), late_pay: 0, saving: 40 })
}

test "in a store of 30, named time with late pay isn't taken where other named time would do" {
  set_time_limit(120s)
  expect trim(late_store([shift(0, 168)], 180)).losses
    == List.filled(30, Loss { minutes: hours(4), late_pay: 0, saving: 40 })
}

test "in a store of 30, late pay isn't wasted on what's lost beyond named time" {
  set_time_limit(120s)
  expect trim(late_store([shift(13, 14)], 175)).kept
    .all(own => own == [shift(8, 13), shift(32, 38), shift(56, 62), none])
}

test "nobody's own shifts could be cut another way that wastes less" (seed: Int, people: Few) {
  week = late_week(seed, people)
  mixed = if each(false, true) { in_parts(week, seed, 20) } else { week }
  roster = if each(false, true) { with_roles(mixed, seed, 20) } else { mixed }
  expect waste_model.cut_wastefully(roster, trim(roster).kept) == []
}

test "in a store of 30, nobody's own shifts could be cut another way that wastes less" {
  set_time_limit(120s)
  roster = late_week(each(0..4), 30)
  expect waste_model.cut_wastefully(roster, trim(roster).kept) == []
}
