import ./model
import ./plan { trim }
import ./roster { Notice, Person }
import ./samples {
  cashier, cover, holding, hours, in_parts, in_store, random_store, role_cover, shift, store,
  with_roles,
}

const ann = holding(cashier("Ann", [shift(8, 16)]), ["keys", "alcohol"])

// Returns the kinds that hold each shift that's listed, before anything is cut.
fn kinds_holding(roster: Roster) -> List<List<Text>> {
  find_held(Draft(roster)).map(held => held.kinds.map(kind => roster.kind_name(kind)))
}

test "a shift has every kind that any further cut would break, and not just the smallest cut" {
  needs = [role_cover(11, 12, "alcohol"), in_store(role_cover(8, 16, "keys"))]
  expect kinds_holding(store([ann], needs)) == [["alcohol on register", "keys in store"]]
  expect kinds_holding(store([Person { ..ann, guaranteed: hours(4) }], needs))
    == [["alcohol on register", "keys in store"]]
  expect kinds_holding(store([Person { ..ann, guaranteed: hours(5) }], needs))
    == [["keys in store"]]
}

test "a shift that's too short to shave is listed if it could be removed" {
  roster = Roster { ..store([ann], [role_cover(11, 12, "keys")]), minimum_shift: hours(each(8, 9)) }
  expect kinds_holding(roster) == [["keys on register"]]
}

test "a shift isn't listed if another rule would keep it anyway" {
  roster = store([ann], [in_store(role_cover(8, 16, "keys"))])
  kept_anyway = each(
    Roster { ..roster, cover: roster.cover + [cover(8, 16, 1)] },
    Roster { ..roster, cover: roster.cover + [cover(11, 12, 1)], minimum_shift: hours(8) },
    Roster { ..roster, staff: [Person { ..ann, benefit_thresholds: [hours(8)] }] },
    Roster { ..roster, notice: Notice { given_at: hours(9) } },
    Roster { ..roster, notice: Notice { given_at: 0, owed: 1440, late_pay: 100 } },
  )
  expect kinds_holding(kept_anyway) == []
}

test "a plan only lists them when some saving isn't made" {
  needs = [in_store(cover(8, 15, 1))]
  expect trim(store([ann], needs, budget: each(70, 80))).held == []
  expect trim(store([ann], needs, budget: 69.99)).held
    == [HeldShift { person: 0, shift: 0, left: shift(8, 15), kinds: [needs[0].kind()] }]
}

fn check_held(seed: Int) {
  grain = if seed % 2 == 0 { 1 } else { 30 }
  mixed = in_parts(random_store(seed, 4, 2, grain), seed, grain)
  roster = Roster { ..with_roles(mixed, seed, grain), step: 30, budget: 0 }
  result = trim(roster)
  expect result.held.map(
    held => (held.person, held.left, held.kinds.map(kind => roster.kind_name(kind)))
  ) == model.held_shifts(roster, result.kept)
}

test "any plan lists the shifts that trying every further cut finds" (seed: Int) {
  check_held(seed)
}

test "100 fixed stores list the shifts that trying every further cut finds" {
  set_time_limit(120s)
  for seed in 0..100 { check_held(seed) }
}
