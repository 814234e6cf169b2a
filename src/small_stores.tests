// Makes up stores that are small enough to list every plan.
import random
import ./roster { Money, PastWeek, Person, Roster, Shift }
import ./samples {
  cashier, cover, hours, in_parts, naming, part_of_cost, random_store, shift, store, with_roles,
  with_times,
}

pub fn small_store(seed: Int) -> Roster {
  (people, days) = if seed % 2 == 0 { (3, 2) } else { (5, 1) }
  Roster { ..random_store(seed, people, days, 60), step: 60 }
}

// Half of them have shifts in parts.
pub fn small_store_with_roles(seed: Int) -> Roster {
  roster = small_store(seed)
  with_roles(if seed % 4 < 2 { in_parts(roster, seed, 20) } else { roster }, seed, 20)
}

// A third of them have roles.
pub fn small_store_with_times(seed: Int) -> Roster {
  with_times(if seed % 3 == 0 { small_store_with_roles(seed) } else { small_store(seed) }, seed, 30)
}

pub fn small_store_with_hours(seed: Int) -> Roster {
  var roster = small_store(seed)
  roster.staff[0].offered = hours(1 + seed % 3)
  roster.staff[1].offered = hours(seed % 5)
  roster
}

// Three people compete for one register, and two of them offer less than a shift.
pub fn crowded_store(seed: Int) -> Roster {
  var rng = random.new(seed)
  staff = List.filled_by(3, p => Person {
    ..cashier("P{p}", [shift(8 + rng.below(2), 12 + rng.below(2))]),
    offered: if p < 2 { hours(rng.between(1, 2)) } else { 0 },
    recent_weeks: [PastWeek { rostered: hours(rng.below(30)) }],
  })

  cost = staff.sum(person => person.rostered()) / 6
  budget = Money.units((cost - rng.between(10, 90)) * 100)
  Roster { ..store(staff, [cover(8, 13, rng.between(1, 2))], budget), step: 60 }
}

// Three people compete for the spare cover on two days, and the budget is often out of reach.
pub fn tight_store(seed: Int) -> Roster {
  var rng = random.new(seed)
  staff = List.filled_by(3, p => {
    var shifts = List<Shift>()
    for day in 0..2 {
      start = day * 24 + rng.between(8, 10)
      if rng.chance(0.8) { shifts.push(shift(start, start + rng.between(3, 6))) }
    }

    Person {
      ..cashier("P{p}", shifts),
      rate: Money.units(100 * rng.between(15, 17)),
      offered: if p == 0 or rng.chance(0.4) { hours(rng.between(1, 5)) } else { 0 },
    }
  })

  needs =
    List.filled_by(2, day => cover(day * 24 + 8, day * 24 + rng.between(11, 16), rng.between(1, 2)))
  Roster { ..store(staff, needs, part_of_cost(staff, rng.between(45, 85))), step: 60 }
}

// Some name an hour or two of a shift. In half of these stores everyone has the same rate, so that
// more plans come as near the budget.
pub fn tight_store_with_times(seed: Int) -> Roster {
  var roster = tight_store(seed), rng = random.new(~seed)
  for p, edit person in roster.staff {
    if seed % 2 == 0 { person.rate = 15 }
    if p > 0 and rng.chance(0.7) { continue }
    person = naming(person, person.shifts.map(whole => {
      start = [whole.start, whole.start + 60, whole.end - 60][rng.below(3)]
      Shift { start, end: start + hours(rng.between(1, 2)) }
    }))
  }

  roster
}

// The first of three names an hour or two in the middle of her first shift. The others may offer
// hours, and there may be guarantees and late pay.
pub fn store_with_a_middle(seed: Int) -> Roster {
  var roster = if seed % 2 == 0 { tight_store(seed) } else { random_store(seed, 3, 2, 60) }
  var rng = random.new(~seed)
  start = hours(9) + 30 * rng.between(0, 6)
  named = Shift { start, end: start + 30 * rng.between(2, 4) }
  shifts: List<Shift> = [shift(8, 15), shift(32, rng.between(35, 38))]
  roster.staff[0] = Person { ..naming(roster.staff[0], [named]), shifts, off_register: [] }

  Roster { ..roster, budget: part_of_cost(roster.staff, rng.between(60, 98)), step: 60 }
}
