// The harms that an offer mustn't lead to, in stores that are small enough to list every plan. The
// search isn't sure to find the best plan, so these try the same stores in every run.
import random
import ./offer_model
import ./plan { trim }
import ./roster { Kept, Money, Person, Roster, Shift }
import ./samples { cashier, cover, hours, naming, part_of_cost, random_store, shift, store }

// Three people compete for the spare cover on two days, and the budget is often out of reach.
pub fn tight_store(seed: Int) -> Roster {
  var rng = random.new(seed)
  staff = List.filled_by(3, p => {
    var shifts = List<Shift>()
    for day in 0..2 {
      start = day * 24 + rng.between(8, 10)
      if rng.chance(0.8) { shifts.push(shift(start, start + rng.between(3, 6))) }
    }

    Person {
      ..cashier("P{p}", shifts),
      rate: Money.units(100 * rng.between(15, 17)),
      offered: if p == 0 or rng.chance(0.4) { hours(rng.between(1, 5)) } else { 0 },
    }
  })

  needs =
    List.filled_by(2, day => cover(day * 24 + 8, day * 24 + rng.between(11, 16), rng.between(1, 2)))
  Roster { ..store(staff, needs, part_of_cost(staff, rng.between(45, 85))), step: 60 }
}

pub fn passes_over_to_save(roster: Roster) -> Bool {
  offer_model.passes_over_to_save(roster, trim(roster).kept)
}

test "nobody's offer is passed over just because someone else's hours save more" {
  set_time_limit(120s)
  expect not passes_over_to_save(tight_store(each(0..150)))
}

// Some name an hour or two of a shift. In half of these stores everyone has the same rate, so that
// more plans come as near the budget.
pub fn tight_store_with_times(seed: Int) -> Roster {
  var roster = tight_store(seed), rng = random.new(~seed)
  for p, edit person in roster.staff {
    if seed % 2 == 0 { person.rate = 15 }
    if p > 0 and rng.chance(0.7) { continue }
    person = naming(person, person.shifts.map(whole => {
      start = [whole.start, whole.start + 60, whole.end - 60][rng.below(3)]
      Shift { start, end: start + hours(rng.between(1, 2)) }
    }))
  }

  roster
}

test "nor is anyone's named time" {
  set_time_limit(120s)
  expect not passes_over_to_save(tight_store_with_times(each(0..100)))
}

pub fn puts_first_in_line(roster: Roster) -> Bool {
  offer_model.puts_first_in_line(roster, trim(roster).kept)
}

test "naming part of a shift puts nobody first in line to lose all of it" {
  set_time_limit(120s)
  expect not puts_first_in_line(tight_store_with_times(each(0..100)))
}

// The first of three names an hour or two in the middle of her first shift. The others may offer
// hours, and there may be guarantees and late pay.
pub fn store_with_a_middle(seed: Int) -> Roster {
  var roster = if seed % 2 == 0 { tight_store(seed) } else { random_store(seed, 3, 2, 60) }
  var rng = random.new(~seed)
  start = hours(9) + 30 * rng.between(0, 6)
  named = Shift { start, end: start + 30 * rng.between(2, 4) }
  shifts: List<Shift> = [shift(8, 15), shift(32, rng.between(35, 38))]
  roster.staff[0] = Person { ..naming(roster.staff[0], [named]), shifts, off_register: [] }

  Roster { ..roster, budget: part_of_cost(roster.staff, rng.between(60, 98)), step: 60 }
}

pub fn moves_the_cut(roster: Roster) -> Bool {
  unnamed = offer_model.without_naming(roster, 0, roster.staff[0].shifts[0])
  offer_model.moves_the_cut(roster, trim(roster).kept, trim(unnamed).kept)
}

test "a share that would reach named time in the middle of a shift starts from that end" {
  set_time_limit(120s)
  expect not moves_the_cut(store_with_a_middle(each(0..100)))
}
