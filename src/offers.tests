// The harms that an offer mustn't lead to, in stores that are small enough to list every plan. The
// search isn't sure to find the best plan, so these try the same stores in every run.
import random
import ./model
import ./plan { trim }
import ./roster { Money, Person, Roster, Shift }
import ./samples { cashier, cover, hours, shift, store }

// Three people compete for the spare cover on two days, and the budget is often out of reach.
pub fn tight_store(seed: Int) -> Roster {
  var rng = random.new(seed)
  staff = List.filled_by(3, p => {
    var shifts = List<Shift>()
    for day in 0..2 {
      start = day * 24 + rng.between(8, 10)
      if rng.chance(0.8) { shifts.push(shift(start, start + rng.between(3, 6))) }
    }

    Person {
      ..cashier("P{p}", shifts),
      rate: Money.units(100 * rng.between(15, 17)),
      offered: if p == 0 or rng.chance(0.4) { hours(rng.between(1, 5)) } else { 0 },
    }
  })

  needs =
    List.filled_by(2, day => cover(day * 24 + 8, day * 24 + rng.between(11, 16), rng.between(1, 2)))
  cents = staff.sum(person => person.rostered() * person.rate.units / 60)
  Roster { ..store(staff, needs, Money.units(cents * rng.between(45, 85) / 100)), step: 60 }
}

pub fn passes_over_to_save(roster: Roster) -> Bool {
  not model.outsaved(roster, trim(roster).kept, model.all_plans(roster)).is_empty()
}

test "nobody's offer is passed over just because someone else's hours save more" {
  set_time_limit(120s)
  expect not passes_over_to_save(tight_store(each(0..150)))
}
