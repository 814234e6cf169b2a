// The harms that an offer mustn't lead to, in stores that are small enough to list every plan. The
// search isn't sure to find the best plan, so these try the same stores in every run.
import random
import ./model
import ./plan { trim }
import ./roster { Money, Person, Roster, Shift }
import ./samples { cashier, cover, hours, naming, shift, store }

// Three people compete for the spare cover on two days, and the budget is often out of reach.
pub fn tight_store(seed: Int) -> Roster {
  var rng = random.new(seed)
  staff = List.filled_by(3, p => {
    var shifts = List<Shift>()
    for day in 0..2 {
      start = day * 24 + rng.between(8, 10)
      if rng.chance(0.8) { shifts.push(shift(start, start + rng.between(3, 6))) }
    }

    Person {
      ..cashier("P{p}", shifts),
      rate: Money.units(100 * rng.between(15, 17)),
      offered: if p == 0 or rng.chance(0.4) { hours(rng.between(1, 5)) } else { 0 },
    }
  })

  needs =
    List.filled_by(2, day => cover(day * 24 + 8, day * 24 + rng.between(11, 16), rng.between(1, 2)))
  cents = staff.sum(person => person.rostered() * person.rate.units / 60)
  Roster { ..store(staff, needs, Money.units(cents * rng.between(45, 85) / 100)), step: 60 }
}

pub fn passes_over_to_save(roster: Roster) -> Bool {
  not model.outsaved(roster, trim(roster).kept, model.all_plans(roster)).is_empty()
}

test "nobody's offer is passed over just because someone else's hours save more" {
  set_time_limit(120s)
  expect not passes_over_to_save(tight_store(each(0..150)))
}

// Some name an hour or two of a shift. In half of these stores everyone has the same rate, so that
// more plans come as near the budget.
pub fn tight_store_with_times(seed: Int) -> Roster {
  var roster = tight_store(seed), rng = random.new(~seed)
  for p, edit person in roster.staff {
    if seed % 2 == 0 { person.rate = 15 }
    if p > 0 and rng.chance(0.7) { continue }
    person = naming(person, person.shifts.map(whole => {
      start = [whole.start, whole.start + 60, whole.end - 60][rng.below(3)]
      Shift { start, end: start + hours(rng.between(1, 2)) }
    }))
  }

  roster
}

test "nor is anyone's named time" {
  set_time_limit(120s)
  expect not passes_over_to_save(tight_store_with_times(each(0..100)))
}

// Says whether someone loses all of a shift that she named part of, where the plan that's best
// without that offer comes as near the budget, and is more even, or as good and spares her.
pub fn puts_first_in_line(roster: Roster) -> Bool {
  kept = trim(roster).kept
  score = model.score(roster, kept)
  for p, person in roster.staff {
    for i in model.overrun_shifts(person, kept[p]) {
      unnamed = model.without_naming(roster, p, person.shifts[i])
      taken = model.offers_taken(unnamed, kept)
      rivals = model.fair_plans(roster, model.all_plans(roster))
        .filter(other => model.takes_at_least(unnamed, other, taken))
      for other in model.best_of(roster, rivals) {
        rival = model.score(roster, other)
        is_spared = model.minutes_lost(person, other[p]) < model.minutes_lost(person, kept[p])
          and every q, colleague in roster.staff {
            model.overrun_shifts(colleague, other[q]).is_empty()
          }

        if rival.0 <= score.0 and (rival.1 < score.1 or (rival == score and is_spared)) {
          return true
        }
      }
    }
  }

  false
}

test "naming part of a shift puts nobody first in line to lose all of it" {
  set_time_limit(120s)
  expect not puts_first_in_line(tight_store_with_times(each(0..100)))
}
