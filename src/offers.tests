// The harms that an offer mustn't lead to, in stores that are small enough to list every plan. The
// search isn't sure to find the best plan, so these try the same stores in every run.
import random
import ./model
import ./plan { trim }
import ./roster { Kept, Money, Person, Roster, Shift }
import ./samples { cashier, cover, hours, naming, part_of_cost, random_store, shift, store }

// Three people compete for the spare cover on two days, and the budget is often out of reach.
pub fn tight_store(seed: Int) -> Roster {
  var rng = random.new(seed)
  staff = List.filled_by(3, p => {
    var shifts = List<Shift>()
    for day in 0..2 {
      start = day * 24 + rng.between(8, 10)
      if rng.chance(0.8) { shifts.push(shift(start, start + rng.between(3, 6))) }
    }

    Person {
      ..cashier("P{p}", shifts),
      rate: Money.units(100 * rng.between(15, 17)),
      offered: if p == 0 or rng.chance(0.4) { hours(rng.between(1, 5)) } else { 0 },
    }
  })

  needs =
    List.filled_by(2, day => cover(day * 24 + 8, day * 24 + rng.between(11, 16), rng.between(1, 2)))
  Roster { ..store(staff, needs, part_of_cost(staff, rng.between(45, 85))), step: 60 }
}

pub fn passes_over_to_save(roster: Roster) -> Bool {
  not model.outsaved(roster, trim(roster).kept, model.all_plans(roster)).is_empty()
}

test "nobody's offer is passed over just because someone else's hours save more" {
  set_time_limit(120s)
  expect not passes_over_to_save(tight_store(each(0..150)))
}

// Some name an hour or two of a shift. In half of these stores everyone has the same rate, so that
// more plans come as near the budget.
pub fn tight_store_with_times(seed: Int) -> Roster {
  var roster = tight_store(seed), rng = random.new(~seed)
  for p, edit person in roster.staff {
    if seed % 2 == 0 { person.rate = 15 }
    if p > 0 and rng.chance(0.7) { continue }
    person = naming(person, person.shifts.map(whole => {
      start = [whole.start, whole.start + 60, whole.end - 60][rng.below(3)]
      Shift { start, end: start + hours(rng.between(1, 2)) }
    }))
  }

  roster
}

test "nor is anyone's named time" {
  set_time_limit(120s)
  expect not passes_over_to_save(tight_store_with_times(each(0..100)))
}

// Says whether someone loses all of a shift that she named part of, where the plan that's best
// without that offer comes as near the budget, and is more even, or as good and spares her.
pub fn puts_first_in_line(roster: Roster) -> Bool {
  kept = trim(roster).kept
  score = model.score(roster, kept)
  for p, person in roster.staff {
    for i in model.overrun_shifts(person, kept[p]) {
      unnamed = model.without_naming(roster, p, person.shifts[i])
      taken = model.offers_taken(unnamed, kept)
      rivals = model.fair_plans(roster, model.all_plans(roster)).filter(
        other => model.takes_at_least(unnamed, other, taken)
          and model.keeps_middles(roster, kept, other)
      )
      for other in model.best_of(roster, rivals) {
        rival = model.score(roster, other)
        is_spared = model.minutes_lost(person, other[p]) < model.minutes_lost(person, kept[p])
          and every q, colleague in roster.staff {
            model.overrun_shifts(colleague, other[q]).is_empty()
          }

        if rival.0 <= score.0 and (rival.1 < score.1 or (rival == score and is_spared)) {
          return true
        }
      }
    }
  }

  false
}

test "naming part of a shift puts nobody first in line to lose all of it" {
  set_time_limit(120s)
  expect not puts_first_in_line(tight_store_with_times(each(0..100)))
}

// The first of three names an hour or two in the middle of her first shift. The others may offer
// hours, and there may be guarantees and late pay.
pub fn store_with_a_middle(seed: Int) -> Roster {
  var roster = if seed % 2 == 0 { tight_store(seed) } else { random_store(seed, 3, 2, 60) }
  var rng = random.new(~seed)
  start = hours(9) + 30 * rng.between(0, 6)
  named = Shift { start, end: start + 30 * rng.between(2, 4) }
  shifts: List<Shift> = [shift(8, 15), shift(32, rng.between(35, 38))]
  roster.staff[0] = Person { ..naming(roster.staff[0], [named]), shifts, off_register: [] }

  Roster { ..roster, budget: part_of_cost(roster.staff, rng.between(60, 98)), step: 60 }
}

// Says whether she works all of that time, though without naming it she'd lose more than lies
// between it and an end, and some plan cuts it from that end. That plan has to give the others as
// much of their offers and take nothing that isn't needed, and the best such plan mustn't remove
// her shift.
pub fn moves_the_cut(roster: Roster) -> Bool {
  person = roster.staff[0]
  (whole, named) = (person.shifts[0], person.offered_times.periods[0])
  if model.named_minutes_lost(person, trim(roster).kept[0]) > 0 { return false }

  unnamed = trim(model.without_naming(roster, 0, whole)).kept
  (share, taken) = (model.minutes_lost(person, unnamed[0]), model.offers_taken(roster, unnamed))
  reaching = model.all_plans(roster).filter(kept => {
    rest = kept[0][0] else return true
    (share > whole.end - named.end and rest.end < named.end)
      or (share > named.start - whole.start and rest.start > named.start)
  })

  fair =
    model.fair_plans(roster, reaching.filter(kept => model.takes_at_least(roster, kept, taken)))
  is_possible = fair.any(kept => {
    willing = model.offers_taken(roster, kept)
    every p, minutes in taken { willing[p] >= minutes }
  })

  best = model.best_of(roster, fair)
  is_possible and best.all(kept => kept[0][0] is not none and is_needed(roster, kept))
}

// Says whether the budget needs all that the first shift loses against its person's will.
fn is_needed(roster: Roster, kept: [Kept]) -> Bool {
  (person, left) = (roster.staff[0], kept[0][0])
  model.revisions(roster, person.shifts[0]).all(more => {
    var other = copy kept
    other[0][0] = more
    not model.contains(more, left)
      or model.is_named(person, more, left)
      or model.cents_short(roster, other) > 0
  })
}

test "a share that would reach named time in the middle of a shift starts from that end" {
  set_time_limit(120s)
  expect not moves_the_cut(store_with_a_middle(each(0..100)))
}
