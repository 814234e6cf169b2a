// What has to hold of the plan for any made-up store, even where the search misses the best.
import random
import ./model
import ./offer_model
import ./plan { Plan, trim }
import ./roster { Kept, Money, PastWeek, Person, Roster }
import ./samples {
  Few, cashier, in_parts, ordinary_week, random_store, shift, store, with_roles, with_times,
}

// Her colleagues have the same hours as she does, and lost the same time in the weeks that she
// missed. Beside them may be people whose guarantees kept them from losing any.
test "being new costs nobody more of a cut than their colleagues bear" (seed: Int, people: Few) {
  var rng = random.new(seed)
  weeks = List.filled_by(rng.between(1, 6), _ => PastWeek { rostered: 600, lost: rng.below(180) })
  var staff =
    List.filled_by(people, p => Person { ..cashier("P{p}", [shift(8, 18)]), recent_weeks: weeks })
  for p in 0..rng.below(6) {
    recent_weeks = weeks.map(week => PastWeek { ..week, lost: 0 })
    staff.push(Person { ..staff[0], name: "Safe {p}", guaranteed: 600, recent_weeks })
  }

  staff.push(Person {
    ..staff[0],
    name: "Nia",
    recent_weeks: copy weeks[rng.between(1, weeks.size)..],
  })

  steps = rng.between(1, 12)
  budget = Money.units(staff.size * 10_000 - (people + 1) * steps * 250)
  lost = trim(store(staff, budget: budget)).losses.map(loss => loss.minutes)
  expect lost[lost.size - 1] == steps * 15 and lost[..people].all(minutes => minutes == steps * 15)
}

test "roles that no cover needs change nothing" (seed: Int) {
  roster = Roster { ..random_store(seed, 4, 2, 30), step: 30 }
  expect trim(Roster { ..with_roles(roster, seed, 30), cover: roster.cover }) == trim(roster)
}

test "the order in which the staff are listed doesn't change anyone's shifts" (seed: Int) {
  var roster = Roster { ..random_store(seed, 3, 2, 30), step: 30 }
  roster.staff.push(Person { ..roster.staff[0], name: "Twin" })
  check_order_is_ignored(
    if each(false, true) { with_roles(roster, seed, 30) } else { roster },
    seed,
  )
}

test "the order of the staff doesn't change who gets the times that they named" (seed: Int) {
  var roster = with_times(Roster { ..random_store(seed, 3, 2, 30), step: 30 }, seed, 30)
  roster.staff.push(Person { ..roster.staff[0], name: "Twin" })
  check_order_is_ignored(roster, seed)
}

test "the order of the staff doesn't change an ordinary week's plan" {
  check_order_is_ignored(ordinary_week(0), 0)
}

fn check_order_is_ignored(roster: Roster, seed: Int) {
  var rng = random.new(seed), order = List.filled_by(roster.staff.size, p => p)
  rng.shuffle(edit order)
  kept = trim(roster).kept
  expect trim(Roster { ..roster, staff: order.map(p => roster.staff[p]) }).kept
    == order.map(p => kept[p])
}

test "no other revision of any one shift would do better" (
  seed: Int,
  people: Few,
  days: Few,
  is_ragged: Bool,
) {
  grain = if is_ragged { 1 } else { 30 }
  roster = Roster { ..random_store(seed, people, days, grain), step: 30 }
  mixed = if each(false, true) { in_parts(roster, seed, grain) } else { roster }
  check_each_shift(if each(false, true) { with_roles(mixed, seed, grain) } else { mixed })
}

test "with named times, no other revision of any one shift would do better" (
  seed: Int,
  people: Few,
  days: Few,
) {
  grain = each(1, 30)
  roster = with_times(Roster { ..random_store(seed, people, days, grain), step: 30 }, seed, grain)
  check_each_shift(
    if seed % 2 == 0 { roster } else { with_roles(in_parts(roster, seed, grain), seed, grain) }
  )
}

fn check_each_shift(roster: Roster) {
  plan = trim(roster)
  expect model.keeps_hours(roster, plan.kept) and model.keeps_cover(roster, plan.kept)
  expect plan.shortfall.units == model.cents_short(roster, plan.kept)

  is_imposing = offer_model.is_imposing(roster, plan.kept)
  for p, person in roster.staff {
    for i, rostered in person.shifts {
      (left, revisions) = (plan.kept[p][i], model.revisions(roster, rostered))
      expect revisions.has(left)

      for revision in revisions.filter(revision => revision != left) {
        var other = copy plan.kept
        other[p][i] = revision
        if model.contains(left, revision) {
          check_further_cut(roster, plan, other, p, i)
        } else if model.contains(revision, left) {
          // Time is only kept from someone if the budget needs it, or if they offered it and it
          // spares someone else.
          is_offered =
            plan.losses[p].minutes <= person.offered or offer_model.is_named(person, revision, left)
          is_sparing = is_imposing and is_offered
          expect is_sparing or model.cents_short(roster, other) > plan.shortfall.units
        }
      }
    }
  }
}

// `other` is the plan with more cut from one shift.
fn check_further_cut(roster: Roster, plan: Plan, other: [Kept], p: Size, i: Size) {
  if not (model.keeps_hours(roster, other) and model.keeps_cover(roster, other)) { return }

  // No saving is reported as missed if it could have been made.
  expect model.cents_short(roster, other) == plan.shortfall.units

  // No offer is passed over while someone loses time against their will, unless it saves nothing.
  person = roster.staff[p]
  if offer_model.is_imposing(roster, plan.kept)
      and not model.is_paid_anyway(roster, person.shifts[i]) {
    expect model.minutes_lost(person, other[p]) > person.offered
    expect not offer_model.goes_first(roster, plan.kept, p, i, other[p][i])
  }
}
