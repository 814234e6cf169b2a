import random
import ./model
import ./offer_model
import ./roster { Notice, PastWeek, Person, Shift }
import ./samples {
  Few, cashier, cover, holding, hours, in_parts, in_store, ordinary_week, random_store, role_cover,
  shift, store, with_roles, with_times,
}

const ann = cashier("Ann", [shift(8, 16), shift(32, 40)])
const ben = cashier("Ben", [shift(12, 20)])

fn minutes_lost(roster: Roster) -> List<Int> { trim(roster).losses.map(loss => loss.minutes) }

test "a roster that's within its budget is left alone" {
  plan = trim(store([ann, ben], budget: each(240, 1000)))
  expect plan.kept == [[shift(8, 16), shift(32, 40)], [shift(12, 20)]]
  expect (plan.cost, plan.saving, plan.shortfall) == (240, 0, 0)
}

test "a store with no staff or no shifts has nothing to cut" {
  expect trim(store([])) == Plan {
    kept: [],
    losses: [],
    recent: [],
    cost: 0,
    saving: 0,
    shortfall: 0,
    gaps: [],
    shortages: [],
    held: [],
  }

  expect minutes_lost(store([cashier("Cy", []), ben], budget: 70)) == [0, 60]
}

test "everyone loses the same percentage" {
  expect minutes_lost(store([ann, ben], budget: 210)) == [120, 60]
}

test "someone who lost hours in recent weeks is spared until the others catch up" {
  veteran = Person { ..ann, recent_weeks: [PastWeek { rostered: 1440, lost: 0 }] }
  cut_before = Person { ..ben, recent_weeks: [PastWeek { rostered: 720, lost: 120 }] }
  expect minutes_lost(store([veteran, cut_before], budget: 200)) == [240, 0]
  expect minutes_lost(store([veteran, cut_before], budget: 170)) == [360, 60]
}

// Her colleagues have the same hours as she does, and lost the same time in the weeks that she
// missed. Beside them may be people whose guarantees kept them from losing any.
test "being new costs nobody more of a cut than their colleagues bear" (seed: Int, people: Few) {
  var rng = random.new(seed)
  weeks = List.filled_by(rng.between(1, 6), _ => PastWeek { rostered: 600, lost: rng.below(180) })
  var staff =
    List.filled_by(people, p => Person { ..cashier("P{p}", [shift(8, 18)]), recent_weeks: weeks })
  for p in 0..rng.below(6) {
    recent_weeks = weeks.map(week => PastWeek { ..week, lost: 0 })
    staff.push(Person { ..staff[0], name: "Safe {p}", guaranteed: 600, recent_weeks })
  }

  staff.push(Person {
    ..staff[0],
    name: "Nia",
    recent_weeks: copy weeks[rng.between(1, weeks.size)..],
  })

  steps = rng.between(1, 12)
  budget = Money.units(staff.size * 10_000 - (people + 1) * steps * 250)
  lost = minutes_lost(store(staff, budget: budget))
  expect lost[lost.size - 1] == steps * 15 and lost[..people].all(minutes => minutes == steps * 15)
}

test "what one person's guarantee or threshold protects falls on the others" {
  protected =
    each(Person { ..ann, guaranteed: hours(15) }, Person { ..ann, benefit_thresholds: [hours(15)] })
  expect minutes_lost(store([protected, ben], budget: 210)) == [60, 120]
}

test "the saving that cover rules out is reported" {
  plan = trim(store([ann, ben], [cover(8, 20, 1), cover(32, 40, 1)], budget: 150))
  expect (plan.saving, plan.shortfall) == (40, 50)
}

test "a whole shift is removed when shaving isn't enough, and what it overshoots is given back" {
  cy = cashier("Cy", [shift(8, 11)])
  plan = trim(store([cy, Person { ..ben, guaranteed: hours(7) }], budget: 80))
  expect plan.kept == [[none], [shift(12, 20)]]
}

test "a shift that costs late pay is cut last, and saves less" {
  notice = Notice { given_at: 0, owed: 1440, late_pay: 50 }
  expect trim(Roster { ..store([ann], budget: 140), notice }).losses
    == [Loss { minutes: 120, late_pay: 0, saving: 20 }]
  expect trim(Roster { ..store([ben], budget: 70), notice }).losses
    == [Loss { minutes: 120, late_pay: 10, saving: 10 }]
}

test "nobody loses time that would be paid in full anyway" {
  notice = Notice { given_at: 0, owed: 1440, late_pay: 100 }
  expect minutes_lost(Roster { ..store([ann, ben]), notice }) == [480, 0]
}

test "shifts are shaved in whole steps" {
  odd = cashier("Cy", [Shift { start: 487, end: 960 }])
  expect minutes_lost(Roster { ..store([odd], budget: 78), step: 30 }) == [30]
}

test "a volunteer goes first, whatever they've lost before" {
  volunteer = Person {
    ..ben,
    offered: hours(4),
    recent_weeks: [PastWeek { rostered: 600, lost: 300 }],
  }

  expect minutes_lost(store([ann, volunteer], budget: 210)) == [0, 180]
}

test "what's needed beyond an offer falls on the others until they catch up" {
  volunteer = Person { ..ben, offered: hours(2) }
  expect minutes_lost(store([ann, volunteer], budget: 190)) == [180, 120]
  expect minutes_lost(store([ann, volunteer], budget: 150)) == [360, 180]
}

test "volunteers who offer more than is needed share it evenly" {
  staff = [Person { ..ann, offered: hours(8) }, Person { ..ben, offered: hours(8) }]
  expect minutes_lost(store(staff, budget: 210)) == [120, 60]
}

test "an offer doesn't set aside a guarantee or a threshold" {
  volunteer = Person { ..ben, offered: hours(8) }
  protected = each(
    Person { ..volunteer, guaranteed: hours(7) },
    Person { ..volunteer, benefit_thresholds: [hours(7)] },
  )
  expect minutes_lost(store([ann, protected], budget: 220)) == [60, 60]
}

test "offering an hour doesn't cost a volunteer a whole shift" {
  cy = Person { ..cashier("Cy", [shift(8, 11)]), offered: hours(1) }
  expect minutes_lost(store([cy, ben], budget: 100)) == [0, 60]
}

// One of the two who share Monday's register has to lose that shift, and it's all that Cy has.
test "nor does it make them the one whose shift is removed" {
  cy = Person { ..cashier("Cy", [shift(8, 13)]), offered: each(0, 60) }
  di = cashier("Di", [shift(8, 13), shift(32, 40), shift(56, 64)])
  roster = store([cy, di], [cover(8, 64, 1)], budget: 210)
  expect minutes_lost(roster) == [0, 300]
}

test "the only keyholder stays to lock up, even if she volunteers and the budget is missed" {
  keyholder = Person { ..holding(ben, ["keys"]), offered: hours(8) }
  plan =
    trim(store([keyholder, cashier("Cy", [shift(12, 20)])], [in_store(role_cover(19, 20, "keys"))]))
  expect plan.kept == [[shift(17, 20)], [none]] and plan.shortfall == 30
}

// Three keyholders have the same day, and only one has to be there at a time.
test "a role doesn't spare anyone their share where cover can do without them" {
  staff = List.filled_by(6, p => {
    person = cashier("P{p}", [shift(8, 16)])
    if p < 3 { holding(person, ["keys"]) } else { person }
  })

  steps = each(1, 8, 20)
  roster =
    store(staff, [in_store(role_cover(8, 16, "keys"))], Money.units(48_000 - 6 * steps * 250))
  expect minutes_lost(roster) == List.filled(6, steps * 15)
}

test "roles that no cover needs change nothing" (seed: Int) {
  roster = Roster { ..random_store(seed, 4, 2, 30), step: 30 }
  expect trim(Roster { ..with_roles(roster, seed, 30), cover: roster.cover }) == trim(roster)
}

test "the order in which the staff are listed doesn't change anyone's shifts" (seed: Int) {
  var roster = Roster { ..random_store(seed, 3, 2, 30), step: 30 }
  roster.staff.push(Person { ..roster.staff[0], name: "Twin" })
  check_order_is_ignored(
    if each(false, true) { with_roles(roster, seed, 30) } else { roster },
    seed,
  )
}

test "nor does the order change who gets the times that they named" (seed: Int) {
  var roster = with_times(Roster { ..random_store(seed, 3, 2, 30), step: 30 }, seed, 30)
  roster.staff.push(Person { ..roster.staff[0], name: "Twin" })
  check_order_is_ignored(roster, seed)
}

test "nor does the order change an ordinary week" { check_order_is_ignored(ordinary_week(0), 0) }

fn check_order_is_ignored(roster: Roster, seed: Int) {
  var rng = random.new(seed), order = List.filled_by(roster.staff.size, p => p)
  rng.shuffle(edit order)
  kept = trim(roster).kept
  expect trim(Roster { ..roster, staff: order.map(p => roster.staff[p]) }).kept
    == order.map(p => kept[p])
}

test "no other revision of any one shift would do better" (
  seed: Int,
  people: Few,
  days: Few,
  is_ragged: Bool,
) {
  grain = if is_ragged { 1 } else { 30 }
  roster = Roster { ..random_store(seed, people, days, grain), step: 30 }
  mixed = if each(false, true) { in_parts(roster, seed, grain) } else { roster }
  check_each_shift(if each(false, true) { with_roles(mixed, seed, grain) } else { mixed })
}

test "nor would it where volunteers name their times" (seed: Int, people: Few, days: Few) {
  grain = each(1, 30)
  roster = with_times(Roster { ..random_store(seed, people, days, grain), step: 30 }, seed, grain)
  check_each_shift(
    if seed % 2 == 0 { roster } else { with_roles(in_parts(roster, seed, grain), seed, grain) }
  )
}

fn check_each_shift(roster: Roster) {
  plan = trim(roster)
  expect model.keeps_hours(roster, plan.kept) and model.keeps_cover(roster, plan.kept)
  expect plan.shortfall.units == model.cents_short(roster, plan.kept)

  is_imposing = offer_model.is_imposing(roster, plan.kept)
  for p, person in roster.staff {
    for i, rostered in person.shifts {
      (left, revisions) = (plan.kept[p][i], model.revisions(roster, rostered))
      expect revisions.has(left)

      for revision in revisions.filter(revision => revision != left) {
        var other = copy plan.kept
        other[p][i] = revision
        if model.contains(left, revision) {
          check_further_cut(roster, plan, other, p, i)
        } else if model.contains(revision, left) {
          // Time is only kept from someone if the budget needs it, or if they offered it and it
          // spares someone else.
          is_offered =
            plan.losses[p].minutes <= person.offered or offer_model.is_named(person, revision, left)
          is_sparing = is_imposing and is_offered
          expect is_sparing or model.cents_short(roster, other) > plan.shortfall.units
        }
      }
    }
  }
}

// `other` is the plan with more cut from one shift.
fn check_further_cut(roster: Roster, plan: Plan, other: [Kept], p: Size, i: Size) {
  if not (model.keeps_hours(roster, other) and model.keeps_cover(roster, other)) { return }

  // No saving is reported as missed if it could have been made.
  expect model.cents_short(roster, other) == plan.shortfall.units

  // No offer is passed over while someone loses time against their will, unless it saves nothing.
  person = roster.staff[p]
  if offer_model.is_imposing(roster, plan.kept)
      and not model.is_paid_anyway(roster, person.shifts[i]) {
    expect model.minutes_lost(person, other[p]) > person.offered
    expect not offer_model.goes_first(roster, plan.kept, p, i, other[p][i])
  }
}

test "a shave doesn't use up the cover that removing a whole shift needs" {
  staff = [cashier("Cy", [shift(8, 12)]), cashier("Di", [shift(8, 12)])]
  plan = trim(store(staff, [cover(8, 12, 1)], budget: 40))
  expect plan.shortfall == 0 and plan.kept.count(own => own == [none]) == 1
}

test "spare cover goes to the person who has no other way to take their share" {
  staff = [cashier("Cy", [shift(8, 16), shift(32, 40)]), cashier("Di", [shift(15, 23)])]
  expect trim(store(staff, [cover(8, 23, 1)], budget: 210)).kept[1] == [shift(16, 23)]
}

test "a volunteer isn't passed over for someone who's paid more" {
  staff = [Person { ..ann, rate: 20 }, Person { ..ben, offered: hours(4) }]
  expect minutes_lost(store(staff, [cover(8, 20, 1), cover(32, 40, 1)])) == [0, 240]
}

test "no more shifts are changed than need to be" {
  kept = trim(store([ann], budget: 130)).kept[0]
  expect kept.count(rest => ann.shifts.any(whole => rest == whole)) == 1
}
