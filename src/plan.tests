// Hand-worked plans: for sharing a cut, then late pay, offers of hours and roles. Those for named
// times are in named_times.tests.
import ./roster { Notice, PastWeek, Person, Shift }
import ./samples { cashier, cover, holding, hours, in_store, role_cover, shift, store }

const ann = cashier("Ann", [shift(8, 16), shift(32, 40)])
const ben = cashier("Ben", [shift(12, 20)])

fn minutes_lost(roster: Roster) -> List<Int> { trim(roster).losses.map(loss => loss.minutes) }

test "a roster that's within its budget is left alone" {
  plan = trim(store([ann, ben], budget: each(240, 1000)))
  expect plan.kept == [[shift(8, 16), shift(32, 40)], [shift(12, 20)]]
  expect (plan.cost, plan.saving, plan.shortfall) == (240, 0, 0)
}

test "a store with no staff or no shifts has nothing to cut" {
  expect trim(store([])) == Plan {
    kept: [],
    losses: [],
    recent: [],
    cost: 0,
    saving: 0,
    shortfall: 0,
    gaps: [],
    shortages: [],
    held: [],
  }

  expect minutes_lost(store([cashier("Cy", []), ben], budget: 70)) == [0, 60]
}

test "everyone loses the same percentage" {
  expect minutes_lost(store([ann, ben], budget: 210)) == [120, 60]
}

test "someone who lost hours in recent weeks is spared until the others catch up" {
  veteran = Person { ..ann, recent_weeks: [PastWeek { rostered: 1440, lost: 0 }] }
  cut_before = Person { ..ben, recent_weeks: [PastWeek { rostered: 720, lost: 120 }] }
  expect minutes_lost(store([veteran, cut_before], budget: 200)) == [240, 0]
  expect minutes_lost(store([veteran, cut_before], budget: 170)) == [360, 60]
}

test "what one person's guarantee or threshold protects falls on the others" {
  protected =
    each(Person { ..ann, guaranteed: hours(15) }, Person { ..ann, benefit_thresholds: [hours(15)] })
  expect minutes_lost(store([protected, ben], budget: 210)) == [60, 120]
}

test "the saving that cover rules out is reported" {
  plan = trim(store([ann, ben], [cover(8, 20, 1), cover(32, 40, 1)], budget: 150))
  expect (plan.saving, plan.shortfall) == (40, 50)
}

test "a whole shift is removed when shaving isn't enough, and what it overshoots is given back" {
  cy = cashier("Cy", [shift(8, 11)])
  plan = trim(store([cy, Person { ..ben, guaranteed: hours(7) }], budget: 80))
  expect plan.kept == [[none], [shift(12, 20)]]
}

test "shifts are shaved in whole steps" {
  odd = cashier("Cy", [Shift { start: 487, end: 960 }])
  expect minutes_lost(Roster { ..store([odd], budget: 78), step: 30 }) == [30]
}

test "a shave doesn't use up the cover that removing a whole shift needs" {
  staff = [cashier("Cy", [shift(8, 12)]), cashier("Di", [shift(8, 12)])]
  plan = trim(store(staff, [cover(8, 12, 1)], budget: 40))
  expect plan.shortfall == 0 and plan.kept.count(own => own == [none]) == 1
}

test "spare cover goes to the person who has no other way to take their share" {
  staff = [cashier("Cy", [shift(8, 16), shift(32, 40)]), cashier("Di", [shift(15, 23)])]
  expect trim(store(staff, [cover(8, 23, 1)], budget: 210)).kept[1] == [shift(16, 23)]
}

test "no more shifts are changed than need to be" {
  kept = trim(store([ann], budget: 130)).kept[0]
  expect kept.count(rest => ann.shifts.any(whole => rest == whole)) == 1
}

test "a shift that costs late pay is cut last, and saves less" {
  notice = Notice { given_at: 0, owed: 1440, late_pay: 50 }
  expect trim(Roster { ..store([ann], budget: 140), notice }).losses
    == [Loss { minutes: 120, late_pay: 0, saving: 20 }]
  expect trim(Roster { ..store([ben], budget: 70), notice }).losses
    == [Loss { minutes: 120, late_pay: 10, saving: 10 }]
}

test "nobody loses time that would be paid in full anyway" {
  notice = Notice { given_at: 0, owed: 1440, late_pay: 100 }
  expect minutes_lost(Roster { ..store([ann, ben]), notice }) == [480, 0]
}

test "a volunteer goes first, whatever they've lost before" {
  volunteer = Person {
    ..ben,
    offered: hours(4),
    recent_weeks: [PastWeek { rostered: 600, lost: 300 }],
  }

  expect minutes_lost(store([ann, volunteer], budget: 210)) == [0, 180]
}

test "what's needed beyond an offer falls on the others until they catch up" {
  volunteer = Person { ..ben, offered: hours(2) }
  expect minutes_lost(store([ann, volunteer], budget: 190)) == [180, 120]
  expect minutes_lost(store([ann, volunteer], budget: 150)) == [360, 180]
}

test "volunteers who offer more than is needed share it evenly" {
  staff = [Person { ..ann, offered: hours(8) }, Person { ..ben, offered: hours(8) }]
  expect minutes_lost(store(staff, budget: 210)) == [120, 60]
}

test "an offer doesn't set aside a guarantee or a threshold" {
  volunteer = Person { ..ben, offered: hours(8) }
  protected = each(
    Person { ..volunteer, guaranteed: hours(7) },
    Person { ..volunteer, benefit_thresholds: [hours(7)] },
  )
  expect minutes_lost(store([ann, protected], budget: 220)) == [60, 60]
}

test "a volunteer isn't passed over for someone who's paid more" {
  staff = [Person { ..ann, rate: 20 }, Person { ..ben, offered: hours(4) }]
  expect minutes_lost(store(staff, [cover(8, 20, 1), cover(32, 40, 1)])) == [0, 240]
}

test "offering an hour doesn't cost a volunteer a whole shift" {
  cy = Person { ..cashier("Cy", [shift(8, 11)]), offered: hours(1) }
  expect minutes_lost(store([cy, ben], budget: 100)) == [0, 60]
}

// One of the two who share Monday's register has to lose that shift, and it's all that Cy has.
test "offering an hour doesn't make a volunteer the one whose shift is removed" {
  cy = Person { ..cashier("Cy", [shift(8, 13)]), offered: each(0, 60) }
  di = cashier("Di", [shift(8, 13), shift(32, 40), shift(56, 64)])
  roster = store([cy, di], [cover(8, 64, 1)], budget: 210)
  expect minutes_lost(roster) == [0, 300]
}

test "the only keyholder stays to lock up, even if she volunteers and the budget is missed" {
  keyholder = Person { ..holding(ben, ["keys"]), offered: hours(8) }
  plan =
    trim(store([keyholder, cashier("Cy", [shift(12, 20)])], [in_store(role_cover(19, 20, "keys"))]))
  expect plan.kept == [[shift(17, 20)], [none]] and plan.shortfall == 30
}

// Three keyholders have the same day, and only one has to be there at a time.
test "a role doesn't spare anyone their share where cover can do without them" {
  staff = List.filled_by(6, p => {
    person = cashier("P{p}", [shift(8, 16)])
    if p < 3 { holding(person, ["keys"]) } else { person }
  })

  steps = each(1, 8, 20)
  roster =
    store(staff, [in_store(role_cover(8, 16, "keys"))], Money.units(48_000 - 6 * steps * 250))
  expect minutes_lost(roster) == List.filled(6, steps * 15)
}
