// The plans for volunteers who name their times.
import ./plan { trim }
import ./roster { Budget, Notice, PastWeek, Person, Roster, Shift }
import ./samples { cashier, cover, hours, naming, shift, store }

const ann = cashier("Ann", [shift(8, 16), shift(32, 40)])
const ben = cashier("Ben", [shift(56, 64)])
const cy = cashier("Cy", [shift(8, 16)])

test "a volunteer's other cuts don't use up the hours that her named time needs" {
  volunteer = Person { ..naming(ann, [shift(38, 40)]), guaranteed: hours(13) }
  roster = store([volunteer, ben], [cover(32, 38, 1)], budget: each(0, 190))
  expect trim(roster).kept[0][1] == shift(32, 38)
}

test "a volunteer's other cuts don't leave her shift too short to shave her named time" {
  roster = store([naming(cy, [shift(8, 10)])], [cover(10, 11, 1)], budget: each(0, 30))
  expect trim(roster).kept == [[shift(10, 13)]]
}

test "a volunteer who loses more than she named keeps the cover that her named time needs" {
  di = Person { ..cashier("Di", [shift(14, 22)]), rate: 20 }
  roster = store([naming(ann, [shift(14, 16)]), di], [cover(8, 22, 1), cover(32, 35, 1)], 260)
  expect trim(roster).kept == [[shift(8, 14), shift(32, 36)], [shift(14, 22)]]
}

test "named time goes first even if it costs late pay, and other time wouldn't" {
  notice = Notice { given_at: 0, owed: 1440, late_pay: 50 }
  roster = store([naming(ann, [shift(14, 16)])], [cover(32, 35, 1)], budget: 140)
  expect trim(Roster { ..roster, notice }).kept == [[shift(8, 14), shift(32, 39)]]
}

test "named time is left untaken if taking it would remove its whole shift, and be less even" {
  volunteer = naming(cashier("Cy", [shift(8, 13)]), [shift(12, 13)])
  di = cashier("Di", [shift(8, 13), shift(32, 40), shift(56, 64)])
  expect trim(store([volunteer, di], [cover(8, 64, 1)], budget: 210)).kept
    == [[shift(8, 13)], [none, shift(32, 40), shift(56, 64)]]
}

test "naming part of a shift doesn't single a volunteer out from someone who's alike" {
  (name, other) = each(("Cy", "Di"), ("Di", "Cy"))
  volunteer = naming(cashier(name, [shift(8, 13)]), [each(shift(12, 13), shift(10, 11))])
  roster = store([volunteer, cashier(other, [shift(8, 13)])], [cover(8, 13, 1)], budget: 50)
  expect trim(roster).kept == [[shift(8, 13)], [none]]
}

test "a partly named shift is spared by the more even plan, and not the one that saves most" {
  volunteer = naming(cashier("Cy", [shift(8, 13), shift(32, 37)]), [shift(12, 13)])
  di = cashier("Di", [shift(8, 13), shift(32, 40), shift(56, 64)])
  eli = Person { ..cashier("Eli", [shift(8, 13)]), rate: 11 }
  plan = trim(store([volunteer, di, eli], [cover(8, 64, 2)]))
  expect plan.losses.map(loss => loss.minutes) == [0, 300, 0]
}

test "in a store of 30, nobody loses a shift for naming its last quarter of an hour" {
  set_time_limit(120s)
  days = List.filled_by(7, day => shift(day * 24 + 8, day * 24 + 12))
  named = days[..2].map(whole => Shift { ..whole, start: whole.end - 15 })
  staff = List.filled_by(15, p => naming(cashier("C{p}", days[..2]), named))
    + List.filled_by(15, p => cashier("D{p}", days))
  expect trim(store(staff, [cover(0, 168, 15)], budget: 15 * 280)).losses.map(loss => loss.minutes)
    == List.filled_by(30, p => hours(if p < 15 { 0 } else { 8 }))
}

test "where a partly named shift is spared, named time in another shift still goes first" {
  volunteer = naming(cashier("Cy", [shift(8, 13), shift(32, 37)]), [shift(12, 13), shift(36, 37)])
  di = cashier("Di", [shift(8, 13), shift(56, 64), shift(80, 88)])
  eli = cashier("Eli", [shift(36, 48)])
  plan = trim(store([volunteer, di, eli], [cover(8, 88, 1)], budget: 370))
  expect plan.losses.map(loss => loss.minutes) == [60, 300, 0]
}

test "if cover needs her at the time that she named, she's no volunteer at any other" {
  roster = store([naming(ann, [shift(36, 40)]), ben], [cover(36, 40, 1)], budget: 210)
  expect trim(roster).losses.map(loss => loss.minutes) == [120, 60]
}

test "naming most of a shift doesn't offer its removal" {
  roster = store([naming(cy, [shift(9, 16)]), ben], [cover(56, 60, 1)], budget: 80)
  expect trim(roster).kept == [[shift(8, 11)], [shift(56, 61)]]
}

test "a removed shift is given back between the two ends that she named" {
  roster = store([naming(cy, [shift(8, 11), shift(13, 16)])], budget: 30)
  rest = trim(roster).kept[0][0] else panic("the budget has room for three hours")
  expect rest.minutes() == hours(3) and rest.start <= hours(11) and hours(13) <= rest.end
}

test "time in the middle of a shift doesn't put her first in line" {
  recent_weeks: List<PastWeek> = [PastWeek { rostered: 480, lost: 480 }]
  volunteer = Person { ..naming(cy, [shift(9, 15)]), recent_weeks }
  other = Person { ..ben, recent_weeks: [PastWeek { rostered: 480 }] }
  expect trim(store([volunteer, other], budget: 140)).losses.map(loss => loss.minutes) == [0, 120]
}

test "a cut into time named in mid-shift takes only what the budget needs, if nobody else is cut" {
  roster = store([naming(cy, [shift(9, 15)])], [cover(8, 9, 1)], budget: 60)
  expect trim(roster).kept == [[shift(8, 14)]]
}

// She can only leave early on her first day, and names two hours that end an hour before that
// shift.
fn with_a_middle(budget: Budget) -> Roster {
  staff = [naming(ann, [shift(13, 15)]), cashier("Di", [shift(56, 64), shift(80, 88)])]
  store(staff, [cover(8, 9, 1), cover(32, 40, 1)], budget)
}

test "a cut goes on through time named in mid-shift only if her share is more than lies before it" {
  expect trim(with_a_middle(305)).losses.map(loss => loss.minutes) == [45, 45]
  expect trim(with_a_middle(300)).losses.map(loss => loss.minutes) == [45, 75]
  expect trim(with_a_middle(295)).losses.map(loss => loss.minutes) == [150, 0]
  expect trim(with_a_middle(280)).losses.map(loss => loss.minutes) == [180, 60]
}

test "a cut starts at the end that reaches named time, even if that costs late pay" {
  notice = Notice { given_at: 0, owed: 1440, late_pay: 50 }
  roster = store([naming(ann, [shift(13, 15)])], [cover(32, 35, 1)], budget: 135)
  expect trim(Roster { ..roster, notice }).kept == [[shift(8, 13), shift(32, 39)]]
}

test "a cut reaches named time from the farther end, if cover needs her at the nearer one" {
  named = each(shift(9, 14), shift(8, 14))
  roster = store([naming(ann, [named]), ben], [cover(8, 9, 1)], budget: 195)
  expect trim(roster).kept == [[Shift { start: 480, end: 690 }, shift(32, 40)], [shift(56, 64)]]
}

test "reaching time named in mid-shift doesn't take the cover that another offer needs" {
  di = naming(cashier("Di", [shift(15, 20)]), [shift(15, 16)])
  roster = store([naming(ann, [shift(13, 15)]), di], [cover(8, 35, 1)], budget: 170)
  expect trim(roster).kept == [[shift(8, 16), shift(32, 37)], [shift(16, 20)]]
}

test "time named in mid-shift isn't passed over for someone whose hours save more" {
  di = Person { ..cashier("Di", [shift(13, 20)]), rate: 11 }
  roster = store([naming(ann, [shift(13, 15)]), di], [cover(8, 35, 1)])
  expect trim(roster).kept == [[shift(8, 13), shift(32, 35)], [shift(13, 20)]]
}

test "someone who names the middle of every shift gets as many as her share reaches" {
  days = List.filled_by(4, day => shift(day * 24 + 8, day * 24 + 16))
  named = days.map(whole => Shift { start: whole.end - hours(3), end: whole.end - 30 })
  plan = trim(store([naming(cashier("Cy", days), named), cashier("Di", days)], budget: 540))
  expect plan.losses.map(loss => loss.minutes) == [360, 240]
  expect plan.kept[0].count(rest => rest.map(left => left.end % hours(24)) == hours(13)) == 2
}

test "of two cuts that are as even, the one with more named time is chosen" {
  day = each(0, 1)
  end = hours(16 + day * 24)
  volunteer = naming(ann, [Shift { start: end - 30, end }])
  plan = trim(Roster { ..store([volunteer], budget: 150), step: 60 })
  expect plan.kept[0][day]?.end == end - 60
}
