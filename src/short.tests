// Judges the cuts where shifts are near the minimum length, so that most can only be removed whole.
import ./plan { trim }
import ./roster { Person, Roster }
import ./samples { cashier, hours, shift, store }

// Each of `days` is a day of the week, and how many hours are worked from 08:00.
fn mornings(name: Str, days: [(Int, Int)]) -> Person {
  shifts = days.map(((day, length)) => shift(day * 24 + 8, day * 24 + 8 + length))
  Person { ..cashier(name, shifts), rate: 15 }
}

test "each of four loses one shift, where that's more even than any shaving" {
  staff = [
    mornings("Ann", [(1, 4), (2, 3), (6, 3)]),
    mornings("Ben", [(0, 4), (2, 4), (5, 5)]),
    mornings("Cy", [(0, 3), (3, 3), (6, 4)]),
    mornings("Di", [(0, 4), (2, 4), (5, 3)]),
  ]
  plan = trim(Roster { ..store(staff, budget: 432), minimum_shift: hours(4) })
  expect plan.losses.map(loss => loss.minutes) == [240, 240, 240, 240]
}
