import random
import ./model
import ./roster { Shift }
import ./samples { cashier, hours, shift, store }

// The few amounts make ties, weeks away and weeks with nothing lost all common.
fn random_staff(seed: Int) -> List<Person> {
  var rng = random.new(seed)
  longest = rng.below(5)
  List.filled_by(rng.below(20), p => {
    weeks = List.filled_by(if rng.chance(0.6) { longest } else { rng.between(0, longest) }, _ => {
      rostered = [0, 600, 1200, 1999][rng.below(4)]
      PastWeek { rostered, lost: min([0, 0, 15, 60, 77, 600][rng.below(6)], rostered) }
    })

    shifts: List<Shift> = if rng.chance(0.9) { [shift(8, rng.between(9, 18))] } else { [] }
    Person { ..cashier("P{p}", shifts), recent_weeks: weeks }
  })
}

fn check_credit(seed: Int) {
  roster = store(random_staff(seed))
  expect histories(roster.staff).map(recent => (Int(recent.rostered), Int(recent.lost)))
    == roster.staff.map(person => model.recent(roster, person))
}

test "any staff are credited as the model says" (seed: Int) { check_credit(seed) }

test "2,000 fixed lists of staff are credited as the model says" {
  for seed in 0..2000 { check_credit(seed) }
}

fn with_weeks(weeks: [PastWeek]) -> Person {
  Person { ..cashier("Cy", [shift(8, 18)]), recent_weeks: copy weeks }
}

test "half a minute of credit goes up, and is rounded once for all the weeks" {
  week = PastWeek { rostered: hours(20), lost: 1 }
  expect histories([with_weeks([week]), with_weeks([])])[1] == History { rostered: 600, lost: 1 }
  expect histories([with_weeks([week, week]), with_weeks([])])[1]
    == History { rostered: 1200, lost: 1 }
}

test "a week away earns no credit" {
  staff = [
    with_weeks([PastWeek { rostered: 600, lost: 60 }]),
    with_weeks([PastWeek { rostered: 0 }]),
  ]
  expect histories(staff)[1] == History { rostered: 0, lost: 0 }
}

test "if nobody with the longest list lost time in the missing weeks, they count as 0% lost" {
  (quiet, cut) = (PastWeek { rostered: 600 }, PastWeek { rostered: 600, lost: 60 })
  staff = [with_weeks([quiet, quiet, cut]), with_weeks([cut, cut]), with_weeks([quiet])]
  expect histories(staff)[2] == History { rostered: 1800, lost: 0 }
}
