// Short ways for tests to write a roster, in hours from the start of the week.
import ./roster { Budget, Cover, Minute, Person, Roster, Shift }

pub fn hours(count: Int) -> Minute { count * 60 }

pub fn shift(from: Int, to: Int) -> Shift { Shift { start: hours(from), end: hours(to) } }

pub fn cover(from: Int, to: Int, people: Size) -> Cover {
  Cover { start: hours(from), end: hours(to), people }
}

// Earns 10.00 an hour.
pub fn cashier(name: Str, shifts: [Shift]) -> Person {
  Person { name, rate: 10, shifts: copy shifts }
}

// Its shifts have to be at least three hours long.
pub fn store(staff: [Person], needs: [Cover] = [], budget: Budget = 0) -> Roster {
  Roster { staff: copy staff, cover: copy needs, budget, minimum_shift: hours(3) }
}
