// Short ways for tests to write a roster, in hours from the start of the week.
import random
import ./roster { Budget, Cover, Minute, Money, Notice, PastWeek, Person, Role, Roster, Shift }
import ./times { Times }

// A number of people or days, for a test to draw.
pub type Few = Int where 1 <= it <= 4

pub fn hours(count: Int) -> Minute { count * 60 }

pub fn shift(from: Int, to: Int) -> Shift { Shift { start: hours(from), end: hours(to) } }

pub fn cover(from: Int, to: Int, people: Size) -> Cover {
  Cover { start: hours(from), end: hours(to), people }
}

// One holder of a role has to be on the registers.
pub fn role_cover(from: Int, to: Int, role: Str) -> Cover {
  Cover { ..cover(from, to, 1), role: Role(role) }
}

pub fn in_store(needs: Cover) -> Cover { Cover { ..needs, in_store: true } }

pub fn holding(person: Person, roles: [Str]) -> Person {
  Person { ..person, roles: roles.map(role => Role(role)) }
}

pub fn naming(person: Person, periods: [Shift]) -> Person {
  Person { ..person, offered: 0, offered_times: Times(periods) }
}

// Earns 10.00 an hour.
pub fn cashier(name: Str, shifts: [Shift]) -> Person {
  Person { name, rate: 10, shifts: copy shifts }
}

// Its shifts have to be at least three hours long.
pub fn store(staff: [Person], needs: [Cover] = [], budget: Budget = 0) -> Roster {
  Roster { staff: copy staff, cover: copy needs, budget, minimum_shift: hours(3) }
}

// Returns a budget that's this percentage of what the staff's shifts cost.
pub fn part_of_cost(staff: [Person], percent: Int) -> Budget {
  cents = staff.sum(person => person.rostered() * person.rate.units / 60)
  Money.units(cents * percent / 100)
}

// Makes up a roster whose shifts overlap a lot, and whose times are multiples of `grain` minutes.
pub fn random_store(seed: Int, people: Int, days: Int, grain: Int) -> Roster {
  var rng = random.new(seed), needs = List<Cover>()
  staff = List.filled_by(people, p => random_person(edit rng, "P{p}", days, grain))
  for day in 0..days {
    needs.push(cover(day * 24 + 8, day * 24 + 18, rng.below(2)))
    start = hours(day * 24 + 8) + some_time(edit rng, 8, grain)
    needs.push(Cover { start, end: start + hours(2), people: rng.below(3) })
  }

  notice = Notice {
    given_at: if rng.chance(0.2) { hours(10) } else { 0 },
    owed: u32(hours(rng.below(3) * 12)),
    late_pay: [0, 33, 50, 100][rng.below(4)],
  }

  Roster { ..store(staff, needs, part_of_cost(staff, rng.between(55, 100))), notice }
}

fn random_person(edit rng: random.Rng, name: Str, days: Int, grain: Int) -> Person {
  var shifts = List<Shift>(), off_register = List<Shift>()
  for day in 0..days {
    if rng.chance(0.2) { continue }
    start = hours(day * 24 + 8) + some_time(edit rng, 5, grain)
    end = start + hours(2) + some_time(edit rng, 4, grain)
    shifts.push(Shift { start, end })
    if not rng.chance(0.9) { off_register.push(Shift { start, end }) }
  }

  rostered = rng.below(hours(days * 10))
  Person {
    name,
    rate: Money.units(rng.between(1200, 2200)),
    shifts,
    off_register,
    guaranteed: if rng.chance(0.3) { some_time(edit rng, days * 4, grain) } else { 0 },
    benefit_thresholds: if rng.chance(0.3) { [some_time(edit rng, days * 5, grain)] } else { [] },
    offered: if rng.chance(0.3) { some_time(edit rng, days * 3, grain) } else { 0 },
    recent_weeks: [PastWeek { rostered, lost: rng.below(rostered / 4 + 1) }],
  }
}

// The same roster, but with its shifts going on and off the registers at random. The parts are
// multiples of `grain` minutes, apart from the last, so they needn't line up with the steps.
pub fn in_parts(take roster: Roster, seed: Int, grain: Int) -> Roster {
  var rng = random.new(seed), mixed = roster
  for edit person in mixed.staff {
    var off_register = List<Shift>()
    for whole in person.shifts {
      var start = Int(whole.start), is_off = rng.chance(0.5)
      while start < whole.end {
        end = min(start + grain + some_time(edit rng, 3, grain), whole.end)
        if is_off { off_register.push(Shift { start, end }) }
        (start, is_off) = (end, not is_off)
      }
    }

    person.off_register = off_register
  }

  mixed
}

// The same roster, but with roles handed out at random, and some other cover on each day that has
// any cover. Its times are multiples of `grain` minutes.
pub fn with_roles(take roster: Roster, seed: Int, grain: Int) -> Roster {
  var rng = random.new(~seed), mixed = roster
  for edit person in mixed.staff {
    person.roles = List.filled_by(rng.below(4), _ => random_role(edit rng))
  }

  for day in Set.of(mixed.cover.map(needs => needs.start / hours(24))) {
    for _ in 0..rng.between(1, 4) {
      start = hours(day * 24 + 8) + some_time(edit rng, 8, grain)
      end = start + grain + some_time(edit rng, 5, grain)
      role = if rng.chance(0.8) { some(random_role(edit rng)) } else { none }
      is_in_store = role is none or rng.chance(0.5)
      mixed.cover.push(Cover {
        start,
        end,
        people: [1, 1, 2][rng.below(3)],
        role,
        in_store: is_in_store,
      })
    }
  }

  mixed
}

// The same roster, but about half the staff name times, in place of any offer of hours. A period
// may be at either end of a shift, in its middle or all around it, and needn't be whole steps.
pub fn with_times(take roster: Roster, seed: Int, grain: Int) -> Roster {
  var rng = random.new(seed ^ 0x5555), mixed = roster
  for edit person in mixed.staff {
    if rng.chance(0.4) { continue }
    var periods = List<Shift>()
    for whole in person.shifts {
      for _ in 0..rng.below(3) {
        start = whole.start + if rng.chance(0.4) { 0 } else { some_time(edit rng, 4, grain) }
        end = start + grain + if rng.chance(0.4) { hours(8) } else { some_time(edit rng, 3, grain) }
        periods.push(Shift { start, end })
      }
    }

    person = naming(person, periods)
  }

  mixed
}

pub fn random_role(edit rng: random.Rng) -> Role {
  Role(["keys", "Keys", "alcohol", "ALCOHOL", "first aid"][rng.below(5)])
}

fn some_time(edit rng: random.Rng, most_hours: Int, grain: Int) -> Int {
  rng.below(hours(most_hours) / grain + 1) * grain
}

// Makes up a week in a store that never closes, and needs a second cashier in its rush hours. Each
// day has three shifts round the clock, and some more that overlap them. The budget is 0.
pub fn ordinary_week(seed: Int, people: Int = 12) -> Roster {
  var rng = random.new(seed), needs: List<Cover> = [cover(0, 8 * 24, 1)]
  var staff = List.filled_by(people, p => {
    Person { name: "P{p}", rate: Money.units(rng.between(1400, 2100)), shifts: [] }
  })

  for day in 0..7 {
    needs.push(cover(day * 24 + 16, day * 24 + 19, 2))
    if day < 5 { needs.push(cover(day * 24 + 7, day * 24 + 9, 2)) }

    var times: List<(Int, Int)> = [(6, 14), (14, 22), (22, 30)]
    for _ in 0..rng.between(people / 6, people / 3) {
      times.push([(6, 14), (7, 13), (11, 19), (14, 22), (16, 22)][rng.below(5)])
    }

    for (from, to) in times {
      usual = shift(day * 24 + from, day * 24 + to)
      hand_out(
        edit staff,
        Shift { ..usual, end: usual.end + [0, 0, 15, 30][rng.below(4)] },
        edit rng,
      )
    }
  }

  Roster { staff, cover: needs, budget: 0, minimum_shift: hours(4) }
}

// An ordinary week with three roles, each held by about half the staff. Nobody may be alone in the
// evening, and about a quarter of the shifts end with two hours of stocking.
pub fn week_with_roles(seed: Int, people: Int) -> Roster {
  var roster = ordinary_week(seed, people), rng = random.new(~seed)
  for edit person in roster.staff {
    person = holding(person, ["keys", "alcohol", "first aid"].filter(_ => rng.chance(0.5)))
    person.off_register = person.shifts
      .filter(_ => rng.chance(0.25))
      .map(whole => Shift { ..whole, start: whole.end - hours(2) })
  }

  for day in 0..7 {
    roster.cover.extend([
      in_store(role_cover(day * 24 + 6, day * 24 + 23, "keys")),
      role_cover(day * 24 + 10, day * 24 + 22, "alcohol"),
      in_store(role_cover(day * 24 + 8, day * 24 + 18, "first aid")),
      in_store(cover(day * 24 + 19, day * 24 + 22, 2)),
    ])
  }

  roster
}

// Gives a shift to someone who has had a night's rest, if there's anyone.
fn hand_out(edit staff: List<Person>, next: Shift, edit rng: random.Rng) {
  rested = List.filled_by(staff.size, p => p).filter(p => {
    staff[p].shifts.size < 5 and staff[p].shifts.all(done => done.end + hours(8) <= next.start)
  })

  if rng.choice(rested) is some(p) { staff[p].shifts = staff[p].shifts + [next] }
}

// Makes up a week of part-timers, who are told of the cuts too late for its first three days. Many
// shifts are too short to shave, and many people can lose only a few hours.
pub fn late_week(seed: Int, people: Int) -> Roster {
  var rng = random.new(seed)
  staff = List.filled_by(people, p => part_timer(edit rng, "P{p}"))
  Roster {
    staff,
    cover: List.filled_by(7, day => cover(day * 24 + 6, day * 24 + 23, 1 + people / 20)),
    budget: part_of_cost(staff, rng.between(70, 95)),
    minimum_shift: hours(4),
    step: 30,
    notice: Notice { given_at: 0, owed: u32(hours(72)), late_pay: [25, 50, 75][rng.below(3)] },
  }
}

fn part_timer(edit rng: random.Rng, name: Str) -> Person {
  days = rng.sample(List.filled_by(7, day => day), rng.between(2, 5)).sorted()
  shifts = days.map(day => {
    start = day * 24 + rng.between(6, 15)
    shift(start, start + [4, 4, 5, 6, 8][rng.below(5)])
  })

  rostered = shifts.sum(shift => shift.end - shift.start)
  Person {
    name,
    rate: Money.units(rng.between(1400, 2100)),
    shifts,
    guaranteed: if rng.chance(0.6) { rostered - hours(rng.between(4, 7)) } else { 0 },
    offered: if rng.chance(0.2) { hours(rng.between(1, 8)) } else { 0 },
  }
}
