// Counts the people on duty in each minute while a roster is being cut, so that a draft can tell
// quickly whether cover can spare someone.
import ./registers { is_covering, required_on, rostered_on }
import ./roster { Kept, Minute, Person, Roster, Shift, are_in_order, fit_in_the_week, horizon }
import ./rules

pub type Tally {
  needed: Frozen<List<Int>>,  // For each minute, the fewest people that a cut may leave.
  on_duty: List<Int>,
}
  claim @needed.size == horizon and @on_duty.size == horizon

// It has the right counts for this plan, and the plan keeps cover.
pub spec fn Tally.is_right(self, roster: Roster, kept: [Kept]) -> Bool {
  kept.size == roster.staff.size
    and every minute in 0..horizon {
      @on_duty[minute] == rules.on_duty(roster.staff, kept, minute)
    }
    and every minute in 0..horizon { @on_duty[minute] >= @needed[minute] }
    and every minute in 0..horizon { is_enough(roster, minute, @needed[minute]) }
    and every minute in 0..horizon { is_called_for(roster, minute, @needed[minute]) }
}

spec fn is_enough(roster: Roster, minute: Int, people: Int) -> Bool {
  every cover in roster.cover {
    if cover.start <= minute < cover.end {
      people >= min(cover.people, rules.rostered_on(roster.staff, minute))
    }
  }
}

spec fn is_called_for(roster: Roster, minute: Int, people: Int) -> Bool {
  people <= 0 or any cover in roster.cover {
    cover.start <= minute < cover.end
      and people <= min(cover.people, rules.rostered_on(roster.staff, minute))
  }
}

// Starts with nothing cut.
pub fn Tally.new(roster: Roster) -> Tally {
  claim never panics
  claim every kept: List<Kept> {
    if is_whole(roster, kept) { result.is_right(roster, kept) }
  }

  on_duty = List.filled_by(horizon, minute => rostered_on(roster, minute))
  needed = List.filled_by(horizon, minute => min(required_on(roster, minute), on_duty[minute]))
  Tally { needed: Frozen.of(needed), on_duty }
}

pub spec fn is_whole(roster: Roster, kept: [Kept]) -> Bool {
  has_each_shift(roster, kept) and every p, person in roster.staff {
    every i, shift in person.shifts { kept[p][i] == shift }
  }
}

pub spec fn has_each_shift(roster: Roster, kept: [Kept]) -> Bool {
  kept.size == roster.staff.size
    and every p, person in roster.staff { kept[p].size == person.shifts.size }
}

// Counts a change to the plan `kept`, which leaves `rest` of person p's shift i.
pub fn Tally.revise(edit self, roster: Roster, kept: [Kept], p: Size, i: Size, rest: Shift?) {
  proved require has_each_shift(roster, kept) and p < kept.size and i < kept[p].size
  proved require @is_right(roster, kept) and @can_spare(roster.staff[p], kept[p][i], rest)
  claim never panics
  claim @is_right(roster, rules.revised(kept, p, i, rest))

  prove every minute in 0..horizon { 0 <= @on_duty[minute] <= 10_000_000 * horizon } by {
    heads_are_few(roster, kept, minute)
  }

  proof counts_the_change(roster.staff, kept, p, i, rest)
  add_cover(edit @on_duty, roster.staff[p], kept[p][i], rest, -1)
  add_cover(edit @on_duty, roster.staff[p], rest, kept[p][i], 1)
}

// Says whether the registers can do without the minutes that are in `was` and not in `kept`.
pub fn Tally.can_spare(self, person: Person, was: Shift?, kept: Shift?) -> Bool {
  claim result == every minute in 0..horizon {
    if is_covering(person, was, minute) and not is_covering(person, kept, minute) {
      @on_duty[minute] > @needed[minute]
    }
  }

  shift = was else return true
  rest = kept else return @can_do_without(person, shift.start, shift.end)
  @can_do_without(person, shift.start, min(rest.start, shift.end))
    and @can_do_without(person, max(rest.end, shift.start), shift.end)
}

fn Tally.can_do_without(self, person: Person, start: Minute, end: Minute) -> Bool {
  claim result == every minute in start..end {
    person.is_off_register(minute) or @on_duty[minute] > @needed[minute]
  }

  var at = start
  for i, period in person.off_register {
    invariant at == if i == 0 { start } else { max(start, person.off_register[i - 1].end) }
    invariant every minute in start..min(at, end) {
      person.is_off_register(minute) or @on_duty[minute] > @needed[minute]
    }

    if not @has_spare_person(at, min(period.start, end)) { return false }
    at = max(at, period.end)
  }

  @has_spare_person(at, end)
}

fn Tally.has_spare_person(self, start: Int, end: Int) -> Bool {
  every minute in start..end { @on_duty[minute] > @needed[minute] }
}

// Only visits the minutes that are in `kept` and not in `other`, which is often just one step.
fn add_cover(edit on_duty: List<Int>, person: Person, kept: Shift?, other: Shift?, people: Int) {
  require on_duty.size == horizon
  proved require every minute in 0..horizon { (on_duty[minute] + people).abs() <= Int.max_value() }
  claim never panics
  claim on_duty.size == horizon
  claim every minute in 0..horizon {
    on_duty[minute]
      == (old on_duty)[minute]
        + if is_covering(person, kept, minute) and not is_covering(person, other, minute) {
          people
        } else {
          0
        }
  }

  shift = kept else return
  rest = other else return add_between(edit on_duty, person, shift.start, shift.end, people)
  add_between(edit on_duty, person, shift.start, min(rest.start, shift.end), people)
  add_between(edit on_duty, person, max(rest.end, shift.start), shift.end, people)
}

fn add_between(edit on_duty: List<Int>, person: Person, start: Minute, end: Minute, people: Int) {
  require on_duty.size == horizon
  proved require every minute in start..end { (on_duty[minute] + people).abs() <= Int.max_value() }
  claim never panics
  claim on_duty.size == horizon
  claim every minute in 0..horizon {
    on_duty[minute]
      == (old on_duty)[minute]
        + if start <= minute < end and not person.is_off_register(minute) { people } else { 0 }
  }

  proof are_in_order(person.off_register)
  var at = start
  for i, period in person.off_register {
    invariant at == if i == 0 { start } else { max(start, person.off_register[i - 1].end) }
    invariant every minute in 0..horizon {
      on_duty[minute]
        == (old on_duty)[minute]
          + if start <= minute < min(at, end) and not person.is_off_register(minute) {
            people
          } else {
            0
          }
    }

    add_throughout(edit on_duty, at, min(period.start, end), people)
    at = max(at, period.end)
  }

  add_throughout(edit on_duty, at, end, people)
}

fn add_throughout(edit on_duty: List<Int>, start: Minute, end: Minute, people: Int) {
  require on_duty.size == horizon
  proved require every minute in start..end { (on_duty[minute] + people).abs() <= Int.max_value() }
  claim never panics
  claim on_duty.size == horizon
  claim every minute in 0..horizon {
    on_duty[minute] == (old on_duty)[minute] + if start <= minute < end { people } else { 0 }
  }

  for minute in start..end { on_duty[minute] += people }
}

// A change keeps cover just if someone is spare in each minute that it takes away.
pub proof fn spares_what_it_may(
  tally: Tally,
  roster: Roster,
  kept: [Kept],
  p: Size,
  i: Size,
  rest: Shift?,
) {
  require tally.is_right(roster, kept) and p < kept.size and i < kept[p].size

  spec after = rules.revised(kept, p, i, rest)
  claim tally.can_spare(roster.staff[p], kept[p][i], rest)
    == every cover in roster.cover { rules.keeps_cover(roster, cover, after) }

  counts_the_change(roster.staff, kept, p, i, rest)
  prove tally.can_spare(roster.staff[p], kept[p][i], rest) == every minute in 0..horizon {
    rules.on_duty(roster.staff, after, minute) >= tally.needed[minute]
  }
}

// A change to one shift moves the number on duty by just what that shift covered, and now covers.
proof fn counts_the_change(staff: [Person], kept: [Kept], p: Size, i: Size, rest: Shift?) {
  require kept.size == staff.size and p < kept.size and i < kept[p].size
  claim every minute: Int {
    rules.on_duty(staff, rules.revised(kept, p, i, rest), minute)
      == rules.on_duty(staff, kept, minute)
        - (if is_covering(staff[p], kept[p][i], minute) { 1 } else { 0 })
        + (if is_covering(staff[p], rest, minute) { 1 } else { 0 })
  }
}

// Counting the people on duty can't overflow.
proof fn heads_are_few(roster: Roster, kept: [Kept], minute: Int) {
  require kept.size == roster.staff.size
  require every p, person in roster.staff { kept[p].size == person.shifts.size }
  claim 0 <= rules.on_duty(roster.staff, kept, minute) <= 10_000_000 * horizon

  prove every p, person in roster.staff { kept[p].size <= horizon } by {
    fit_in_the_week(person.shifts)
  }
}
