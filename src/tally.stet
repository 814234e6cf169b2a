// Counts the people on duty for one kind of cover in each minute while a roster is being cut, so
// that a draft can tell quickly whether that kind can spare someone.
import ./roster {
  Kept, Kind, Minute, Person, Roster, Shift, are_in_order, fit_in_the_week, horizon,
}
import ./rules
import ./staffing { is_covering, required_on, rostered_on }

pub type Tally {
  pub readonly kind: Kind,
  needed: Frozen<List<Int>>,  // For each minute, the fewest people that a cut may leave.
  on_duty: List<Int>,
}
  claim @needed.size == horizon and @on_duty.size == horizon

// It has the right counts for this plan, and the plan keeps its kind of cover.
pub spec fn Tally.is_right(self, roster: Roster, kept: [Kept]) -> Bool {
  kept.size == roster.staff.size
    and every minute in 0..horizon {
      @on_duty[minute] == rules.on_duty(@kind, roster.staff, kept, minute)
    }
    and every minute in 0..horizon { @on_duty[minute] >= @needed[minute] }
    and every minute in 0..horizon { is_enough(roster, @kind, minute, @needed[minute]) }
    and every minute in 0..horizon { is_called_for(roster, @kind, minute, @needed[minute]) }
}

spec fn is_enough(roster: Roster, kind: Kind, minute: Int, people: Int) -> Bool {
  every cover in roster.cover {
    if cover.start <= minute < cover.end and rules.kind_of(cover) == kind {
      people >= min(cover.people, rules.rostered_on(kind, roster.staff, minute))
    }
  }
}

spec fn is_called_for(roster: Roster, kind: Kind, minute: Int, people: Int) -> Bool {
  people <= 0 or any cover in roster.cover {
    cover.start <= minute < cover.end
      and rules.kind_of(cover) == kind
      and people <= min(cover.people, rules.rostered_on(kind, roster.staff, minute))
  }
}

// Starts with nothing cut.
pub fn Tally.new(roster: Roster, kind: Kind) -> Tally {
  claim never panics
  claim result.kind == kind
  claim every kept: List<Kept> {
    if is_whole(roster, kept) { result.is_right(roster, kept) }
  }

  on_duty = List.filled_by(horizon, minute => rostered_on(roster, kind, minute))
  needed =
    List.filled_by(horizon, minute => min(required_on(roster, kind, minute), on_duty[minute]))
  Tally { kind, needed: Frozen.of(needed), on_duty }
}

pub spec fn is_whole(roster: Roster, kept: [Kept]) -> Bool {
  has_each_shift(roster, kept) and every p, person in roster.staff {
    every i, shift in person.shifts { kept[p][i] == shift }
  }
}

pub spec fn has_each_shift(roster: Roster, kept: [Kept]) -> Bool {
  kept.size == roster.staff.size
    and every p, person in roster.staff { kept[p].size == person.shifts.size }
}

// Counts a change to the plan `kept`, which leaves `rest` of person p's shift i.
pub fn Tally.revise(edit self, roster: Roster, kept: [Kept], p: Size, i: Size, rest: Shift?) {
  proved require has_each_shift(roster, kept) and p < kept.size and i < kept[p].size
  proved require @is_right(roster, kept) and @can_spare(roster.staff[p], kept[p][i], rest)
  claim never panics
  claim @kind == old @kind and @is_right(roster, rules.revised(kept, p, i, rest))

  prove every minute in 0..horizon { 0 <= @on_duty[minute] <= 10_000_000 * horizon } by {
    heads_are_few(roster, @kind, kept, minute)
  }

  proof counts_the_change(@kind, roster.staff, kept, p, i, rest)
  add_cover(edit @on_duty, @kind, roster.staff[p], kept[p][i], rest, -1)
  add_cover(edit @on_duty, @kind, roster.staff[p], rest, kept[p][i], 1)
}

// Says whether this kind can do without the minutes that are in `was` and not in `kept`.
pub fn Tally.can_spare(self, person: Person, was: Shift?, kept: Shift?) -> Bool {
  claim result == every minute in 0..horizon {
    if is_covering(@kind, person, was, minute) and not is_covering(@kind, person, kept, minute) {
      @on_duty[minute] > @needed[minute]
    }
  }

  if not person.qualifies_for(@kind) { return true }
  shift = was else return true
  rest = kept else return @can_do_without(person, shift.start, shift.end)
  @can_do_without(person, shift.start, min(rest.start, shift.end))
    and @can_do_without(person, max(rest.end, shift.start), shift.end)
}

fn Tally.can_do_without(self, person: Person, start: Minute, end: Minute) -> Bool {
  claim result == every minute in start..end {
    (not @kind.in_store and person.is_off_register(minute)) or @on_duty[minute] > @needed[minute]
  }

  if @kind.in_store { return @has_spare_person(start, end) }

  var at = start
  for i, period in person.off_register {
    invariant at == if i == 0 { start } else { max(start, person.off_register[i - 1].end) }
    invariant every minute in start..min(at, end) {
      person.is_off_register(minute) or @on_duty[minute] > @needed[minute]
    }

    if not @has_spare_person(at, min(period.start, end)) { return false }
    at = max(at, period.end)
  }

  @has_spare_person(at, end)
}

fn Tally.has_spare_person(self, start: Int, end: Int) -> Bool {
  every minute in start..end { @on_duty[minute] > @needed[minute] }
}

// Only visits the minutes that are in `kept` and not in `other`, which is often just one step.
fn add_cover(
  edit on_duty: List<Int>,
  kind: Kind,
  person: Person,
  kept: Shift?,
  other: Shift?,
  people: Int,
) {
  require on_duty.size == horizon
  proved require every minute in 0..horizon { (on_duty[minute] + people).abs() <= Int.max_value() }
  claim never panics
  claim on_duty.size == horizon
  claim every minute in 0..horizon {
    on_duty[minute]
      == (old on_duty)[minute]
        + if is_covering(kind, person, kept, minute)
            and not is_covering(kind, person, other, minute) {
              people
            } else {
              0
            }
  }

  if not person.qualifies_for(kind) { return }
  shift = kept else return
  rest = other else return add_between(edit on_duty, kind, person, shift.start, shift.end, people)
  add_between(edit on_duty, kind, person, shift.start, min(rest.start, shift.end), people)
  add_between(edit on_duty, kind, person, max(rest.end, shift.start), shift.end, people)
}

fn add_between(
  edit on_duty: List<Int>,
  kind: Kind,
  person: Person,
  start: Minute,
  end: Minute,
  people: Int,
) {
  require on_duty.size == horizon
  proved require every minute in start..end { (on_duty[minute] + people).abs() <= Int.max_value() }
  claim never panics
  claim on_duty.size == horizon
  claim every minute in 0..horizon {
    on_duty[minute]
      == (old on_duty)[minute]
        + if start <= minute < end and (kind.in_store or not person.is_off_register(minute)) {
          people
        } else {
          0
        }
  }

  if kind.in_store { return add_throughout(edit on_duty, start, end, people) }

  proof are_in_order(person.off_register)
  var at = start
  for i, period in person.off_register {
    invariant at == if i == 0 { start } else { max(start, person.off_register[i - 1].end) }
    invariant every minute in 0..horizon {
      on_duty[minute]
        == (old on_duty)[minute]
          + if start <= minute < min(at, end) and not person.is_off_register(minute) {
            people
          } else {
            0
          }
    }

    add_throughout(edit on_duty, at, min(period.start, end), people)
    at = max(at, period.end)
  }

  add_throughout(edit on_duty, at, end, people)
}

fn add_throughout(edit on_duty: List<Int>, start: Minute, end: Minute, people: Int) {
  require on_duty.size == horizon
  proved require every minute in start..end { (on_duty[minute] + people).abs() <= Int.max_value() }
  claim never panics
  claim on_duty.size == horizon
  claim every minute in 0..horizon {
    on_duty[minute] == (old on_duty)[minute] + if start <= minute < end { people } else { 0 }
  }

  for minute in start..end { on_duty[minute] += people }
}

// A change keeps a kind of cover just if someone is spare in each minute that it takes from that
// kind.
pub proof fn spares_what_it_may(
  tally: Tally,
  roster: Roster,
  kept: [Kept],
  p: Size,
  i: Size,
  rest: Shift?,
) {
  require tally.is_right(roster, kept) and p < kept.size and i < kept[p].size

  spec after = rules.revised(kept, p, i, rest)
  claim tally.can_spare(roster.staff[p], kept[p][i], rest)
    == rules.keeps_kind(roster, tally.kind, after)

  counts_the_change(tally.kind, roster.staff, kept, p, i, rest)
  prove tally.can_spare(roster.staff[p], kept[p][i], rest) == every minute in 0..horizon {
    rules.on_duty(tally.kind, roster.staff, after, minute) >= tally.needed[minute]
  }
}

// A change to one shift moves the number on duty by just what that shift covered, and now covers.
proof fn counts_the_change(
  kind: Kind,
  staff: [Person],
  kept: [Kept],
  p: Size,
  i: Size,
  rest: Shift?,
) {
  require kept.size == staff.size and p < kept.size and i < kept[p].size
  claim every minute: Int {
    rules.on_duty(kind, staff, rules.revised(kept, p, i, rest), minute)
      == rules.on_duty(kind, staff, kept, minute)
        - (if is_covering(kind, staff[p], kept[p][i], minute) { 1 } else { 0 })
        + (if is_covering(kind, staff[p], rest, minute) { 1 } else { 0 })
  }
}

// Counting the people on duty can't overflow.
proof fn heads_are_few(roster: Roster, kind: Kind, kept: [Kept], minute: Int) {
  require kept.size == roster.staff.size
  require every p, person in roster.staff { kept[p].size == person.shifts.size }
  claim 0 <= rules.on_duty(kind, roster.staff, kept, minute) <= 10_000_000 * horizon

  prove every p, person in roster.staff { kept[p].size <= horizon } by {
    fit_in_the_week(person.shifts)
  }
}
