// A roster that's being cut. It refuses any change that would break a rule, so the search that
// proposes the changes can't do harm, whatever it tries.
import ./pay
import ./registers { is_covering, required_on, rostered_on }
import ./roster {
  Kept, Minute, Person, Roster, Shift, are_in_order, fit_in_the_week, horizon, minutes_in,
}
import ./rules

// Which shift: a position in the staff, and one in that person's shifts.
pub data Slot { person: Size, shift: Size }

// Sets what's left of one shift. That may give time back, as well as take it away.
pub data Change { slot: Slot, kept: Shift? }

pub type Draft {
  pub readonly roster: Frozen<Roster>,
  pub readonly kept: List<Kept>,
  needed: Frozen<List<Int>>,  // For each minute, the fewest people that a cut may leave.
  on_duty: List<Int>,
}
  claim @kept.size == @roster.staff.size and @needed.size == horizon and @on_duty.size == horizon
  claim every p, person in @roster.staff { rules.keeps_rights(@roster.value, person, @kept[p]) }
  claim every minute in 0..horizon {
    @on_duty[minute] == rules.on_duty(@roster.staff, @kept, minute)
  }
  claim every minute in 0..horizon { @on_duty[minute] >= @needed[minute] }
  claim every minute in 0..horizon { is_enough(@roster.value, minute, @needed[minute]) }
  claim every minute in 0..horizon { is_called_for(@roster.value, minute, @needed[minute]) }

spec fn is_enough(roster: Roster, minute: Int, people: Int) -> Bool {
  every cover in roster.cover {
    if cover.start <= minute < cover.end {
      people >= min(cover.people, rules.rostered_on(roster.staff, minute))
    }
  }
}

spec fn is_called_for(roster: Roster, minute: Int, people: Int) -> Bool {
  people <= 0 or any cover in roster.cover {
    cover.start <= minute < cover.end
      and people <= min(cover.people, rules.rostered_on(roster.staff, minute))
  }
}

pub spec fn is_in(roster: Roster, slot: Slot) -> Bool {
  slot.person < roster.staff.size and slot.shift < roster.staff[slot.person].shifts.size
}

// Starts with nothing cut.
pub fn Draft.new(roster: Roster) -> Draft {
  claim never panics
  claim result.roster.value == roster
  claim every p, person in roster.staff {
    every i, shift in person.shifts { result.kept[p][i] == shift }
  }

  kept = roster.staff.map(person => uncut(person))
  on_duty = List.filled_by(horizon, minute => rostered_on(roster, minute))
  needed = List.filled_by(horizon, minute => min(required_on(roster, minute), on_duty[minute]))
  Draft { roster: Frozen.of(roster), kept, needed: Frozen.of(needed), on_duty }
}

pub fn Draft.rostered(self, slot: Slot) -> Shift { @roster.staff[slot.person].shifts[slot.shift] }

pub fn Draft.left(self, slot: Slot) -> Shift? { @kept[slot.person][slot.shift] }

pub spec fn Draft.kept_after(self, change: Change) -> [Kept] {
  require is_in(@roster.value, change.slot)

  rules.revised(@kept, change.slot.person, change.slot.shift, change.kept)
}

pub spec fn Draft.gives_back(self, change: Change) -> Bool {
  is_in(@roster.value, change.slot)
    and rules.is_fair_revision(@roster.value, @rostered(change.slot), change.kept)
    and rules.contains(change.kept, @left(change.slot))
}

pub fn Draft.allows(self, change: Change) -> Bool {
  proved require is_in(@roster.value, change.slot)
  claim never panics

  // It allows just what the rules do, and they always allow time to be given back.
  claim result == rules.keeps_rules(@roster.value, @kept_after(change))
  claim if @gives_back(change) { result }

  Change { slot, kept } = change
  was = @left(slot)
  minutes = @kept[slot.person].sum(rest => Int(minutes_in(rest)))
  proof cover_is_kept(self, change)
  may_become(@roster.value, @rostered(slot), kept)
    and minutes - minutes_in(was) + minutes_in(kept) >= floor(@roster.staff[slot.person])
    and @can_spare(@roster.staff[slot.person], was, kept)
}

// Makes the change if the rules allow it, and says whether they did.
pub fn Draft.apply(edit self, change: Change) -> Bool {
  proved require is_in(@roster.value, change.slot)
  claim never panics
  claim @roster == old @roster
  claim result == (old self).allows(change)
  claim @kept == if result { (old self).kept_after(change) } else { old @kept }

  if not @allows(change) { return false }
  was = @left(change.slot)
  prove every minute in 0..horizon { 0 <= @on_duty[minute] <= 10_000_000 * horizon } by {
    heads_are_few(@roster.value, @kept, minute)
  }

  proof counts_the_change(@roster.staff, @kept, change.slot, change.kept)
  person = @roster.staff[change.slot.person]
  add_cover(edit @on_duty, person, was, change.kept, -1)
  add_cover(edit @on_duty, person, change.kept, was, 1)
  @kept[change.slot.person][change.slot.shift] = change.kept
  true
}

fn uncut(person: Person) -> Kept { person.shifts.map(shift => some(shift)) }

fn may_become(roster: Roster, shift: Shift, kept: Shift?) -> Bool {
  claim result == rules.is_fair_revision(roster, shift, kept)

  is_fixed = shift.start < roster.notice.given_at or pay.is_paid_anyway(shift, roster.notice)
  rest = kept else return not is_fixed
  if rest == shift { return true }

  is_inside = shift.start <= rest.start and rest.end <= shift.end
  not is_fixed
    and is_inside
    and rest.minutes() >= roster.minimum_shift
    and (rest.start - shift.start) % roster.step == 0
    and (shift.end - rest.end) % roster.step == 0
}

// Returns the fewest minutes that a cut may leave this person.
fn floor(person: Person) -> Int {
  claim every minutes: Int { rules.keeps_hours(person, minutes) == (minutes >= result) }

  rostered = person.rostered()
  var least = min(person.guaranteed, rostered)
  for threshold in person.benefit_thresholds {
    if threshold <= rostered { least = max(least, threshold) }
  }

  least
}

// Says whether the registers can do without the minutes that are in `was` and not in `kept`.
fn Draft.can_spare(self, person: Person, was: Shift?, kept: Shift?) -> Bool {
  claim result == every minute in 0..horizon {
    if is_covering(person, was, minute) and not is_covering(person, kept, minute) {
      @on_duty[minute] > @needed[minute]
    }
  }

  shift = was else return true
  rest = kept else return @can_do_without(person, shift.start, shift.end)
  @can_do_without(person, shift.start, min(rest.start, shift.end))
    and @can_do_without(person, max(rest.end, shift.start), shift.end)
}

fn Draft.can_do_without(self, person: Person, start: Minute, end: Minute) -> Bool {
  claim result == every minute in start..end {
    person.is_off_register(minute) or @on_duty[minute] > @needed[minute]
  }

  var at = start
  for i, period in person.off_register {
    invariant at == if i == 0 { start } else { max(start, person.off_register[i - 1].end) }
    invariant every minute in start..min(at, end) {
      person.is_off_register(minute) or @on_duty[minute] > @needed[minute]
    }

    if not @has_spare_person(at, min(period.start, end)) { return false }
    at = max(at, period.end)
  }

  @has_spare_person(at, end)
}

fn Draft.has_spare_person(self, start: Int, end: Int) -> Bool {
  every minute in start..end { @on_duty[minute] > @needed[minute] }
}

// Only visits the minutes that are in `kept` and not in `other`, which is often just one step.
fn add_cover(edit on_duty: List<Int>, person: Person, kept: Shift?, other: Shift?, people: Int) {
  require on_duty.size == horizon
  proved require every minute in 0..horizon { (on_duty[minute] + people).abs() <= Int.max_value() }
  claim never panics
  claim on_duty.size == horizon
  claim every minute in 0..horizon {
    on_duty[minute]
      == (old on_duty)[minute]
        + if is_covering(person, kept, minute) and not is_covering(person, other, minute) {
          people
        } else {
          0
        }
  }

  shift = kept else return
  rest = other else return add_between(edit on_duty, person, shift.start, shift.end, people)
  add_between(edit on_duty, person, shift.start, min(rest.start, shift.end), people)
  add_between(edit on_duty, person, max(rest.end, shift.start), shift.end, people)
}

fn add_between(edit on_duty: List<Int>, person: Person, start: Minute, end: Minute, people: Int) {
  require on_duty.size == horizon
  proved require every minute in start..end { (on_duty[minute] + people).abs() <= Int.max_value() }
  claim never panics
  claim on_duty.size == horizon
  claim every minute in 0..horizon {
    on_duty[minute]
      == (old on_duty)[minute]
        + if start <= minute < end and not person.is_off_register(minute) { people } else { 0 }
  }

  proof are_in_order(person.off_register)
  var at = start
  for i, period in person.off_register {
    invariant at == if i == 0 { start } else { max(start, person.off_register[i - 1].end) }
    invariant every minute in 0..horizon {
      on_duty[minute]
        == (old on_duty)[minute]
          + if start <= minute < min(at, end) and not person.is_off_register(minute) {
            people
          } else {
            0
          }
    }

    add_throughout(edit on_duty, at, min(period.start, end), people)
    at = max(at, period.end)
  }

  add_throughout(edit on_duty, at, end, people)
}

fn add_throughout(edit on_duty: List<Int>, start: Minute, end: Minute, people: Int) {
  require on_duty.size == horizon
  proved require every minute in start..end { (on_duty[minute] + people).abs() <= Int.max_value() }
  claim never panics
  claim on_duty.size == horizon
  claim every minute in 0..horizon {
    on_duty[minute] == (old on_duty)[minute] + if start <= minute < end { people } else { 0 }
  }

  for minute in start..end { on_duty[minute] += people }
}

// A change keeps cover just if someone is spare in each minute that it takes from the registers.
proof fn cover_is_kept(draft: Draft, change: Change) {
  require is_in(draft.roster.value, change.slot)

  spec roster = draft.roster.value
  spec after = draft.kept_after(change)
  spec person = roster.staff[change.slot.person]
  claim draft.can_spare(person, draft.left(change.slot), change.kept)
    == every cover in roster.cover { rules.keeps_cover(roster, cover, after) }

  counts_the_change(roster.staff, draft.kept, change.slot, change.kept)
  prove draft.can_spare(person, draft.left(change.slot), change.kept)
    == every minute in 0..horizon {
      rules.on_duty(roster.staff, after, minute) >= draft.needed[minute]
    }
}

// A change to one shift moves the number on duty by just what that shift covered, and now covers.
proof fn counts_the_change(staff: [Person], kept: [Kept], slot: Slot, rest: Shift?) {
  require kept.size == staff.size
    and slot.person < kept.size
    and slot.shift < kept[slot.person].size
  claim every minute: Int {
    rules.on_duty(staff, rules.revised(kept, slot.person, slot.shift, rest), minute)
      == rules.on_duty(staff, kept, minute)
        - (if is_covering(staff[slot.person], kept[slot.person][slot.shift], minute) {
          1
        } else {
          0
        })
        + (if is_covering(staff[slot.person], rest, minute) { 1 } else { 0 })
  }
}

// Counting the people on duty can't overflow.
proof fn heads_are_few(roster: Roster, kept: [Kept], minute: Int) {
  require kept.size == roster.staff.size
  require every p, person in roster.staff { kept[p].size == person.shifts.size }
  claim 0 <= rules.on_duty(roster.staff, kept, minute) <= 10_000_000 * horizon

  prove every p, person in roster.staff { kept[p].size <= horizon } by {
    fit_in_the_week(person.shifts)
  }
}

// If the rules allow a cut, they allow a smaller one.
pub proof fn allows_less(draft: Draft, slot: Slot, smaller: Shift?, larger: Shift?) {
  require is_in(draft.roster.value, slot) and draft.allows(Change { slot, kept: larger })
  require rules.is_fair_revision(draft.roster.value, draft.rostered(slot), smaller)
  require rules.contains(smaller, larger)
  claim draft.allows(Change { slot, kept: smaller })
}
