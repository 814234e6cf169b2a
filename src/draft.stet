// A roster that's being cut. It refuses any change that would break a rule, so the search that
// proposes the changes can't do harm, whatever it tries.
import ./pay
import ./registers { is_covering, required_on, rostered_on }
import ./roster { Kept, Person, Roster, Shift, fit_in_the_week, horizon, minutes_in }
import ./rules

// Which shift: a position in the staff, and one in that person's shifts.
pub data Slot { person: Size, shift: Size }

// Sets what's left of one shift. That may give time back, as well as take it away.
pub data Change { slot: Slot, kept: Shift? }

pub type Draft {
  pub readonly roster: Frozen<Roster>,
  pub readonly kept: List<Kept>,
  needed: Frozen<List<Int>>,  // For each minute, the fewest people that a cut may leave.
  on_duty: List<Int>,
}
  claim @kept.size == @roster.staff.size and @needed.size == horizon and @on_duty.size == horizon
  claim every p, person in @roster.staff { rules.keeps_rights(@roster.value, person, @kept[p]) }
  claim every minute in 0..horizon { @on_duty[minute] == rules.on_duty(@kept, minute) }
  claim every minute in 0..horizon { @on_duty[minute] >= @needed[minute] }
  claim every minute in 0..horizon { is_enough(@roster.value, minute, @needed[minute]) }
  claim every minute in 0..horizon { is_called_for(@roster.value, minute, @needed[minute]) }

spec fn is_enough(roster: Roster, minute: Int, people: Int) -> Bool {
  every cover in roster.cover {
    if cover.start <= minute < cover.end {
      people >= min(cover.people, rules.rostered_on(roster.staff, minute))
    }
  }
}

spec fn is_called_for(roster: Roster, minute: Int, people: Int) -> Bool {
  people <= 0 or any cover in roster.cover {
    cover.start <= minute < cover.end
      and people <= min(cover.people, rules.rostered_on(roster.staff, minute))
  }
}

pub spec fn is_in(roster: Roster, slot: Slot) -> Bool {
  slot.person < roster.staff.size and slot.shift < roster.staff[slot.person].shifts.size
}

// Starts with nothing cut.
pub fn Draft.new(roster: Roster) -> Draft {
  claim never panics
  claim result.roster.value == roster
  claim every p, person in roster.staff {
    every i, shift in person.shifts { result.kept[p][i] == shift }
  }

  kept = roster.staff.map(person => uncut(person))
  on_duty = List.filled_by(horizon, minute => rostered_on(roster, minute))
  needed = List.filled_by(horizon, minute => min(required_on(roster, minute), on_duty[minute]))
  Draft { roster: Frozen.of(roster), kept, needed: Frozen.of(needed), on_duty }
}

pub fn Draft.rostered(self, slot: Slot) -> Shift { @roster.staff[slot.person].shifts[slot.shift] }

pub fn Draft.left(self, slot: Slot) -> Shift? { @kept[slot.person][slot.shift] }

pub spec fn Draft.kept_after(self, change: Change) -> [Kept] {
  require is_in(@roster.value, change.slot)

  rules.revised(@kept, change.slot.person, change.slot.shift, change.kept)
}

pub spec fn Draft.gives_back(self, change: Change) -> Bool {
  is_in(@roster.value, change.slot)
    and rules.is_fair_revision(@roster.value, @rostered(change.slot), change.kept)
    and rules.contains(change.kept, @left(change.slot))
}

pub fn Draft.allows(self, change: Change) -> Bool {
  proved require is_in(@roster.value, change.slot)
  claim never panics

  // It allows just what the rules do, and they always allow time to be given back.
  claim result == rules.keeps_rules(@roster.value, @kept_after(change))
  claim if @gives_back(change) { result }

  Change { slot, kept } = change
  was = @left(slot)
  minutes = @kept[slot.person].sum(rest => Int(minutes_in(rest)))
  may_become(@roster.value, @rostered(slot), kept)
    and minutes - minutes_in(was) + minutes_in(kept) >= floor(@roster.staff[slot.person])
    and @can_spare(was, kept)
}

// Makes the change if the rules allow it, and says whether they did.
pub fn Draft.apply(edit self, change: Change) -> Bool {
  proved require is_in(@roster.value, change.slot)
  claim never panics
  claim @roster == old @roster
  claim result == (old self).allows(change)
  claim @kept == if result { (old self).kept_after(change) } else { old @kept }

  if not @allows(change) { return false }
  was = @left(change.slot)
  prove every minute in 0..horizon { 0 <= @on_duty[minute] <= 10_000_000 * horizon } by {
    heads_are_few(@roster.value, @kept, minute)
  }

  add_cover(edit @on_duty, was, -1)
  add_cover(edit @on_duty, change.kept, 1)
  @kept[change.slot.person][change.slot.shift] = change.kept
  true
}

fn uncut(person: Person) -> Kept { person.shifts.map(shift => some(shift)) }

fn may_become(roster: Roster, shift: Shift, kept: Shift?) -> Bool {
  claim result == rules.is_fair_revision(roster, shift, kept)

  is_fixed = shift.start < roster.notice.given_at or pay.is_paid_anyway(shift, roster.notice)
  rest = kept else return not is_fixed
  if rest == shift { return true }

  is_inside = shift.start <= rest.start and rest.end <= shift.end
  is_same_work = rest.is_on_register == shift.is_on_register
  not is_fixed
    and is_inside
    and is_same_work
    and rest.minutes() >= roster.minimum_shift
    and (rest.start - shift.start) % roster.step == 0
    and (shift.end - rest.end) % roster.step == 0
}

// Returns the fewest minutes that a cut may leave this person.
fn floor(person: Person) -> Int {
  claim every minutes: Int { rules.keeps_hours(person, minutes) == (minutes >= result) }

  rostered = person.rostered()
  var least = min(person.guaranteed, rostered)
  for threshold in person.benefit_thresholds {
    if threshold <= rostered { least = max(least, threshold) }
  }

  least
}

// Says whether the registers can do without the minutes that are in `was` and not in `kept`.
fn Draft.can_spare(self, was: Shift?, kept: Shift?) -> Bool {
  claim result == every minute in 0..horizon {
    if is_covering(was, minute) and not is_covering(kept, minute) {
      @on_duty[minute] > @needed[minute]
    }
  }

  shift = was else return true
  if not shift.is_on_register { return true }
  if kept is some(rest) and rest.is_on_register {
    @has_spare_person(shift.start, min(rest.start, shift.end))
      and @has_spare_person(max(rest.end, shift.start), shift.end)
  } else {
    @has_spare_person(shift.start, shift.end)
  }
}

fn Draft.has_spare_person(self, start: Int, end: Int) -> Bool {
  every minute in start..end { @on_duty[minute] > @needed[minute] }
}

fn add_cover(edit on_duty: List<Int>, kept: Shift?, people: Int) {
  require on_duty.size == horizon
  claim on_duty.size == horizon
  claim every minute in 0..horizon {
    on_duty[minute] == (old on_duty)[minute] + if is_covering(kept, minute) { people } else { 0 }
  }

  shift = kept else return
  if not shift.is_on_register { return }
  for minute in shift.start..shift.end { on_duty[minute] += people }
}

// Counting the people on duty can't overflow.
proof fn heads_are_few(roster: Roster, kept: [Kept], minute: Int) {
  require kept.size == roster.staff.size
  require every p, person in roster.staff { kept[p].size == person.shifts.size }
  claim 0 <= rules.on_duty(kept, minute) <= 10_000_000 * horizon

  prove every p, person in roster.staff { kept[p].size <= horizon } by {
    fit_in_the_week(person.shifts)
  }
}

// If the rules allow a cut, they allow a smaller one.
pub proof fn allows_less(draft: Draft, slot: Slot, smaller: Shift?, larger: Shift?) {
  require is_in(draft.roster.value, slot) and draft.allows(Change { slot, kept: larger })
  require rules.is_fair_revision(draft.roster.value, draft.rostered(slot), smaller)
  require rules.contains(smaller, larger)
  claim draft.allows(Change { slot, kept: smaller })
}
