// The changes that can be made to one shift. It's for the draft to say which are allowed.
import random
import ./fairness
import ./roster { Length, Minutes, Roster, Shift }
import ./rules
import ./times { Times }

// Returns what's left of a shift after a step is shaved from either end, or it's removed.
pub fn cuts(shift: Shift, step: Length) -> List<Shift?> {
  claim result.has(none)
  claim if shift.minutes() > step {
    result.has(Shift { ..shift, end: shift.end - step })
      and result.has(Shift { ..shift, start: shift.start + step })
  }

  if shift.minutes() <= step { return [none] }
  [Shift { ..shift, end: shift.end - step }, Shift { ..shift, start: shift.start + step }, none]
}

pub type Portion = front | back | whole

// Returns what's left of a shift after some minutes are shaved from one end, or it's removed.
pub fn without(shift: Shift, portion: Portion, minutes: Int) -> Shift? {
  match portion {
    :front => Shift { ..shift, start: shift.start + minutes }
    :back => Shift { ..shift, end: shift.end - minutes }
    :whole => none
  }
}

// Returns the time that `without` takes.
pub fn end_of(shift: Shift, portion: Portion, minutes: Int) -> Shift {
  match portion {
    :front => Shift { ..shift, end: shift.start + minutes }
    :back => Shift { ..shift, start: shift.end - minutes }
    :whole => shift
  }
}

// Returns what's left of a shift without a period, which doesn't lie in its middle.
pub fn outside(shift: Shift, period: Shift) -> Shift? {
  if shift.start < period.start { return Shift { ..shift, end: min(shift.end, period.start) } }
  if period.end < shift.end {
    return Shift { ..shift, start: max(shift.start, period.end) }
  }

  none
}

// Returns the ways to give back as little as possible of a shift that has been cut.
pub fn restored(shift: Shift, kept: Shift?, roster: Roster) -> List<Shift> {
  proved require rules.is_fair_revision(roster, shift, kept)
  claim never panics
  claim every longer in result {
    rules.is_fair_revision(roster, shift, longer) and rules.contains(longer, kept)
  }

  // No way to give time back gives less.
  claim every more: Shift? {
    if fairness.is_shorter(kept, more) and rules.is_fair_revision(roster, shift, more) {
      any longer in result { longer.end - longer.start <= rules.length_of(more) }
    }
  }

  rest = kept else return shortest_pieces(shift, roster)
  var longer = List<Shift>()
  if rest.start > shift.start {
    longer.push(Shift { ..rest, start: rest.start - roster.step })
  }

  if rest.end < shift.end { longer.push(Shift { ..rest, end: rest.end + roster.step }) }
  longer
}

// Returns every way to give back part of a cut, so that just `cut` minutes are still shaved.
pub fn restored_to(shift: Shift, kept: Shift?, cut: Minutes, roster: Roster) -> List<Shift> {
  proved require rules.is_fair_revision(roster, shift, kept)
  proved require cut < shift.minutes() - rules.length_of(kept)
  claim never panics
  claim every longer in result { is_restored_to(shift, kept, cut, roster, longer) }
  claim every more: Shift {
    if is_restored_to(shift, kept, cut, roster, more) { result.has(more) }
  }

  var ways = List<Shift>()
  if cut > 0 and (cut % roster.step != 0 or shift.minutes() - cut < roster.minimum_shift) {
    return ways
  }

  (most_front, most_back) = cut_ends(shift, kept)
  for front in max(cut - most_back, 0)..min(cut, most_front) + 1 {
    invariant every more: Shift {
      if is_restored_to(shift, kept, cut, roster, more) and more.start < shift.start + front {
        ways.has(more)
      }
    }

    if front % roster.step == 0 {
      ways.push(Shift { start: shift.start + front, end: shift.end - (cut - front) })
    }
  }

  ways
}

pub spec fn is_restored_to(
  shift: Shift,
  kept: Shift?,
  cut: Int,
  roster: Roster,
  more: Shift,
) -> Bool {
  rules.is_fair_revision(roster, shift, more)
    and rules.contains(more, kept)
    and more.minutes() == shift.minutes() - cut
}

// Returns what would be left of a shift if its cut went only as far as these times allow.
pub fn within_times(shift: Shift, kept: Shift?, named: Times, roster: Roster) -> Shift? {
  proved require rules.contains(shift, kept)
  claim never panics

  if named.has_cut(shift, kept) { return kept }
  (most_front, most_back) = cut_ends(shift, kept)
  spare = max(shift.minutes() - roster.minimum_shift, 0)
  back = in_whole_steps(min(min(most_back, named.run_before(shift.end)), spare), roster.step)
  front =
    in_whole_steps(min(min(most_front, named.run_after(shift.start)), spare - back), roster.step)
  Shift { start: shift.start + front, end: shift.end - back }
}

// Returns how far a cut reaches from the front of a shift, and from its back.
fn cut_ends(shift: Shift, kept: Shift?) -> (Int, Int) {
  rest = kept else return (shift.minutes(), shift.minutes())
  (rest.start - shift.start, shift.end - rest.end)
}

fn in_whole_steps(minutes: Int, step: Length) -> Int { minutes - minutes % step }

// Removes a shift, or shaves any number of steps from it, usually at just one end.
pub fn random_revision(shift: Shift, roster: Roster, edit rng: random.Rng) -> Shift? {
  claim never panics

  if rng.chance(0.3) { return none }
  steps = rng.between(0, spare_steps(shift, roster))
  front = if rng.chance(0.2) { rng.between(0, steps) } else { steps * rng.below(2) }
  back = steps - front
  Shift { ..shift, start: shift.start + front * roster.step, end: shift.end - back * roster.step }
}

pub fn overlap(a: Shift, b: Shift) -> Bool { a.start < b.end and b.start < a.end }

pub fn contains(outer: Shift?, inner: Shift?) -> Bool {
  part = inner else return true
  outer is some(whole) and whole.start <= part.start and part.end <= whole.end
}

// Counts the ends of a shift that have moved. A removal is one change too.
pub fn change_count(shift: Shift, kept: Shift?) -> Int {
  rest = kept else return 1
  [rest.start != shift.start, rest.end != shift.end].count(has_moved => has_moved)
}

// Returns how many steps can be shaved from a shift before it's too short.
pub fn spare_steps(shift: Shift, roster: Roster) -> Int {
  claim 0 <= result <= shift.minutes() and 0 <= result * roster.step < shift.minutes()

  max(shift.minutes() - roster.minimum_shift, 0) / roster.step
}

fn shortest_pieces(shift: Shift, roster: Roster) -> List<Shift> {
  spare = spare_steps(shift, roster) * roster.step
  [Shift { ..shift, end: shift.end - spare }, Shift { ..shift, start: shift.start + spare }]
}

// The one of `cuts` that starts on the way from `left` to `rest`.
pub spec fn first_step(left: Shift, rest: Shift?, step: Length) -> Shift? {
  goal = rest else return none
  if left.end - left.start <= step { return none }
  if goal.end < left.end {
    Shift { ..left, end: left.end - step }
  } else {
    Shift { ..left, start: left.start + step }
  }
}

pub proof fn first_step_is_fair(roster: Roster, shift: Shift, left: Shift, rest: Shift?) {
  require rules.is_fair_revision(roster, shift, left)
    and rules.is_fair_revision(roster, shift, rest)
  require fairness.is_shorter(rest, left)

  spec next = first_step(left, rest, roster.step)
  claim rules.is_fair_revision(roster, shift, next)
    and rules.contains(next, rest)
    and rules.contains(left, next)
}
