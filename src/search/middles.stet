// Named time in the middle of a shift can only be reached by a cut against its volunteer's will. If
// she'd lose more than that anyway, her cut starts there, and the named time becomes a grant.
part of search

// A shave that passes through `gap` minutes from one end of a shift, and on into named time. It's
// `deepest` minutes long if it takes all of that time that the rules allow.
data Approach { slot: Slot, portion: Portion, gap: Minutes, deepest: Minutes }

// The shortest gap is first, and then the most named time.
fn Search.approaches(self) -> List<Approach> {
  claim never panics
  claim every approach in result { @fits(approach) }

  uncut = @with_room(offers_only)
  var found = List<Approach>()
  for slot in @open_slots(:offered) {
    shift = @draft.rostered(slot)
    rest = @draft.left(slot) else continue
    for named in @person(slot.person).offered_times.periods {
      if not moves.overlap(named, rest) { continue }
      back = uncut.approach(slot, :back, shift.end - named.end, shift.end - named.start)
      front = uncut.approach(slot, :front, named.start - shift.start, named.end - shift.start)
      if back is some(approach) { found.push(approach) }
      if front is some(approach) { found.push(approach) }
    }
  }

  found.sorted_by(approach => (approach.gap, -approach.deepest))
}

// The named time lies from `near` to `far` minutes in from this end.
fn Search.approach(self, slot: Slot, portion: Portion, near: Int, far: Int) -> Approach? {
  proved require is_in(@draft.roster.value, slot)
  claim never panics
  claim if result is some(approach) { @fits(approach) }

  if near <= 0 { return none }
  (shift, step) = (@draft.rostered(slot), @draft.roster.step)
  for steps in reverse 1..moves.spare_steps(shift, @draft.roster.value) + 1 {
    depth = steps * step
    if depth <= near { break }

    // Only the step that first reaches the named time may go beyond it.
    if depth > far and depth - step > near { continue }
    if @draft.allows(Change { slot, kept: moves.without(shift, portion, depth) }) {
      return Approach { slot, portion, gap: near, deepest: depth }
    }
  }

  none
}

spec fn Search.fits(self, approach: Approach) -> Bool {
  is_in(@draft.roster.value, approach.slot)
    and approach.deepest < @draft.rostered(approach.slot).minutes()
}

// Takes one at a time, since each leaves less for everyone to lose. Says whether it took any.
fn Search.reach_all(edit self, approaches: [Approach], terms: Terms) -> Bool {
  proved require approaches.size > 0 and every approach in approaches { @fits(approach) }
  proved require @suits(terms)
  claim never panics

  rounds = min(max_rounds_per_approach, rounds_for_all_approaches / approaches.size)
  var waiting = copy approaches, has_reached = false
  while waiting.find_where(approach => @is_due(approach)) is some(at) {
    invariant every approach in waiting { @fits(approach) }

    nearest = waiting.remove(at)
    var best = @reaching(nearest, rounds, terms) else continue
    if waiting.first_where(other => other.slot == nearest.slot and @is_due(other)) is some(other)
        and @reaching(other, rounds, terms) is some(trial)
        and trial.order_of(other, terms) < best.order_of(nearest, terms) {
      best = trial
    }

    self = best
    has_reached = true
  }

  has_reached
}

// Where a cut could start at either end of a shift, the lower of these decides.
fn Search.order_of(self, approach: Approach, terms: Terms) -> (Int, Money, Minutes, List<Int>) {
  proved require @fits(approach)
  proved require @suits(terms)
  claim never panics

  rank = @rank(terms)
  (-@named_minutes_reached(approach.slot.person), rank.shortfall, approach.gap, rank.shares)
}

// If all that she loses against her will is already on the way to other named time, she has no cut
// left to start here.
fn Search.is_due(self, approach: Approach) -> Bool {
  proved require @fits(approach)
  claim never panics

  p = approach.slot.person
  @draft.left(approach.slot) is not none
    and @losses[p].minutes > @minutes_grantable(p)
    and @losses[p].minutes - @named_minutes_reached(p) > approach.gap
}

// Counts the named time that a volunteer loses, if it's at an end or a shave was chosen to reach
// it.
fn Search.named_minutes_reached(self, p: Size) -> Int {
  proved require p < @losses.size
  claim never panics

  named = @person(p).offered_times
  var minutes = 0
  for i, shift in @person(p).shifts {
    left = @left_by_grantable_cut(Slot { person: p, shift: i })
    minutes += named.minutes_of(shift) - (left.map(rest => named.minutes_of(rest)) else 0)
  }

  minutes
}

// Returns a plan that goes as far into the named time as the rules and the other grants allow.
fn Search.reaching(self, approach: Approach, rounds: Rounds, terms: Terms) -> Search? {
  proved require @fits(approach)
  proved require @suits(terms)
  claim never panics
  claim if result is some(other) { other.has_same_job(self) }

  Approach { slot, portion, gap, deepest } = approach
  (p, shift, room) = (slot.person, @draft.rostered(slot), @with_room(terms))
  rest = try room.draft.left(slot)
  var depth = Int(deepest) + @draft.roster.step
  while depth - @draft.roster.step > gap {
    depth -= @draft.roster.step
    shaved = moves.end_of(shift, portion, depth)
    change = Change { slot, kept: moves.outside(rest, shaved) else continue }
    if change.kept == rest or not room.draft.allows(change) { continue }

    var trial = copy room
    if not trial.cut_first(change, self, terms) { continue }
    trial.grantable_times[p] = Times(@grantable_times[p].periods + [shaved])
    trial.grants[p].minutes = trial.minutes_grantable(p)
    trial.cut_as(self, terms)
    trial.improve_around([slot], rounds, terms)

    // The budget may need only some of it, or none once a whole shift is removed. Then it's no
    // reason to prefer a plan that misses the budget.
    trial.grants[p].minutes = trial.minutes_grantable(p)
    if trial.is_short() and not @is_short() and @draft.allows(change) { return none }
    is_reached = moves.contains(moves.without(shift, portion, gap + 1), trial.draft.left(slot))
    return if is_reached and trial.minutes_taken_back(terms) == 0 { trial } else { none }
  }

  none
}

fn Search.has_reached_middle(self, p: Size) -> Bool {
  proved require p < @losses.size

  @grantable_times[p] != @person(p).offered_times
}
