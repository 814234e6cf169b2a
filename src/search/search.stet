// Chooses the cuts. It only proposes changes to a draft, which keeps the rules.
part finish, grants, improve, level, middles, named, reclaim, recut, squeeze

import random
import ../draft { Change, Draft, Slot, is_in }
import ../fairness
import ../history { History }
import ../moves { Portion }
import ../pay { Loss, Wages }
import ../roster {
  Kept, Minutes, Money, Percent, Person, Rate, Roster, Shift, fit_in_the_week, horizon, minutes_in,
}
import ../rules
import ../times { Times }

// Returns a draft that saves at least `target`, or else as much as the search could find.
pub fn find_cuts(roster: Roster, target: Money) -> Draft {
  claim never panics
  claim result.roster.value == roster
  claim if target <= 0 {
    fairness.is_uncut(roster, result.kept)
  } else {
    fairness.is_fair(roster, result.kept, fairness.total_saved(roster, result.kept) - target.units)
  }

  if target <= 0 { return Draft(roster) }

  var search = Search(roster, target)
  search.choose()
  search.finish()
  prove search.saving.units == fairness.total_saved(roster, search.draft.kept)

  search.draft
}

type Target = Money where it > 0

type Search {
  draft: Draft,
  target: Target,
  recent: Frozen<List<History>>,
  turns: List<Size>,   // Positions in the staff, in the order that the search visits them.
  losses: List<Loss>,  // These two are kept up to date by `apply`.
  saving: Money = 0,
  granted: List<Minutes>,  // What volunteers got before others were cut, and have to keep.
  waiver: Waiver? = none,
  first_times: List<Times>,  // Each person's named times, and the shaves chosen to reach them.
  ignores_middles: Bool = false,  // Named time that those don't reach is cut like any other.
  most_rounds: Rounds = max_rounds,  // For one run. It's less where there are more runs.
}
  claim @losses.size == @draft.roster.staff.size and @granted.size == @losses.size
  claim if @waiver is some(waiver) { waiver.grants.size == @losses.size }
  claim @recent.size == @losses.size and @first_times.size == @losses.size
  claim every p in @turns { p < @losses.size }
  claim every p, person in @draft.roster.staff {
    @losses[p].minutes == fairness.minutes_lost(person, @draft.kept[p])
      and @losses[p].saving.units == pay.cents_saved(person, @draft.kept[p], @draft.roster.notice)
  }
  claim @saving == @losses.sum(loss => loss.saving)
  claim every method {
    @draft.roster == old @draft.roster and @target == old @target
  }

// A loss is offered while it's within the hours or the times that its person volunteered, and
// imposed beyond that.
type Consent = offered | imposed

// A cut, and the share that it would leave its person with.
data Candidate { change: Change, share: Int, turn: Size }

fn Candidate.goes_before(self, other: Candidate) -> Bool {
  (@share, @turn) < (other.share, other.turn)
}

fn Search.new(roster: Roster, target: Target) -> Search {
  claim never panics
  claim result.draft.roster.value == roster and result.target == target

  losses = List.filled(roster.staff.size, Loss { minutes: 0, late_pay: 0, saving: 0 })
  recent = Frozen.of(history.histories(roster.staff))
  uncut = Draft(roster)
  prove every p, person in roster.staff {
    pay.cents_saved(person, uncut.kept[p], roster.notice) == 0
  } by {
    pay.uncut_saves_nothing(person, uncut.kept[p], roster.notice)
  }

  granted: List<Minutes> = List.filled(losses.size, 0)
  first_times = roster.staff.map(person => person.offered_times)
  Search {
    draft: uncut,
    target,
    recent,
    turns: turns_of(roster.staff),
    losses,
    granted,
    first_times,
  }
}

// Orders people by their shifts first, so that the plan doesn't depend on how the staff are listed.
// A name only decides between people who have the same shifts.
fn turns_of(staff: [Person]) -> List<Size> {
  claim every p in result { p < staff.size }

  parts = staff.map(person => person.shifts.flat_map(shift => person.parts(shift)))
  List.filled_by(staff.size, p => Size(p)).sorted_by(p => (parts[p], staff[p]))
}

spec fn Search.has_all(self, slots: [Slot]) -> Bool {
  every slot in slots { is_in(@draft.roster.value, slot) }
}

spec fn Search.knows(self, cut: Candidate) -> Bool {
  cut.turn < @turns.size and is_in(@draft.roster.value, cut.change.slot)
}

fn Search.person(self, p: Size) -> read Person { @draft.roster.staff[p] }

fn Search.share(self, p: Size) -> Int { @share_after(p, @losses[p].minutes) }

// Returns the part of their recent hours, this week's included, that a person will have lost, in
// billionths.
fn Search.share_after(self, p: Size, lost_now: Int) -> Int {
  proved require p < @losses.size and 0 <= lost_now <= 2 * horizon
  claim never panics
  claim result >= 0

  rostered = @recent[p].rostered + @person(p).rostered()
  if rostered == 0 { return 0 }
  Int(i128(@recent[p].lost + lost_now) * 1_000_000_000 / rostered)
}

fn Search.consent(self, p: Size) -> Consent {
  proved require p < @losses.size
  claim never panics

  if @is_imposed_on(p) { :imposed } else { :offered }
}

fn Search.is_within(self, allowed: Consent, change: Change) -> Bool {
  proved require is_in(@draft.roster.value, change.slot)
  claim never panics

  if allowed == :imposed { return true }
  Change { slot, kept } = change
  (p, left) = (slot.person, @draft.left(slot))
  if not @person(p).names_times() {
    return @losses[p].minutes + minutes_in(left) - minutes_in(kept) <= @person(p).offered
  }

  // A cut against their will may have reached named time that neither the budget nor anyone needs.
  if left is some(rest) and not @is_short() and @is_cut_outside_times(slot) {
    return @is_owed(slot, rest, kept)
  }

  @person(p).offered_times.has_cut(left, kept)
}

fn Search.is_imposed_on(self, p: Size) -> Bool {
  proved require p < @losses.size
  claim never panics
  claim result == fairness.is_imposed_on(@person(p), @draft.kept[p])

  person = @person(p)
  if not person.names_times() { return @losses[p].minutes > person.offered }
  any i in 0..person.shifts.size { @is_cut_outside_times(Slot { person: p, shift: i }) }
}

fn Search.is_imposing(self) -> Bool {
  claim result == fairness.is_imposing(@draft.roster.value, @draft.kept)

  any p in 0..@losses.size { @is_imposed_on(p) }
}

fn Search.is_short(self) -> Bool { @saving < @target }

fn Search.needs_every_offer(self) -> Bool { @is_short() or @is_imposing() }

fn Search.costs_late_pay(self, shift: Shift) -> Bool {
  @draft.roster.notice.late_pay > 0 and pay.is_late(shift, @draft.roster.notice)
}

fn Search.may_make(self, change: Change, allowed: Consent) -> Bool {
  proved require is_in(@draft.roster.value, change.slot)
  claim never panics

  @is_within(allowed, change) and @draft.allows(change)
}

// Makes the change if the draft allows it, and says whether it did.
fn Search.apply(edit self, change: Change) -> Bool {
  proved require is_in(@draft.roster.value, change.slot)
  claim never panics
  claim result == (old @draft).allows(change)

  if not @draft.apply(change) { return false }
  p = change.slot.person
  loss = pay.loss(@draft.roster.staff[p], @draft.kept[p], @draft.roster.notice)
  @saving += loss.saving - @losses[p].saving
  @losses[p] = loss
  true
}

fn Search.give(edit self, change: Change) {
  proved require @draft.gives_back(change)
  claim never panics

  if not @apply(change) { panic("giving time back breaks no rule") }
}

// The volunteers go first, and others are only cut if that isn't enough.
fn Search.choose(edit self) {
  claim never panics

  @run(:offered)
  if @is_short() {
    @grant()
    @impose()
  }
}

fn Search.run(edit self, allowed: Consent) {
  claim never panics

  @settle(allowed)
  if @is_short() {
    slots = @open_slots(allowed)
    var rng = random.new(0)
    @squeeze(slots, allowed, @aim_for(@target), @rounds_for(slots), edit rng)
    @settle(allowed)
  }

  @improve(allowed)
  for slot in @open_slots(:offered) {
    if @is_waived(slot) and @draft.left(slot) is none { @pass_on_removal(slot) }
  }

  @level(allowed)
  @recut(allowed)
}

// Cuts until the target is met, and returns what isn't needed. With `:offered`, it only cuts the
// volunteers. Afterward, nobody has an imposed loss while an offer could still be taken.
fn Search.settle(edit self, allowed: Consent) {
  claim never panics

  @cut_evenly(:offered)
  if allowed == :imposed and @is_short() {
    @cut_evenly(:imposed)
    @cut_evenly(:offered)  // Those cuts may have reached named time in the middle of a shift.
  }

  // Time that's given back is cover for a volunteer, whose saving may let more be given back.
  while @give_back(:imposed) { @cut_evenly(:offered) }
  if not @is_imposing() { _ = @give_back(:offered) }
}

// Takes a little at a time from whoever would then have lost the smallest share.
fn Search.cut_evenly(edit self, allowed: Consent) {
  claim never panics

  takes_all = allowed == :offered and @is_imposing()
  if not (takes_all or @is_short()) { return }

  var queue = Heap<Candidate>()
  for turn in 0..@turns.size {
    if @next_cut(turn, allowed) is some(cut) { queue.push(cut, Candidate.goes_before) }
  }

  while (takes_all or @is_short()) and queue.pop(Candidate.goes_before) is some(cut) {
    invariant every queued in queue.items() { @knows(queued) }

    // This is refused if someone else has taken the spare cover since it was queued.
    _ = @apply(cut.change)
    next = @next_cut(cut.turn, allowed) else continue
    queue.push(next, Candidate.goes_before)
  }
}

// Returns the gentlest cut that the person with this turn can take.
fn Search.next_cut(self, turn: Size, allowed: Consent) -> Candidate? {
  proved require turn < @turns.size
  claim never panics
  claim if result is some(cut) { @knows(cut) }

  p = @turns[turn]
  (change, lost) = try @gentlest_cut(p, allowed)
  Candidate { change, share: @share_after(p, lost), turn }
}

// Returns the cut, and the minutes that its person would then have lost.
fn Search.gentlest_cut(self, p: Size, allowed: Consent) -> (Change, Int)? {
  proved require p < @losses.size
  claim never panics
  claim if result is some((change, lost)) {
    is_in(@draft.roster.value, change.slot) and 0 <= lost <= 2 * horizon
  }

  if allowed == :offered and @person(p).minutes_offered() == 0 { return none }

  var best: Change? = none, best_order = (0, false, 0)
  for i, shift in @person(p).shifts {
    rest = @draft.kept[p][i] else continue
    is_late = @costs_late_pay(shift)
    for kept in moves.cuts(rest, @draft.roster.step) {
      change = Change { slot: Slot { person: p, shift: i }, kept }
      if not @is_within(allowed, change) { continue }
      if allowed == :offered and @ignores_middles_of(p) and @keeps_first_times(change) { continue }

      lost = @losses[p].minutes + rest.minutes() - minutes_in(kept)
      new_changes = moves.change_count(shift, kept) - moves.change_count(shift, rest)
      order = (lost, is_late, new_changes)
      if (best is none or order < best_order) and @draft.allows(change) {
        (best, best_order) = (change, order)
      }
    }
  }

  (try best, best_order.0)
}

// Removing a whole shift can overshoot the target. This returns the time that isn't needed to the
// people with one kind of loss, the largest share first, and says whether there was any.
fn Search.give_back(edit self, kind: Consent) -> Bool {
  claim never panics

  var queue = Heap<(Int, Size)>(), has_given = false
  for turn, p in @turns { queue.push((@share(p), turn), (a, b) => a > b) }

  while queue.pop((a, b) => a > b) is some((share, turn)) {
    invariant every entry in queue.items() { entry.1 < @turns.size }

    p = @turns[turn]
    if @consent(p) != kind { continue }

    // A shave that reaches named time is the last to be given back, so it's queued again below any
    // share.
    is_last = share < 0 or not @has_reached(p)
    change = @next_return(p, is_last) else {
      if not is_last { queue.push((-1, turn), (a, b) => a > b) }
      continue
    }

    @give(change)
    queue.push((@share(p), turn), (a, b) => a > b)
    has_given = true
  }

  has_given
}

// Returns a way to give this person some time back that still meets the target.
fn Search.next_return(self, p: Size, may_be_first_time: Bool) -> Change? {
  proved require p < @losses.size
  claim never panics
  claim if result is some(change) { @draft.gives_back(change) }

  for i in 0..@person(p).shifts.size {
    slot = Slot { person: p, shift: i }
    if @ignores_middles_of(p) and @return_ignoring_middles(slot) is some(change) { return change }
    change = @return_to(slot) else continue
    if may_be_first_time or @keeps_first_times(change) { return change }
  }

  none
}

fn Search.return_to(self, slot: Slot) -> Change? {
  proved require is_in(@draft.roster.value, slot)
  claim never panics
  claim if result is some(change) { change.slot == slot and @draft.gives_back(change) }
  spec roster = @draft.roster.value
  spec p = slot.person
  spec i = slot.shift
  claim if result is none {
    fairness.is_cut_needed_or_owed(roster, @draft.kept, p, i, @spare())
  }

  claim if result is none and not @person(p).names_times() {
    fairness.is_cut_needed(roster, @draft.kept, p, i, @spare())
  }

  least = try @least_return(slot)
  if not @person(slot.person).names_times() { return least }
  unowed = Change { slot, kept: try @shortest_unowed(slot) }
  if @can_afford(unowed) { return unowed }

  prove every more: Shift? {
    if fairness.can_give_back(roster, @draft.kept, p, i, more, @spare()) {
      rules.length_of(more) < rules.length_of(unowed.kept)
    }
  } by {
    if rules.length_of(unowed.kept) <= rules.length_of(more) {
      pay.longer_saves_less(@person(p), @draft.kept[p], i, unowed.kept, more, roster.notice)
    }
  }

  none
}

fn Search.can_afford(self, change: Change) -> Bool {
  proved require @draft.gives_back(change)
  claim never panics

  p = change.slot.person
  var kept = copy @draft.kept[p]
  kept[change.slot.shift] = change.kept
  loss = pay.loss(@person(p), kept, @draft.roster.notice)
  @saving + loss.saving - @losses[p].saving >= @target
}

// Gives back as little of a shift as it can, named time or not, if that still meets the target.
fn Search.least_return(self, slot: Slot) -> Change? {
  proved require is_in(@draft.roster.value, slot)
  spec roster = @draft.roster.value
  spec spare = @spare()
  claim never panics
  claim if result is some(change) { change.slot == slot and @draft.gives_back(change) }
  claim if result is none {
    fairness.is_cut_needed(roster, @draft.kept, slot.person, slot.shift, spare)
  }

  (p, i) = (slot.person, slot.shift)
  ways = moves.restored(@draft.rostered(slot), @draft.left(slot), @draft.roster.value)
  for at, longer in ways {
    invariant every j in 0..at {
      @losses[p].saving.units
          - pay.cents_saved(@person(p), @draft.kept[p].with_item_at(i, ways[j]), roster.notice)
        > spare
    }

    if @can_afford(Change { slot, kept: longer }) { return Change { slot, kept: longer } }
  }

  prove every more: Shift? {
    every longer in ways {
      if longer.end - longer.start <= rules.length_of(more) {
        pay.cents_saved(@person(p), @draft.kept[p].with_item_at(i, more), roster.notice)
          <= pay.cents_saved(@person(p), @draft.kept[p].with_item_at(i, longer), roster.notice)
      }
    }
  } by {
    pay.longer_saves_less(@person(p), @draft.kept[p], i, longer, more, roster.notice)
  }

  none
}
