// Chooses the cuts. It only proposes changes to a draft, which keeps the rules.
import ./draft { Change, Draft, Slot }
import ./moves
import ./pay { Loss }
import ./roster { Money, Person, Roster, minutes_in }

// Returns a draft that saves at least `target`, or else as much as the search could find.
pub fn find_cuts(roster: Roster, target: Money) -> Draft {
  claim result.roster.value == roster

  var search = Search(roster, target)
  search.cut_evenly()
  search.give_back()
  search.draft
}

// Returns the part of their recent hours, this week's included, that a person will have lost, in
// billionths.
pub fn share_lost(person: Person, lost_now: Int) -> Int {
  rostered = person.recent.rostered + person.rostered()
  if rostered == 0 { 0 } else { (person.recent.lost + lost_now) * 1_000_000_000 / rostered }
}

type Search {
  draft: Draft,
  target: Money,
  losses: List<Loss>,  // These two are kept up to date by `apply`.
  saving: Money = 0,
}

// A cut, and the share that it would leave its person with.
data Candidate { change: Change, share: Int }

fn Candidate.goes_before(self, other: Candidate) -> Bool {
  (@share, @change.slot.person) < (other.share, other.change.slot.person)
}

fn Search.new(roster: Roster, target: Money) -> Search {
  losses = List.filled(roster.staff.size, Loss { minutes: 0, wages: 0, late_pay: 0 })
  Search { draft: Draft(roster), target, losses }
}

fn Search.person(self, p: Size) -> read Person { @draft.roster.staff[p] }

fn Search.share(self, p: Size) -> Int { share_lost(@person(p), @losses[p].minutes) }

// Makes the change if the draft allows it, and says whether it did.
fn Search.apply(edit self, change: Change) -> Bool {
  claim @draft.roster == old @draft.roster

  if not @draft.apply(change) { return false }
  p = change.slot.person
  loss = pay.loss(@person(p), @draft.kept[p], @draft.roster.notice)
  @saving += loss.saving() - @losses[p].saving()
  @losses[p] = loss
  true
}

// Until the target is met, takes a little from whoever would then have lost the smallest share.
fn Search.cut_evenly(edit self) {
  claim @draft.roster == old @draft.roster

  var queue = Heap<Candidate>()
  for p in 0..@losses.size {
    if @next_cut(p) is some(cut) { queue.push(cut, Candidate.goes_before) }
  }

  while @saving < @target and queue.pop(Candidate.goes_before) is some(cut) {
    // This is refused if someone else has taken the spare cover since it was queued.
    _ = @apply(cut.change)
    if @next_cut(cut.change.slot.person) is some(next) { queue.push(next, Candidate.goes_before) }
  }
}

// Returns the gentlest cut that this person can take.
fn Search.next_cut(self, p: Size) -> Candidate? {
  notice = @draft.roster.notice
  var best: Change? = none, best_order = (0, false, 0)
  for i, shift in @person(p).shifts {
    rest = @draft.kept[p][i] else continue
    is_late = notice.late_pay > 0 and pay.is_late(shift, notice)
    if is_late and notice.late_pay == 100 { continue }  // It would save nothing.

    for kept in moves.cuts(rest, @draft.roster.step) {
      change = Change { slot: Slot { person: p, shift: i }, kept }
      new_changes = moves.change_count(shift, kept) - moves.change_count(shift, rest)
      order = (rest.minutes() - minutes_in(kept), is_late, new_changes)
      if (best is none or order < best_order) and @draft.allows(change) {
        (best, best_order) = (change, order)
      }
    }
  }

  Candidate { change: try best, share: share_lost(@person(p), @losses[p].minutes + best_order.0) }
}

// Removing a whole shift can overshoot the target. This returns the time that isn't needed, first
// to whoever has lost the largest share.
fn Search.give_back(edit self) {
  claim @draft.roster == old @draft.roster

  var queue = Heap<(Int, Size)>()
  for p in 0..@losses.size { queue.push((@share(p), p), (a, b) => a > b) }
  while queue.pop((a, b) => a > b) is some((_, p)) {
    change = @next_return(p) else continue
    if not @apply(change) { panic("giving time back breaks no rule") }
    queue.push((@share(p), p), (a, b) => a > b)
  }
}

// Returns a way to give this person some time back that still meets the target.
fn Search.next_return(self, p: Size) -> Change? {
  for i, shift in @person(p).shifts {
    for longer in moves.restored(shift, @draft.kept[p][i], @draft.roster.value) {
      var kept = copy @draft.kept[p]
      kept[i] = longer
      loss = pay.loss(@person(p), kept, @draft.roster.notice)
      if @saving + loss.saving() - @losses[p].saving() >= @target {
        return Change { slot: Slot { person: p, shift: i }, kept: longer }
      }
    }
  }

  none
}
