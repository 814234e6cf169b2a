// Cuts a little at a time, and evenly. The other passes use this to finish the trials that they
// start.
part of search

// Cuts until the target is met, and returns what isn't needed. Afterward, nobody has an imposed
// loss while an offer could still be taken.
fn Search.settle(edit self, terms: Terms) {
  claim never panics

  @cut_evenly(:offered, terms)
  if terms.allowed == :imposed and @is_short() {
    @cut_evenly(:imposed, terms)

    // Those cuts may have reached named time in the middle of a shift.
    @cut_evenly(:offered, terms)
  }

  // Time that's given back is cover for a volunteer, whose saving may let more be given back.
  while @give_back(:imposed, terms) { @cut_evenly(:offered, terms) }
  if not @is_imposing() { _ = @give_back(:offered, terms) }
}

// A cut, and the share that it would leave its person with.
data Candidate { change: Change, share: Int, turn: Size }

fn Candidate.goes_before(self, other: Candidate) -> Bool {
  (@share, @turn) < (other.share, other.turn)
}

spec fn Search.knows(self, cut: Candidate) -> Bool {
  cut.turn < @turns.size and is_in(@draft.roster.value, cut.change.slot)
}

// Makes one kind of cut, a little at a time, from whoever would then have lost the smallest share.
fn Search.cut_evenly(edit self, kind: Consent, terms: Terms) {
  claim never panics

  takes_all = kind == :offered and @is_imposing()
  if not (takes_all or @is_short()) { return }

  var queue = Heap<Candidate>()
  for turn in 0..@turns.size {
    if @next_cut(turn, kind, terms) is some(cut) { queue.push(cut, Candidate.goes_before) }
  }

  while (takes_all or @is_short()) and queue.pop(Candidate.goes_before) is some(cut) {
    invariant every queued in queue.items() { @knows(queued) }

    // This is refused if someone else has taken the spare cover since it was queued.
    _ = @apply(cut.change)
    next = @next_cut(cut.turn, kind, terms) else continue
    queue.push(next, Candidate.goes_before)
  }
}

// Returns the gentlest cut that the person with this turn can take.
fn Search.next_cut(self, turn: Size, kind: Consent, terms: Terms) -> Candidate? {
  proved require turn < @turns.size
  claim never panics
  claim if result is some(cut) { @knows(cut) }

  p = @turns[turn]
  (change, lost) = try @gentlest_cut(p, kind, terms)
  Candidate { change, share: @share_after(p, lost), turn }
}

// Returns the cut, and the minutes that its person would then have lost.
fn Search.gentlest_cut(self, p: Size, kind: Consent, terms: Terms) -> (Change, Int)? {
  proved require p < @losses.size
  claim never panics
  claim if result is some((change, lost)) {
    is_in(@draft.roster.value, change.slot) and 0 <= lost <= 2 * horizon
  }

  if kind == :offered and @person(p).minutes_offered() == 0 { return none }

  var best: Change? = none, best_order = (0, false, 0)
  for i, shift in @person(p).shifts {
    rest = @draft.kept[p][i] else continue
    is_late = @costs_late_pay(shift)
    for kept in moves.cuts(rest, @draft.roster.step) {
      change = Change { slot: Slot { person: p, shift: i }, kept }
      if not @is_within(kind, change) { continue }
      if kind == :offered and terms.ignores_middles_of(@person(p)) and @keeps_grantable(change) {
        continue
      }

      lost = @losses[p].minutes + rest.minutes() - minutes_in(kept)
      new_changes = moves.change_count(shift, kept) - moves.change_count(shift, rest)
      order = (lost, is_late, new_changes)
      if (best is none or order < best_order) and @draft.allows(change) {
        (best, best_order) = (change, order)
      }
    }
  }

  (try best, best_order.0)
}
