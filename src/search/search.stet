// Chooses the cuts. It only proposes changes to a draft, which keeps the rules. This file has
// the stages in their order. The parts on the first line do their work, and those on the second
// have what they share.
part finish, give_back, improve, level, middles, reclaim, recut, settle, squeeze
part grants, named, rank, rounds, slots, state, terms, undo, waiver, ways

import random
import ../draft { Change, Draft, Slot, is_in }
import ../fairness
import ../history { History }
import ../moves { Portion }
import ../pay { Loss, Wages }
import ../roster {
  Kept, Minutes, Money, Percent, Person, Rate, Roster, Shift, fit_in_the_week, horizon, minutes_in,
}
import ../rules
import ../times { Times }

// Returns a draft that saves at least `target`, or else as much as the search could find.
pub fn find_cuts(roster: Roster, target: Money) -> Draft {
  claim never panics
  claim result.roster.value == roster
  claim if target <= 0 {
    fairness.is_uncut(roster, result.kept)
  } else {
    fairness.is_fair(roster, result.kept, fairness.total_saved(roster, result.kept) - target.units)
  }

  if target <= 0 { return Draft(roster) }

  var search = Search(roster, target)
  search.choose()
  search.finish()
  prove search.saving.units == fairness.total_saved(roster, search.draft.kept)

  search.draft
}

// The volunteers go first, and others are only cut if that isn't enough.
fn Search.choose(edit self) {
  claim never panics

  @run(offers_only)
  if not @is_short() { return }

  @grant()
  has_middles = @reach_middles()
  most_rounds = if has_middles { max_rounds_with_middles } else { max_rounds }
  @impose(Terms { allowed: :imposed, most_rounds })
}

// Shaves into named time in the middle of a shift, wherever its volunteer would lose that much
// anyway, and grants it. Says whether it did, and otherwise changes nothing.
fn Search.reach_middles(edit self) -> Bool {
  claim never panics

  approaches = @approaches()
  if approaches.is_empty() { return false }

  // A cut that touches named time has to take it all, so the search would steer around it. What
  // she'd lose without naming it has to be found with that rule set aside.
  terms = Terms { allowed: :imposed, ignores_middles: true, most_rounds: max_rounds_with_middles }
  var trial = copy self
  trial.impose(terms)
  if not trial.reach_all(approaches, terms) { return false }

  self = trial
  true
}

// Cuts people against their will. If a grant is waived on the way, it then takes again any offer
// that was passed over just to save more.
fn Search.impose(edit self, terms: Terms) {
  proved require @suits(terms)
  claim never panics

  @run(terms)
  if @waive(terms) {
    @grant()
    @reclaim(terms)
  }
}

// Runs again without the grants that cost their volunteers more than they offered, until there are
// no more of those. Says whether there were any.
fn Search.waive(edit self, terms: Terms) -> Bool {
  proved require @suits(terms)
  claim never panics

  var most_rounds = terms.most_rounds
  var waiver = Waiver { grants: @grants, bar: @standing() }, has_waived = false
  while @widened(waiver) is some(wider) {
    (waiver, has_waived) = (wider, true)
    if waiver.has_shifts() {
      most_rounds = max(most_rounds / rerun_speedup, min_rerun_rounds)
    }

    @run(Terms { ..terms, waiver: copy waiver, most_rounds })
  }

  has_waived
}

// Makes each pass once: it cuts evenly, looks for any saving that's still needed, makes the plan
// more even in three ways, and last looks for wasted late pay.
fn Search.run(edit self, terms: Terms) {
  proved require @suits(terms)
  claim never panics

  @settle(terms)
  if @is_short() {
    slots = @open_slots(terms.allowed)
    var rng = random.new(0)
    @squeeze(slots, terms, @aim_for(@target), terms.rounds_for(slots), edit rng)
    @settle(terms)
  }

  @improve(terms)
  @pass_on_removals(terms)
  @level(terms)
  @recut(terms)
}
