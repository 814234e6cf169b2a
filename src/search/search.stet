// Chooses the cuts. It only proposes changes to a draft, which keeps the rules.
part finish, give_back, improve, level, middles, reclaim, recut, settle, squeeze
part grants, named, rank, rounds, slots, state, undo, waiver, ways

import random
import ../draft { Change, Draft, Slot, is_in }
import ../fairness
import ../history { History }
import ../moves { Portion }
import ../pay { Loss, Wages }
import ../roster {
  Kept, Minutes, Money, Percent, Person, Rate, Roster, Shift, fit_in_the_week, horizon, minutes_in,
}
import ../rules
import ../times { Times }

// Returns a draft that saves at least `target`, or else as much as the search could find.
pub fn find_cuts(roster: Roster, target: Money) -> Draft {
  claim never panics
  claim result.roster.value == roster
  claim if target <= 0 {
    fairness.is_uncut(roster, result.kept)
  } else {
    fairness.is_fair(roster, result.kept, fairness.total_saved(roster, result.kept) - target.units)
  }

  if target <= 0 { return Draft(roster) }

  var search = Search(roster, target)
  search.choose()
  search.finish()
  prove search.saving.units == fairness.total_saved(roster, search.draft.kept)

  search.draft
}

// The volunteers go first, and others are only cut if that isn't enough.
fn Search.choose(edit self) {
  claim never panics

  @run(:offered)
  if @is_short() {
    @grant()
    @impose()
  }
}

fn Search.run(edit self, allowed: Consent) {
  claim never panics

  @settle(allowed)
  if @is_short() {
    slots = @open_slots(allowed)
    var rng = random.new(0)
    @squeeze(slots, allowed, @aim_for(@target), @rounds_for(slots), edit rng)
    @settle(allowed)
  }

  @improve(allowed)
  for slot in @open_slots(:offered) {
    if @is_waived(slot) and @draft.left(slot) is none { @pass_on_removal(slot) }
  }

  @level(allowed)
  @recut(allowed)
}
