// A plan that's more even as a whole may still leave one offer untaken, or part of one, just
// because someone else's hours save more. So this tries to take more of each offer by itself.
part of search

const max_reclaims = 30  // This bounds the time that a large roster takes.

fn Search.reclaim(edit self, terms: Terms) {
  proved require @suits(terms)
  claim never panics

  step = @draft.roster.step
  var tries = 0, rng = random.new(0)
  for slot in @open_slots(:offered) {
    // Some of an offer may be more even where all of it isn't, so this starts with one step.
    var minutes: Minutes = step
    while tries < max_reclaims {
      var trial = @granting_more(slot, minutes, terms) else break

      // If taking it can save as much, it wasn't passed over for a larger saving.
      changed = trial.changed_since(self)
      trial.squeeze(changed, terms, @aim_for(@saving_to_match()), rounds_per_shift, edit rng)
      if trial.saving >= @saving_to_match() { break }

      trial.settle(terms)
      trial.improve_around(changed, rounds_per_shift, terms)
      tries += 1
      if trial.minutes_taken_back(terms) == 0 and trial.standing() < @standing() {
        self = trial
        @recut(terms)
        @grant()
        minutes = min(2 * minutes, horizon)
      } else {
        if minutes == step { break }
        minutes = step
      }
    }
  }
}

// Returns a plan that grants about this many more minutes of an offer, starting with this shift.
fn Search.granting_more(self, slot: Slot, minutes: Minutes, terms: Terms) -> Search? {
  proved require is_in(@draft.roster.value, slot)
  proved require @suits(terms)
  claim never panics
  claim if result is some(other) { other.has_same_job(self) }

  (p, rest) = (slot.person, try @draft.left(slot))
  if @minutes_grantable(p) >= @person(p).minutes_offered() and not @has_reached_middle(p) {
    return none
  }

  left = if @person(p).names_times() { try @left_by_grantable_cut(slot) } else { rest }
  for kept in moves.cuts(left, @draft.roster.step) {
    if @person(p).names_times() and not @person(p).offered_times.has_cut(left, kept) { continue }

    change = Change { slot, kept }
    var trial = @with_room(terms)
    if not (trial.is_within(:offered, change) and trial.cut_first(change, self, terms)) { continue }
    _ = trial.take_offer(p, @grants[p].minutes + minutes, terms)
    trial.grants[p].minutes = min(trial.minutes_grantable(p), @grants[p].minutes + minutes)
    if trial.grants[p].minutes <= @grants[p].minutes { continue }

    trial.cut_as(self, terms)
    return trial
  }

  none
}
