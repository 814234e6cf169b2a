// A plan that's more even as a whole may still leave one offer untaken, or part of one, just
// because someone else's hours save more. So this tries to take more of each offer by itself.
part of search

const max_reclaims = 30  // This bounds the time that a large roster takes.

fn Search.reclaim(edit self) {
  claim never panics

  step = @draft.roster.step
  var tries = 0, rng = random.new(0)
  for slot in @open_slots(:offered) {
    // Some of an offer may be more even where all of it isn't, so this starts with one step.
    var minutes: Minutes = step
    while tries < max_reclaims {
      var trial = @granting_more(slot, minutes) else break

      // If taking it can save as much, it wasn't passed over for a larger saving.
      changed = trial.changed_since(self)
      trial.squeeze(changed, :imposed, @aim_for(@saving_to_match()), rounds_per_shift, edit rng)
      if trial.saving >= @saving_to_match() { break }

      trial.settle(:imposed)
      trial.improve_around(changed, rounds_per_shift, :imposed)
      tries += 1
      if trial.minutes_taken_back() == 0 and trial.standing() < @standing() {
        self = trial
        @recut(:imposed)
        @grant()
        minutes = min(2 * minutes, horizon)
      } else {
        if minutes == step { break }
        minutes = step
      }
    }
  }
}

// Returns a plan that grants about this many more minutes of an offer, starting with this shift.
fn Search.granting_more(self, slot: Slot, minutes: Minutes) -> Search? {
  proved require is_in(@draft.roster.value, slot)
  claim never panics
  claim if result is some(other) { other.has_same_job(self) }

  (p, rest) = (slot.person, try @draft.left(slot))
  if @minutes_volunteered(p) >= @person(p).minutes_offered() and not @has_reached(p) { return none }
  left = if @person(p).names_times() {
    try @left_willingly(Change { slot, kept: rest })
  } else {
    rest
  }

  for kept in moves.cuts(left, @draft.roster.step) {
    if @person(p).names_times() and not @person(p).offered_times.has_cut(left, kept) { continue }

    change = Change { slot, kept }
    var trial = @with_room(:imposed)
    if not (trial.is_within(:offered, change) and trial.cut_first(change, self)) { continue }
    _ = trial.take_offer(p, @granted[p] + minutes)
    trial.granted[p] = min(trial.minutes_volunteered(p), @granted[p] + minutes)
    if trial.granted[p] <= @granted[p] { continue }

    trial.cut_as(self)
    return trial
  }

  none
}

// Makes a change, and then gives the volunteers their grants again, as they had them in `before` if
// it can. Says whether it could do both.
fn Search.cut_first(edit self, change: Change, before: Search) -> Bool {
  proved require is_in(@draft.roster.value, change.slot) and @has_same_job(before)
  claim never panics

  if not @apply(change) { return false }
  for earlier in before.snapshot(@open_slots(:offered)) {
    p = earlier.slot.person
    if p != change.slot.person and @minutes_volunteered(p) < @granted[p] { @cut_further(earlier) }
  }

  for p in copy @turns {
    if not @take_offer(p, @granted[p]) { return false }
  }

  true
}

// Cuts a volunteer within their offer until they have this much time off, and says whether it
// could.
fn Search.take_offer(edit self, p: Size, minutes: Int) -> Bool {
  proved require p < @losses.size
  claim never panics

  while @minutes_volunteered(p) < minutes {
    _ = @apply(@gentlest_cut(p, :offered)?.0 else return false)
  }

  true
}

fn Search.changed_since(self, before: Search) -> List<Slot> {
  proved require @has_same_job(before)
  claim never panics
  claim @has_all(result)

  @open_slots(:imposed).filter(slot => @draft.left(slot) != before.draft.left(slot))
}

// Makes the rest of an earlier plan's cuts where they're still allowed, and settles.
fn Search.cut_as(edit self, before: Search) {
  proved require @has_same_job(before)
  claim never panics

  for earlier in before.snapshot(@open_slots(:imposed)) { @cut_further(earlier) }
  @settle(:imposed)
}

fn Search.cut_further(edit self, change: Change) {
  proved require is_in(@draft.roster.value, change.slot)
  claim never panics

  if moves.contains(@draft.left(change.slot), change.kept) { _ = @apply(change) }
}
