// A plan that's more even as a whole may still leave one offer untaken, or part of one, just
// because someone else's hours save more. So this tries to take more of each offer by itself.
part of search

const max_reclaims = 40  // This bounds the time that a large roster takes.

fn Search.reclaim(edit self) {
  claim never panics

  step = @draft.roster.step
  var tries = 0
  for slot in @open_slots(:offered) {
    var minutes: Minutes = step

    // If more can be taken within the budget, it wasn't passed over for a larger saving.
    while tries < max_reclaims and @granting_more(slot, minutes) is some(more) and more.is_short() {
      var trial = more
      trial.improve_around([slot], rounds_per_shift, :imposed)
      tries += 1
      if trial.standing() < @standing() {
        self = trial
        @recut(:imposed)
        @grant()
        minutes = min(2 * minutes, horizon)
      } else {
        if minutes == step { break }
        minutes = step
      }
    }
  }
}

// Returns a plan that takes more of an offer, starting with this shift, and grants up to `minutes`
// more.
fn Search.granting_more(self, slot: Slot, minutes: Minutes) -> Search? {
  proved require is_in(@draft.roster.value, slot)
  claim never panics
  claim if result is some(other) { other.has_same_job(self) }

  p = slot.person
  if @granted[p] >= @person(p).minutes_offered() { return none }
  for kept in moves.cuts(try @draft.left(slot), @draft.roster.step) {
    change = Change { slot, kept }
    var trial = @with_room_for(slot)
    if not (trial.is_within(:offered, change) and trial.cut_first(change, self)) { continue }
    trial.cut_evenly(:offered)
    trial.granted[p] = min(trial.minutes_volunteered(p), @granted[p] + minutes)
    if trial.granted[p] <= @granted[p] { continue }

    trial.cut_as(self)
    return trial
  }

  none
}

// Gives back the shifts that compete with this one, for cover or for its person's hours.
fn Search.with_room_for(self, slot: Slot) -> Search {
  proved require is_in(@draft.roster.value, slot)
  claim never panics
  claim result.has_same_job(self)

  var trial = copy self
  for rival in @rivals(@open_slots(:imposed), slot) { trial.make_room(rival, :imposed) }
  trial
}

// Makes a change, and then gives the volunteers their grants again, as they had them in `before` if
// it can. Says whether it could do both.
fn Search.cut_first(edit self, change: Change, before: Search) -> Bool {
  proved require is_in(@draft.roster.value, change.slot) and @has_same_job(before)
  claim never panics

  if not @apply(change) { return false }
  for earlier in before.snapshot(@open_slots(:offered)) {
    p = earlier.slot.person
    if p != change.slot.person and @minutes_volunteered(p) < @granted[p] { @cut_further(earlier) }
  }

  for turn, p in copy @turns {
    while @minutes_volunteered(p) < @granted[p] {
      cut = @next_cut(turn, :offered) else return false
      _ = @apply(cut.change)
    }
  }

  true
}

// Makes the rest of an earlier plan's cuts where they're still allowed, and settles.
fn Search.cut_as(edit self, before: Search) {
  proved require @has_same_job(before)
  claim never panics

  for earlier in before.snapshot(@open_slots(:imposed)) { @cut_further(earlier) }
  @settle(:imposed)
}

fn Search.cut_further(edit self, change: Change) {
  proved require is_in(@draft.roster.value, change.slot)
  claim never panics

  if moves.contains(@draft.left(change.slot), change.kept) { _ = @apply(change) }
}
