// Cutting a step at a time can use up the cover that a better cut needed, such as the removal of a
// whole shift. So this undoes a few related cuts, tries another, lets the rest settle again, and
// keeps the result unless it's worse.
part of search

fn Search.improve(edit self, terms: Terms) {
  proved require @suits(terms)
  claim never panics

  // If the target is still out of reach, `squeeze` has used half the time, and left little to gain.
  slots = @open_slots(terms.allowed)
  rounds = if @is_short() { terms.rounds_for(slots) / 2 } else { terms.rounds_for(slots) }
  @improve_around(slots, rounds, terms)
}

// Each trial starts from one of the shifts in `focus`.
fn Search.improve_around(edit self, focus: [Slot], rounds: Rounds, terms: Terms) {
  proved require @has_all(focus)
  proved require @suits(terms)
  claim never panics

  slots = @open_slots(terms.allowed)
  if focus.is_empty() { return }
  var rng = random.new(0), best = @rank(terms)
  for _ in 0..rounds {
    // A worse trial is undone, since copying the draft would copy its count of every minute.
    before = @snapshot(slots)
    @shake(focus[rng.below(focus.size)], slots, terms.allowed, edit rng)
    @settle(terms)
    rank = @rank(terms)
    if rank <= best {
      best = rank
    } else {
      @put_back(before.filter(change => change.kept != @draft.left(change.slot)))
    }
  }
}

// Restores one shift, and some of those that compete with it for cover or for its person's hours.
// Then it tries a random cut on that shift, and perhaps on some of the others.
fn Search.shake(edit self, chosen: Slot, slots: [Slot], allowed: Consent, edit rng: random.Rng) {
  proved require is_in(@draft.roster.value, chosen) and @has_all(slots)
  claim never panics

  rivals = @rivals(slots, chosen)
  if rivals.is_empty() { return }
  @restore(chosen)
  for _ in 0..rng.below(6) { @restore(rivals[rng.below(rivals.size)]) }
  for _ in 0..rng.below(3) { @restore(slots[rng.below(slots.size)]) }

  @try_cut(chosen, allowed, edit rng)
  while rng.chance(0.5) { @try_cut(rivals[rng.below(rivals.size)], allowed, edit rng) }
}

fn Search.try_cut(edit self, slot: Slot, allowed: Consent, edit rng: random.Rng) {
  proved require is_in(@draft.roster.value, slot)
  claim never panics

  kept = moves.random_revision(@draft.rostered(slot), @draft.roster.value, edit rng)
  change = Change { slot, kept }
  if @may_make(change, allowed) { _ = @apply(change) }
}
