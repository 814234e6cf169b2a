// Cutting a step at a time can use up the cover that a better cut needed, such as the removal of a
// whole shift. So this undoes a few related cuts, tries another, lets the rest settle again, and
// keeps the result unless it's worse.
part of search

const rounds_per_shift = 400
const max_rounds = 30_000  // This bounds the time that a large roster takes.

// A lower rank is a better draft. The fields are compared in this order.
data Rank {
  minutes_taken_back: Int,  // From the time off that volunteers had been granted.
  shortfall: Money,
  shares: List<Int>,  // The largest is first, so the worst off count before anyone else.
  late_pay: Money,
  minutes_lost_if_waived: Int,  // Or the next would make theirs the shift that's removed.
  named_minutes_worked: Int,
  changes: Int,
}

Rank is Ordered

type Rounds = Int where 0 <= it <= max_rounds

fn Search.rounds_for(self, slots: [Slot]) -> Rounds {
  min(slots.size * rounds_per_shift, @most_rounds)
}

fn Search.improve(edit self, allowed: Consent) {
  claim never panics

  // If the target is still out of reach, `squeeze` has used half the time, and left little to gain.
  slots = @open_slots(allowed)
  rounds = if @is_short() { @rounds_for(slots) / 2 } else { @rounds_for(slots) }
  @improve_around(slots, rounds, allowed)
}

// Each trial starts from one of the shifts in `focus`.
fn Search.improve_around(edit self, focus: [Slot], rounds: Rounds, allowed: Consent) {
  proved require @has_all(focus)
  claim never panics

  slots = @open_slots(allowed)
  if focus.is_empty() { return }
  var rng = random.new(0), best = @rank()
  for _ in 0..rounds {
    // A worse trial is undone, since copying the draft would copy its count of every minute.
    before = @snapshot(slots)
    @shake(focus[rng.below(focus.size)], slots, allowed, edit rng)
    @settle(allowed)
    rank = @rank()
    if rank <= best {
      best = rank
    } else {
      @put_back(before.filter(change => change.kept != @draft.left(change.slot)))
    }
  }
}

fn Search.rank(self) -> Rank {
  claim never panics

  var changes = 0
  for p, person in @draft.roster.staff {
    proof fit_in_the_week(person.shifts)
    for i, shift in person.shifts {
      invariant 0 <= changes <= p * 2 * horizon + 2 * i

      changes += moves.change_count(shift, @draft.kept[p][i])
    }
  }

  prove @saving >= 0
  (minutes_taken_back, named_minutes_worked) = if @needs_every_offer() {
    (@minutes_taken_back(), if @ignores_middles { 0 } else { @named_minutes_worked() })
  } else {
    (0, 0)
  }

  shares = @shares()
  late_pay = @losses.sum(loss => Money(loss.late_pay))
  shortfall = max(@target - @saving, 0)
  Rank {
    minutes_taken_back,
    shortfall,
    shares,
    late_pay,
    minutes_lost_if_waived: @minutes_lost_if_waived(),
    named_minutes_worked,
    changes,
  }
}

fn Search.shares(self) -> List<Int> {
  claim never panics

  List.filled_by(@losses.size, p => @share(p)).sorted_by(share => -share)
}

// Lists the shifts that are worth trying to cut.
fn Search.open_slots(self, allowed: Consent) -> List<Slot> {
  claim never panics
  claim @has_all(result)

  var slots = List<Slot>()
  for p in @turns {
    person = @person(p)
    if allowed == :offered and person.minutes_offered() == 0 { continue }
    for i, shift in person.shifts {
      if not pay.is_paid_anyway(shift, @draft.roster.notice) {
        slots.push(Slot { person: p, shift: i })
      }
    }
  }

  slots
}

// Restores one shift, and some of those that compete with it for cover or for its person's hours.
// Then it tries a random cut on that shift, and perhaps on some of the others.
fn Search.shake(edit self, chosen: Slot, slots: [Slot], allowed: Consent, edit rng: random.Rng) {
  proved require is_in(@draft.roster.value, chosen) and @has_all(slots)
  claim never panics

  rivals = @rivals(slots, chosen)
  if rivals.is_empty() { return }
  @restore(chosen)
  for _ in 0..rng.below(6) { @restore(rivals[rng.below(rivals.size)]) }
  for _ in 0..rng.below(3) { @restore(slots[rng.below(slots.size)]) }

  @try_cut(chosen, allowed, edit rng)
  while rng.chance(0.5) { @try_cut(rivals[rng.below(rivals.size)], allowed, edit rng) }
}

fn Search.rivals(self, slots: [Slot], chosen: Slot) -> List<Slot> {
  proved require is_in(@draft.roster.value, chosen) and @has_all(slots)
  claim never panics
  claim @has_all(result) and result.size <= slots.size

  shift = @draft.rostered(chosen)
  slots.filter(slot => slot.person == chosen.person or moves.overlap(@draft.rostered(slot), shift))
}

fn Search.try_cut(edit self, slot: Slot, allowed: Consent, edit rng: random.Rng) {
  proved require is_in(@draft.roster.value, slot)
  claim never panics

  kept = moves.random_revision(@draft.rostered(slot), @draft.roster.value, edit rng)
  change = Change { slot, kept }
  if @may_make(change, allowed) { _ = @apply(change) }
}

fn Search.restore(edit self, slot: Slot) {
  proved require is_in(@draft.roster.value, slot)
  claim never panics

  @give(Change { slot, kept: @draft.rostered(slot) })
}
