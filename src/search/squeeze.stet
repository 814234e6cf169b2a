// Even cuts can fall short of a target that's in reach, since they share out the spare cover
// without regard to what it saves. So this looks just for a larger saving, by restoring a few
// related shifts and cutting them again as far as they go.
part of search

const max_rivals = 4  // With more than this, a trial is less likely to hit on the right order.

// A saving to look for, and the most minutes that each person may lose for it.
data Aim { saving: Money, most_lost: List<Minutes> }

fn Search.aim_for(self, saving: Money) -> Aim {
  Aim { saving, most_lost: List.filled(@losses.size, horizon) }
}

// Stops as soon as the aim is met, and never ends with less saved than it began with.
fn Search.squeeze(
  edit self,
  slots: [Slot],
  terms: Terms,
  aim: Aim,
  rounds: Rounds,
  edit rng: random.Rng,
) {
  proved require @has_all(slots) and aim.most_lost.size == @losses.size
  proved require @suits(terms)
  claim never panics

  if slots.is_empty() { return }
  top_rate = @draft.roster.staff.map(person => person.rate).max() else return
  var best = copy self
  for round in 0..rounds {
    if @saving >= aim.saving { return }

    tolerance = Money.units(rng.between(0, most_to_give_up(top_rate, round * 100 / rounds)))
    group = @related(slots, edit rng)
    (before, saving) = (@snapshot(group), @saving)
    @cut_again(group, terms.allowed, aim, edit rng)
    if @saving < saving - tolerance or @minutes_taken_back(terms) > 0 { @put_back(before) }
    if @saving > best.saving { best = copy self }
  }

  self = best
}

// A trial that saves less may lead to one that saves more, so it can give up some cents. That's two
// hours' pay at first. It falls quickly, since the last few cents are only found once it's small.
fn most_to_give_up(rate: Rate, percent_done: Percent) -> Int {
  left = 100 - percent_done
  2 * rate.units * left * left * left / 1_000_000
}

// Picks a shift, and some that compete with it for cover. It may add all the shifts of one of their
// people, which compete for the hours that the person can lose, and go on from one of those.
fn Search.related(self, slots: [Slot], edit rng: random.Rng) -> List<Slot> {
  proved require slots.size > 0 and @has_all(slots)
  claim never panics
  claim @has_all(result)

  var group = List<Slot>(), chosen = slots[rng.below(slots.size)]
  loop {
    invariant slots.has(chosen) and every slot in group { slots.has(slot) }

    group.push_unique(chosen)
    add_new(edit group, rng.sample(@overlapping(slots, chosen), max_rivals))
    if rng.chance(0.7) { return group }

    member = group[rng.below(group.size)]
    own = slots.filter(slot => slot.person == member.person)
    add_new(edit group, own)
    chosen = own[rng.below(own.size)]
  }
}

fn add_new(edit group: List<Slot>, slots: [Slot]) {
  claim group.size >= old group.size
  claim every slot in group { (old group).has(slot) or slots.has(slot) }

  for slot in slots { group.push_unique(slot) }
}

// The portions of all the shifts are cut in one random order, and not a shift at a time, since the
// best plan often takes the front of one shift and the back of its rival.
fn Search.cut_again(edit self, group: [Slot], allowed: Consent, aim: Aim, edit rng: random.Rng) {
  proved require @has_all(group) and aim.most_lost.size == @losses.size
  claim never panics

  for slot in group { @restore(slot) }

  var order = group.flat_map(slot => Portion.all.map(portion => (slot, portion)))
  rng.shuffle(edit order)
  for (slot, portion) in order {
    @cut_deepest(slot, portion, allowed, aim.most_lost[slot.person])
  }
}

// Cuts as much from one portion of a shift as it can, which it finds by halving.
fn Search.cut_deepest(
  edit self,
  slot: Slot,
  portion: Portion,
  allowed: Consent,
  most_lost: Minutes,
) {
  proved require is_in(@draft.roster.value, slot)
  claim never panics

  rest = @draft.left(slot) else return
  var low = 0
  var high = if portion == :whole { 1 } else { moves.spare_steps(rest, @draft.roster.value) }
  while low < high {
    steps = (low + high + 1) / 2
    change = Change { slot, kept: moves.without(rest, portion, steps * @draft.roster.step) }
    lost = @losses[slot.person].minutes + rest.minutes() - minutes_in(change.kept)
    if lost <= most_lost and @may_make(change, allowed) { low = steps } else { high = steps - 1 }
  }

  if low > 0 {
    _ = @apply(Change { slot, kept: moves.without(rest, portion, low * @draft.roster.step) })
  }
}
