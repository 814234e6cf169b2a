// The terms that a pass works under. A stage in search.stet chooses them, and no pass changes them.
part of search

data Terms {
  allowed: Consent,               // With `:offered`, nobody is cut against their will.
  ignores_middles: Bool = false,  // Named time that no chosen shave reaches is cut like any other.
  waiver: Waiver? = none,
  most_rounds: Rounds = max_rounds,  // For one pass.
}

const offers_only = Terms { allowed: :offered }

spec fn Search.suits(self, terms: Terms) -> Bool {
  if terms.waiver is some(waiver) { waiver.grants.size == @losses.size } else { true }
}

fn Terms.ignores_middles_of(self, person: Person) -> Bool {
  @ignores_middles and person.names_times()
}

fn Terms.waives(self, slot: Slot) -> Bool {
  @waiver is some(waiver) and waiver.grants[slot.person].waived.has(slot.shift)
}

fn Terms.rounds_for(self, slots: [Slot]) -> Rounds {
  min(slots.size * rounds_per_shift, @most_rounds)
}
