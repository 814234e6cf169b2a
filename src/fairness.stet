// The rules for which cuts are chosen, as the claims use them. Each compares a plan with those that
// differ from it in one shift. None of this runs, and it shares no helper with the search.
import ./pay { Loss, cents_saved }
import ./roster { Kept, Person, Roster, Shift }
import ./rules { contains, length_of }

pub spec fn is_uncut(roster: Roster, kept: [Kept]) -> Bool {
  every p, person in roster.staff {
    every i, shift in person.shifts { has_shift(roster, kept, p, i) and kept[p][i] == shift }
  }
}

// `spare` is the cents that are left in the budget, which is negative if the plan is over it.
pub spec fn is_fair(roster: Roster, kept: [Kept], spare: Int) -> Bool {
  every p, person in roster.staff {
    every i in 0..person.shifts.size { is_fair_to(roster, kept, p, i, spare) }
  }
}

pub spec fn is_fair_to(roster: Roster, kept: [Kept], p: Int, i: Int, spare: Int) -> Bool {
  if not has_shift(roster, kept, p, i) { return false }

  // No saving is reported as not made while it could be.
  if spare < 0 { return is_cut_to_the_limit(roster, kept, p, i) }

  // While anyone loses time against their will, the volunteers get all that they can have.
  if is_imposing(roster, kept) and not is_imposed_on(roster.staff[p], kept[p]) {
    return is_offer_taken(roster, kept, p, i)
  }

  // Any other time is only taken if the budget needs it.
  is_cut_needed(roster, kept, p, i, spare)
}

// Nothing more could be cut from this shift without breaking a rule.
pub spec fn is_cut_to_the_limit(roster: Roster, kept: [Kept], p: Int, i: Int) -> Bool {
  require has_shift(roster, kept, p, i)

  every rest: Shift? { not can_cut(roster, kept, p, i, rest) }
}

// Nothing more could be cut from this shift within the time that its person volunteered.
pub spec fn is_offer_taken(roster: Roster, kept: [Kept], p: Int, i: Int) -> Bool {
  require has_shift(roster, kept, p, i)

  person = roster.staff[p]
  every rest: Shift? {
    if can_cut(roster, kept, p, i, rest) {
      minutes_lost(person, kept[p]) + length_of(kept[p][i]) - length_of(rest) > person.offered
    }
  }
}

// Giving back any of this shift would cost more than the `spare` cents that are left in the budget.
pub spec fn is_cut_needed(roster: Roster, kept: [Kept], p: Int, i: Int, spare: Int) -> Bool {
  require has_shift(roster, kept, p, i)

  person = roster.staff[p]
  every more: Shift? {
    if is_shorter(kept[p][i], more) and rules.is_fair_revision(roster, person.shifts[i], more) {
      cents_saved(person, kept[p], roster.notice)
          - cents_saved(person, kept[p].with_item_at(i, more), roster.notice)
        > spare
    }
  }
}

// Someone loses more time than they volunteered for.
pub spec fn is_imposing(roster: Roster, kept: [Kept]) -> Bool {
  require kept.size == roster.staff.size

  any p, person in roster.staff { is_imposed_on(person, kept[p]) }
}

pub spec fn is_imposed_on(person: Person, kept: Kept) -> Bool {
  minutes_lost(person, kept) > person.offered
}

pub spec fn minutes_lost(person: Person, kept: Kept) -> Int {
  person.shifts.sum(shift => shift.end - shift.start) - kept.sum(rest => length_of(rest))
}

pub spec fn can_cut(roster: Roster, kept: [Kept], p: Int, i: Int, rest: Shift?) -> Bool {
  require has_shift(roster, kept, p, i)

  is_shorter(rest, kept[p][i]) and rules.keeps_rules(roster, rules.revised(kept, p, i, rest))
}

pub spec fn is_shorter(part: Shift?, whole: Shift?) -> Bool {
  contains(whole, part) and length_of(part) < length_of(whole)
}

pub spec fn has_shift(roster: Roster, kept: [Kept], p: Int, i: Int) -> Bool {
  kept.size == roster.staff.size
    and 0 <= p < kept.size
    and kept[p].size == roster.staff[p].shifts.size
    and 0 <= i < kept[p].size
}

pub spec fn total_saved(roster: Roster, kept: [Kept]) -> Int {
  require kept.size == roster.staff.size

  range_list(0, kept.size).sum(p => cents_saved(roster.staff[p], kept[p], roster.notice))
}

pub proof fn adds_up(roster: Roster, kept: [Kept], losses: [Loss]) {
  require kept.size == roster.staff.size and losses.size == kept.size
  require every p, person in roster.staff {
    losses[p].saving.units == cents_saved(person, kept[p], roster.notice)
  }

  claim losses.sum(loss => loss.saving).units == total_saved(roster, kept)
}
