// The rules for which cuts are chosen, as the claims use them. Each compares a plan with those that
// differ from it in one shift. None of this runs, and it shares no helper with the search.
import ./pay { Loss, cents_saved }
import ./roster { Kept, Person, Roster, Shift }
import ./rules { contains, length_of }
import ./times

pub spec fn is_uncut(roster: Roster, kept: [Kept]) -> Bool {
  every p, person in roster.staff {
    every i, shift in person.shifts { has_shift(roster, kept, p, i) and kept[p][i] == shift }
  }
}

// `spare` is the cents that are left in the budget, which is negative if the plan is over it.
pub spec fn is_fair(roster: Roster, kept: [Kept], spare: Int) -> Bool {
  every p, person in roster.staff {
    every i in 0..person.shifts.size { is_fair_to(roster, kept, p, i, spare) }
  }
}

pub spec fn is_fair_to(roster: Roster, kept: [Kept], p: Int, i: Int, spare: Int) -> Bool {
  if not has_shift(roster, kept, p, i) { return false }

  // No saving is reported as not made while it could be.
  if spare < 0 { return is_cut_to_the_limit(roster, kept, p, i) }

  // Named time goes before any time that's lost unwillingly, even the volunteer's own.
  if names_times(roster.staff[p]) {
    return is_owed_time_taken(roster, kept, p, i)
      and is_cut_needed_or_owed(roster, kept, p, i, spare)
  }

  // While anyone loses time against their will, the volunteers get all that they can have.
  if is_imposing(roster, kept) and not is_imposed_on(roster.staff[p], kept[p]) {
    return is_offer_taken(roster, kept, p, i)
  }

  // Any other time is only taken if the budget needs it.
  is_cut_needed(roster, kept, p, i, spare)
}

// Nothing more could be cut from this shift without breaking a rule.
pub spec fn is_cut_to_the_limit(roster: Roster, kept: [Kept], p: Int, i: Int) -> Bool {
  require has_shift(roster, kept, p, i)

  every rest: Shift? { not can_cut(roster, kept, p, i, rest) }
}

// Nothing more could be cut from this shift within the hours that its person volunteered.
pub spec fn is_offer_taken(roster: Roster, kept: [Kept], p: Int, i: Int) -> Bool {
  require has_shift(roster, kept, p, i)

  person = roster.staff[p]
  every rest: Shift? {
    if can_cut(roster, kept, p, i, rest) {
      minutes_lost(person, kept[p]) + length_of(kept[p][i]) - length_of(rest) > person.offered
    }
  }
}

// Giving back any of this shift would cost more than the `spare` cents that are left in the budget.
pub spec fn is_cut_needed(roster: Roster, kept: [Kept], p: Int, i: Int, spare: Int) -> Bool {
  require has_shift(roster, kept, p, i)

  every more: Shift? { not can_give_back(roster, kept, p, i, more, spare) }
}

// No more of this shift could be cut that's owed to its volunteer.
pub spec fn is_owed_time_taken(roster: Roster, kept: [Kept], p: Int, i: Int) -> Bool {
  require has_shift(roster, kept, p, i)

  every rest: Shift? {
    if can_cut(roster, kept, p, i, rest) { not is_owed(roster, kept, p, i, kept[p][i], rest) }
  }
}

// Giving back any of this shift would cost more than `spare`, unless it's owed to its volunteer.
pub spec fn is_cut_needed_or_owed(
  roster: Roster,
  kept: [Kept],
  p: Int,
  i: Int,
  spare: Int,
) -> Bool {
  require has_shift(roster, kept, p, i)

  every more: Shift? {
    if can_give_back(roster, kept, p, i, more, spare) {
      is_owed(roster, kept, p, i, more, kept[p][i])
    }
  }
}

// The time between two revisions of a shift was all named, and time is lost unwillingly in another
// shift, or at this one's other end. Time that's lost at the same end doesn't count, since it has
// to go before the named time can.
pub spec fn is_owed(
  roster: Roster,
  kept: [Kept],
  p: Int,
  i: Int,
  longer: Shift?,
  shorter: Shift?,
) -> Bool {
  require has_shift(roster, kept, p, i)

  person = roster.staff[p]
  if not is_named_cut(person, longer, shorter) { return false }
  if is_imposing_besides(roster, kept, p, i) { return true }

  (some(whole), some(rest)) = (longer, shorter) else return false
  (whole.start < rest.start and not is_named(person, whole.end, person.shifts[i].end))
    or (rest.end < whole.end and not is_named(person, person.shifts[i].start, whole.start))
}

pub spec fn is_imposing_besides(roster: Roster, kept: [Kept], p: Int, i: Int) -> Bool {
  require has_shift(roster, kept, p, i)

  volunteer = roster.staff[p]
  (any j, shift in volunteer.shifts { j != i and not is_named_cut(volunteer, shift, kept[p][j]) })
    or any q, person in roster.staff { q != p and is_imposed_on(person, kept[q]) }
}

pub spec fn names_times(person: Person) -> Bool { person.offered_times.periods.size > 0 }

// They named every minute that's cut from `longer` to leave `shorter`.
pub spec fn is_named_cut(person: Person, longer: Shift?, shorter: Shift?) -> Bool {
  whole = longer else return true
  rest = shorter else return is_named(person, whole.start, whole.end)
  every minute in whole.start..whole.end {
    rest.start <= minute < rest.end or times.is_during(person.offered_times.periods, minute)
  }
}

pub spec fn is_named(person: Person, start: Int, end: Int) -> Bool {
  every minute in start..end { times.is_during(person.offered_times.periods, minute) }
}

// Someone loses time that they didn't volunteer for.
pub spec fn is_imposing(roster: Roster, kept: [Kept]) -> Bool {
  require kept.size == roster.staff.size

  any p, person in roster.staff { is_imposed_on(person, kept[p]) }
}

pub spec fn is_imposed_on(person: Person, kept: Kept) -> Bool {
  if not names_times(person) { return minutes_lost(person, kept) > person.offered }
  any i, shift in person.shifts { i < kept.size and not is_named_cut(person, shift, kept[i]) }
}

pub spec fn minutes_lost(person: Person, kept: Kept) -> Int {
  person.shifts.sum(shift => shift.end - shift.start) - kept.sum(rest => length_of(rest))
}

pub spec fn can_cut(roster: Roster, kept: [Kept], p: Int, i: Int, rest: Shift?) -> Bool {
  require has_shift(roster, kept, p, i)

  is_shorter(rest, kept[p][i]) and rules.keeps_rules(roster, rules.revised(kept, p, i, rest))
}

pub spec fn can_give_back(
  roster: Roster,
  kept: [Kept],
  p: Int,
  i: Int,
  more: Shift?,
  spare: Int,
) -> Bool {
  require has_shift(roster, kept, p, i)

  person = roster.staff[p]
  is_shorter(kept[p][i], more)
    and rules.is_fair_revision(roster, person.shifts[i], more)
    and cents_saved(person, kept[p], roster.notice)
        - cents_saved(person, kept[p].with_item_at(i, more), roster.notice)
      <= spare
}

pub spec fn is_shorter(part: Shift?, whole: Shift?) -> Bool {
  contains(whole, part) and length_of(part) < length_of(whole)
}

pub spec fn has_shift(roster: Roster, kept: [Kept], p: Int, i: Int) -> Bool {
  kept.size == roster.staff.size
    and 0 <= p < kept.size
    and kept[p].size == roster.staff[p].shifts.size
    and 0 <= i < kept[p].size
}

pub spec fn total_saved(roster: Roster, kept: [Kept]) -> Int {
  require kept.size == roster.staff.size

  range_list(0, kept.size).sum(p => cents_saved(roster.staff[p], kept[p], roster.notice))
}

pub proof fn adds_up(roster: Roster, kept: [Kept], losses: [Loss]) {
  require kept.size == roster.staff.size and losses.size == kept.size
  require every p, person in roster.staff {
    losses[p].saving.units == cents_saved(person, kept[p], roster.notice)
  }

  claim losses.sum(loss => loss.saving).units == total_saved(roster, kept)
}

// The harm that naming times mustn't do. Someone who names them and loses any other minute hasn't
// volunteered it: the budget needs that minute, and nobody else's offer could still be taken.
pub spec fn respects_named_times(roster: Roster, kept: [Kept], spare: Int) -> Bool {
  every p, person in roster.staff {
    every i, shift in person.shifts {
      has_shift(roster, kept, p, i) and every minute in shift.start..shift.end {
        if names_times(person)
            and not times.is_during(person.offered_times.periods, minute)
            and not is_worked(kept[p][i], minute) {
          are_other_offers_taken(roster, kept, p)
            and (spare < 0 or every more: Shift? {
              if is_worked(more, minute) { not can_give_back(roster, kept, p, i, more, spare) }
            })
        }
      }
    }
  }
}

spec fn is_worked(kept: Shift?, minute: Int) -> Bool {
  kept is some(rest) and rest.start <= minute < rest.end
}

spec fn are_other_offers_taken(roster: Roster, kept: [Kept], p: Int) -> Bool {
  every q, other in roster.staff {
    every j in 0..other.shifts.size {
      q == p
        or (has_shift(roster, kept, q, j)
          and if names_times(other) {
            every rest: Shift? {
              if can_cut(roster, kept, q, j, rest) { not is_named_cut(other, kept[q][j], rest) }
            }
          } else {
            is_offer_taken(roster, kept, q, j)
          })
    }
  }
}

pub proof fn fair_respects_named_times(roster: Roster, kept: [Kept], spare: Int) {
  require is_uncut(roster, kept) or is_fair(roster, kept, spare)
  claim respects_named_times(roster, kept, spare)
}
