// A slow and obvious reading of the rules on offers, which calls none of the library's code. It
// says what a plan takes of each offer, then what harms an offer mustn't lead to, and last which
// plans may be chosen.
import ./model {
  all_minutes_lost, all_plans, best_of, cents_short, contains, cuts_for_nothing, is_paid_anyway,
  keeps_cover, keeps_hours, length, minutes_lost, revisions, score,
}
import ./roster { Kept, Person, Roster, Shift }
import ./times { Times }

pub fn is_imposing(roster: Roster, kept: [Kept]) -> Bool {
  any p, person in roster.staff { is_imposed_on(person, kept[p]) }
}

pub fn is_imposed_on(person: Person, kept: Kept) -> Bool {
  minutes_lost(person, kept) - named_minutes_lost(person, kept) > person.offered
}

pub fn names_times(person: Person) -> Bool { person.offered_times.periods.size > 0 }

pub fn minutes_offered(person: Person) -> Int {
  person.offered + person.shifts.sum(shift => named_minutes(person, shift))
}

pub fn named_minutes_lost(person: Person, kept: Kept) -> Int {
  person.shifts.sum(shift => named_minutes(person, shift))
    - kept.sum(rest => named_minutes(person, rest))
}

fn named_minutes(person: Person, kept: Shift?) -> Int {
  shift = kept else return 0
  person.offered_times.periods.sum(period => {
    Int(period.end).clamp(shift.start, shift.end) - Int(period.start).clamp(shift.start, shift.end)
  })
}

// Says whether someone named all the time between two revisions of a shift.
pub fn is_named(person: Person, longer: Shift?, shorter: Shift?) -> Bool {
  contains(longer, shorter)
    and named_minutes(person, longer) - named_minutes(person, shorter)
      == length(longer) - length(shorter)
}

// For someone who names times, this is the most of their loss that they could have had without
// losing any other time.
pub fn minutes_granted(roster: Roster, person: Person, kept: Kept) -> Int {
  if not names_times(person) { return minutes_lost(person, kept) }
  var minutes = 0
  for i, shift in person.shifts {
    willing = revisions(roster, shift)
      .filter(rest => contains(rest, kept[i]) and is_named(person, shift, rest))
    minutes += willing.map(rest => length(shift) - length(rest)).max() else panic("one is uncut")
  }

  minutes
}

// Says whether each person is granted at least their item of `minutes`.
pub fn takes_at_least(roster: Roster, kept: [Kept], minutes: [Int]) -> Bool {
  every p, person in roster.staff { minutes_granted(roster, person, kept[p]) >= minutes[p] }
}

// Returns the most of each person's cuts that they could have had without going beyond their offer.
pub fn offers_taken(roster: Roster, kept: [Kept]) -> List<Int> {
  List.filled_by(kept.size, p => {
    person = roster.staff[p]
    if names_times(person) { return minutes_granted(roster, person, kept[p]) }

    var totals: List<Int> = [0]
    for i, shift in person.shifts {
      smaller = revisions(roster, shift).filter(rest => contains(rest, kept[p][i]))
      sums = totals.flat_map(total => smaller.map(rest => total + length(shift) - length(rest)))
      totals = Set.of(sums).keys()
    }

    totals.filter(total => total <= person.offered).max() else panic("one is 0")
  })
}

// Says whether `other` takes as much named time from each shift where `kept` shaves into its
// middle.
pub fn keeps_middles(roster: Roster, kept: [Kept], other: [Kept]) -> Bool {
  middles_shaved(roster, kept).all(((p, i)) => {
    named_minutes(roster.staff[p], other[p][i]) <= named_minutes(roster.staff[p], kept[p][i])
  })
}

// Lists each person and shift where a shave goes through other time, and on into named time.
pub fn middles_shaved(roster: Roster, kept: [Kept]) -> List<(Size, Size)> {
  var found = List<(Size, Size)>()
  for p, person in roster.staff {
    for i, shift in person.shifts {
      rest = kept[p][i] else continue
      is_shaved = person.offered_times.periods.any(named => {
        shift.start < named.start < rest.start or rest.end < named.end < shift.end
      })

      if is_shaved { found.push((p, i)) }
    }
  }

  found
}

// Lists the shifts that someone loses whole, and named only part of.
pub fn overrun_shifts(person: Person, kept: Kept) -> List<Int> {
  List.filled_by(kept.size, i => i).filter(i => {
    kept[i] is none and 0 < named_minutes(person, person.shifts[i]) < length(person.shifts[i])
  })
}

// The same roster, but with no time named by this person within this period.
pub fn without_naming(roster: Roster, p: Size, period: Shift) -> Roster {
  var other = copy roster, periods = List<Shift>()
  for named in roster.staff[p].offered_times.periods {
    if named.start < period.start {
      periods.push(Shift { ..named, end: min(named.end, period.start) })
    }

    if named.end > period.end {
      periods.push(Shift { ..named, start: max(named.start, period.end) })
    }
  }

  other.staff[p].offered_times = Times(periods)
  other
}

// Returns the plans that pass over no offer, and cut no shift that's paid anyway.
pub fn fair_plans(roster: Roster, plans: [List<Kept>]) -> List<List<Kept>> {
  plans.filter(
    kept => not passes_over_an_offer(roster, kept) and not cuts_for_nothing(roster, kept)
  )
}

// Says whether someone loses time against their will, while more could be cut from a volunteer's
// shift within their offer.
pub fn passes_over_an_offer(roster: Roster, kept: [Kept]) -> Bool {
  if not is_imposing(roster, kept) { return false }
  for p, person in roster.staff {
    spare = person.offered - minutes_lost(person, kept[p])
    for i, shift in person.shifts {
      if (spare <= 0 and not names_times(person)) or is_paid_anyway(roster, shift) { continue }
      for revision in revisions(roster, shift) {
        cut = length(kept[p][i]) - length(revision)
        if not (0 < cut and contains(kept[p][i], revision)) { continue }
        if cut > spare and not goes_first(roster, kept, p, i, revision) { continue }

        var other = copy kept
        other[p][i] = revision
        if keeps_hours(roster, other) and keeps_cover(roster, other) { return true }
      }
    }
  }

  false
}

// Says whether a further cut takes only named time, while someone loses time against their will
// that this cut doesn't depend on.
pub fn goes_first(roster: Roster, kept: [Kept], p: Size, i: Size, shorter: Shift?) -> Bool {
  (person, some(left)) = (roster.staff[p], kept[p][i]) else return false
  if not is_named(person, left, shorter) { return false }

  var undone = person.shifts[i], other = copy kept
  if shorter?.start == left.start { undone.start = left.start }
  if shorter?.end == left.end { undone.end = left.end }
  other[p][i] = undone
  is_imposing(roster, other)
}

// Lists the plans that `kept` beats only by saving more. Each is the best way to take more of one
// volunteer's offer, which she could have had willingly, and no less of anyone else's.
pub fn outsaved(roster: Roster, kept: [Kept], plans: [List<Kept>]) -> List<List<Kept>> {
  var found = List<List<Kept>>()
  if not is_imposing(roster, kept) { return found }

  (taken, (short, shares, _)) = (offers_taken(roster, kept), score(roster, kept))
  rivals = plans.filter(
    other => takes_at_least(roster, other, taken)
      and keeps_middles(roster, kept, other)
      and not cuts_for_nothing(roster, other)
  )
  for p, person in roster.staff {
    willing = rivals.filter(other => not is_imposed_on(person, other[p]))
    for minutes in Set.of(willing.map(other => minutes_lost(person, other[p]))) {
      if minutes <= taken[p] { continue }
      taking = rivals.filter(other => minutes_granted(roster, person, other[p]) >= minutes)
      for other in best_of(roster, taking) {
        (other_short, other_shares, _) = score(roster, other)
        if other_short > short and other_shares <= shares { found.push(other) }
      }
    }
  }

  found
}

pub fn passes_over_to_save(roster: Roster, kept: [Kept]) -> Bool {
  not outsaved(roster, kept, all_plans(roster)).is_empty()
}

// Says whether someone loses all of a shift that she named part of, where the plan that's best
// without that offer comes as near the budget, and is more even, or as good and spares her.
pub fn puts_first_in_line(roster: Roster, kept: [Kept]) -> Bool {
  own_score = score(roster, kept)
  for p, person in roster.staff {
    for i in overrun_shifts(person, kept[p]) {
      unnamed = without_naming(roster, p, person.shifts[i])
      taken = offers_taken(unnamed, kept)
      rivals = fair_plans(roster, all_plans(roster)).filter(
        other => takes_at_least(unnamed, other, taken) and keeps_middles(roster, kept, other)
      )
      for other in best_of(roster, rivals) {
        rival = score(roster, other)
        is_spared = minutes_lost(person, other[p]) < minutes_lost(person, kept[p])
          and every q, colleague in roster.staff { overrun_shifts(colleague, other[q]).is_empty() }

        if rival.0 <= own_score.0
            and (rival.1 < own_score.1 or (rival == own_score and is_spared)) {
          return true
        }
      }
    }
  }

  false
}

// The first person names time in the middle of her first shift, and `unnamed` is the plan that's
// chosen if she doesn't. Says whether she works all of that time, though in `unnamed` she loses
// more than lies between it and an end, and some plan cuts it from that end. That plan has to give
// the others as much of their offers and take nothing that isn't needed, and the best such plan
// mustn't remove her shift.
pub fn moves_the_cut(roster: Roster, chosen: [Kept], unnamed: [Kept]) -> Bool {
  person = roster.staff[0]
  (whole, named) = (person.shifts[0], person.offered_times.periods[0])
  if named_minutes_lost(person, chosen[0]) > 0 { return false }

  (share, taken) = (minutes_lost(person, unnamed[0]), offers_taken(roster, unnamed))
  reaching = all_plans(roster).filter(kept => {
    rest = kept[0][0] else return true
    (share > whole.end - named.end and rest.end < named.end)
      or (share > named.start - whole.start and rest.start > named.start)
  })

  fair = fair_plans(roster, reaching.filter(kept => takes_at_least(roster, kept, taken)))
  is_possible = fair.any(kept => {
    willing = offers_taken(roster, kept)
    every p, minutes in taken { willing[p] >= minutes }
  })

  best = best_of(roster, fair)
  is_possible and best.all(kept => kept[0][0] is not none and is_needed(roster, kept))
}

// Says whether the budget needs all that the first shift loses against its person's will.
fn is_needed(roster: Roster, kept: [Kept]) -> Bool {
  (person, left) = (roster.staff[0], kept[0][0])
  revisions(roster, person.shifts[0]).all(more => {
    var other = copy kept
    other[0][0] = more
    not contains(more, left) or is_named(person, more, left) or cents_short(roster, other) > 0
  })
}

// Checks that the rules on offers allow `kept` to be chosen from all the possible `plans`.
pub fn check_with_offers(roster: Roster, kept: [Kept], plans: [List<Kept>]) {
  own_score = score(roster, kept)
  offered = plans.filter(other => not is_imposing(roster, other))
  best_offered = offered.map(other => score(roster, other)).min() else panic("one cuts nothing")

  // If the volunteers can meet the budget by themselves, they do.
  if best_offered.0 == 0 {
    expect own_score == best_offered and not is_imposing(roster, kept)
    return
  }

  // Otherwise they're granted the time off of one of their own best plans, and the plan is chosen
  // from those that pass over no offer and cut no shift that's paid anyway.
  fair = fair_plans(roster, plans)
  expect fair.has(kept)
  grants = offered.filter(other => score(roster, other) == best_offered)
  expect is_best_with_middles(roster, kept, fair) or grants.any(grant => {
    granted = all_minutes_lost(roster, grant)
    granting = fair.filter(other => takes_at_least(roster, other, granted))
    best_of(roster, granting).any(first => follows(roster, kept, fair, first, granted))
  })

  expect outsaved(roster, kept, plans) == []
}

// A shave into named time in the middle of a shift comes before evenness. Whether it was due is
// judged by `moves_the_cut`.
fn is_best_with_middles(roster: Roster, kept: [Kept], plans: [List<Kept>]) -> Bool {
  if middles_shaved(roster, kept).is_empty() { return false }
  taken = offers_taken(roster, kept)
  rivals = plans.filter(
    other => keeps_middles(roster, kept, other) and takes_at_least(roster, other, taken)
  )
  best_of(roster, rivals).has(kept)
}

// Says whether `kept` follows from `first`, the best plan that gives everyone their `granted`
// minutes off.
fn follows(
  roster: Roster,
  kept: [Kept],
  plans: [List<Kept>],
  first: [Kept],
  granted: [Int],
) -> Bool {
  allowed = plans.filter(other => may_replace(roster, first, granted, other))
  follows_from_waivers(roster, roster, kept, allowed, first, granted, plans)
}

// Another plan may give less time off only if it's more even, or is as even and saves no more.
fn may_replace(roster: Roster, plan: [Kept], granted: [Int], other: [Kept]) -> Bool {
  (was, now) = (score(roster, plan), score(roster, other))
  takes_at_least(roster, other, granted) or (now.1, -now.0) <= (was.1, -was.0)
}

// If `plan` takes more hours than someone offered, or all of a shift that they named part of, the
// choice is made again without that grant. `counted` has only the named times that still count.
fn follows_from_waivers(
  roster: Roster,
  counted: Roster,
  kept: [Kept],
  allowed: [List<Kept>],
  plan: [Kept],
  granted: [Int],
  plans: [List<Kept>],
) -> Bool {
  var fewer = copy counted
  for p, person in roster.staff {
    for i in overrun_shifts(person, plan[p]) { fewer = without_naming(fewer, p, person.shifts[i]) }
  }

  taken = offers_taken(fewer, plan)
  held = List.filled_by(granted.size, p => {
    person = roster.staff[p]
    if is_imposed_on(person, plan[p]) and not names_times(person) {
      0
    } else {
      min(granted[p], taken[p])
    }
  })

  if held == granted and fewer == counted {
    return follows_from_reclaims(roster, kept, plans, plan)
  }

  granting = allowed.filter(other => takes_at_least(fewer, other, held))
  best_of(roster, granting)
    .any(next => follows_from_waivers(roster, fewer, kept, allowed, next, held, plans))
}

// A plan gives way to any that it beats only by saving more.
fn follows_from_reclaims(roster: Roster, kept: [Kept], plans: [List<Kept>], plan: [Kept]) -> Bool {
  plan == kept
    or outsaved(roster, plan, plans).any(next => follows_from_reclaims(roster, kept, plans, next))
}
