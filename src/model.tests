// A slow and obvious reading of the spec, which calls none of the library's code.
import ./roster { Cover, Kept, PastWeek, Person, Roster, Shift }
import ./times { Times }

pub fn length(kept: Shift?) -> Int {
  if kept is some(shift) { shift.end - shift.start } else { 0 }
}

pub fn uncut(roster: Roster) -> List<Kept> {
  roster.staff.map(person => person.shifts.map(shift => some(shift)))
}

pub fn minutes_lost(person: Person, kept: Kept) -> Int {
  person.shifts.sum(shift => length(shift)) - kept.sum(rest => length(rest))
}

pub fn all_minutes_lost(roster: Roster, kept: [Kept]) -> List<Int> {
  List.filled_by(kept.size, p => minutes_lost(roster.staff[p], kept[p]))
}

pub fn is_imposing(roster: Roster, kept: [Kept]) -> Bool {
  any p, person in roster.staff { is_imposed_on(person, kept[p]) }
}

pub fn is_imposed_on(person: Person, kept: Kept) -> Bool {
  minutes_lost(person, kept) - named_minutes_lost(person, kept) > person.offered
}

pub fn names_times(person: Person) -> Bool { person.offered_times.periods.size > 0 }

pub fn minutes_offered(person: Person) -> Int {
  person.offered + person.shifts.sum(shift => named_minutes(person, shift))
}

pub fn named_minutes_lost(person: Person, kept: Kept) -> Int {
  person.shifts.sum(shift => named_minutes(person, shift))
    - kept.sum(rest => named_minutes(person, rest))
}

fn named_minutes(person: Person, kept: Shift?) -> Int {
  shift = kept else return 0
  person.offered_times.periods.sum(period => {
    Int(period.end).clamp(shift.start, shift.end) - Int(period.start).clamp(shift.start, shift.end)
  })
}

// Says whether someone named all the time between two revisions of a shift.
pub fn is_named(person: Person, longer: Shift?, shorter: Shift?) -> Bool {
  contains(longer, shorter)
    and named_minutes(person, longer) - named_minutes(person, shorter)
      == length(longer) - length(shorter)
}

// For someone who names times, this is the most of their loss that they could have had without
// losing any other time.
pub fn minutes_granted(roster: Roster, person: Person, kept: Kept) -> Int {
  if not names_times(person) { return minutes_lost(person, kept) }
  var minutes = 0
  for i, shift in person.shifts {
    willing = revisions(roster, shift)
      .filter(rest => contains(rest, kept[i]) and is_named(person, shift, rest))
    minutes += willing.map(rest => length(shift) - length(rest)).max() else panic("one is uncut")
  }

  minutes
}

// Says whether `outer` has all the minutes of `inner`.
pub fn contains(outer: Shift?, inner: Shift?) -> Bool {
  part = inner else return true
  outer is some(whole) and whole.start <= part.start and part.end <= whole.end
}

pub fn is_paid_anyway(roster: Roster, shift: Shift) -> Bool {
  roster.notice.late_pay == 100 and shift.start < roster.notice.given_at + roster.notice.owed
}

pub fn cuts_for_nothing(roster: Roster, kept: [Kept]) -> Bool {
  any p, person in roster.staff {
    any i, shift in person.shifts { is_paid_anyway(roster, shift) and kept[p][i] != shift }
  }
}

// Says whether each person is granted at least their item of `minutes`.
pub fn takes_at_least(roster: Roster, kept: [Kept], minutes: [Int]) -> Bool {
  every p, person in roster.staff { minutes_granted(roster, person, kept[p]) >= minutes[p] }
}

// Returns the most of each person's cuts that they could have had without going beyond their offer.
pub fn offers_taken(roster: Roster, kept: [Kept]) -> List<Int> {
  List.filled_by(kept.size, p => {
    person = roster.staff[p]
    if names_times(person) { return minutes_granted(roster, person, kept[p]) }

    var totals: List<Int> = [0]
    for i, shift in person.shifts {
      smaller = revisions(roster, shift).filter(rest => contains(rest, kept[p][i]))
      sums = totals.flat_map(total => smaller.map(rest => total + length(shift) - length(rest)))
      totals = Set.of(sums).keys()
    }

    totals.filter(total => total <= person.offered).max() else panic("one is 0")
  })
}

// Says whether `other` takes as much named time from each shift where `kept` shaves into its
// middle.
pub fn keeps_middles(roster: Roster, kept: [Kept], other: [Kept]) -> Bool {
  middles_shaved(roster, kept).all(((p, i)) => {
    named_minutes(roster.staff[p], other[p][i]) <= named_minutes(roster.staff[p], kept[p][i])
  })
}

// Lists each person and shift where a shave goes through other time, and on into named time.
pub fn middles_shaved(roster: Roster, kept: [Kept]) -> List<(Size, Size)> {
  var found = List<(Size, Size)>()
  for p, person in roster.staff {
    for i, shift in person.shifts {
      rest = kept[p][i] else continue
      is_shaved = person.offered_times.periods.any(named => {
        shift.start < named.start < rest.start or rest.end < named.end < shift.end
      })

      if is_shaved { found.push((p, i)) }
    }
  }

  found
}

// Lists the shifts that someone loses whole, and named only part of.
pub fn overrun_shifts(person: Person, kept: Kept) -> List<Int> {
  List.filled_by(kept.size, i => i).filter(i => {
    kept[i] is none and 0 < named_minutes(person, person.shifts[i]) < length(person.shifts[i])
  })
}

// The same roster, but with no time named by this person within this period.
pub fn without_naming(roster: Roster, p: Size, period: Shift) -> Roster {
  var other = copy roster, periods = List<Shift>()
  for named in roster.staff[p].offered_times.periods {
    if named.start < period.start {
      periods.push(Shift { ..named, end: min(named.end, period.start) })
    }

    if named.end > period.end {
      periods.push(Shift { ..named, start: max(named.start, period.end) })
    }
  }

  other.staff[p].offered_times = Times(periods)
  other
}

// Returns the plans that pass over no offer, and cut no shift that's paid anyway.
pub fn fair_plans(roster: Roster, plans: [List<Kept>]) -> List<List<Kept>> {
  plans.filter(
    kept => not passes_over_an_offer(roster, kept) and not cuts_for_nothing(roster, kept)
  )
}

// Returns the plans that have the best score.
pub fn best_of(roster: Roster, plans: [List<Kept>]) -> List<List<Kept>> {
  best = plans.map(kept => score(roster, kept)).min()
  plans.filter(kept => score(roster, kept) == best)
}

// Lists the plans that `kept` beats only by saving more. Each is the best way to take more of one
// volunteer's offer, which she could have had willingly, and no less of anyone else's.
pub fn outsaved(roster: Roster, kept: [Kept], plans: [List<Kept>]) -> List<List<Kept>> {
  var found = List<List<Kept>>()
  if not is_imposing(roster, kept) { return found }

  (taken, (short, shares, _)) = (offers_taken(roster, kept), score(roster, kept))
  rivals = plans.filter(
    other => takes_at_least(roster, other, taken)
      and keeps_middles(roster, kept, other)
      and not cuts_for_nothing(roster, other)
  )
  for p, person in roster.staff {
    willing = rivals.filter(other => not is_imposed_on(person, other[p]))
    for minutes in Set.of(willing.map(other => minutes_lost(person, other[p]))) {
      if minutes <= taken[p] { continue }
      taking = rivals.filter(other => minutes_granted(roster, person, other[p]) >= minutes)
      for other in best_of(roster, taking) {
        (other_short, other_shares, _) = score(roster, other)
        if other_short > short and other_shares <= shares { found.push(other) }
      }
    }
  }

  found
}

// Says whether someone loses time against their will, while more could be cut from a volunteer's
// shift within their offer.
pub fn passes_over_an_offer(roster: Roster, kept: [Kept]) -> Bool {
  if not is_imposing(roster, kept) { return false }
  for p, person in roster.staff {
    spare = person.offered - minutes_lost(person, kept[p])
    for i, shift in person.shifts {
      if (spare <= 0 and not names_times(person)) or is_paid_anyway(roster, shift) { continue }
      for revision in revisions(roster, shift) {
        cut = length(kept[p][i]) - length(revision)
        if not (0 < cut and contains(kept[p][i], revision)) { continue }
        if cut > spare and not goes_first(roster, kept, p, i, revision) { continue }

        var other = copy kept
        other[p][i] = revision
        if keeps_hours(roster, other) and keeps_cover(roster, other) { return true }
      }
    }
  }

  false
}

// Says whether a further cut takes only named time, while someone loses time against their will
// that this cut doesn't depend on.
pub fn goes_first(roster: Roster, kept: [Kept], p: Size, i: Size, shorter: Shift?) -> Bool {
  (person, some(left)) = (roster.staff[p], kept[p][i]) else return false
  if not is_named(person, left, shorter) { return false }

  var undone = person.shifts[i], other = copy kept
  if shorter?.start == left.start { undone.start = left.start }
  if shorter?.end == left.end { undone.end = left.end }
  other[p][i] = undone
  is_imposing(roster, other)
}

// Lists all that may be left of a shift, if it's shaved in whole steps.
pub fn revisions(roster: Roster, shift: Shift) -> List<Shift?> {
  var all: List<Shift?> = [shift]
  if shift.start < roster.notice.given_at { return all }
  all.push(none)
  steps = length(shift) / roster.step
  for front in 0..=steps {
    for back in 0..=steps {
      (start, end) = (shift.start + front * roster.step, shift.end - back * roster.step)
      if front + back > 0 and end - start >= roster.minimum_shift {
        all.push(Shift { ..shift, start, end })
      }
    }
  }

  all
}

pub fn keeps_hours(roster: Roster, kept: [Kept]) -> Bool {
  for p, person in roster.staff {
    before = person.shifts.sum(shift => length(shift))
    after = kept[p].sum(rest => length(rest))
    if after < before and after < person.guaranteed { return false }
    if person.benefit_thresholds.any(threshold => after < threshold <= before) { return false }
  }

  true
}

pub fn keeps_cover(roster: Roster, kept: [Kept]) -> Bool {
  // The numbers of people who are needed and present only change at these times.
  var times = roster.cover.map(cover => cover.start)
  before = uncut(roster)
  for own in before + kept {
    for shift in own.filter_map(rest => rest) { times.extend([shift.start, shift.end]) }
  }

  for person in roster.staff {
    for period in person.off_register { times.extend([period.start, period.end]) }
  }

  for cover in roster.cover {
    for time in times {
      if not (cover.start <= time < cover.end) { continue }
      present = counted(roster, cover, kept, time)
      if present < cover.people and present < counted(roster, cover, before, time) { return false }
    }
  }

  true
}

// Returns the cents by which the revised roster is over the budget, or else 0.
pub fn cents_short(roster: Roster, kept: [Kept]) -> Int {
  var total = 0
  for p, person in roster.staff {
    rostered = person.shifts.sum(shift => length(shift))
    late = minutes_lost_late(roster, person, kept[p])
    on_time = minutes_lost(person, kept[p]) - late
    unpaid = on_time * 100 + late * (100 - roster.notice.late_pay)
    total += cents(person, rostered * 100) - cents(person, unpaid)
  }

  max(total - roster.budget.units, 0)
}

pub fn minutes_lost_late(roster: Roster, person: Person, kept: Kept) -> Int {
  var late = 0
  for i, shift in person.shifts {
    if shift.start - roster.notice.given_at < roster.notice.owed {
      late += length(shift) - length(kept[i])
    }
  }

  late
}

fn late_cents(roster: Roster, person: Person, kept: Kept) -> Int {
  cents(person, minutes_lost_late(roster, person, kept) * roster.notice.late_pay)
}

pub fn cents(person: Person, minute_percents: Int) -> Int {
  person.rate.units.mul_div(minute_percents, 60 * 100, :half_up) else panic("the pay is small")
}

// Returns how many people count toward this cover's kind.
pub fn counted(roster: Roster, cover: Cover, kept: [Kept], time: Int) -> Int {
  var present = 0
  for p, own in kept {
    if own.any(rest => counts_toward(cover, roster.staff[p], rest, time)) { present += 1 }
  }

  present
}

pub fn counts_toward(cover: Cover, person: Person, kept: Shift?, time: Int) -> Bool {
  shift = kept else return false
  is_there = if cover.in_store {
    shift.start <= time < shift.end
  } else {
    covers(person, kept, time)
  }

  role = cover.role else return is_there
  is_there and person.roles.any(held => held.name.equals_no_case_ascii(role.name))
}

// Says whether someone is on the registers.
pub fn covers(person: Person, kept: Shift?, time: Int) -> Bool {
  kept is some(shift)
    and shift.start <= time < shift.end
    and not person.off_register.any(period => period.start <= time < period.end)
}

pub fn is_other(cover: Cover) -> Bool { cover.in_store or cover.role is not none }

pub fn kind_name(cover: Cover) -> Text {
  prefix = cover.role.map(role => "{role.name} ") else ""
  if cover.in_store { "{prefix}in store" } else { "{prefix}on register" }
}

// Returns the periods of each kind of other cover, in the order that the kinds first appear.
pub fn other_cover(roster: Roster) -> List<List<Cover>> {
  roster.cover.filter(is_other).group_by(cover => kind_name(cover).lower_ascii()).values()
}

// Lists the shifts that some further cut would take from other cover, while breaking no other rule.
// Each has its person, what's left of it, and the kinds that such cuts would break.
pub fn held_shifts(roster: Roster, kept: [Kept]) -> List<(Size, Shift, List<Text>)> {
  registers = Roster { ..roster, cover: roster.cover.filter(cover => not is_other(cover)) }
  var held = List<(Size, Shift, List<Text>)>()
  for p, person in roster.staff {
    for i, shift in person.shifts {
      left = kept[p][i] else continue
      if is_paid_anyway(roster, shift) { continue }

      var plans = List<List<Kept>>()
      for revision in revisions(roster, shift).filter(rest => contains(left, rest)) {
        var other = copy kept
        other[p][i] = revision
        if keeps_hours(roster, other) and keeps_cover(registers, other) { plans.push(other) }
      }

      broken = other_cover(roster).filter(cover => {
        plans.any(other => not keeps_cover(Roster { ..roster, cover }, other))
      })

      if not broken.is_empty() {
        held.push((p, left, broken.map(cover => kind_name(cover[0]))))
      }
    }
  }

  held
}

// Lists every revised roster that keeps the rules.
pub fn all_plans(roster: Roster) -> List<List<Kept>> {
  var plans: List<List<Kept>> = [uncut(roster)]
  for p, person in roster.staff {
    for i, shift in person.shifts {
      var longer = List<List<Kept>>()
      for plan in plans {
        for revision in revisions(roster, shift) {
          var next = copy plan
          next[p][i] = revision
          if keeps_hours(roster, next) and keeps_cover(roster, next) { longer.push(next) }
        }
      }

      plans = longer
    }
  }

  plans
}

// Lists the people who could lose the same time for less late pay, if their own shifts were cut
// another way and nobody else's changed, or could lose less and meet the budget or get nearer to
// it.
pub fn cut_wastefully(roster: Roster, kept: [Kept]) -> List<Text> {
  short = cents_short(roster, kept)
  is_offer_needed = short > 0 or is_imposing(roster, kept)
  var names = List<Text>()
  for p, person in roster.staff {
    // Their own shifts can't be cut just any way, so they're judged against every possible plan.
    if names_times(person) { continue }

    lost = minutes_lost(person, kept[p])
    for own in ways_to_lose(roster, kept, p, at_most: lost) {
      var other = copy kept
      other[p] = own
      is_better = if minutes_lost(person, own) == lost {
        late_cents(roster, person, own) < late_cents(roster, person, kept[p])
      } else if is_offer_needed and minutes_lost(person, own) < person.offered {
        false
      } else {
        cents_short(roster, other) < max(short, 1)
      }

      if is_better { names.push_unique(person.name) }
    }
  }

  names
}

// Lists the ways to cut one person's shifts that keep cover, if the others stay as they are. Of
// those that lose as many minutes, and as many of them late, it keeps just one.
fn ways_to_lose(roster: Roster, kept: [Kept], p: Size, at_most: Int) -> List<Kept> {
  person = roster.staff[p]
  var ways: List<Kept> = [uncut(roster)[p]]
  for i, shift in person.shifts {
    var found = Map<(Int, Int), Kept>()
    for revision in covered_revisions(roster, kept, p, i) {
      if is_paid_anyway(roster, shift) and revision != shift { continue }
      for way in ways {
        var own = copy way
        own[i] = revision
        lost = minutes_lost(person, own)
        if lost <= at_most { found[(lost, minutes_lost_late(roster, person, own))] = own }
      }
    }

    ways = found.values()
  }

  ways
}

// Lists a revision of each length that one shift can have and keep cover.
fn covered_revisions(roster: Roster, kept: [Kept], p: Size, i: Size) -> List<Shift?> {
  // Only the cover during the shift can be harmed, and it's much quicker to check just that.
  shift = roster.staff[p].shifts[i]
  cover = roster.cover.filter(period => period.start < shift.end and shift.start < period.end)
  during = Roster {
    ..roster,
    cover: cover.map(period => {
      Cover { ..period, start: max(period.start, shift.start), end: min(period.end, shift.end) }
    }),
  }

  var other = copy kept, found = Map<Int, Shift?>()
  for revision in revisions(roster, shift) {
    other[p][i] = revision
    if not found.has(length(revision)) and keeps_cover(during, other) {
      found[length(revision)] = revision
    }
  }

  found.values()
}

// Returns the minutes that count as rostered in a person's recent weeks, and as lost.
pub fn recent(roster: Roster, person: Person) -> (Int, Int) {
  (rostered, lost) = add_up(person.recent_weeks)
  longest = roster.staff.map(other => other.recent_weeks.size).max() else 0
  missing = longest - person.recent_weeks.size
  credited = missing * person.shifts.sum(shift => length(shift))
  losers = roster.staff
    .filter(other => other.recent_weeks.size == longest)
    .map(other => add_up(other.recent_weeks[..missing]))
    .filter(((_, part)) => part > 0)

  // The first of up to four, the second of five to eight, and so on.
  place = losers.size.ceil_div(4)
  for (whole, part) in losers {
    above = losers.count(other => other.1 * whole > part * other.0)
    level = losers.count(other => other.1 * whole == part * other.0)
    if above < place <= above + level {
      return (rostered + credited, lost + (2 * credited * part + whole) / (2 * whole))
    }
  }

  (rostered + credited, lost)
}

fn add_up(weeks: [PastWeek]) -> (Int, Int) {
  (weeks.sum(week => Int(week.rostered)), weeks.sum(week => Int(week.lost)))
}

// Lower is better: first the cents over the budget, then the shares lost in millionths, from the
// largest down, and then the cents of late pay.
pub fn score(roster: Roster, kept: [Kept]) -> (Int, List<Int>, Int) {
  var shares = List<Int>(), late_pay = 0
  for p, person in roster.staff {
    late_pay += late_cents(roster, person, kept[p])
    (was_rostered, was_lost) = recent(roster, person)
    rostered = person.shifts.sum(shift => length(shift)) + was_rostered
    lost = minutes_lost(person, kept[p]) + was_lost
    if rostered > 0 { shares.push(lost * 1_000_000 / rostered) }
  }

  (cents_short(roster, kept), shares.sorted().reversed(), late_pay)
}
