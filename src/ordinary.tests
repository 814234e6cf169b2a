// Judges the chosen cuts in whole weeks of ordinary size, each built so that its best plan is
// known. The search isn't sure to find the best plan, so these try the same weeks in every run.
import random
import ./cheapest { cheapest_plan }
import ./model
import ./offer_model
import ./plan { trim }
import ./roster { Kept, Money, PastWeek, Person, Roster, Shift }
import ./samples { naming, ordinary_week, week_with_roles }

pub data Puzzle { roster: Roster, best: List<Kept> }

// Nothing but cover and the minimum length stands in the way of a saving.
pub fn open_week(seed: Int, people: Int = 12, has_roles: Bool = false) -> Puzzle {
  roster = week_in_whole_cents(seed, people, has_roles)
  Puzzle { roster, best: cheapest_plan(roster, roster.staff.map(person => person.rate.units)) }
}

pub fn protected_week(seed: Int, people: Int = 12, has_roles: Bool = false) -> Puzzle {
  with_protections(week_in_whole_cents(seed, people, has_roles), seed)
}

// The same for 30 people with roles, but all in whole hours. With smaller steps, finding the
// cheapest plan can take more than 10 GB.
pub fn hourly_week(seed: Int) -> Puzzle {
  week = week_in_whole_cents(seed, 30, true)
  staff = week.staff.map(person => Person {
    ..person,
    shifts: person.shifts.map(on_the_hour),
    off_register: person.off_register.map(on_the_hour),
  })

  with_protections(Roster { ..week, staff, step: 60 }, seed)
}

fn on_the_hour(period: Shift) -> Shift { samples.shift(period.start / 60, period.end / 60) }

// Some people are priced at a discount, and then guaranteed just what the cheapest plan at those
// prices leaves them. A plan that keeps their guarantees earns at least as much discount, so if it
// were cheaper at the real rates, it would have been cheaper at those prices too.
fn with_protections(take week: Roster, seed: Int) -> Puzzle {
  var roster = week, rng = random.new(seed)
  people = roster.staff.size
  discounts = roster.staff.map(_ => if rng.chance(0.4) { rng.between(100, 700) } else { 0 })
  best =
    cheapest_plan(roster, List.filled_by(people, p => roster.staff[p].rate.units - discounts[p]))
  for p, edit person in roster.staff {
    if discounts[p] == 0 { continue }
    left = best[p].sum(rest => model.length(rest))
    if p % 2 == 0 { person.guaranteed = left } else { person.benefit_thresholds = [left] }
  }

  Puzzle { roster, best }
}

// Picks a plan that makes about `depth` of the cuts that could be made. Its cost is the budget, and
// recent weeks are set so that it leaves everyone with the same share lost. Any plan that's as even
// takes no more from anyone, and so has to take just as much.
pub fn even_week(seed: Int, depth: F64, has_roles: Bool = false) -> Puzzle {
  var roster = week_in_whole_cents(seed, 12, has_roles)
  var rng = random.new(seed)
  var best = model.uncut(roster)
  deepest = cheapest_plan(roster, roster.staff.map(_ => rng.between(1, 100)))
  for p, own in deepest {
    for i, rest in own {
      if rng.chance(depth) { best[p][i] = rest }
    }
  }

  lost = model.all_minutes_lost(roster, best)
  for p, edit person in roster.staff {
    person.recent_weeks = [
      PastWeek { rostered: 200 * 60 - person.rostered(), lost: 2400 - lost[p] },
    ]
  }

  roster.budget = Money.units(model.cents_short(roster, best))
  Puzzle { roster, best }
}

// A third of the staff offer just what one plan takes from them, so all their offers can be taken
// at once. The budget needs the others to lose time too, which mustn't use up the cover for that.
pub fn volunteers_week(seed: Int, has_roles: Bool = false) -> Puzzle {
  Puzzle { roster: even, best } = even_week(seed, 0.7, has_roles)
  var roster = Roster { ..week_in_whole_cents(seed, 12, has_roles), budget: even.budget }
  for p in 0..4 {
    roster.staff[p].offered = model.minutes_lost(roster.staff[p], best[p])
  }

  Puzzle { roster, best }
}

// The same third of the staff name the times that the best plan takes from some of their shifts, in
// place of any offer of hours. With a `chance` of 1, that's all their shifts.
pub fn Puzzle.with_times(self, seed: Int, chance: F64) -> Puzzle {
  var roster = copy @roster, rng = random.new(seed)
  for p in 0..4 {
    var periods = List<Shift>()
    for i, shift in roster.staff[p].shifts {
      if rng.chance(chance) { periods.append(periods_cut(shift, @best[p][i])) }
    }

    roster.staff[p] = naming(roster.staff[p], periods)
  }

  Puzzle { roster, best: @best }
}

fn periods_cut(shift: Shift, kept: Shift?) -> List<Shift> {
  rest = kept else return [shift]
  [(shift.start, rest.start), (rest.end, shift.end)]
    .filter(((start, end)) => start < end)
    .map(((start, end)) => Shift { start, end })
}

// A step of 15 minutes costs whole cents, so that rounding can't favor one plan over another.
fn week_in_whole_cents(seed: Int, people: Int, has_roles: Bool) -> Roster {
  var roster = if has_roles { week_with_roles(seed, people) } else { ordinary_week(seed, people) }
  for edit person in roster.staff { person.rate = Money.units(person.rate.units.round_up(4)) }
  roster
}

// Returns how much less `trim` saves than it could have.
pub fn Puzzle.saving_missed(self) -> Money {
  expect model.keeps_hours(@roster, @best) and model.keeps_cover(@roster, @best)
  trim(@roster).shortfall - Money.units(model.cents_short(@roster, @best))
}

// Returns the most minutes that anyone loses beyond their share, in a plan that meets the budget.
pub fn Puzzle.minutes_unfair(self) -> Int {
  expect model.keeps_hours(@roster, @best) and model.keeps_cover(@roster, @best)
  (result, fair) = (trim(@roster), model.all_minutes_lost(@roster, @best))
  expect result.shortfall == 0
  List.filled_by(fair.size, p => result.losses[p].minutes - fair[p]).max() else 0
}

// Returns the minutes that were offered and not taken, in a plan that meets the budget.
pub fn Puzzle.minutes_passed_over(self) -> Int {
  expect model.keeps_hours(@roster, @best) and model.keeps_cover(@roster, @best)
  result = trim(@roster)
  expect result.shortfall == 0 and offer_model.is_imposing(@roster, result.kept)
  var minutes = 0
  for p, person in @roster.staff {
    taken = if offer_model.names_times(person) {
      offer_model.named_minutes_lost(person, result.kept[p])
    } else {
      result.losses[p].minutes
    }

    minutes += max(offer_model.minutes_offered(person) - taken, 0)
  }

  minutes
}

test "a budget that's out of reach gets the largest saving that cover allows" {
  set_time_limit(120s)
  expect open_week(each(0..6)).saving_missed() == 0
}

test "a budget that's out of reach gets the largest saving that guarantees and thresholds allow" {
  set_time_limit(120s)
  expect protected_week(each(0..6)).saving_missed() == 0
}

test "a budget that only the cheapest plan can reach is met" {
  set_time_limit(120s)
  Puzzle { roster, best } = each(open_week(6), protected_week(7), protected_week(8))
  budget = Money.units(model.cents_short(roster, best))
  expect trim(Roster { ..roster, budget }).shortfall == 0
}

test "a budget that's in reach is shared out as evenly as it can be" {
  set_time_limit(120s)
  expect even_week(each(0..3), each(0.3, 0.6)).minutes_unfair() == 0
}

test "every offer is taken in full before the others lose time" {
  set_time_limit(120s)
  expect volunteers_week(each(0..4)).minutes_passed_over() == 0
}

test "a week with roles gets the largest saving too" {
  set_time_limit(120s)
  seed = each(0..2)
  expect open_week(seed, has_roles: true).saving_missed() == 0
  expect protected_week(seed, has_roles: true).saving_missed() == 0
  expect hourly_week(seed).saving_missed() == 0
}

test "in a week with roles, their holders take their even share" {
  set_time_limit(120s)
  expect even_week(each(0..2), each(0.3, 0.6), has_roles: true).minutes_unfair() == 0
}

test "in a week with roles, every offer is taken in full" {
  set_time_limit(120s)
  expect volunteers_week(each(0..2), has_roles: true).minutes_passed_over() == 0
}

test "named times are taken in full, with roles or none" {
  set_time_limit(120s)
  seed = each(0..2)
  expect volunteers_week(seed, each(false, true)).with_times(seed, 1.0).minutes_passed_over() == 0
}

test "named times are taken in full when a volunteer's share is more, and the rest is even" {
  set_time_limit(120s)
  week = even_week(0, 0.6, each(false, true)).with_times(0, 0.5)
  expect week.minutes_passed_over() == 0 and week.minutes_unfair() == 0
}
