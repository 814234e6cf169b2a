import ../model
import ../offer_model
import ../waste_model
import ../samples { late_week, ordinary_week, random_store }

const imposing = Terms { allowed: :imposed }

// Returns none if the roster is within its budget.
fn start(roster: Roster) -> Search? {
  Search(roster, try Target.of(pay.cost(roster) - roster.budget))
}

// The last pass takes no care to be even, so it would hide a fault in `settle` behind a worse plan.
test "the search leaves nothing for its last pass to do" (seed: Int) {
  var search = start(Roster { ..random_store(seed, 4, 2, 1), step: 30 }) else return
  search.choose()
  expect search.overdue() is none
}

test "the volunteers' run takes nothing that wasn't offered" (seed: Int) {
  roster = Roster { ..late_week(seed, 6), budget: 0 }
  var search = start(roster) else return
  search.run(offers_only)
  expect not offer_model.is_imposing(roster, search.draft.kept)
}

// That the last pass ends isn't proved, so this gives it as much work as it can have.
test "the last pass ends, and leaves a fair plan, whatever cuts it starts from" (seed: Int) {
  roster = random_store(seed, 6, 3, 1)
  var search = start(roster) else return
  var rng = random.new(seed)
  for slot in search.open_slots(:imposed) { search.try_cut(slot, :imposed, edit rng) }

  search.finish()
  expect not offer_model.passes_over_an_offer(roster, search.draft.kept)
  expect search.is_short() == (model.cents_short(roster, search.draft.kept) > 0)
}

test "the last pass alone cuts a whole week to a budget that's well in reach" {
  week = ordinary_week(0)
  var search = Search(week, 500)
  search.finish()
  expect 500 <= search.saving < 506
}

// At a rate of a few cents, many changes round to no saving, which mustn't keep it going forever.
test "recutting ends, and leaves no waste, whatever cuts it starts from" (seed: Int) {
  var roster = late_week(seed, 6), rng = random.new(seed)
  if each(false, true) {
    roster.budget = 0
    for edit person in roster.staff { person.rate = Money.units(rng.between(1, 3)) }
  }

  var search = start(roster) else return
  for slot in search.open_slots(:imposed) { search.try_cut(slot, :imposed, edit rng) }

  search.settle(imposing)
  search.recut(imposing)
  expect search.overdue() is none
  expect waste_model.cut_wastefully(roster, search.draft.kept) == []
}

// Named time that's taken and given back by turns would keep any of these going forever.
test "with named times, each pass ends and passes over none, whatever cuts it starts from" (
  seed: Int,
) {
  week = each(random_store(seed, 1, 1, 1), random_store(seed, 3, 2, 1), late_week(seed, 4))
  var roster = samples.with_times(week, seed, each(1, 30)), rng = random.new(seed)
  (roster.step, roster.minimum_shift) = each((30, 180), (120, 60))

  var search = start(roster) else return
  for slot in search.open_slots(:imposed) { search.try_cut(slot, :imposed, edit rng) }

  var last = copy search
  last.finish()
  expect not offer_model.passes_over_an_offer(roster, last.draft.kept)

  search.settle(imposing)
  search.recut(imposing)
  expect search.overdue() is none
  expect not offer_model.passes_over_an_offer(roster, search.draft.kept)
  expect waste_model.cut_wastefully(roster, search.draft.kept) == []
}
