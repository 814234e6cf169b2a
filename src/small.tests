// Judges the chosen cuts against every possible plan. The search isn't sure to find the best, so
// these try the same stores in every run.
import ./model
import ./offer_model { check_with_offers, is_imposing }
import ./plan { trim }
import ./roster { Roster }
import ./samples { in_parts }
import ./small_stores {
  small_store, small_store_with_hours, small_store_with_roles, small_store_with_times,
}

pub fn check_is_best(take given: Roster) {
  var roster = given
  plans = model.all_plans(roster)
  check_with_offers(roster, trim(roster).kept, plans)

  for edit person in roster.staff { person.offered = 0 }
  expect model.score(roster, trim(roster).kept)
    == plans.map(kept => model.score(roster, kept)).min()
}

// Store 2384 needs three cuts to be moved at once, and the search once missed the best in 6247.
test "in small stores, the plan is the best of all that keep the rules" {
  set_time_limit(120s)
  check_is_best(small_store(2384))
  check_is_best(small_store(6247))
  for seed in 0..150 { check_is_best(small_store(seed)) }
}

test "small stores get the best plan when shifts are partly off the registers" {
  set_time_limit(120s)
  for seed in 0..100 { check_is_best(in_parts(small_store(seed), seed, 20)) }
}

test "small stores get the best plan when there's other cover" {
  set_time_limit(120s)
  for seed in 0..100 { check_is_best(small_store_with_roles(seed)) }
}

test "small stores get the best plan when there are volunteers, but their offers aren't enough" {
  set_time_limit(120s)
  var too_little = 0
  for seed in 0..200 {
    roster = small_store_with_hours(seed)
    plans = model.all_plans(roster)
    check_with_offers(roster, trim(roster).kept, plans)
    if plans.all(kept => is_imposing(roster, kept) or model.cents_short(roster, kept) > 0) {
      too_little += 1
    }
  }

  expect too_little >= 100
}

test "small stores get the best plan when volunteers name their times" {
  set_time_limit(120s)
  for seed in 0..200 {
    roster = small_store_with_times(seed)
    check_with_offers(roster, trim(roster).kept, model.all_plans(roster))
  }
}
