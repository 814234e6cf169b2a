#!/bin/sh
# Judges many more weeks than the gate has time for, which takes about 14 minutes. README.md quotes
# these figures, so change both if the search changes. The tests are added to a copy of the project,
# since the gate would run a .tests file wherever it was. To run some, pass --only WORD.
set -eu

cd "$(dirname "$0")/.."
copy=$(mktemp -d)
trap 'rm -rf "$copy"' EXIT
cp -R package.stet README.md src examples "$copy"
cd "$copy"

cat > src/survey.tests <<'STET'
import ./model
import ./offer_model { check_with_offers }
import ./offers
import ./ordinary { even_week, hourly_week, open_week, protected_week, volunteers_week }
import ./plan { trim }
import ./short { found_and_best, short_store }
import ./small { check_is_best }
import ./small_stores {
  small_store, small_store_with_hours, small_store_with_roles, small_store_with_times,
  store_with_a_middle, tight_store, tight_store_with_times,
}

// Returns in how many weeks the plan falls short of the best, and by how much at worst.
fn misses(weeks: Int, miss: fn(Int) -> Int) -> (Int, Int) {
  all = List.filled_by(weeks, miss)
  expect all.all(amount => amount >= 0)
  (all.count(amount => amount > 0), all.max() else 0)
}

test "the largest saving, in cents, when only cover is in the way" {
  set_time_limit(10m)
  expect misses(200, seed => open_week(seed).saving_missed().units) == (1, 36)
}

test "the largest saving, in cents, with guarantees and thresholds" {
  set_time_limit(10m)
  expect misses(200, seed => protected_week(seed).saving_missed().units) == (0, 0)
}

test "the largest saving, in cents, with guarantees and thresholds in a store of 30" {
  set_time_limit(10m)
  expect misses(50, seed => protected_week(seed, 30).saving_missed().units) == (1, 1852)
}

test "evenness, in minutes, when the budget needs about 30% of the cuts that could be made" {
  set_time_limit(10m)
  expect misses(100, seed => even_week(seed, 0.3).minutes_unfair()) == (0, 0)
}

test "evenness, in minutes, when it needs about 60%" {
  set_time_limit(10m)
  expect misses(100, seed => even_week(seed, 0.6).minutes_unfair()) == (0, 0)
}

test "evenness, in minutes, when it needs about 90%" {
  set_time_limit(10m)
  expect misses(100, seed => even_week(seed, 0.9).minutes_unfair()) == (3, 180)
}

test "offers that weren't taken, in minutes, when others lose time too" {
  set_time_limit(10m)
  expect misses(100, seed => volunteers_week(seed).minutes_passed_over()) == (0, 0)
}

test "with roles, the largest saving when only cover is in the way" {
  set_time_limit(10m)
  expect misses(200, seed => open_week(seed, 12, true).saving_missed().units) == (1, 10)
}

test "with roles, the largest saving with guarantees and thresholds" {
  set_time_limit(10m)
  expect misses(200, seed => protected_week(seed, 12, true).saving_missed().units) == (0, 0)
}

test "with roles, the largest saving in a store of 30 that's shaved by the hour" {
  set_time_limit(10m)
  expect misses(50, seed => hourly_week(seed).saving_missed().units) == (0, 0)
}

test "with roles, evenness at about 30%" {
  set_time_limit(10m)
  expect misses(100, seed => even_week(seed, 0.3, true).minutes_unfair()) == (0, 0)
}

test "with roles, evenness at about 60%" {
  set_time_limit(10m)
  expect misses(100, seed => even_week(seed, 0.6, true).minutes_unfair()) == (0, 0)
}

test "with roles, evenness at about 90%" {
  set_time_limit(10m)
  expect misses(100, seed => even_week(seed, 0.9, true).minutes_unfair()) == (1, 15)
}

test "with roles, offers that weren't taken" {
  set_time_limit(10m)
  expect misses(100, seed => volunteers_week(seed, true).minutes_passed_over()) == (1, 75)
}

// In week 69, taking the time would remove its whole shift, and the plan without it is more even.
test "with times, offers that weren't taken" {
  set_time_limit(10m)
  expect misses(500, seed => volunteers_week(seed).with_times(seed, 1.0).minutes_passed_over())
    == (1, 30)
}

test "with times, offers that weren't taken where volunteers lose more than they name" {
  set_time_limit(10m)
  expect misses(500, seed => even_week(seed, 0.6).with_times(seed, 0.5).minutes_passed_over())
    == (0, 0)
}

test "with times, evenness at about 60%" {
  set_time_limit(10m)
  expect misses(500, seed => even_week(seed, 0.6).with_times(seed, 0.5).minutes_unfair())
    == (0, 0)
}

// Weeks 40 and 349 are like week 69 above.
test "with times and roles, offers that weren't taken" {
  set_time_limit(10m)
  expect misses(500, seed => volunteers_week(seed, true).with_times(seed, 1.0).minutes_passed_over())
    == (2, 240)
}

test "with times and roles, offers that weren't taken where volunteers lose more than they name" {
  set_time_limit(10m)
  expect misses(500, seed => even_week(seed, 0.6, true).with_times(seed, 0.5).minutes_passed_over())
    == (0, 0)
}

test "with times and roles, evenness at about 60%" {
  set_time_limit(10m)
  expect misses(500, seed => even_week(seed, 0.6, true).with_times(seed, 0.5).minutes_unfair())
    == (0, 0)
}

fn stores_where(stores: Int, is_wrong: fn(Int) -> Bool) -> List<Int> {
  List.filled_by(stores, seed => seed).filter(is_wrong)
}

test "offers of hours that are passed over to save more" {
  set_time_limit(20m)
  expect stores_where(5000, seed => offers.passes_over_to_save(tight_store(seed))) == []
}

test "named times that are passed over to save more" {
  set_time_limit(20m)
  expect stores_where(5000, seed => offers.passes_over_to_save(tight_store_with_times(seed)))
    == []
}

test "named times that put someone first in line to lose a shift" {
  set_time_limit(20m)
  expect stores_where(5000, seed => offers.puts_first_in_line(tight_store_with_times(seed)))
    == []
}

test "named times that move the cut elsewhere" {
  set_time_limit(20m)
  expect stores_where(5000, seed => offers.moves_the_cut(store_with_a_middle(seed))) == [789]
}

// Returns in how many stores the worst off loses too much, by how many millionths at worst, and in
// how many anyone does.
fn short_misses(stores: Int, is_small: Bool, has_cover: Bool) -> (Int, Int, Int) {
  all = List.filled_by(stores, seed => {
    found_and_best(short_store(seed, if is_small { 3 + seed % 3 } else { 12 }, has_cover))
  })

  (count, most) = misses(stores, seed => all[seed].0[0] - all[seed].1[0])
  (count, most, all.count(((found, best)) => found != best))
}

test "short shifts, in small stores" {
  set_time_limit(20m)
  expect short_misses(5000, true, false) == (0, 0, 0)
}

test "short shifts, in small stores with cover" {
  set_time_limit(20m)
  expect short_misses(5000, true, true) == (1, 3268, 3)
}

test "short shifts, in stores of 12" {
  set_time_limit(20m)
  expect short_misses(500, false, false) == (0, 0, 0)
}

test "short shifts, in stores of 12 with cover" {
  set_time_limit(20m)
  expect short_misses(500, false, true) == (0, 0, 0)
}

test "10,000 small stores get the best of all plans" {
  set_time_limit(40m)
  for seed in 0..10_000 {
    check_is_best(small_store(seed))
    roster = small_store_with_hours(seed)
    check_with_offers(roster, trim(roster).kept, model.all_plans(roster))
  }
}

test "with roles, 5,000 small stores get the best of all plans" {
  set_time_limit(40m)
  for seed in 0..5000 { check_is_best(small_store_with_roles(seed)) }
}

test "with times, 10,000 small stores get the best of all plans" {
  set_time_limit(40m)
  for seed in 0..10_000 {
    roster = small_store_with_times(seed)
    check_with_offers(roster, trim(roster).kept, model.all_plans(roster))
  }
}
STET

stet test --optimized src/survey.tests "$@"
