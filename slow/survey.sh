#!/bin/sh
# Judges many more weeks than the gate has time for, which takes a few minutes. README.md quotes
# these figures, so change both if the search changes. The tests are added to a copy of the project,
# since the gate would run a .tests file wherever it was.
set -eu

cd "$(dirname "$0")/.."
copy=$(mktemp -d)
trap 'rm -rf "$copy"' EXIT
cp -R package.stet src examples "$copy"
cd "$copy"

cat > src/survey.tests <<'STET'
import ./ordinary { even_week, open_week, protected_week }

// Returns in how many weeks the plan falls short of the best, and by how much at worst.
fn misses(weeks: Int, miss: fn(Int) -> Int) -> (Int, Int) {
  all = List.filled_by(weeks, miss)
  expect all.all(amount => amount >= 0)
  (all.count(amount => amount > 0), all.max() else 0)
}

test "the largest saving, in cents, when only cover is in the way" {
  set_time_limit(10m)
  expect misses(200, seed => open_week(seed).saving_missed().units) == (1, 36)
}

test "the largest saving, in cents, with guarantees and thresholds" {
  set_time_limit(10m)
  expect misses(200, seed => protected_week(seed).saving_missed().units) == (0, 0)
}

test "the same in a store of 30" {
  set_time_limit(10m)
  expect misses(50, seed => protected_week(seed, 30).saving_missed().units) == (1, 2563)
}

test "evenness, in minutes, when the budget needs about 30% of the cuts that could be made" {
  set_time_limit(10m)
  expect misses(100, seed => even_week(seed, 0.3).minutes_unfair()) == (0, 0)
}

test "evenness, in minutes, when it needs about 60%" {
  set_time_limit(10m)
  expect misses(100, seed => even_week(seed, 0.6).minutes_unfair()) == (0, 0)
}

test "evenness, in minutes, when it needs about 90%" {
  set_time_limit(10m)
  expect misses(100, seed => even_week(seed, 0.9).minutes_unfair()) == (10, 210)
}
STET

stet test --optimized src/survey.tests
