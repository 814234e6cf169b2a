// Judges the cuts where shifts are near the minimum length, so that most can only be removed whole.
import random
import ./model
import ./plan { trim }
import ./roster { Person, Roster }
import ./samples { cashier, cover, hours, part_of_cost, shift, store }

// Each of `days` is a day of the week, and how many hours are worked from 08:00.
fn mornings(name: Str, days: [(Int, Int)]) -> Person {
  shifts = days.map(((day, length)) => shift(day * 24 + 8, day * 24 + 8 + length))
  Person { ..cashier(name, shifts), rate: 15 }
}

// Everyone has 2 to 4 shifts of 3 to 5 hours, and the cut is 5% to 35%. With cover, one cashier is
// needed each morning.
pub fn short_store(seed: Int, people: Int, has_cover: Bool) -> Roster {
  var rng = random.new(seed)
  staff = List.filled_by(people, p => {
    days = rng.sample(List.filled_by(7, day => day), rng.between(2, 4)).sorted()
    mornings("P{p}", days.map(day => (day, rng.between(3, 5))))
  })

  needs =
    List.filled_by(if has_cover { 7 } else { 0 }, day => cover(day * 24 + 8, day * 24 + 11, 1))
  budget = part_of_cost(staff, rng.between(65, 95))
  Roster { ..store(staff, needs, budget), minimum_shift: hours(4) }
}

// Returns the first two parts of the best `model.score` that any plan has in such a store. It takes
// one person at a time, and keeps the most even way to reach each saving with each set of days
// covered. It's exact, and calls none of the library's code.
fn best_score(roster: Roster) -> (Int, List<Int>) {
  needed = model.cents_short(roster, model.uncut(roster))
  var ways: Map<(Int, Int), List<Int>> = Map.of_pairs([((0, needed), List<Int>())])
  for person in roster.staff {
    var next = Map<(Int, Int), List<Int>>()
    for (own_days, lost) in outcomes(roster, person) {
      for (days, short), shares in ways {
        reached = (days | own_days, max(short - model.cents(person, lost * 100), 0))
        all = (shares + [lost * 1_000_000 / person.rostered()]).sorted().reversed()
        if next.get(reached) is some(other) and other <= all { continue }
        next[reached] = all
      }
    }

    ways = next
  }

  every_day = ways.map((reached, _) => reached.0).max()
  ways
      .filter_map((reached, shares) => if reached.0 == every_day {
        some((reached.1, copy shares))
      } else {
        none
      })
      .min()
    else panic("one cuts nothing")
}

// Returns the days that someone may be left to cover, as bits, each with the minutes that they
// lose.
fn outcomes(roster: Roster, person: Person) -> Set<(Int, Int)> {
  var found: Set<(Int, Int)> = Set.of([(0, 0)])
  for whole in person.shifts {
    day = if roster.cover.is_empty() { 0 } else { 1 << (whole.start / hours(24)) }
    var next = Set<(Int, Int)>()
    for (days, lost) in found {
      // Any shave can be made at the back, which leaves the morning covered.
      for rest in model.revisions(roster, whole) {
        cut = model.length(whole) - model.length(rest)
        next.add((if rest is none { days } else { days | day }, lost + cut))
      }
    }

    found = next
  }

  found
}

// Returns the shares that `trim` takes, in millionths and from the largest down, and the best.
pub fn found_and_best(roster: Roster) -> (List<Int>, List<Int>) {
  (found, best) = (model.score(roster, trim(roster).kept), best_score(roster))
  expect found.0 == best.0
  (found.1, best.1)
}

// The search isn't sure to find the best plan, so these try the same stores in every run.
test "small stores with short shifts get the most even plan" {
  set_time_limit(120s)
  (seed, has_cover) = (each(0..60), each(false, true))
  (found, best) = found_and_best(short_store(seed, 3 + seed % 3, has_cover))
  expect found == best
}

test "stores of 12 with short shifts get the most even plan" {
  set_time_limit(120s)
  (found, best) = found_and_best(short_store(each(0..5), 12, each(false, true)))
  expect found == best
}

test "nobody loses over 40%, where one shift from each of four would do" {
  staff = [
    mornings("Ann", [(1, 4), (2, 3), (6, 3)]),
    mornings("Ben", [(0, 4), (2, 4), (5, 5)]),
    mornings("Cy", [(0, 3), (3, 3), (6, 4)]),
    mornings("Di", [(0, 4), (2, 4), (5, 3)]),
  ]
  (found, best) = found_and_best(Roster { ..store(staff, budget: 432), minimum_shift: hours(4) })
  expect found[0] == 400_000 and found == best
}
