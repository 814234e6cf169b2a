// Finds the cheapest plan for a whole week, where there are far too many plans to list. It's exact,
// and calls none of the library's code. It takes the shifts in the order that they start, and keeps
// just the cheapest way to reach each pattern of cover in the hours ahead.
import ./model { covers, length }
import ./roster { Kept, Roster, Shift }
import ./samples

// How many people there are in each of the next 64 steps. Bit t of item k is set if there are more
// than k people in step t.
type Heads = [u64; 3]

data Job { person: Int, index: Int, shift: Shift }

// The cheapest way to a pattern: what's left of the latest shift, and the pattern before it.
data Way { cost: Int, kept: Shift?, from: Heads }

// Each person costs their item of `rates`, and not their own rate. It ignores guarantees,
// thresholds, offers and late pay. All times have to be multiples of the step.
pub fn cheapest_plan(roster: Roster, rates: [Int]) -> List<Kept> {
  var jobs = List<Job>()
  for p, person in roster.staff {
    for index, shift in person.shifts { jobs.push(Job { person: p, index, shift }) }
  }

  jobs.sort_by(job => job.shift.start)
  start = Way { cost: 0, kept: none, from: nobody }
  var layers: List<Map<Heads, Way>> = [Map.of_pairs([(nobody, start)])]
  for at, job in jobs {
    layers.push(extend(layers[at], roster, jobs, at, rates[job.person]))
  }

  var plan = model.uncut(roster), pattern = nobody
  for at, job in reverse jobs {
    way = layers[at + 1][pattern]
    plan[job.person][job.index] = way.kept
    pattern = way.from
  }

  plan
}

const nobody: Heads = [0, 0, 0]

// Tries every revision of one shift after each of the ways so far.
fn extend(
  ways: Map<Heads, Way>,
  roster: Roster,
  jobs: [Job],
  at: Int,
  rate: Int,
) -> Map<Heads, Way> {
  require length(jobs[at].shift) <= 64 * roster.step

  (person, shift) = (roster.staff[jobs[at].person], jobs[at].shift)
  wanted = heads_from(shift.start, roster.step, time => needed(roster, jobs, time))
  urgent = heads_from(shift.start, roster.step, time => {
    needed(roster, jobs, time) - present(roster, jobs[at + 1..], time)
  })

  steps_to_next = jobs.get(at + 1).map(next => (next.shift.start - shift.start) / roster.step)
  var best = Map<Heads, Way>()
  for kept in model.revisions(roster, shift) {
    worked = heads_from(shift.start, roster.step, time => if covers(person, kept, time) {
      1
    } else {
      0
    })[0]

    for from, way in ways {
      now: Heads = [from[0] | worked, from[1] | (from[0] & worked), from[2] | (from[1] & worked)]
      if any k in 0..3 { (urgent[k] & ~now[k]) != 0 } { continue }

      var ahead = nobody
      if steps_to_next is some(steps) and steps < 64 {
        for k in 0..3 { ahead[k] = (now[k] & wanted[k]) >> steps }
      }

      cost = way.cost + length(kept) * rate
      if best.get(ahead) is some(other) and other.cost <= cost { continue }
      best[ahead] = Way { cost, kept, from }
    }
  }

  best
}

fn heads_from(start: Int, step: Int, people_at: fn(Int) -> Int) -> Heads {
  var heads = nobody
  for t in 0..64 {
    for k in 0..people_at(start + t * step) { heads[k] |= u64(1) << t }
  }

  heads
}

// Registers that were already short need only those who were rostered.
fn needed(roster: Roster, jobs: [Job], time: Int) -> Int {
  periods = roster.cover.filter(cover => cover.start <= time < cover.end)
  min(periods.map(cover => cover.people).max() else 0, present(roster, jobs, time))
}

fn present(roster: Roster, jobs: [Job], time: Int) -> Int {
  jobs.count(job => covers(roster.staff[job.person], job.shift, time))
}

test "it costs the same as the cheapest of all plans, in a store that's small enough to list them" (
  seed: Int,
) {
  var roster = Roster { ..samples.random_store(seed, 4, 1, 60), step: 60, budget: 0 }
  roster.notice.late_pay = 0
  for edit person in roster.staff { (person.guaranteed, person.benefit_thresholds) = (0, []) }

  found = cheapest_plan(roster, roster.staff.map(person => person.rate.units))
  plans = model.all_plans(roster)
  expect plans.has(found)
  expect model.cents_short(roster, found)
    == plans.map(kept => model.cents_short(roster, kept)).min()
}
