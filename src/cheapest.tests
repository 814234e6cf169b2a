// Finds the cheapest plan for a whole week, where there are far too many plans to list. It's exact,
// and calls none of the library's code. It takes the shifts in the order that they start, and keeps
// just the cheapest way to reach each pattern of cover in the hours ahead.
import ./model { counts_toward, length }
import ./roster { Cover, Kept, Roster, Shift }
import ./samples

// How many people there are in each of the next 64 steps. Bit t of item k is set if there are more
// than k people in step t.
type Heads = [u64; 3]

// The heads for each of up to five kinds of cover.
type Pattern = [Heads; 5]

data Job { person: Int, index: Int, shift: Shift }

// The cheapest way to a pattern: what's left of the latest shift, and the pattern before it.
data Way { cost: Int, kept: Shift?, from: Pattern }

// Each person costs their item of `rates`, and not their own rate. It ignores guarantees,
// thresholds, offers and late pay. All times have to be multiples of the step.
pub fn cheapest_plan(roster: Roster, rates: [Int]) -> List<Kept> {
  var jobs = List<Job>()
  for p, person in roster.staff {
    for index, shift in person.shifts { jobs.push(Job { person: p, index, shift }) }
  }

  jobs.sort_by(job => job.shift.start)
  start = Way { cost: 0, kept: none, from: nobody }
  var layers: List<Map<Pattern, Way>> = [Map.of_pairs([(nobody, start)])]
  for at, job in jobs {
    layers.push(extend(layers[at], roster, jobs, at, rates[job.person]))
  }

  var plan = model.uncut(roster), pattern = nobody
  for at, job in reverse jobs {
    way = layers[at + 1][pattern]
    plan[job.person][job.index] = way.kept
    pattern = way.from
  }

  plan
}

const nobody: Pattern = [[0; 3]; 5]

// Tries every revision of one shift after each of the ways so far.
fn extend(
  ways: Map<Pattern, Way>,
  roster: Roster,
  jobs: [Job],
  at: Int,
  rate: Int,
) -> Map<Pattern, Way> {
  require length(jobs[at].shift) <= 64 * roster.step

  (person, shift) = (roster.staff[jobs[at].person], jobs[at].shift)
  kinds = roster.cover.group_by(cover => model.kind_name(cover).lower_ascii()).values()
  wanted = kinds.map(
    kind => heads_from(shift.start, roster.step, time => needed(roster, kind, jobs, time))
  )
  urgent = kinds.map(kind => heads_from(shift.start, roster.step, time => {
    needed(roster, kind, jobs, time) - present(roster, kind, jobs[at + 1..], time)
  }))

  steps_to_next = jobs.get(at + 1).map(next => (next.shift.start - shift.start) / roster.step)
  var best = Map<Pattern, Way>()
  for kept in model.revisions(roster, shift) {
    worked = kinds.map(
      kind => heads_from(shift.start, roster.step, time => {
        if counts_toward(kind[0], person, kept, time) { 1 } else { 0 }
      })[0]
    )

    for from, way in ways {
      var ahead = nobody, is_short = false
      for c in 0..kinds.size {
        now = with_one_more(from[c], worked[c])
        if any k in 0..3 { (urgent[c][k] & ~now[k]) != 0 } { is_short = true }
        if steps_to_next is some(steps) and steps < 64 {
          for k in 0..3 { ahead[c][k] = (now[k] & wanted[c][k]) >> steps }
        }
      }

      if is_short { continue }

      cost = way.cost + length(kept) * rate
      if best.get(ahead) is some(other) and other.cost <= cost { continue }
      best[ahead] = Way { cost, kept, from }
    }
  }

  best
}

fn with_one_more(heads: Heads, worked: u64) -> Heads {
  [heads[0] | worked, heads[1] | (heads[0] & worked), heads[2] | (heads[1] & worked)]
}

fn heads_from(start: Int, step: Int, people_at: fn(Int) -> Int) -> Heads {
  var heads: Heads = [0, 0, 0]
  for t in 0..64 {
    for k in 0..people_at(start + t * step) { heads[k] |= u64(1) << t }
  }

  heads
}

// A kind that was already short needs only those who were rostered.
fn needed(roster: Roster, kind: [Cover], jobs: [Job], time: Int) -> Int {
  periods = kind.filter(cover => cover.start <= time < cover.end)
  min(periods.map(cover => cover.people).max() else 0, present(roster, kind, jobs, time))
}

fn present(roster: Roster, kind: [Cover], jobs: [Job], time: Int) -> Int {
  jobs.count(job => counts_toward(kind[0], roster.staff[job.person], job.shift, time))
}

test "no plan for a small store costs less than cheapest_plan's" (seed: Int) {
  var roster = Roster { ..samples.random_store(seed, 4, 1, 60), step: 60, budget: 0 }
  if each(false, true) { roster = samples.with_roles(roster, seed, 60) }
  roster.notice.late_pay = 0
  for edit person in roster.staff { (person.guaranteed, person.benefit_thresholds) = (0, []) }

  found = cheapest_plan(roster, roster.staff.map(person => person.rate.units))
  plans = model.all_plans(roster)
  expect plans.has(found)
  expect model.cents_short(roster, found)
    == plans.map(kept => model.cents_short(roster, kept)).min()
}
