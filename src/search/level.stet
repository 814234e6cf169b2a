// Where shifts can only be removed whole, sparing one person can take a change to everyone's cuts
// at once, and no part of that is more even by itself. So this limits what each person may lose,
// such that any plan within the limits is more even, and then only has to look for the saving.
part of search

// These bound the time that's spent on a plan that's already the best.
const max_failures = 6
const max_traders = 12

// What one person's cut could save, and the share that it would leave them with.
data Outcome { share: Int, saving: Wages }

// Tries to spare each person in turn, starting with the worst off.
fn Search.level(edit self, terms: Terms) {
  proved require @suits(terms)
  claim never panics

  worst = @worst_off_besides([]) else return
  outcomes = @outcomes_within(@share(worst), terms)
  var rng = random.new(0), done = List<Size>(), failures = 0
  while failures < max_failures and @worst_off_besides(done) is some(p) {
    if @limits_that_spare(p, done.first_items(max_traders), outcomes) is some(limits) {
      trial = @cut_within(limits, outcomes, terms, edit rng)
      (found, now) = (trial.rank(terms), @rank(terms))
      if found < now and found.shares < now.shares {
        self = trial
        continue
      }

      failures += 1
    }

    done.push(p)
  }
}

// Returns the largest share that each person may have, unless those couldn't save enough. Anyone
// else who's as badly off may stay so, and the rest have to be below the share that's spared.
fn Search.limits_that_spare(
  self,
  spared: Size,
  traders: [Size],
  outcomes: [List<Outcome>],
) -> List<Int>? {
  proved require spared < @losses.size and outcomes.size == @losses.size
  proved require every p in traders { p < @losses.size }
  claim never panics
  claim if result is some(limits) { limits.size == @losses.size }

  below = @share(spared) - 1
  if not outcomes[spared].any(outcome => outcome.share <= below) { return none }
  var limits =
    List.filled_by(@losses.size, p => if p == spared { below } else { max(@share(p), below) })
  if most_saved_by_all(outcomes, limits) >= @saving_to_match() { return limits }

  // It's as even whoever has each of the larger shares, and someone else may save more for one.
  for p in traders {
    for q in @turns {
      traded = Money(most_saved(outcomes[p], limits[q])) + most_saved(outcomes[q], limits[p])
      if traded > Money(most_saved(outcomes[p], limits[p])) + most_saved(outcomes[q], limits[q]) {
        limits.swap(p, q)
      }
    }
  }

  if most_saved_by_all(outcomes, limits) >= @saving_to_match() { limits } else { none }
}

// Where cover isn't in the way, cutting each person again is enough, and leaves nothing to squeeze.
fn Search.cut_within(
  self,
  limits: [Int],
  outcomes: [List<Outcome>],
  terms: Terms,
  edit rng: random.Rng,
) -> Search {
  proved require limits.size == @losses.size and outcomes.size == @losses.size
  proved require @suits(terms)
  claim never panics
  claim result.has_same_job(self)

  most_lost = List.filled_by(limits.size, p => @most_within(p, limits[p], terms.allowed))
  aim = Aim { saving: @saving_to_match(), most_lost }
  slots = @open_slots(terms.allowed)
  var trial = copy self
  for slot in slots {
    if @share(slot.person) > limits[slot.person] { trial.make_room(slot, terms) }
  }

  // Those who are spared go last, so that the others can use the cover that they give up.
  for p in @turns.sorted_by(p => @share(p) > limits[p]) {
    if trial.saving < aim.saving and trial.losses[p].saving < most_saved(outcomes[p], limits[p]) {
      trial.save_most(p, most_lost[p], terms)
    }
  }

  trial.squeeze(slots, terms, aim, terms.rounds_for(slots) / level_speedup, edit rng)
  trial.settle(terms)
  trial
}

// Cuts one person's shifts again, in the way that saves most for at most this many minutes.
fn Search.save_most(edit self, p: Size, most: Minutes, terms: Terms) {
  proved require p < @losses.size
  proved require @suits(terms)
  claim never panics

  for i in 0..@person(p).shifts.size { @make_room(Slot { person: p, shift: i }, terms) }

  ways = @ways_to_lose(p, most, terms.allowed)
  if best_saving(ways, 0, most + 1, @draft.roster.notice.late_pay) is some(way) { @follow(p, way) }
}

// Lists each person's outcomes up to this share, as if they had the spare cover to themselves.
fn Search.outcomes_within(self, share: Int, terms: Terms) -> List<List<Outcome>> {
  proved require @suits(terms)
  claim never panics
  claim result.size == @losses.size

  uncut = @with_room(terms)
  List.filled_by(@losses.size, p => {
    ways = uncut.ways_to_lose(p, @most_within(p, share, terms.allowed), terms.allowed)
    var outcomes = List<Outcome>()
    for lost, found in ways {
      way = found else continue
      saving = pay.saving_on(lost, way.late_minutes, @person(p).rate, @draft.roster.notice)
      outcomes.push(Outcome { share: @share_after(p, lost), saving })
    }

    outcomes
  })
}

fn most_saved(outcomes: [Outcome], limit: Int) -> Wages {
  var most: Wages = 0
  for outcome in outcomes {
    if outcome.share <= limit { most = max(most, outcome.saving) }
  }

  most
}

fn most_saved_by_all(outcomes: [List<Outcome>], limits: [Int]) -> Money {
  List.filled_by(limits.size, p => most_saved(outcomes[p], limits[p])).sum(saving => Money(saving))
}

fn Search.worst_off_besides(self, tried: [Size]) -> Size? {
  claim never panics
  claim if result is some(p) { p < @losses.size }

  @turns.filter(p => @losses[p].minutes > 0 and not tried.has(p)).max_by(p => @share(p))
}

// Returns the most minutes that a person can lose for no more than this share, which it finds by
// halving.
fn Search.most_within(self, p: Size, share: Int, allowed: Consent) -> Minutes {
  proved require p < @losses.size
  claim never panics

  var low: Minutes = 0, high = @person(p).rostered()
  if allowed == :offered { high = min(high, @person(p).minutes_offered()) }
  while low < high {
    minutes = (low + high + 1) / 2
    if @share_after(p, minutes) <= share { low = minutes } else { high = minutes - 1 }
  }

  low
}
