// An hour that's cut late saves less, so it matters which of someone's shifts their loss comes
// from. Moving it can take several changes at once, which random trials seldom hit on in a large
// store. So this tries every way to cut one person's shifts, while the others' stay as they are.
part of search

// Afterward, nobody could lose the same time for less late pay, or less time for a saving that
// serves as well.
fn Search.recut(edit self, terms: Terms) {
  proved require @suits(terms)
  claim never panics

  turns = @turns
  loop {
    var has_changed = false
    for p in turns {
      var trial = @with_less_waste(p, terms) else continue
      trial.settle(terms)

      // Settling may take again the named time that the trial gave back, and so go round forever.
      if @person(p).names_times() and trial.rank(terms) >= @rank(terms) { continue }
      self = trial
      has_changed = true
    }

    if not has_changed { return }
  }
}

fn Search.with_less_waste(self, p: Size, terms: Terms) -> Search? {
  proved require p < @losses.size
  proved require @suits(terms)
  claim never panics
  claim if result is some(better) { better.has_same_job(self) }

  Loss { minutes, late_pay, .. } = @losses[p]
  if minutes == 0 { return none }

  // Someone who has lost only named time may lose other named time in its place. If they've lost
  // more, the named time stays cut, and only the rest is moved.
  allowed: Consent = if @person(p).names_times() { @consent(p) } else { :imposed }
  own_terms = Terms { ..terms, allowed }
  var start = copy self
  for i in 0..@person(p).shifts.size { start.make_room(Slot { person: p, shift: i }, own_terms) }

  ways = start.ways_to_lose(p, minutes, allowed)

  if ways[minutes] is some(way) {
    trial = start.cut_by(p, way)
    if trial.losses[p].late_pay < late_pay { return trial }
  }

  // A volunteer keeps their time off while it spares someone else, or the budget isn't met.
  if allowed == :offered and @needs_every_offer() { return none }
  least = if @needs_every_offer() { @person(p).offered } else { 0 }
  shorter = try best_saving(ways, least, minutes, @draft.roster.notice.late_pay)
  trial = start.cut_by(p, shorter)
  if not trial.is_short() or trial.saving > @saving { trial } else { none }
}

fn Search.cut_by(self, p: Size, way: Way) -> Search {
  proved require p < @losses.size and way.kept.size == @person(p).shifts.size
  claim never panics
  claim result.has_same_job(self)

  var trial = copy self
  trial.follow(p, way)
  trial
}
