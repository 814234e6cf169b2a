// The time off that volunteers get before others are cut is granted, and a later plan has to keep
// it. But keeping a grant can cost its volunteer much more than she offered. Then it's waived, for
// the sake of a more even plan, and never just for a larger saving.
part of search

// Leaving an offer untaken has to lower this: the plan is more even, or as even and saves no more.
data Standing { shares: List<Int>, saving: Money }

Standing is Ordered

// The smaller grants that will do, for a plan that stands no higher than the one that kept them
// all.
data Waiver { granted: List<Minutes>, bar: Standing }

fn Search.standing(self) -> Standing { Standing { shares: @shares(), saving: @saving_to_match() } }

// Grants each volunteer the time off that they have now. Hours that only came with a cut against
// their will add nothing to a grant, or that cut would keep another volunteer from her offer.
fn Search.grant(edit self) {
  claim never panics

  @granted = List.filled_by(@losses.size, p => {
    if @has_overrun_hours(p) { @granted[p] } else { @minutes_volunteered(p) }
  })
}

fn Search.has_overrun_hours(self, p: Size) -> Bool {
  proved require p < @losses.size

  not @person(p).names_times() and @is_imposed_on(p)
}

// Counts the time off that volunteers had been granted, and no longer have.
fn Search.minutes_taken_back(self) -> Int {
  claim never panics

  minutes = @minutes_short_of(@granted)
  if minutes > 0 and @waiver is some(waiver) and @standing() <= waiver.bar {
    return @minutes_short_of(waiver.granted)
  }

  minutes
}

fn Search.minutes_short_of(self, grants: [Minutes]) -> Int {
  proved require grants.size <= @losses.size

  var minutes = 0
  for p, granted in grants { minutes += max(granted - @minutes_volunteered(p), 0) }
  minutes
}

// Looks for a more even plan without the grants that cost their volunteers more than they offered.
fn Search.waive(edit self) {
  claim never panics

  bar = @standing()
  var granted = copy @granted
  while @without_overrun(granted) is some(fewer) {
    granted = fewer
    @waiver = Waiver { granted, bar }
    @run(:imposed)
  }

  if @waiver is none { return }
  @waiver = none
  @grant()
  @reclaim()
}

// Someone who loses more hours than they offered is on the same terms as everyone else. If they
// kept their grant, it would count against the plans that spare them. Named time stays granted,
// since it has to go before any other. Returns none if there's no such grant.
fn Search.without_overrun(self, grants: [Minutes]) -> List<Minutes>? {
  proved require grants.size == @losses.size
  claim never panics
  claim if result is some(fewer) { fewer.size == @losses.size }

  fewer: List<Minutes> = List.filled_by(grants.size, p => {
    if @has_overrun_hours(p) { 0 } else { grants[p] }
  })

  if fewer == grants { none } else { fewer }
}
