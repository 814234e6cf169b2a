// How the search compares two drafts.
part of search

// A lower rank is a better draft. The fields are compared in this order.
data Rank {
  minutes_taken_back: Int,  // From the time off that volunteers had been granted.
  shortfall: Money,
  shares: List<Int>,  // The largest is first, so the worst off count before anyone else.
  late_pay: Money,

  // Removing a partly named shift takes its named time too, so `named_minutes_worked` would prefer
  // that to removing a colleague's. This comes first, and gives such a tie to the volunteer.
  minutes_lost_by_waived: Int,
  named_minutes_worked: Int,
  changes: Int,
}

Rank is Ordered

fn Search.rank(self, terms: Terms) -> Rank {
  proved require @suits(terms)
  claim never panics

  var changes = 0
  for p, person in @draft.roster.staff {
    proof fit_in_the_week(person.shifts)
    for i, shift in person.shifts {
      invariant 0 <= changes <= p * 2 * horizon + 2 * i

      changes += moves.change_count(shift, @draft.kept[p][i])
    }
  }

  prove @saving >= 0
  (minutes_taken_back, named_minutes_worked) = if @needs_every_offer() {
    (@minutes_taken_back(terms), if terms.ignores_middles { 0 } else { @named_minutes_worked() })
  } else {
    (0, 0)
  }

  shares = @shares()
  late_pay = @losses.sum(loss => Money(loss.late_pay))
  shortfall = max(@target - @saving, 0)
  Rank {
    minutes_taken_back,
    shortfall,
    shares,
    late_pay,
    minutes_lost_by_waived: @minutes_lost_by_waived(terms),
    named_minutes_worked,
    changes,
  }
}

// Decides whether an offer may be left untaken, which is allowed for evenness but not for money.
// The plan without it mustn't have a higher standing than the plan with it. So it has to be more
// even, or else be just as even and save no more.
data Standing { shares: List<Int>, saving: Money }

Standing is Ordered

fn Search.standing(self) -> Standing { Standing { shares: @shares(), saving: @saving_to_match() } }

fn Search.shares(self) -> List<Int> {
  claim never panics

  List.filled_by(@losses.size, p => @share(p)).sorted_by(share => -share)
}

// Returns what another draft has to save to come as near the budget as this one.
fn Search.saving_to_match(self) -> Money { min(@saving, @target) }
