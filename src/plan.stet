// The library's entry point: `trim` takes a roster, and returns a plan.
import ./fairness
import ./held { HeldShift, are_the_held, find_held }
import ./history { History }
import ./pay { Loss }
import ./roster { Kept, Money, Roster, horizon, on_register }
import ./rules
import ./search/search
import ./staffing { Gap, Shortage }

// `kept`, `losses` and `recent` are in the order of the staff.
pub data Plan {
  kept: List<Kept>,
  losses: List<Loss>,
  recent: List<History>,  // The weeks before this one, as they counted in evening out.
  cost: Money,            // Before the cuts.
  saving: Money,
  shortfall: Money,           // How far the revised roster is still over the budget.
  gaps: List<Gap>,            // Where the registers were already short. No cut adds to that.
  shortages: List<Shortage>,  // The same for other cover, in the order of its kinds.
  held: List<HeldShift>,      // The shifts kept for other cover, if there's a shortfall.
}

// Cuts a roster to its budget, or as near to it as the search can get. The same roster always
// gives the same plan.
pub fn trim(roster: Roster) -> Plan {
  claim never panics

  // No cut breaks cover, a guarantee, a benefit threshold or the minimum length. No shift is
  // lengthened, moved or split, and none that has begun is changed.
  claim rules.keeps_rules(roster, result.kept)
  claim not rules.sends_last_holder_home(roster, result.kept)

  // The saving is the removed minutes at each person's rate, less late change pay.
  claim result.losses.size == roster.staff.size
  claim every p, person in roster.staff {
    pay.is_priced(result.losses[p], person, result.kept[p], roster.notice)
  }

  claim result.saving == result.losses.sum(loss => loss.saving)

  // The weeks before someone joined count as they did for a colleague.
  claim result.recent.size == roster.staff.size
  claim every p, person in roster.staff {
    history.is_credited(roster.staff, person, result.recent[p])
  }

  // Whatever is still over the budget is reported.
  claim result.cost.units == pay.cents_rostered(roster.staff)
  claim result.shortfall == max(result.cost - result.saving - roster.budget, 0)

  // So is cover that was already short, at any time that's this roster's to cover.
  claim staffing.are_the_gaps(roster, on_register, result.gaps, horizon)
  claim staffing.are_the_shortages(roster, result.shortages)

  // If some saving isn't made, so are the shifts that only other cover keeps from a further cut.
  claim if result.shortfall > 0 {
    are_the_held(roster, result.kept, result.held)
  } else {
    result.held == []
  }

  // A roster that's within its budget is left alone. In any other, no change to one shift would
  // take up an offer, give back time that isn't needed, or make a saving that's reported as not
  // made.
  claim if result.cost <= roster.budget { fairness.is_uncut(roster, result.kept) }
  claim if result.cost > roster.budget {
    fairness.is_fair(roster, result.kept, cents_spare(roster, result))
  }

  // A cut outside the times that someone names never counts as volunteered.
  claim fairness.respects_named_times(roster, result.kept, cents_spare(roster, result))

  cost = pay.cost(roster)
  target = cost - roster.budget
  cuts = search.find_cuts(roster, target)
  proof rules.keeps_a_holder(roster, cuts.kept)

  losses =
    List.filled_by(roster.staff.size, p => pay.loss(roster.staff[p], cuts.kept[p], roster.notice))
  saving = losses.sum(loss => Money(loss.saving))
  proof fairness.adds_up(roster, cuts.kept, losses)
  proof fairness.fair_respects_named_times(roster, cuts.kept, saving.units - target.units)
  shortfall = if saving < target { target - saving } else { 0 }
  recent = history.histories(roster.staff)
  (gaps, shortages) = (staffing.find_gaps(roster, on_register), staffing.find_shortages(roster))
  held: List<HeldShift> = if shortfall > 0 { find_held(cuts) } else { [] }
  Plan { kept: cuts.kept, losses, recent, cost, saving, shortfall, gaps, shortages, held }
}

spec fn cents_spare(roster: Roster, plan: Plan) -> Int {
  roster.budget.units - plan.cost.units + plan.saving.units
}
