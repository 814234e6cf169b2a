// The harms that an offer mustn't lead to, in stores that are small enough to list every plan. The
// search isn't sure to find the best plan, so these try the same stores in every run.
import ./model
import ./offer_model
import ./plan { trim }
import ./roster { Roster }
import ./small_stores { crowded_store, store_with_a_middle, tight_store, tight_store_with_times }

pub fn passes_over_to_save(roster: Roster) -> Bool {
  offer_model.passes_over_to_save(roster, trim(roster).kept)
}

test "nobody's offer is passed over just because someone else's hours save more" {
  set_time_limit(120s)
  expect not passes_over_to_save(tight_store(each(0..150)))
}

test "nobody's named time is passed over just because someone else's hours save more" {
  set_time_limit(120s)
  expect not passes_over_to_save(tight_store_with_times(each(0..100)))
}

pub fn puts_first_in_line(roster: Roster) -> Bool {
  offer_model.puts_first_in_line(roster, trim(roster).kept)
}

test "naming part of a shift puts nobody first in line to lose all of it" {
  set_time_limit(120s)
  expect not puts_first_in_line(tight_store_with_times(each(0..100)))
}

pub fn moves_the_cut(roster: Roster) -> Bool {
  unnamed = offer_model.without_naming(roster, 0, roster.staff[0].shifts[0])
  offer_model.moves_the_cut(roster, trim(roster).kept, trim(unnamed).kept)
}

test "a share that would reach named time in the middle of a shift starts from that end" {
  set_time_limit(120s)
  expect not moves_the_cut(store_with_a_middle(each(0..100)))
}

// Only those who stay within their offers have time off that a more even plan has to keep. One that
// passes over an offer to save more is no rival.
test "an offer isn't held against a volunteer who loses more than it" {
  set_time_limit(120s)
  for seed in 0..150 {
    roster = crowded_store(seed)
    kept = trim(roster).kept
    if not offer_model.is_imposing(roster, kept) { continue }

    lost = model.all_minutes_lost(roster, kept)
    willing =
      List.filled_by(lost.size, p => if lost[p] <= roster.staff[p].offered { lost[p] } else { 0 })
    plans = model.all_plans(roster)
    rivals = plans.filter(other => {
      offer_model.takes_at_least(roster, other, willing)
        and not offer_model.passes_over_an_offer(roster, other)
        and offer_model.outsaved(roster, other, plans).is_empty()
    })

    expect model.score(roster, kept) == rivals.map(other => model.score(roster, other)).min()
  }
}
