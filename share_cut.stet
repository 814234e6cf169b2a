// Trims a store's weekly roster to its labor budget. Build a `Roster`, and pass it to `trim`.
//
// A `Shift` is a whole stretch of work. A person's `off_register` lists the time within their
// shifts that's other work, so register 06:00-12:00 and then stocking 12:00-14:00 is one shift of
// 06:00-14:00, with 12:00-14:00 in `off_register`. `person.parts(shift)` divides a shift, or what's
// left of it, into its parts. `recent_weeks` is a list of `PastWeek`, and the plan's `recent` has
// each person's total, with any credit. If the clocks change, set the roster's `week_end`, which is
// otherwise 168 hours in.
//
// A volunteer has either `offered` minutes or
// `offered_times: Times([Shift { start: 0, end: 540 }])`, whose periods may overlap and come in any
// order. `person.minutes_offered()` is the Offered column.
//
// For other cover, give a `Person` `roles: [Role("keys")]`, and a `Cover` `role: Role("keys")`,
// `in_store: true` or both. The plan's `shortages` has each kind of other cover that was already
// short, with its gaps, and its `held` has the shifts kept for other cover. `week.kind_name(kind)`
// writes one of the roster's kinds as the report does. The library doesn't refuse a role that
// nobody holds, and lists its cover as already short.
pub module

import ./src/held
import ./src/history
import ./src/pay
import ./src/plan
import ./src/roster
import ./src/staffing
import ./src/times

// What goes in. src/roster.stet describes the fields.
pub type Roster = roster.Roster
pub type Staff = roster.Staff
pub type Person = roster.Person
pub type Shifts = roster.Shifts
pub type Shift = roster.Shift
pub type Part = roster.Part
pub type PastWeek = roster.PastWeek
pub type Times = times.Times
pub type Role = roster.Role
pub type Cover = roster.Cover
pub type Notice = roster.Notice

// What comes out.
pub type Plan = plan.Plan
pub type Kept = roster.Kept
pub type Loss = pay.Loss
pub type History = history.History
pub type Gap = staffing.Gap
pub type Kind = roster.Kind
pub type Shortage = staffing.Shortage
pub type HeldShift = held.HeldShift

// Times and amounts.
pub type Minute = roster.Minute
pub type Minutes = roster.Minutes
pub type Length = roster.Length
pub type Money = roster.Money
pub type Rate = roster.Rate
pub type Budget = roster.Budget
pub type Wages = pay.Wages
pub type Percent = roster.Percent

// Cuts a roster to its budget, or as near to it as the search can get. src/plan.stet has the claims
// about the plan.
pub fn trim(week: Roster) -> Plan {
  claim never panics

  plan.trim(week)
}
