// Trims a store's weekly roster to its labor budget. Build a `Roster`, and pass it to `trim`.
pub module

import ./src/held
import ./src/history
import ./src/pay
import ./src/plan
import ./src/roster
import ./src/staffing
import ./src/times

// What goes in. src/roster.stet describes the fields.
pub type Roster = roster.Roster
pub type Staff = roster.Staff
pub type Person = roster.Person
pub type Shifts = roster.Shifts
pub type Shift = roster.Shift
pub type Part = roster.Part
pub type PastWeek = roster.PastWeek
pub type Times = times.Times
pub type Role = roster.Role
pub type Cover = roster.Cover
pub type Notice = roster.Notice

// What comes out.
pub type Plan = plan.Plan
pub type Kept = roster.Kept
pub type Loss = pay.Loss
pub type History = history.History
pub type Gap = staffing.Gap
pub type Kind = roster.Kind
pub type Shortage = staffing.Shortage
pub type HeldShift = held.HeldShift

// Times and amounts.
pub type Minute = roster.Minute
pub type Minutes = roster.Minutes
pub type Length = roster.Length
pub type Money = roster.Money
pub type Rate = roster.Rate
pub type Budget = roster.Budget
pub type Wages = pay.Wages
pub type Percent = roster.Percent

// Cuts a roster to its budget, or as near to it as the search can get. src/plan.stet has the claims
// about the plan.
pub fn trim(week: Roster) -> Plan {
  claim never panics

  plan.trim(week)
}
