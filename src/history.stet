// What each person has lost in recent weeks, which counts toward their share of this week's cuts.
import ./roster { PastWeek, Person, horizon }

// The most is a whole week for each item that a list can hold.
type Total = Int where 0 <= it <= horizon * (1 << 48)

// The minutes that someone was first rostered for over some weeks, and how many of them were cut.
pub data History { rostered: Total, lost: Total } where lost <= rostered

// Returns each person's recent weeks added up, in the order of the staff.
pub fn histories(staff: [Person]) -> List<History> {
  claim never panics
  claim result.size == staff.size
  claim every p, person in staff { is_credited(staff, person, result[p]) }

  staff.map(person => total(person.recent_weeks))
}

fn total(weeks: [PastWeek]) -> History {
  claim never panics

  History {
    rostered: weeks.sum(week => Int(week.rostered)),
    lost: weeks.sum(week => Int(week.lost)),
  }
}

// Someone's own weeks count as they're listed. Each that they lack counts as rostered for their
// hours this week, and that time counts as lost just as it was for a colleague who was there and
// lost some. It doesn't say which colleague.
pub spec fn is_credited(staff: [Person], person: Person, recent: History) -> Bool {
  longest = staff.map(other => other.recent_weeks.size).max() else 0
  missing = longest - person.recent_weeks.size
  credited = missing * person.shifts.sum(shift => shift.end - shift.start)
  lost = recent.lost - lost_in(person.recent_weeks)
  if recent.rostered != rostered_in(person.recent_weeks) + credited { return false }
  if not any other in staff { lost_early(other, longest, missing) } { return lost == 0 }
  any other in staff {
    lost_early(other, longest, missing)
      and is_in_step(lost, credited, other.recent_weeks[..missing])
  }
}

// Says whether someone has the longest list, and lost time in its first `weeks`.
spec fn lost_early(person: Person, longest: Int, weeks: Int) -> Bool {
  0 <= weeks <= longest
    and person.recent_weeks.size == longest
    and lost_in(person.recent_weeks[..weeks]) > 0
}

// Says whether `lost` is the same part of `time` as was lost in these weeks, to the nearest minute.
spec fn is_in_step(lost: Int, time: Int, weeks: [PastWeek]) -> Bool {
  -rostered_in(weeks)
    < 2 * (lost * rostered_in(weeks) - time * lost_in(weeks))
    <= rostered_in(weeks)
}

spec fn rostered_in(weeks: [PastWeek]) -> Int { weeks.sum(week => Int(week.rostered)) }

spec fn lost_in(weeks: [PastWeek]) -> Int { weeks.sum(week => Int(week.lost)) }
