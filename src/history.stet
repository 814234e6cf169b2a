// What each person has lost in recent weeks, which counts toward their share of this week's cuts.
import ./roster { PastWeek, Person, horizon }

// The most is a whole week for each item that a list can hold.
type Total = Int where 0 <= it <= horizon * (1 << 48)

// The minutes that someone was first rostered for over some weeks, and how many of them were cut.
pub data History { rostered: Total, lost: Total } where lost <= rostered

// Returns each person's recent weeks added up, in the order of the staff.
pub fn histories(staff: [Person]) -> List<History> {
  claim never panics
  claim result.size == staff.size

  staff.map(person => total(person.recent_weeks))
}

fn total(weeks: [PastWeek]) -> History {
  claim never panics

  History {
    rostered: weeks.sum(week => Int(week.rostered)),
    lost: weeks.sum(week => Int(week.lost)),
  }
}
