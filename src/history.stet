// What each person has lost in recent weeks, which counts toward their share of this week's cuts.
import ./roster { PastWeek, Person, horizon }

// The most is a whole week for each item that a list can hold.
type Total = Int where 0 <= it <= horizon * (1 << 48)

// The minutes that someone was first rostered for over some weeks, and how many of them were cut.
pub data History { rostered: Total, lost: Total } where lost <= rostered

// Returns each person's recent weeks added up, in the order of the staff. Anyone whose list is
// shorter than the longest is credited with the oldest weeks, which it lacks.
pub fn histories(staff: [Person]) -> List<History> {
  claim never panics
  claim result.size == staff.size
  claim every p, person in staff { is_credited(staff, person, result[p]) }

  longest = staff.map(person => person.recent_weeks.size).max() else return []
  var usual = Map<Size, History?>(), all = List<History>()
  for p, person in staff {
    invariant every weeks, early in usual { is_usual(staff, longest, weeks, early) }
    invariant all.size == p and every q in 0..p { is_credited(staff, staff[q], all[q]) }

    missing = longest - person.recent_weeks.size
    if not usual.has(missing) { usual[missing] = usual_loss(staff, longest, missing) }
    all.push(with_credit(person, missing, usual[missing]))
  }

  all
}

// Returns how the oldest `weeks` went for the person a quarter of the way down those who lost time
// in them, if anyone did. Guarantees drag the store's average too low to use.
fn usual_loss(staff: [Person], longest: Size, weeks: Size) -> History? {
  proved require weeks <= longest
  claim never panics
  claim is_usual(staff, longest, weeks, result)

  var losses = staff
    .filter(person => person.recent_weeks.size == longest)
    .map(person => total(person.recent_weeks[..weeks]))
    .filter(early => early.lost > 0)
  if losses.is_empty() { return none }

  losses.sort_with((a, b) => i128(a.lost) * b.rostered > i128(b.lost) * a.rostered)
  losses[(losses.size - 1) / 4]
}

fn with_credit(person: Person, missing: Size, usual: History?) -> History {
  proved require person.recent_weeks.size + missing <= 1 << 48
  proved require if usual is some(early) { early.lost > 0 }
  claim never panics
  claim if usual is some(early) {
    is_in_step(
      result.lost - lost_in(person.recent_weeks),
      missing * person.shifts.sum(shift => shift.end - shift.start),
      early.lost,
      early.rostered,
    )
  }

  own = total(person.recent_weeks)
  credited = missing * person.rostered()
  lost = if usual is some(early) {
    credited.mul_div(early.lost, early.rostered, :half_up) else never
  } else {
    0
  }

  History { rostered: own.rostered + credited, lost: own.lost + lost }
}

fn total(weeks: [PastWeek]) -> History {
  claim never panics

  History {
    rostered: weeks.sum(week => Int(week.rostered)),
    lost: weeks.sum(week => Int(week.lost)),
  }
}

// Someone's own weeks count as they're listed. Each that they lack counts as rostered for their
// hours this week, and that time counts as lost just as it was for a colleague who was there and
// lost some. It doesn't say which colleague.
pub spec fn is_credited(staff: [Person], person: Person, recent: History) -> Bool {
  longest = staff.map(other => other.recent_weeks.size).max() else 0
  missing = longest - person.recent_weeks.size
  credited = missing * person.shifts.sum(shift => shift.end - shift.start)
  lost = recent.lost - lost_in(person.recent_weeks)
  if recent.rostered != rostered_in(person.recent_weeks) + credited { return false }
  if not any other in staff { lost_early(other, longest, missing) } { return lost == 0 }
  any other in staff {
    lost_early(other, longest, missing)
      and is_in_step(
        lost,
        credited,
        lost_in(other.recent_weeks[..missing]),
        rostered_in(other.recent_weeks[..missing]),
      )
  }
}

spec fn is_usual(staff: [Person], longest: Int, weeks: Int, usual: History?) -> Bool {
  early = usual else return not any other in staff { lost_early(other, longest, weeks) }
  any other in staff {
    lost_early(other, longest, weeks)
      and early.rostered == rostered_in(other.recent_weeks[..weeks])
      and early.lost == lost_in(other.recent_weeks[..weeks])
  }
}

// Says whether someone has the longest list, and lost time in its first `weeks`.
spec fn lost_early(person: Person, longest: Int, weeks: Int) -> Bool {
  0 <= weeks <= longest
    and person.recent_weeks.size == longest
    and lost_in(person.recent_weeks[..weeks]) > 0
}

// Says whether `lost` is to `time` as `part` is to `whole`, to the nearest minute.
spec fn is_in_step(lost: Int, time: Int, part: Int, whole: Int) -> Bool {
  -whole < 2 * (lost * whole - time * part) <= whole
}

spec fn rostered_in(weeks: [PastWeek]) -> Int { weeks.sum(week => Int(week.rostered)) }

spec fn lost_in(weeks: [PastWeek]) -> Int { weeks.sum(week => Int(week.lost)) }
