// The smallest changes that can be made to one shift. It's for the draft to say which are allowed.
import ./roster { Length, Roster, Shift }

// Returns what's left of a shift after a step is shaved from either end, or it's removed.
pub fn cuts(shift: Shift, step: Length) -> List<Shift?> {
  if shift.minutes() <= step { return [none] }
  [Shift { ..shift, end: shift.end - step }, Shift { ..shift, start: shift.start + step }, none]
}

// Returns the ways to give back as little as possible of a shift that has been cut.
pub fn restored(shift: Shift, kept: Shift?, roster: Roster) -> List<Shift> {
  rest = kept else return shortest_pieces(shift, roster)
  var longer = List<Shift>()
  if rest.start > shift.start {
    longer.push(Shift { ..rest, start: rest.start - roster.step })
  }

  if rest.end < shift.end { longer.push(Shift { ..rest, end: rest.end + roster.step }) }
  longer
}

// Returns how many steps can be shaved from a shift before it's too short.
pub fn spare_steps(shift: Shift, roster: Roster) -> Int {
  max(shift.minutes() - roster.minimum_shift, 0) / roster.step
}

// Counts the ends of a shift that have moved. A removal is one change too.
pub fn change_count(shift: Shift, kept: Shift?) -> Int {
  rest = kept else return 1
  [rest.start != shift.start, rest.end != shift.end].count(has_moved => has_moved)
}

fn shortest_pieces(shift: Shift, roster: Roster) -> List<Shift> {
  spare = spare_steps(shift, roster) * roster.step
  [Shift { ..shift, end: shift.end - spare }, Shift { ..shift, start: shift.start + spare }]
}
