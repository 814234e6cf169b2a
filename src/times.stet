// The times that a volunteer would like off.
import ./roster { Shift, Shifts }

// A set of the week's minutes.
pub type Times { pub readonly periods: Shifts }

pub Times is Ordered

// The periods may be in any order, and may overlap or touch.
pub fn Times.new(periods: [Shift]) -> Times {
  var merged = List<Shift>()
  for period in periods.sorted_by(given => given.start) {
    if edit merged.last() is some(latest) and period.start <= latest.end {
      latest.end = max(latest.end, period.end)
    } else {
      merged.push(period)
    }
  }

  Times { periods: merged }
}

// Counts the minutes of a shift that are within these times.
pub fn Times.minutes_of(self, shift: Shift) -> Int {
  @periods.sum(period => max(min(period.end, shift.end) - max(period.start, shift.start), 0))
}
