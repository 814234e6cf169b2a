// The times that a volunteer would like off.
import ./roster { Minute, Minutes, Shift, Shifts }

// A set of the week's minutes.
pub type Times { pub readonly periods: Shifts }

pub Times is Ordered

// The periods may be in any order, and may overlap or touch.
pub fn Times.new(periods: [Shift]) -> Times {
  var merged = List<Shift>()
  for period in periods.sorted_by(given => given.start) {
    if edit merged.last() is some(latest) and period.start <= latest.end {
      latest.end = max(latest.end, period.end)
    } else {
      merged.push(period)
    }
  }

  Times { periods: merged }
}

// Counts the minutes of a shift that are within these times.
pub fn Times.minutes_of(self, shift: Shift) -> Int {
  @periods.sum(period => max(min(period.end, shift.end) - max(period.start, shift.start), 0))
}

// Says whether these times have every minute of `longer` that `shorter` lacks.
pub fn Times.has_cut(self, longer: Shift?, shorter: Shift?) -> Bool {
  whole = longer else return true
  rest = shorter else return @has_all(whole.start, whole.end)
  @has_all(whole.start, min(rest.start, whole.end))
    and @has_all(max(rest.end, whole.start), whole.end)
}

pub fn Times.has_all(self, start: Minute, end: Minute) -> Bool {
  end <= start or @periods.any(period => period.start <= start and end <= period.end)
}

// Returns how long these times go on from a moment, without a break.
pub fn Times.run_after(self, at: Minute) -> Minutes {
  period = @periods.first_where(own => own.start <= at < own.end) else return 0
  period.end - at
}

pub fn Times.run_before(self, at: Minute) -> Minutes {
  period = @periods.first_where(own => own.start < at <= own.end) else return 0
  at - period.start
}
