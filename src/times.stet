// The times that a volunteer would like off.
import ./roster { Minute, Minutes, Shift, Shifts, fit_in_the_week }

// A set of the week's minutes.
pub type Times { pub readonly periods: Shifts }

pub Times is Ordered

pub spec fn is_during(periods: [Shift], minute: Int) -> Bool {
  any period in periods { period.start <= minute < period.end }
}

// The periods may be in any order, and may overlap or touch.
pub fn Times.new(periods: [Shift]) -> Times {
  claim never panics
  claim every minute: Int {
    is_during(result.periods, minute) == is_during(periods, minute)
  }

  var merged = List<Shift>()
  in_order = periods.sorted_by(given => given.start)
  for at, period in in_order {
    invariant every done in merged { at > 0 and done.start <= in_order[at - 1].start }
    invariant every minute: Int {
      is_during(merged, minute) == is_during(in_order[..at], minute)
    }

    if edit merged.last() is some(latest) and period.start <= latest.end {
      latest.end = max(latest.end, period.end)
    } else {
      merged.push(period)
    }
  }

  Times { periods: merged }
}

// Counts the minutes of a shift that are within these times.
pub fn Times.minutes_of(self, shift: Shift) -> Minutes {
  claim never panics

  proof fit_in_the_week(@periods)
  @periods.sum(period => max(min(period.end, shift.end) - max(period.start, shift.start), 0))
}

// Says whether these times have every minute of `longer` that `shorter` lacks.
pub fn Times.has_cut(self, longer: Shift?, shorter: Shift?) -> Bool {
  whole = longer else return true
  rest = shorter else return @has_all(whole.start, whole.end)
  @has_all(whole.start, min(rest.start, whole.end))
    and @has_all(max(rest.end, whole.start), whole.end)
}

pub fn Times.has_all(self, start: Minute, end: Minute) -> Bool {
  claim result == every minute in start..end { is_during(@periods, minute) }

  // The periods don't touch, so one of them has to have it all.
  proof roster.are_in_order(@periods)
  prove every period in @periods { not is_during(@periods, period.end) }
  end <= start or @periods.any(period => period.start <= start and end <= period.end)
}

// Returns how long these times go on from a moment, without a break.
pub fn Times.run_after(self, at: Minute) -> Minutes {
  period = @periods.first_where(own => own.start <= at < own.end) else return 0
  period.end - at
}

pub fn Times.run_before(self, at: Minute) -> Minutes {
  period = @periods.first_where(own => own.start < at <= own.end) else return 0
  at - period.start
}
