import random
import ./samples { shift }

// These are crowded into 20 minutes, so that they often overlap or touch.
fn some_period(edit rng: random.Rng) -> Shift {
  start = rng.below(14)
  Shift { start, end: start + rng.between(1, 6) }
}

fn minutes_within(periods: [Shift]) -> List<Int> {
  List
    .filled_by(20, minute => minute)
    .filter(minute => periods.any(period => period.start <= minute < period.end))
}

test "periods that overlap or touch are joined, in whatever order they come" {
  times = Times([shift(20, 22), shift(9, 10), shift(12, 14), shift(8, 12), shift(20, 22)])
  expect times.periods == [shift(8, 14), shift(20, 22)]
}

test "each minute of a shift counts once, however many periods have it" (seed: Int) {
  var rng = random.new(seed)
  (periods, work) =
    (List.filled_by(rng.below(5), _ => some_period(edit rng)), some_period(edit rng))
  expect Times(periods).minutes_of(work)
    == minutes_within([work]).count(minute => minutes_within(periods).has(minute))
}
