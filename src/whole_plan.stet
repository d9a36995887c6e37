// Looks for the whole plan in a ride, with every interval in full and in order. Unlike the
// alignment, it weighs nothing and goes by the readings themselves, so it can't miss a short
// interval whose level was blended with its neighbor's.
import ./rides { Watts }
import ./stretches { Span }
import ./targets { Target }

// Returns the earliest span for each interval, or none if any interval isn't there in full. Other
// riding may come between the spans, and pauses may come anywhere.
pub fn find(plan: [Target], readings: [Watts?]) -> List<Span?>? {
  var spans = List<Span?>(), end = 0
  for target in targets.told_apart(plan) {
    span = try first_in_full(target, readings, end)
    spans.push(span)
    end = span.to
  }

  spans
}

fn first_in_full(target: Target, readings: [Watts?], earliest: Size) -> Span? {
  var from = earliest, ridden = 0
  for second in earliest..readings.size {
    if ridden == 0 { from = second }
    match target.fit(stretches.as_read(readings[second])) {
      :on_target => ridden += 1
      :paused | :unknown => {}
      :off_target => ridden = 0
    }

    if ridden == target.interval.seconds { return Span { from, to: second + 1 } }
  }

  none
}
