// Decides which lines a report has: one for each interval, and one for whatever came between them.
import ./alignment
import ./review { Review }
import ./rides { Watts }
import ./stretches { Span }
import ./verdicts { Tally }

// A rider takes a moment to change gear, so less than this between intervals isn't worth a line.
const min_extra_seconds = 10

pub type Topic =
  | interval(Size)  // Its position in the plan.
  | extra           // Riding, or a mixture.
  | pause
  | unknown

// Only an interval that wasn't matched has no span.
pub data Line { topic: Topic, span: Span?, tally: Tally }

// The line gives just the lost readings as unknown, and a pause is nothing but zeros.
pub spec fn is_true(line: Line, readings: [Watts?]) -> Bool {
  Line { topic, span: found, tally } = line
  span = found else return topic is :interval(_) and tally == Tally {}
  span.to <= readings.size
    and tally.unknown == readings[span.from..span.to].count(reading => reading is none)
    and tally.ridden + tally.off_target + tally.paused + tally.unknown == span.to - span.from
    and (topic is not :unknown or every at in span.from..span.to { readings[at] is none })
    and (topic is not :pause or every at in span.from..span.to { readings[at] == some(0) })
}

// Every lost reading before `end` is in some line.
pub spec fn show_losses(lines: [Line], readings: [Watts?], end: Int) -> Bool {
  every second in 0..min(end, readings.size) {
    if readings[second] is none {
      any line in lines { line.span is some(span) and span.from <= second < span.to }
    }
  }
}

spec fn intervals_in(lines: [Line]) -> [Line] { lines.filter(line => line.topic is :interval(_)) }

pub fn of(found: Review) -> List<Line> {
  // Each line ends before any later one begins.
  claim alignment.in_order(result.map(line => line.span))

  claim every line in result { is_true(line, found.recording.readings) }
  claim show_losses(result, found.recording.readings, found.recording.readings.size)

  // Each interval has one line, in the plan's order, which says what the review found.
  claim intervals_in(result).size == found.findings.size
  claim every at, line in intervals_in(result) {
    line.topic == :interval(at)
      and line.span == found.findings[at].span
      and line.tally == found.findings[at].tally
  }

  readings = found.recording.readings
  var lines = List<Line>(), end = 0
  for at, finding in found.findings {
    invariant end == 0 or any earlier in 0..at { found.findings[earlier].span?.to == end }
    invariant every line in lines { (line.span?.to else 0) <= end }
    invariant show_losses(lines, readings, end)

    if finding.span is some(span) {
      if between(Span { from: end, to: span.from }, readings) is some(line) { lines.push(line) }
      end = span.to
    }

    lines.push(Line { topic: :interval(at), span: finding.span, tally: finding.tally })
  }

  if between(Span { from: end, to: readings.size }, readings) is some(line) { lines.push(line) }
  lines
}

// Describes time that belongs to no interval. Lost readings always get a line, however few.
fn between(span: Span, readings: [Watts?]) -> Line? {
  claim if result is some(line) {
    line.span == span and line.topic is not :interval(_) and is_true(line, readings)
  } else {
    every second in span.from..span.to { readings[second] is not none }
  }

  covered = readings[span.from..span.to]
  unknown = covered.count(reading => reading is none)
  paused = covered.count(reading => reading == 0)
  if unknown == 0 and covered.size < min_extra_seconds { return none }

  topic: Topic = if unknown == covered.size {
    :unknown
  } else if paused == covered.size {
    :pause
  } else {
    :extra
  }

  Line { topic, span, tally: Tally { ridden: covered.size - unknown - paused, paused, unknown } }
}
