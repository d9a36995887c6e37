// Writes a review for the coach, with a line for each interval and for whatever came between them.
import ./fade
import ./review { Finding, Review }
import ./rides { Ride, Watts }
import ./stretches { Effort, Span }
import ./units { Name, clock_text }

// A rider takes a moment to change gear, so less than this between intervals isn't worth a line.
const min_extra_seconds = 10

pub fn lines(workout: Name, found: Review) -> List<Text> {
  recording = found.recording
  ride = Ride { seconds: recording.readings.size, has_ended: recording.has_ended }
  var out: List<Text> = ["workout {workout} fitness={found.setting.threshold}W ride={ride.text()}"]
  var end = 0
  for at, finding in found.findings {
    if finding.span is some(span) {
      add_extra(edit out, Span { from: end, to: span.from }, recording.readings)
      end = span.to
    }

    out.push("{at + 1} {finding_text(finding, recording.readings, found.efforts)}")
  }

  add_extra(edit out, Span { from: end, to: ride.seconds }, recording.readings)
  if not ride.has_ended { out.push("unknown at={clock_text(ride.seconds)}-?") }
  out.push(fade.find(found).text())
  out
}

fn finding_text(finding: Finding, readings: [Watts?], efforts: [Effort]) -> Text {
  Finding { target, span: found, tally, outcome } = finding
  plan = "{clock_text(target.interval.seconds)}@{target.watts}W"
  verdict = "{target.interval.kind.name} {outcome.name} plan={plan}"
  span = found else return verdict

  var total = 0
  for second in span.from..span.to {
    if target.fit(efforts[second]) is not :on_target { continue }
    total += readings[second] else panic("a lost reading is never on target")
  }

  "{verdict} at={span.text()}"
    + riding_field(tally.ridden, total)
    + field("off-target", tally.off_target)
    + field("paused", tally.paused)
    + field("unknown", tally.unknown)
}

// Describes time that belongs to no interval. Lost readings always get a line, however few.
fn add_extra(edit out: List<Text>, span: Span, readings: [Watts?]) {
  covered = readings[span.from..span.to]
  unknown = covered.count(reading => reading is none)
  paused = covered.count(reading => reading == 0)
  if unknown == 0 and covered.size < min_extra_seconds { return }

  if unknown == covered.size { return out.push("unknown at={span.text()}") }
  if paused == covered.size { return out.push("pause at={span.text()}") }
  total = covered.filter_map(reading => reading).sum()
  riding = riding_field(covered.size - unknown - paused, total)
  out.push("extra at={span.text()}{riding}{field("paused", paused)}{field("unknown", unknown)}")
}

fn riding_field(seconds: Size, total_watts: Int) -> Text {
  if seconds == 0 { return "" }
  " ridden={clock_text(seconds)}@{(total_watts + seconds / 2) / seconds}W"
}

fn field(name: Str, seconds: Size) -> Text {
  if seconds == 0 { "" } else { " {name}={clock_text(seconds)}" }
}
