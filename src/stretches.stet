// Divides a ride into stretches of steady power, pauses and lost readings.
import ./rides { Watts }
import ./smoothing { Step }
import ./units { clock_text }

// A steady level carries on across a break that's shorter than this many seconds.
pub const min_break = 5

// What one second of a ride was, with the noise smoothed out of its power.
pub type Level = unknown | paused | steady(Watts)

// Returns 0 unless the rider was seen to pedal.
pub fn Level.watts(self) -> Watts {
  if self is :steady(watts) { watts } else { 0 }
}

// Counts the seconds whose readings are lost.
pub fn lost_in(levels: [Level]) -> Size { levels.count(level => level is :unknown) }

// The seconds `from..to` of a ride.
pub data Span { from: Size, to: Size } where from <= to

pub fn Span.size(self) -> Size { @to - @from }

pub fn Span.overlaps(self, other: Span) -> Bool { @from < other.to and other.from < @to }

pub fn Span.text(self) -> Text { "{clock_text(@from)}-{clock_text(@to)}" }

pub data Stretch { span: Span, level: Level }

pub fn Stretch.text(self) -> Text {
  match @level {
    :unknown => "{@span.text()} unknown"
    :paused => "{@span.text()} paused"
    :steady(watts) => "{@span.text()} steady {watts}W"
  }
}

// A second is unknown exactly if its reading is lost, and paused exactly if the bike read zero.
pub spec fn are_true_to(levels: [Level], readings: [Watts?]) -> Bool {
  levels.size == readings.size and every second in 0..readings.size {
    (levels[second] is :unknown) == (readings[second] is none)
      and (levels[second] is :paused) == (readings[second] == some(0))
  }
}

// Returns the level of each second. `expected` has the changes of level that a plan asks for.
pub fn levels_of(readings: [Watts?], expected: [Step] = []) -> List<Level> {
  claim are_true_to(result, readings)

  smoothed = smooth_pedaling(readings, expected)
  List<Level>.filled_by(readings.size, second => match readings[second] {
    none => :unknown
    some(0) => :paused
    some(_) => :steady(smoothed[second])
  })
}

// Takes one reading at its face value.
pub table as_read(reading: Watts?) -> Level {
  none        => :unknown
  some(0)     => :paused
  some(watts) => :steady(watts)
}

// Returns the level of each second in which the rider pedaled. The other items mean nothing.
fn smooth_pedaling(readings: [Watts?], expected: [Step]) -> List<Watts> {
  var smoothed = List<Watts>.filled(readings.size, 0)
  for spell in spells_of_pedaling(readings) {
    means = smoothing.smooth(spell.map(((_, watts)) => watts), expected)
    for at, (second, _) in spell { smoothed[second] = means[at] }
  }

  smoothed
}

// Splits the readings above zero at each break. Each comes with its second.
fn spells_of_pedaling(readings: [Watts?]) -> List<List<(Size, Watts)>> {
  var spells = List<List<(Size, Watts)>>(), previous = 0
  for second, reading in readings {
    watts = reading else continue
    if watts == 0 { continue }
    if spells.is_empty() or second - previous > min_break { spells.push([]) }
    spells[spells.size - 1].push((second, watts))
    previous = second
  }

  spells
}

spec fn end_of(stretches: [Stretch]) -> Int { stretches.last()?.span.to else 0 }

// Joins neighboring seconds that have the same level.
pub fn divide(seconds: [Level]) -> List<Stretch> {
  // No stretch covers a second that had some other level.
  claim every stretch in result {
    stretch.span.to <= seconds.size
      and every second in stretch.span.from..stretch.span.to { seconds[second] == stretch.level }
  }

  // They cover the whole ride, end to end.
  claim end_of(result) == seconds.size
  claim every at, stretch in result { stretch.span.from == end_of(result[..at]) }

  var stretches = List<Stretch>(), from = 0
  for second, level in seconds {
    invariant from == end_of(stretches) and (second < seconds.size or from == second)

    if seconds.get(second + 1) == level { continue }
    stretches.push(Stretch { span: Span { from, to: second + 1 }, level })
    from = second + 1
  }

  stretches
}

// Without the bike's last message, nobody knows how long the ride went on.
pub fn open_end_text(seconds: Size) -> Text { "{clock_text(seconds)}-? unknown" }
