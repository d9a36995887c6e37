// What a bike has reported of one ride. A ride has a reading for each second, which the bike
// numbers from 0, so a reading that never arrived leaves a hole that can be seen.
import time { Date, TimeOfDay }
import ./rejection { Rejection }
import ./units { Seconds }

pub type Watts = Int where 0 <= it <= 4_000

type SecondOfDay = Int where 0 <= it < 86_400

// A ride is named by when it began on the bike's own clock, which shows the rider's local time.
pub data Start { day: Date, second: SecondOfDay }

pub Start is Ordered

pub fn Start.text(self) -> Text {
  (hour, minute, second) = (@second / 3600, @second / 60 % 60, @second % 60)
  "{@day}T{hour.zero_pad(2)}:{minute.zero_pad(2)}:{second.zero_pad(2)}"
}

// Reads a time such as 2027-01-07T18:00:00.
pub fn parse_start(word: Str) -> Start {
  (day, some(clock)) = word.cut('T') else fail Rejection.bad
  if clock.size != "HH:MM:SS".size { fail Rejection.bad }
  time_of_day = TimeOfDay.parse(clock) else fail Rejection.bad
  Start { day: units.parse_day(day), second: time_of_day.ms_since_midnight() / 1000 }
}

// Until the bike says that the ride has ended, `seconds` is only how far it's known to have got.
pub data Ride { seconds: Seconds = 0, has_ended: Bool = false }

pub fn Ride.text(self) -> Text {
  "{units.clock_text(@seconds)} {if @has_ended { "ended" } else { "open" }}"
}

pub fn Ride.reach(edit self, seconds: Seconds) {
  if seconds <= @seconds { return }
  if @has_ended { fail Rejection.conflict }
  @seconds = seconds
}

pub fn Ride.end(edit self, seconds: Seconds) {
  if seconds < @seconds { fail Rejection.conflict }
  @reach(seconds)
  @has_ended = true
}

// Readings are saved a minute to a row, so that a datagram doesn't rewrite the whole ride.
pub data Minute { readings: [Watts?; 60] = [none; 60] }

// Records those of `readings` that fall in this minute. The first is for its second `first`, which
// is negative if they began in an earlier minute.
pub fn Minute.record(edit self, first: Int, readings: [Watts]) {
  claim succeeds == (old self).agrees_with(first, readings)
  claim if succeeds { @is_after_recording(old self, first, readings) }

  for second in max(first, 0)..min(first + readings.size, 60) {
    watts = readings[second - first]
    if @readings[second] is some(saved) and saved != watts { fail Rejection.conflict }
    @readings[second] = watts
  }
}

pub spec fn Minute.agrees_with(self, first: Int, readings: [Watts]) -> Bool {
  every second in 0..60 {
    if @readings[second] is some(saved) and readings.get(second - first) is some(watts) {
      saved == watts
    }
  }
}

pub spec fn Minute.is_after_recording(
  self,
  earlier: Minute,
  first: Int,
  readings: [Watts],
) -> Bool {
  every second in 0..60 {
    @readings[second] == (readings.get(second - first) else earlier.readings[second])
  }
}

pub fn Minute.keeps_readings_of(self, earlier: Minute) -> Bool {
  claim result == every second in 0..60 {
    earlier.readings[second] is none or @readings[second] == earlier.readings[second]
  }

  for second, reading in earlier.readings {
    if reading is not none and @readings[second] != reading { return false }
  }

  true
}

pub fn Minute.adds_only_before(self, end: Int, earlier: Minute) -> Bool {
  claim result == every second in 0..60 {
    second < end or @readings[second] == earlier.readings[second]
  }

  for second, reading in @readings {
    if second >= end and reading != earlier.readings[second] { return false }
  }

  true
}

// A whole ride, with none for each second whose reading is lost.
pub data Recording { readings: List<Watts?>, has_ended: Bool }
  where readings.size <= units.max_ride_seconds

// A recording in two bytes a second, for holding many at once.
pub data Packed { readings: List<u16>, has_ended: Bool }
  where readings.size <= units.max_ride_seconds

const lost_mark = 0xffff  // No reading is this high.

pub fn Recording.packed(self) -> Packed {
  claim result.unpacked() == self

  Packed { readings: @readings.map(reading => u16(reading else lost_mark)), has_ended: @has_ended }
}

pub fn Packed.unpacked(self) -> Recording {
  Recording { readings: @readings.map(watts => Watts.of(watts)), has_ended: @has_ended }
}

test "a start's text reads back the same" (start: Start) {
  expect parse_start(start.text()) == start
}

test "a start has only one spelling" {
  word = each(
    "2027-01-07",
    "2027-01-07T18:00",
    "2027-01-07T18:00:00.500",
    "2027-01-07T18:00:00Z",
    "2027-01-07T24:00:00",
    "2027-02-30T18:00:00",
  )
  expect parse_start(word) fails Rejection.bad
}
