// Names and quantities. Each one's range is part of its type, so it's checked once, where it's read
// from the network or the disk.
import time { Date }
import ./rejection { Rejection }

pub const max_ride_seconds = 8 * 3600

// A length of time within one ride, or a position counted from its start.
pub type Seconds = Int where 0 <= it <= max_ride_seconds

pub type Name = Text where is_name(it)

fn is_name(text: Str) -> Bool {
  1 <= text.size <= 32 and text.bytes.all(c => c is 'a'..='z' | '0'..='9' | '-')
}

pub fn parse_name(word: Str) -> Name { Name.of(word) else fail Rejection.bad }

pub fn parse_day(word: Str) -> Date { Date.parse(word) else fail Rejection.bad }

pub fn parse_number(word: Str) -> Int {
  Int.of(word.parse_digits(10) else fail Rejection.bad) else fail Rejection.bad
}

// Writes minutes and seconds, as a bike's display does.
pub fn clock_text(seconds: Size) -> Text { "{seconds / 60}:{(seconds % 60).zero_pad(2)}" }

expect clock_text(0) == "0:00" and clock_text(185) == "3:05" and clock_text(5400) == "90:00"
