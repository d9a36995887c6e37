// A rider's fitness setting is their threshold power, and every target is a share of it. Each
// setting holds from its day until the day of the next one.
import time { Date }
import ./workouts { Percent }

pub type Threshold = Int where 20 <= it <= 1_000  // In watts.

pub data Setting { day: Date, threshold: Threshold }

// The history may be in any order.
pub fn on_day(history: [Setting], day: Date) -> Setting? {
  claim (result is none) == every setting in history { setting.day > day }
  claim if result is some(chosen) { history.has(chosen) and chosen.day <= day }
  claim if result is some(chosen) {
    every setting in history { setting.day <= chosen.day or setting.day > day }
  }

  var latest: Setting? = none
  for setting in history {
    if setting.day > day { continue }
    if latest is some(known) and known.day >= setting.day { continue }
    latest = setting
  }

  latest
}

// Rounds to the nearest watt.
pub fn target_watts(threshold: Threshold, percent: Percent) -> Size {
  claim -50 < 100 * result - threshold * percent <= 50

  (threshold * percent + 50) / 100
}

expect target_watts(250, 55) == 138 and target_watts(250, 0) == 0

test "a setting holds from its own day until the next one's" {
  january = Setting { day: Date { year: 2027, month: 1, day: 7 }, threshold: 200 }
  march = Setting { day: Date { year: 2027, month: 3, day: 1 }, threshold: 220 }
  history = each([january, march], [march, january])
  expect on_day(history, Date { year: 2027, month: 1, day: 6 }) is none
  expect on_day(history, january.day) == january
  expect on_day(history, Date { year: 2027, month: 2, day: 28 }) == january
  expect on_day(history, march.day) == march
  expect on_day(history, Date { year: 9999, month: 12, day: 31 }) == march
  expect on_day([], march.day) is none
}
