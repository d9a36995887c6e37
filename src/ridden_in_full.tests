import ./plans { targets_of }
import ./riding { ride }

// With a threshold of 100 W, a percentage is also the watts.
fn spans(plan: Str, script: Str) -> Text {
  found = find(targets_of(plan, 100), ride(script)) else return "none"
  found.map(span => span?.text() else "-").join(" ")
}

const pair = "hard:1m@110 easy:1m@50 hard:1m@110"

test "each interval takes the first place where it's ridden in full" {
  expect spans(pair, "1m@110 1m@50 1m@110") == "0:00-1:00 1:00-2:00 2:00-3:00"
  expect spans(pair, "1m@50 70s@110 2m@50 1m@110") == "1:00-2:00 2:10-3:10 4:10-5:10"
  expect spans(pair, "1m@0 1m@110 7s@50 2m@0 53s@50 1m@110") == "1:00-2:00 2:00-5:00 5:00-6:00"
}

test "the plan isn't there if an interval is short, broken, unheard or out of order" {
  script = each(
    "59s@110 1m@50 1m@110",
    "30s@110 1s@50 30s@110 1m@50 1m@110",
    "59s@110 1s@? 1m@50 1m@110",
    "1m@50 2m@110",
    "",
  )
  expect spans(pair, script) == "none"
}

test "one effort doesn't make up for an unlike one" {
  expect spans("hard:1m@105 hard:1m@90", "90s@105 30s@90") == "none"
}
