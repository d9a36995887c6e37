import ./summaries { outcomes, summary }

test "of two efforts at one power, it's the second that a rider who gives up has cut short" {
  plan = "easy:10m@55 hard:10m@95 hard:10m@95 easy:5m@50"
  expect summary(plan, "10m@110 14m@190 5m@100")
    == "++<+ 10:00-20:00 20:00-24:00 fade began interval=3 at=24:00"

  // The second could be taken for all of this, but it still has to wait its turn.
  expect summary("easy:10m@55 hard:5m@100 hard:10m@100", "10m@110 8m@200")
    == "++< 10:00-15:00 15:00-18:00 fade began interval=3 at=18:00"
}

test "each of several efforts at one power gets its time in turn" {
  expect outcomes("hard:2m@110 hard:1m@110 hard:4m@110", "257s@220") == "++<"
  expect outcomes("hard:90s@110 hard:30s@110 hard:150s@110", "181s@220") == "++<"
}

test "a short cool-down doesn't take the time of the rest before it" {
  (rest, script, expected) = each(
    ("3m@50", "460s@100", "++++"),
    ("3m@50", "6m@100", "+++<"),
    ("3m@50", "4m@100", "+++<"),
    ("10s@40", "10s@80 280s@100", "++++"),
    ("2m@40", "6m@100", "+++<"),
  )
  plan = "easy:5m@55 hard:1m@150 easy:{rest} easy:5m@50"
  expect outcomes(plan, "5m@110 1m@300 {script}") == expected
}
