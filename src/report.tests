import ./riding { review_of, ride }

fn report(plan: Str, script: Str, has_ended: Bool = true) -> Text {
  lines("hills", review_of(plan, ride(script), has_ended)).join("\n")
}

test "a report tells the ride in order" {
  plan = "easy:5m@55 {"hard:3m@110 easy:2m@50 ".repeat(3)}hard:3m@110 easy:5m@50"
  script = "5m@110 1m@220 20s@0 10s@100 2m@222 3m@100 3m@? 2m@100 30s@0 2m@210 7m@100"
  expect report(plan, script) == """
    workout hills fitness=200W ride=26:00 ended
    1 easy completed plan=5:00@110W at=0:00-5:00 ridden=5:00@110W
    2 hard completed plan=3:00@220W at=5:00-8:30 ridden=3:00@221W off-target=0:10 paused=0:20
    3 easy completed plan=2:00@100W at=8:30-10:30 ridden=2:00@100W
    4 hard unknown plan=3:00@220W
    extra at=10:30-14:30 ridden=1:00@100W unknown=3:00
    5 easy completed plan=2:00@100W at=14:30-16:30 ridden=2:00@100W
    pause at=16:30-17:00
    6 hard shortened plan=3:00@220W at=17:00-19:00 ridden=2:00@210W
    7 easy completed plan=2:00@100W at=19:00-21:00 ridden=2:00@100W
    8 hard skipped plan=3:00@220W
    9 easy completed plan=5:00@100W at=21:00-26:00 ridden=5:00@100W
    fade possible interval=6 at=19:00
    """
}

test "lost readings are always shown, and don't lower the average or count as a rest" {
  expect report("hard:1m@100 easy:1m@0", "1s@? 30s@200 2s@? 27s@200 20s@0 1m@?", has_ended: false)
    == """
      workout hills fitness=200W ride=2:20 open
      unknown at=0:00-0:01
      1 hard completed plan=1:00@200W at=0:01-1:00 ridden=0:57@200W unknown=0:02
      2 easy unknown plan=1:00@0W at=1:00-1:20 ridden=0:20@0W
      unknown at=1:20-2:20
      unknown at=2:20-?
      fade none
      """
}
