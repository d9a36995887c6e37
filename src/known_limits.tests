// Examples of the matching's known limits, which README.md lists. These answers can mislead a
// coach, so a change that betters one should change its test here and its line there.
import ./fade
import ./fitness { Setting }
import ./plans { ramp, sprints, three, workout_of }
import ./rides { Recording, Start }
import ./riding { review_of, ride, today }
import ./state { Assignment }
import ./summaries { printed_marks }
import ./training_log { Day }

// Gives the report's verdicts and its last line.
fn reported(plan: Str, script: Str, has_ended: Bool = true) -> Text {
  found = review_of(plan, ride(script), has_ended)
  "{printed_marks(found)} {fade.find(found).text()}"
}

test "a brief first effort that's left out can pass for a long warm-up" {
  after = "30s@260 30s@100 30s@260 30s@100 30s@260 5m@100"
  expect reported(sprints, "11m@110 {after}") == "++++++--+ fade began interval=8"
  expect reported(sprints, "11m10s@110 {after}") == "+-+++++++ fade none"
}

test "a rider who is over target, and leaves a ramp in the middle of a step, loses her numbers" {
  expect reported(ramp, "5m@100 1m@200 1m@212 1m@224 1m@236 30s@248 5m@100")
    == "+++++<-+ fade began interval=6 at=9:30"
  expect reported(ramp, "5m@100 1m@208 1m@220 1m@232 1m@244 30s@256 5m@100")
    == "+-++++<+ fade began interval=7 at=9:30"
}

test "a tempo workout's rest and cool-down can be unders" {
  (easy, expected) = each((60, "++-+- fade none"), (59, "+++++ fade none"))
  plan = "easy:10m@55 hard:20m@75 easy:5m@{easy} hard:20m@75 easy:10m@{easy}"
  expect reported(plan, "10m@110 20m@150 5m@115 20m@150 10m@110") == expected
}

test "spinning through a 0% interval skips it, at over 30% of the fitness setting" {
  plan = three.replace("easy:2m@50", "easy:2m@0")
  expect reported(plan, "5m@110 3m@220 2m@60 3m@220 2m@61 3m@220 5m@100") == "++++-++ fade none"
}

test "in an open ride, efforts a little under target can pass for a long warm-up" {
  plan = "easy:5m@50 easy:3m@80 easy:2m@50 hard:8m@90 easy:3m@50 hard:8m@90 easy:5m@50"
  script = "5m@100 3m@160 2m@100 8m@170 3m@100 8m@170 5m@100"
  expect reported(plan, script, has_ended: false) == "+++???? fade unknown"
  expect reported(plan, script) == "+++++++ fade none"
}

test "in a ride that never ends, stopping for every rest hides all but the first like effort" {
  script = "5m@110 3m@220 2m@0 3m@220 2m@0 3m@220 5m@100"
  expect reported(three, script, has_ended: false) == "+++???? fade unknown"
  expect reported(three, script) == "+++++++ fade none"
}

test "one false reading can bring a false fade for a rider who is under target" {
  (reading, expected) = each((200, "none"), (2_500, "began interval=2 at=6:31"))
  script = "5m@110 90s@200 1s@{reading} 89s@200 2m@100 3m@200 2m@100 3m@200 5m@100"
  expect reported(three, script) == "+++++++ fade {expected}"
}

test "a moment's ride adds to faded" {
  plan = Assignment { name: "three", workout: workout_of(three) }
  history = [Setting { day: today, threshold: 200 }]
  scripts = [(17, "20s@110"), (18, "5m@110 3m@220 2m@100 3m@220 2m@100 3m@220 5m@100")]
  entries = scripts.map(((hour, script)) => {
    recording = Recording { readings: ride(script), has_ended: true }
    training_log.entry(Start { day: today, second: hour * 3600 }, recording, plan, history)
  })

  expect training_log.lines([Day { date: today, workout: plan.name, entries }]) == [
    "2027-01-07T17:00:00 partial three completed=0/3 fade=began ride=0:20 ended work=2kJ",
    "2027-01-07T18:00:00 done three completed=3/3 power=100% fade=none ride=23:00 ended work=205kJ",
    "total planned=1 done=1 partial=0 unknown=0 no_ride=0 rides=2 faded=1 power=100% work=207kJ",
  ]
}
