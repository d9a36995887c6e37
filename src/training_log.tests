import ./fade
import ./riding { ride, today }
import ./workouts

const full = "1m@100 1m@200"
const short = "1m@100 30s@200"
const unheard = "1m@100 1m@?"

// Returns a planned day with an ended ride for each script, a second apart.
fn day_of(scripts: [Str], history: [Setting] = [Setting { day: today, threshold: 200 }]) -> Day {
  plan = Assignment { name: "one", workout: workouts.parse(["easy:1m@50", "hard:1m@100"]) }
  entries = List.filled_by(scripts.size, second => {
    recording = Recording { readings: ride(scripts[second]), has_ended: true }
    entry(Start { day: today, second }, recording, plan, history)
  })

  Day { date: today, workout: plan.name, entries }
}

test "an empty log still has its total" {
  expect lines([Day { date: today, workout: none, entries: [] }])
    == ["total planned=0 done=0 partial=0 unknown=0 no_ride=0 rides=0 faded=0 work=0kJ"]
}

test "a planned day counts under the first heading that fits" {
  (scripts, counts): (List<Str>, Str) = each(
    ([], "done=0 partial=0 unknown=0 no_ride=1"),
    ([full], "done=1 partial=0 unknown=0 no_ride=0"),
    ([short, full, unheard], "done=1 partial=0 unknown=0 no_ride=0"),
    ([short], "done=0 partial=1 unknown=0 no_ride=0"),
    ([short, short], "done=0 partial=0 unknown=1 no_ride=0"),
    ([short, unheard], "done=0 partial=0 unknown=1 no_ride=0"),
    ([unheard], "done=0 partial=0 unknown=1 no_ride=0"),
  )
  expect total([day_of(scripts)]).text().starts_with("planned=1 {counts} rides={scripts.size} ")
}

test "the total adds up the lines' rounded work, and their lost time" {
  expect lines([day_of(["9s@111 40s@?", "50s@? 9s@111"], history: [])]) == [
    "2027-01-07T00:00:00 no_fitness one ride=0:49 ended work=0kJ lost=0:40",
    "2027-01-07T00:00:01 no_fitness one ride=0:59 ended work=0kJ lost=0:50",
    "total planned=1 done=0 partial=0 unknown=1 no_ride=0 rides=2 faded=0 work=0kJ lost=1:30",
  ]
}

test "a fade that's only possible isn't counted" {
  certain = day_of([short]).entries[0]
  :scored(workout, score) = certain.reported else panic("the ride has no score")
  :began(onset) = score.fade else panic("the ride has no fade")
  in_doubt = Score { ..score, fade: :began(fade.Onset { ..onset, is_certain: false }) }
  entries: List<Entry> = [certain, Entry { ..certain, reported: :scored(workout, in_doubt) }]
  expect entries[1].text().contains(" fade=possible ")
  expect total([Day { ..day_of([]), entries }]).faded == 1
}
