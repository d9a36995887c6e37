# Workout Plan Matcher
This server tells a cycling coach how closely each client followed a planned workout, though nobody presses a lap button. The coach writes workouts as hard and easy intervals, and assigns them to riders. Each rider's exercise bike sends a power reading for every second. The server matches those readings with the plan, and reports which intervals were completed, shortened or skipped, and where the rider began to fade.

## Try it
Build the server and start it. It keeps its data in the folder `data`, which has to be new for this example.

    stet build
    COACH_TOKENS=coach:try-me-0123456789 tmp/main --coach 127.0.0.1:7000 --bikes 127.0.0.1:7001 --data data

In a second terminal, paste this into bash. It plays both the coach and the bike, and needs `openssl`.

```bash
exec 3<>/dev/tcp/127.0.0.1/7000
coach() { echo "$*" >&3; read -r ok n <&3; [ "$ok" = OK ] || { echo "$ok $n"; return; }
          for ((; n > 0; n--)); do read -r line <&3; echo "$line"; done; }

# The coach plans four hard minutes for Ann, whose fitness setting is 200 W.
coach AUTH try-me-0123456789
coach WORKOUT hills easy:2m@55 $(for i in 1 2 3 4; do echo hard:1m@120 easy:1m@50; done)
key=$(coach RIDER ann)
coach FITNESS ann 2027-01-01 200
coach ASSIGN ann 2027-01-07 hills

# Ann's bike signs its readings with her key, and sends them.
bike() { body="ann 2027-01-07T18:00:00 $*"
         mac=$(printf %s "$body" | openssl dgst -sha256 -hmac "$key" -r)
         printf %s "${mac%% *} $body" >/dev/udp/127.0.0.1/7001; }
ride() { bike POWER "$1" $(yes "$3" | head -n "$2"); }  # first second, seconds, watts
ride 0 120 110; ride 120 60 240; ride 180 60 100   # The next minute is lost.
ride 300 60 100; ride 360 60 238; ride 420 60 100; ride 480 45 0
ride 525 40 205; ride 565 60 100; bike END 625
sleep 1; coach REPORT ann 2027-01-07T18:00:00
```

It prints the report of her ride:

```text
workout hills fitness=200W ride=10:25 ended
1 easy completed plan=2:00@110W at=0:00-2:00 ridden=2:00@110W
2 hard completed plan=1:00@240W at=2:00-3:00 ridden=1:00@240W
3 easy completed plan=1:00@100W at=3:00-4:00 ridden=1:00@100W
4 hard unknown plan=1:00@240W
unknown at=4:00-5:00
5 easy completed plan=1:00@100W at=5:00-6:00 ridden=1:00@100W
6 hard completed plan=1:00@240W at=6:00-7:00 ridden=1:00@238W
7 easy completed plan=1:00@100W at=7:00-8:00 ridden=1:00@100W
pause at=8:00-8:45
8 hard shortened plan=1:00@240W at=8:45-9:25 ridden=0:40@205W
9 easy completed plan=1:00@100W at=9:25-10:25 ridden=1:00@100W
fade began interval=8 at=8:45
```

For real use, make the token from 16 random bytes. Neither protocol is encrypted, so keep the coach's port on this machine or behind a tunnel.

## Reading a report
A report has a numbered line for each planned interval, with one of four verdicts.

| Verdict | Meaning |
|-|-|
| `completed` | It was ridden for nine tenths of its time, or for all but three seconds |
| `shortened` | It was ridden for less than that |
| `skipped` | It wasn't attempted |
| `unknown` | Lost readings could change the answer, or it may be still to come because the ride is *open*, which means that the bike hasn't ended it |

`plan` is the planned time and target, and `at` is where the interval was found in the ride. `ridden` is the time that counted, with its average power. Any interruptions follow as `off-target`, `paused` and `unknown`. A rest between two hard intervals also counts if the rider stood still for it, and its line then ends with `rested`.

Time between intervals gets a line of its own. That's `pause` if the rider wasn't pedaling, `unknown` if the readings were lost, and `extra` for riding or a mixture.

The last line gives the *fade*, which is the point from which no hard interval was held again. A hard interval isn't held if it's skipped or shortened, or if it ends under 95% of the rider's best one so far (or of its target, if that's less). The line is `fade none` or `fade began …`. If the readings leave it in doubt, it's `fade possible …` or `fade unknown`.

So in the example, Ann completed two hard minutes, and another was never heard. She then paused, and cut the last one short, which is where she faded.

## Reading a log
`LOG rider first last` has a line for each ride that began on those days, and for each planned day with no ride, oldest first. A total always follows.

```text
2027-01-04T18:00:00 partial two completed=1/2 power=98% fade=began ride=16:00 ended work=126kJ
2027-01-05T18:00:00 unknown two completed=1/2 power=100% fade=unknown ride=18:00 ended work=114kJ lost=3:00
2027-01-06T18:00:00 no_plan ride=10:00 ended work=90kJ
2027-01-07 no_ride two
total planned=3 done=0 partial=1 unknown=1 no_ride=1 rides=3 faded=1 power=99% work=330kJ lost=3:00
```

A ride's line goes by its report. It says `no_plan`, or `no_fitness` and the workout, where `REPORT` gives that error. The *key* intervals are those that print as `hard`, or all of them if none does.

| In a ride's line | Means |
|-|-|
| `done` | Every key interval is completed |
| `partial` | A key interval is shortened or skipped |
| `unknown` | None is shortened or skipped, but one is unknown |
| `completed` | How many of the key intervals are completed |
| `power` | Their printed averages as a share of their targets, each weighted by its `ridden` time. It's left out if that would divide by 0 |
| `fade` | The word after `fade` in the report |
| `work` | The sum of the ride's readings, rounded down to whole kilojoules |
| `lost` | The time of the lost readings within `ride`, if there are any |

In the total, each planned day counts once. It's `no_ride` if it has no ride, even if it's still to come, `done` if any of its rides is, `partial` if its only ride is, and otherwise `unknown`. `faded` counts the rides with `fade=began`, and `power` is over the key intervals of all the rides together.

`SQUAD first last` gives each rider's total, with their name in place of `total`.

## The coach's protocol
Send a line of words over TCP, beginning with `AUTH token`. The reply is `OK n` and n more lines, or `ERR word` (src/rejection.stet explains the words). The connection closes after a failed sign-in, an unknown command or a disk failure. After `ERR down`, a write may or may not have been saved.

| Command | What it does |
|-|-|
| `WORKOUT name interval…` | Adds or replaces a workout. `hard:3m@110` is three minutes at 110% of the rider's fitness setting |
| `WORKOUTS`, `SHOW name`, `RETIRE name` | Lists, shows or removes workouts |
| `RIDER rider`, `REKEY rider`, `RIDERS` | Adds a rider or replaces their bike's key, and returns the key; lists riders |
| `FITNESS rider day watts` | Sets their threshold power from that day on |
| `HISTORY rider`, `UNSET rider day` | Lists or removes those settings |
| `ASSIGN rider day workout` | Sets their plan for that day |
| `PLAN rider day`, `UNASSIGN rider day` | Shows or removes it |
| `RIDES rider [day]` | Lists their latest 100 rides, or the latest 100 through that day |
| `STRETCHES rider start` | Lists a ride's steady stretches, pauses and gaps. It needs no plan |
| `REPORT rider start` | Aligns a ride with its plan, even while it's under way |
| `LOG rider first last` | Gives their training log for those days |
| `SQUAD first last` | Gives every rider's total for those days, in the order of `RIDERS` |

## The bikes' protocol
A datagram is text, of up to 1,400 bytes:

    MAC rider start POWER first-second watts watts …
    MAC rider start END seconds

- `start` is the local time when the ride began, as in `2027-01-07T18:00:00`, and names the ride.
- There's one reading for each second, counted from 0. While the rider isn't pedaling, keep counting and send 0. When the ride is over, send `END` with its length.
- `MAC` is the HMAC-SHA-256, in hex, of everything after the first space. Its key is the 32 characters that `RIDER` returned.
- The reply is `MAC OK` once the datagram is on disk, or `MAC ERR word`. A wrong MAC gets no reply. After silence or `ERR down`, send it again. Order, repeats and delays don't matter.

## Sizes and speed
A name is up to 32 lower-case letters, digits and hyphens. A ride lasts up to 8 hours, with readings up to 4,000 W. A workout has up to 200 intervals, each of at least 5 seconds and up to 500%. A fitness setting is 20 to 1,000 W. There's room for 10,000 workouts, 10,000 riders, and 20,000 rides for each since their latest `RIDER` or `REKEY`. After that a new ride gets `ERR full`, until `REKEY`. Adding to a saved ride never counts, and no ride is removed.

The largest report takes about 0.2 s and 40 MB, or 0.4 s if the ride is open or an effort is missing. With both a gap and a fade, or with stops and a short or missing effort, it takes up to about a second. With all of those, it takes up to two.

A log covers up to 92 days. If a rider has more than 500 rides in them, `LOG` gets `ERR full`, and their line in `SQUAD` is `NAME full`. A log takes as long as its rides' reports together, and bikes are answered meanwhile. The largest, of 500 eight-hour rides with gaps and fades, takes about five minutes and 125 MB. slow/longest_log.py tries it.

## The fine points of a report
The rest of this page uses these words. NOTES.md has the exact thresholds, and says how ties are broken.

- An *under* is an `easy` interval that directly follows a hard interval or another under, with a target at most 15 percentage points below that one's. Every interval gets the verdict that it would get if the unders were planned `hard`. An under still prints as `easy`, and neither starts nor ends a fade.
- An *effort* is a hard interval or an under. In what's said of the fade, it's only a hard interval.
- A *rest* is any other easy interval that has an effort directly before it and directly after it.
- A *zero interval* is an easy interval with a target of 0%.
- A *stop* is time in which the rider doesn't pedal, or pedals too gently to count for the rest that's planned next.
- A *gap* is a run of lost readings.

**A rest can go by the clock.** That happens if its riding doesn't complete it and both of its efforts have an `at`, whether the ride is open or ended. No other kind of interval does this.

```text
3 easy completed plan=2:00@100W rested=2:00
pause at=8:00-10:00
```

`rested` is the time between the two efforts, less any lost readings and any riding that's too hard for the rest. It's shown if it's more than `ridden`, even where it's longer than planned. The rest is `completed` if that time is enough. Otherwise `skipped` becomes `shortened` if it's enough for an attempt. If the lost readings could change that answer, the rest is `unknown`.

**A stop can stand in for a rest.** In an ended ride with nothing lost, a stop parts two efforts if it's long enough to complete their rest, and at most twice the rest's time, so long as the later riding still fits the plan. After a completed effort, a longer stop shows a skipped effort just when pedaling for that long would. So a rider who attempts every effort, with just its planned rest, gets the same efforts and fade whether she pedals or stops.

**A rider who gives up keeps her efforts' numbers.** Suppose that she keeps within about 10% of the plan's times and targets, and then only rides easily or gets off. If the ride has ended with nothing lost, the efforts that she rode are `completed`, and the later ones are `skipped`.

**Lost readings get the benefit of the doubt.** If a gap is long enough to complete a missing effort, with the others still in order, that effort is taken to be in the gap, however far that is from its planned time. It's `unknown`, and like efforts after the gap take the later numbers. But readings that are lost elsewhere don't hide an effort that was seen to be cut short.

**An open ride is read as the plan so far, if it can be,** however long any interval ran on. Readings can't yet tell a skipped effort from a long rest. So a missing effort is taken to be still to come, if the efforts that were seen can take earlier numbers. It's `unknown` and has no `at`, and the same goes for every interval after it. An effort that was cut short is still `shortened`, and an interval that was passed over for an unlike effort is still `skipped`.

## Known limits of the matching
In these cases a report or a log can mislead. src/known_limits.tests has worked examples of several.

**Targets and power**
- In a tempo workout, a rest or a cool-down can be an under, as 60% is after 75%. Riding it a little too gently then makes it `skipped`. Plan it at least 16 points below the effort.
- A hard interval that's ridden at its under's power may be `completed`, with its low average shown.
- A first effort that's evenly weak is always held if it's completed, since there's no earlier one to measure it against.
- A zero interval is `skipped` if the rider spins through it at over 30% of her fitness setting.

**Skipping an effort, or giving up**
- A brief first effort that's left out can pass for a long warm-up, if it and its rest fit in a tenth of the warm-up's time. The last effort is then called `skipped`, with a fade.
- A long rest or stop can pass for a skipped effort if the rider then gives up early. A long cool-down can make a skipped effort seem to be the last one.
- A stop in the warm-up, or after a short effort, shows no skip by its length.
- A rider who jumps over one of several close steps may be taken to have missed the last.
- If a rider gives up partway through an effort, each effort may go to the target that it's nearest. So a ramp that's ridden 4% over, and left in the middle of a step, can have its first step `skipped`.
- If a ride ends a few seconds into a long effort, those seconds may be taken for a later sprint that they'd complete.

**Pauses**
- The few seconds that a pause cuts off from an interval may be dropped, as when an easy minute is ridden for 7 seconds and, much later, for 53. In an ended ride with nothing lost, that can make it `shortened`, unless it goes by the clock. Among back-to-back efforts, it can look like a fade. Neither happens if the readings show every interval in full and at its target.
- A pause of about a rest's length may split an effort in two, for a rider who also missed one.
- Rarely, stopping for the rests gives a different answer from pedaling them. That's where efforts of a few seconds are cut short, in a block or beside two easy intervals in a row.

**Lost and noisy readings**
- An effort that was really skipped is `unknown` if a gap could hold it. One that was really cut short may go unblamed, if the next follows with no rest and has a gap.
- If a rider really cut an effort short, a gap that's too short to complete an effort can, rarely, bring false blame for another interval or a false fade.
- One false reading of thousands of watts can bring a false fade for a rider who is under target.
- Noise can bring a false verdict if an easy interval, other than an under, is close in power to the effort after it. It can also hide where a ramp's steps meet, or show a false fade after sprints of a few seconds.

**Open rides**
- For a rider who has left the plan, the numbers are a best guess until the ride ends, and an effort with a long stop in it may be taken for two. A skip among like efforts, or of a ladder's short step, only shows once it has ended.
- Efforts that are a little under target can pass for a long warm-up, if the warm-up has a step near their power. They're `unknown` until the ride ends.
- A stop that's followed by more of the same power can be one effort running over. A ride that the bike never ends stays open, so stopping for every rest then hides all but the first of its like efforts.

**Logs**
- Rides are never joined. A workout that's split between two rides, as when a bike restarts, makes its day `unknown`.
- A ride of just a moment has skipped every effort, so it adds to `faded`, even on a day that's `done`.

## What's proved, and what's only tested
`stet prove` checks the rules below for every possible input. `stet test --scripts` runs the tests, which try examples and rides that are drawn at random. `stet prove --list-claims` gives the exact claims, and some finer ones.

**Which riding is matched with which interval is only tested,** except as said under "A rider who keeps to the plan". That includes the rules for stops, for giving up and for which gap holds a missing effort. A wrong match can give a wrong verdict, fade or log without breaking any proof.

Riding is *on target* if its power counts for its interval. It's *clearly on target* if it's also nearer to that target than to an unlike effort's. Riding at exactly the target is proved to count. How far from it still counts, or counts clearly, is only tested, and so is how hard a rest may be ridden.

Also only tested are the smoothing of the readings, the effect of noise, the parsing of both protocols, and most of the replies' wording. No proof rules out a panic, or says how long anything takes. The tests' rides are made up, so the thresholds haven't met a real bike.

**Any ride**
- Matched intervals are in the plan's order, and no second belongs to two of them.
- A report uses that ride's saved readings, and its rider's plan and fitness setting for that day.
- Just the hard intervals and unders are judged as efforts. That an under gets the verdict of a hard interval is only tested.
- Apart from rests that go by the clock, an interval is completed exactly when enough of its matched riding is on target, and is only skipped if none is.
- A report has one line for each interval, in order. Every lost reading is shown as unknown, and as nothing else. The averages are only tested.
- An ended ride with nothing lost leaves nothing in doubt in its verdicts, its fade or its line of a log.
- In an open ride, the effort after the last matched one is unknown and has no `at`. So is everything after it.

**A rider who keeps to the plan** rides every interval on target, in order, for its whole time or longer, with pauses anywhere. One who stops through a rest isn't covered here.
- If she rode the whole plan and any reading is lost, no interval is called skipped or shortened.
- If the ride has ended with nothing lost, and every reading is clearly on target, every interval is completed. If even the cool-down is a second short, credit for the others is only tested.
- If the ride is open and every reading is clearly on target, no interval is called skipped or shortened, and she's given no effort that she hasn't begun. That leaves out an effort that both pauses and runs over, just before a zero interval. Credit for the intervals so far is only tested.

**Lost readings**
- An interval isn't called skipped or shortened if its missing time would fit in the readings lost between its matched neighbors.
- Nor is an effort that was on target for its whole time from the start of its `at`, if lost readings could then complete an effort that follows it with no rest, before any later interval.
- Readings lost before the first matched effort don't hide a short effort, if they're too few to complete it. That's proved for an ended ride that loses no others and has no room for the whole plan, and is otherwise only tested.

**Rests,** once the efforts on both sides have been matched
- A rest is completed if its whole time lies between them, and every reading there arrived and isn't too hard for it.
- Its verdict by the clock follows from its rested time and its lost readings. Which seconds are rested at the edges of hard riding is only tested.
- The clock never adds blame, and changes no other verdict, no fade and no log.

**The fade**
- A rider who keeps to the plan, with every effort at 95% of its target or more and none called skipped or shortened, never gets `fade began`, whatever is lost. In an open ride, her readings must be clearly on target.
- It's never `fade began` if an effort from that point on is unknown, or `fade none` unless the last effort is completed. If the last effort is skipped or shortened, it's `fade began` or `fade possible`.
- Which low power is a fade, and where it begins, are only tested. So are the rules that a later effort's power has no part in it, and that lost readings don't cause a fade for a rider who was short or weak somewhere.

**The log**
- A log, or a line of `SQUAD`, comes from its rider's own data as it stood at one moment, and changes nothing.
- Each ride that was found is listed once, and its result, counts and fade follow from the review that `REPORT` would make. Finding the rides is only tested.
- Every planned day counts exactly once, and the total's rides, work and lost time add up. `faded`, the sums behind `power`, the order of the lines and the limits on a log's size are only tested.

**Saved readings**
- No change to the store alters or removes a reading, removes or shrinks a ride, or changes an ended ride's length.
- A signed, well-formed datagram is taken unless it passes a limit or contradicts what's saved. Right after `RIDER` or `REKEY`, none is refused as `full`.
- A bike is only told `OK` once the store has committed its datagram. That the store keeps it through a crash is only tested.

**Who may do what**
- No command runs until a token has been accepted on that connection, and no command adds to a ride or changes one.
- A datagram changes nothing but its own rider's rides, and only if its MAC matches that rider's current key.
- A bike is only sent its own MAC and a fixed word, which doesn't depend on another rider's readings, rides or key unless the store fails. Whoever holds a rider's key can still test guesses at that rider's readings, by whether they get `ERR conflict`.
- The proofs take the library's word for tokens, HMAC and the store, and say nothing of what a reply's timing gives away. That a wrong MAC gets no reply is only tested.
