# Workout Plan Matcher
A server that collects power readings from exercise bikes over UDP, divides each ride into stretches of steady effort, and aligns them with the coach's plan. The coach reads which intervals were completed, shortened or skipped, and where the rider began to fade.

## Try it
Build it with `stet build`, and start it:

    COACH_TOKENS=coach:try-me-0123456789 tmp/main --coach 127.0.0.1:7000 --bikes 127.0.0.1:7001 --data data

Then play both the coach and the bike, in bash:

```bash
exec 3<>/dev/tcp/127.0.0.1/7000
coach() { echo "$*" >&3; read -r ok n <&3; [ "$ok" = OK ] || { echo "$ok $n"; return; }
          for ((; n > 0; n--)); do read -r line <&3; echo "$line"; done; }
coach AUTH try-me-0123456789
coach WORKOUT hills easy:2m@55 $(for i in 1 2 3 4; do echo hard:1m@120 easy:1m@50; done)
key=$(coach RIDER ann)
coach FITNESS ann 2027-01-01 200
coach ASSIGN ann 2027-01-07 hills

bike() { body="ann 2027-01-07T18:00:00 $*"
         mac=$(printf %s "$body" | openssl dgst -sha256 -hmac "$key" -r)
         printf %s "${mac%% *} $body" >/dev/udp/127.0.0.1/7001; }
ride() { bike POWER "$1" $(yes "$3" | head -n "$2"); }  # first second, seconds, watts
ride 0 120 110; ride 120 60 240; ride 180 60 100   # The next minute is lost.
ride 300 60 100; ride 360 60 238; ride 420 60 100; ride 480 45 0
ride 525 40 205; ride 565 60 100; bike END 625
sleep 1; coach REPORT ann 2027-01-07T18:00:00
```
```text
workout hills fitness=200W ride=10:25 ended
1 easy completed plan=2:00@110W at=0:00-2:00 ridden=2:00@110W
2 hard completed plan=1:00@240W at=2:00-3:00 ridden=1:00@240W
3 easy completed plan=1:00@100W at=3:00-4:00 ridden=1:00@100W
4 hard unknown plan=1:00@240W
unknown at=4:00-5:00
5 easy completed plan=1:00@100W at=5:00-6:00 ridden=1:00@100W
6 hard completed plan=1:00@240W at=6:00-7:00 ridden=1:00@238W
7 easy completed plan=1:00@100W at=7:00-8:00 ridden=1:00@100W
pause at=8:00-8:45
8 hard shortened plan=1:00@240W at=8:45-9:25 ridden=0:40@205W
9 easy completed plan=1:00@100W at=9:25-10:25 ridden=1:00@100W
fade began interval=8 at=8:45
```

For real use, make the token from 16 random bytes. Neither protocol is encrypted, so keep the coach's port on this machine or behind a tunnel.

## Reading a report
| An interval is | When |
|-|-|
| `completed` | It was ridden for nine tenths of its time, or for all but three seconds |
| `shortened` | It was ridden for less than that |
| `skipped` | It wasn't attempted |
| `unknown` | Lost readings could change the answer, or the bike hasn't ended the ride and it may be still to come |

`ridden` is the time that counted, and its average power. Interruptions are given as `off-target`, `paused` and `unknown`. Time between intervals gets a line of its own, which is `pause`, `unknown`, or `extra` for riding or a mixture.

A *rest between efforts* is an easy interval, other than an under, with a hard interval or an under directly before it and a hard one directly after it. If its riding doesn't complete it, and both those efforts have an `at`, it goes by the clock, whether the ride is open or ended:

```text
3 easy completed plan=2:00@100W rested=2:00
pause at=8:00-10:00
```

`rested` is the time between those two efforts, less any riding that's too hard to count for the rest, and less any lost readings. The rest is `completed` if that's long enough by the table above. Otherwise `skipped` becomes `shortened` if it's long enough for an attempt. If the lost readings could change that answer, the rest is `unknown`. The line ends with `rested` if that's more than `ridden`, even where it's longer than planned. Its other fields stay as they are, and so do the `pause` and `extra` lines.

Warm-ups, cool-downs, unders and other easy intervals that come two in a row never get `rested`. In an open ride, a stop followed by more of the same power can be one effort running over. The next effort then has no `at`, so a rest that was spent wholly stopped may stay `unknown` until the ride ends.

When a hard interval is missing, and a run of lost readings is long enough to complete it with the efforts that were seen still in the plan's order, it's taken to be in that gap, however far that is from its planned time. It's `unknown`, and like efforts after the gap take the later numbers. Readings can't settle what happened in a gap, so a rider who really skipped an effort gets the benefit of the doubt.

Lost readings elsewhere don't hide a short effort. If the ride has no room for every interval at its whole planned time, even counting them, an effort that was seen to be cut short is `shortened` and counts toward a fade. That needs every reading between the efforts seen on either side of it, or up to the ride's end after the last. Before the first, readings may be lost so long as they couldn't make up its time.

If an open ride can be read as every interval so far, in order, each in full and at its own power, it's read that way, however long any of them ran on. Where there's a choice, it's read as the fewest intervals. So of two in a row at one power, the second is `unknown` until the rider moves on from both. There are two limits. A rider who really skipped a ladder's short step gets the benefit of the doubt until the ride ends. For anyone else who has left the plan, the numbers stay a best guess until then.

Until a ride ends, readings can't tell a skipped effort from a long rest. So a missing hard interval is taken to be still to come, if the efforts that were seen can take earlier numbers. It's `unknown`, and so is every interval after it, and none of them is matched with any riding. An effort that was cut short is still `shortened`, and an interval that was passed over for an unlike effort is still `skipped`. But a real skip among like efforts only shows once the ride has ended.

The few seconds that a pause cuts off from an interval may be dropped. In an ended ride with nothing lost, that can make the interval `shortened`, as when an easy minute is ridden for 7 seconds and then, after a long pause, for 53. A rest that goes by the clock gets those seconds back. Under way, a rider who has kept to the plan isn't blamed for it. Among back-to-back efforts, the seconds may go to the next one, which can look like a fade. Neither the false verdict nor the false fade happens if the readings show every interval in full and at its target.

Where one spell of riding could be either of two intervals in a row, the earlier one gets its time first. So a rider who gives up has cut the later one short, and the rest after the last effort comes before the cool-down.

An `easy` interval that directly follows an effort, with a target at most 15 percentage points below that effort's, is an *under*. Every interval gets the verdict that it would get if the unders were planned `hard`. An under still prints as `easy`, and neither starts nor ends a fade. The limit is that an over that's ridden at the under's power may be `completed`, with its low average shown.

Noise rarely brings a false verdict. It can if an `easy` interval that isn't an under is close to the effort after it, unless the bike holds the power steady. Noise can also show a false fade after sprints of a few seconds.

The last line is `fade none`, `fade began …`, or if lost readings leave it in doubt, `fade possible …` or `fade unknown`. A fade is the point from which no hard interval was held again. NOTES.md has the thresholds.

## Reading a log
`LOG rider first last` has a line for each ride that began on those days, and for each planned day with no ride, oldest first. A total always follows.

```text
2027-01-04T18:00:00 partial two completed=1/2 power=98% fade=began ride=16:00 ended work=126kJ
2027-01-05T18:00:00 unknown two completed=1/2 power=100% fade=unknown ride=18:00 ended work=114kJ lost=3:00
2027-01-06T18:00:00 no_plan ride=10:00 ended work=90kJ
2027-01-07 no_ride two
total planned=3 done=0 partial=1 unknown=1 no_ride=1 rides=3 faded=1 power=99% work=330kJ lost=3:00
```

A ride's line goes by its report. It says `no_plan`, or `no_fitness` and the workout, where `REPORT` gives that error. The *key* intervals are those that print as `hard`, or all of them if none does.

| In a ride's line | Means |
|-|-|
| `done`, `partial`, `unknown` | Every key interval is completed, or one is shortened or skipped, or neither |
| `completed` | How many of the key intervals are completed |
| `power` | Their printed averages as a share of their targets, each weighted by its `ridden` time. It's left out if that would divide by 0 |
| `fade` | The word after `fade` in the report |
| `work` | The sum of the ride's readings, rounded down to whole kilojoules |
| `lost` | The time of the lost readings within `ride`, if there are any |

In the total, each planned day counts once. It's `no_ride` if it has no ride, even if it's still to come, `done` if any of its rides is, `partial` if its only ride is, and otherwise `unknown`. The limit is that rides are never joined. So a workout that's split between two rides, as when a bike restarts, is `unknown`. `faded` counts the rides with `fade=began`, and `power` is over the key intervals of all the rides together.

`SQUAD first last` gives each rider's total, with their name in place of `total`.

## The coach's protocol
Send a line of words over TCP, beginning with `AUTH token`. The reply is `OK n` and n more lines, or `ERR word` (src/rejection.stet explains the words). The connection closes after a failed sign-in, an unknown command or a disk failure. After `ERR down`, a write may or may not have been saved.

| Command | What it does |
|-|-|
| `WORKOUT name interval…` | Adds or replaces a workout. `hard:3m@110` is three minutes at 110% of the rider's fitness setting |
| `WORKOUTS`, `SHOW name`, `RETIRE name` | Lists, shows or removes workouts |
| `RIDER rider`, `REKEY rider`, `RIDERS` | Adds a rider or replaces their bike's key, and returns the key; lists riders |
| `FITNESS rider day watts` | Sets their threshold power from that day on |
| `HISTORY rider`, `UNSET rider day` | Lists or removes those settings |
| `ASSIGN rider day workout` | Sets their plan for that day |
| `PLAN rider day`, `UNASSIGN rider day` | Shows or removes it |
| `RIDES rider [day]` | Lists their latest 100 rides, or the latest 100 through that day |
| `STRETCHES rider start` | Lists a ride's steady stretches, pauses and gaps. It needs no plan |
| `REPORT rider start` | Aligns a ride with its plan, even while it's under way |
| `LOG rider first last` | Gives their training log for those days |
| `SQUAD first last` | Gives every rider's total for those days, in the order of `RIDERS` |

## The bikes' protocol
A datagram is text, of up to 1,400 bytes:

    MAC rider start POWER first-second watts watts …
    MAC rider start END seconds

- `start` is the local time when the ride began, as in `2027-01-07T18:00:00`, and names the ride.
- There's one reading for each second, counted from 0. While the rider isn't pedaling, keep counting and send 0. When the ride is over, send `END` with its length.
- `MAC` is the HMAC-SHA-256, in hex, of everything after the first space. Its key is the 32 characters that `RIDER` returned.
- The reply is `MAC OK` once the datagram is on disk, or `MAC ERR word`. A wrong MAC gets no reply. After silence or `ERR down`, send it again. Order, repeats and delays don't matter.

## Limits
A name is up to 32 lower-case letters, digits and hyphens. A ride lasts up to 8 hours, with readings up to 4,000 W. A workout has up to 200 intervals, each of at least 5 seconds and up to 500%. A fitness setting is 20 to 1,000 W. There's room for 10,000 workouts, 10,000 riders, and 20,000 rides for each since their latest `RIDER` or `REKEY`. After that a new ride gets `ERR full`, until `REKEY`. Adding to a saved ride never counts, and no ride is removed. The largest report takes about 0.2 s and 40 MB, or 0.4 s if the ride is open or an effort is missing. With both a gap and a fade, it takes up to about a second.

A log covers up to 92 days. If a rider has more than 500 rides in them, `LOG` gets `ERR full`, and their line in `SQUAD` is `NAME full`. A log takes as long as its rides' reports together, and bikes are answered meanwhile. The largest, of 500 eight-hour rides with gaps and fades, takes about five minutes and 125 MB. slow/longest_log.py tries it.

## What's proved
Each proof is about calls that finish, so none rules out a panic. An *effort* is a hard interval. That includes an under, except in what's said of the fade. A reading is *clearly on target* if it counts for its interval, and is nearer to that target than to an unlike effort's.

**The review**
- Matched intervals are in the plan's order, and no second belongs to two of them.
- Each target is the planned share of the rider's own latest fitness setting that isn't after the ride's day. `REPORT` reviews the saved readings of the ride that was asked for, against that rider's plan for that day.
- An interval is matched and judged as hard exactly if it's planned so, or is an under. That the verdicts are then just those of a plan with hard unders is only tested.
- The power that a review goes by in each second is that second's own reading, or its level when the ride's readings are smoothed. That a level is the average of its readings is only tested.
- A second is unknown exactly when its reading is lost, and paused exactly when the bike read zero. The stretches cover the whole ride, and none mixes those kinds.
- Unless it's a rest that goes by the clock, an interval is completed exactly when enough of the riding that's matched with it is on target, so never by lost readings. It's only skipped if none is. That goes by the stretches' levels, which are only tested, as is which riding gets matched. An ended ride with nothing lost leaves no interval unknown.
- If an ended ride with nothing lost has every interval in full and in order, with each reading clearly on target, then all are completed. Pauses may come anywhere, and any riding between the intervals. If even the cool-down is a second short, credit for the rest is only tested.
- If any reading is lost, and the ride could be every interval in order, each on target for its whole time or longer, with pauses anywhere, then none is called skipped or shortened.
- If an open ride could be every interval so far in full and in order, each going on for any time, with pauses anywhere and every reading clearly on target, then none is called skipped or shortened, whatever is lost. The next effort and all after it are unknown, and matched with nothing. So are the easy intervals before it, apart from a planned stop, if each reading is also nearer to its own target than to an unlike neighbor's.
- That leaves out an effort that both pauses and runs over, if a stop is planned right after it. That case is only tested, and so is that the intervals so far are completed where they were ridden.
- In any open ride, the effort after the last one that was matched is unknown and matched with nothing, and so is every interval after it. For a rider who has left the plan, which efforts get matched is only tested.
- An interval isn't called skipped or shortened if the rest of it would fit in the readings lost between its matched neighbors, or if the ride is open and nothing later was matched. Nor is a missing one called skipped if it could be completed in the readings lost from the effort seen before or after it, unless that effort was completed.
- If an ended ride has no room for the whole plan, and loses readings only before its first matched effort, then an effort is called short or skipped if those readings couldn't complete it, or be an attempt at a missing one. That the right riding is matched with it is only tested, as is the same rule for an open ride.

**Rests between efforts**
- If both efforts were matched, with the rest's whole time between them, and every reading there arrived and is no harder than counts for the rest, it's completed. How hard that is, is only tested.
- A rest that goes by the clock gets the verdict and the `rested` field that its rested time and lost readings call for. That time has every second between the efforts that's stopped or whose level isn't too hard. It has no lost reading, no second whose level and reading are both too hard, and none of another interval's. Which gentle readings in a hard stretch it has is only tested.
- The clock changes no other interval's verdict, and no fade or log is worked out from it. It never blames a rest that the review didn't, or turns `shortened` into `skipped`.

**The report**
- Every interval has one line, in the plan's order, and no line's time overlaps or comes before an earlier line's.
- Every lost reading is in some line. A line's unknown time is exactly its lost readings, and isn't counted as anything else. A `pause` line is nothing but zeros, and an `unknown` line nothing but lost readings.
- The reply has each of those lines, and the text of each gives its unknown time. An interval's line is written from its verdict after going by the clock, and ends with any `rested` time. The rest of the wording, the averages and the line for an open ride's unheard end are only tested.

**The fade**
- If no effort is called short or skipped, and the ride could be the plan, or all of it so far, with each effort's readings at 95% of its target or more, the report never says `fade began`, whatever is lost. With nothing lost, it doesn't say `fade possible` either. "Could be" is as above.
- It never says `fade began` if an effort from that point on is unknown, or `fade none` unless the last effort was completed.
- If the last effort is skipped or shortened, there's a fade. An ended ride with nothing lost always gets `fade none` or `fade began`.
- Which low power is a fade, and where it begins, are only tested. So is the rule that lost readings don't cause a fade for a rider who was short or weak somewhere, and rule 8 in NOTES.md gives a rare case where they still do.

**The log**
- A log is worked out from its rider's own settings, plans and saved readings, all from one version of the data. A squad's line is the total of that rider's log, and nothing else is read for it. Finding the rides that began on those days is only tested, as are the limits of 92 days and 500 rides.
- Each ride that was found is listed once, under its own day. It's reviewed as `REPORT` would review it, or is `no_plan` or `no_fitness` just when that can't be done.
- Its result and its `completed` counts follow from that review's key intervals, its fade is that review's, and its work and lost time are those of its readings. An ended ride with nothing lost is never `unknown`.
- Every planned day counts exactly once, under the first heading that fits. The total's rides, work and lost time add up those of all the rides.
- Neither command changes any data.
- A percentage is the nearest whole one, with halves rounded up. The sums that go into `power` are only tested, against the text of reports. `faded`, the lines' wording and order, and that bikes are answered meanwhile are only tested too.

**Saved readings**
- No change to the store alters or removes a reading, removes or shrinks a ride, changes an ended ride's length or reopens it, or saves a reading outside its ride. These are also checked at each write.
- A signed, well-formed datagram is taken unless it passes a limit or contradicts what's saved. Its readings are then in its ride, and a ride reads back just as it's saved.
- Right after `RIDER` or `REKEY`, no datagram is refused as `full`. That each key gets just 20,000 rides is only tested.
- A bike is only told `OK` once the store has committed that change. That the store keeps it through a crash is the library's promise, which is only tested here.

**Who may do what**
- No command runs until the library has accepted a token on that connection, and nothing else on the coach's port can look at saved data.
- No command adds to a ride or changes one. A datagram changes nothing but its own rider's rides, and only if its MAC matches that rider's current key.
- A bike is only sent its own MAC and a fixed word. Whether its datagram is refused, and why, doesn't depend on another rider's readings, rides or key, unless the store itself fails. Whoever holds a rider's key can still test guesses at that rider's readings, by whether they get `ERR conflict`.
- The proofs take the library's word for tokens, HMAC and the store, and say nothing of timing. That a wrong MAC gets no reply is only tested.

**Only tested,** besides what's named above: that the alignment is the one that a coach would pick, which gap a missing effort is put in and how the others are numbered, how wide the range of power that's on target is, the levels of the stretches, and the parsing of both protocols. So are noisy readings, and extra rests between back-to-back efforts. The tests' rides are made up, so the thresholds haven't met a real bike.
