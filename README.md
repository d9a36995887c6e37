# Workout Plan Matcher
A server that collects power readings from exercise bikes over UDP, divides each ride into stretches of steady effort, and aligns them with the coach's plan. The coach reads which intervals were completed, shortened or skipped, and where the rider began to fade.

## Try it
Build it with `stet build`, and start it:

    COACH_TOKENS=coach:try-me-0123456789 tmp/main --coach 127.0.0.1:7000 --bikes 127.0.0.1:7001 --data data

Then play both the coach and the bike, in bash:

```bash
exec 3<>/dev/tcp/127.0.0.1/7000
coach() { echo "$*" >&3; read -r ok n <&3; [ "$ok" = OK ] || { echo "$ok $n"; return; }
          for ((; n > 0; n--)); do read -r line <&3; echo "$line"; done; }
coach AUTH try-me-0123456789
coach WORKOUT hills easy:2m@55 $(for i in 1 2 3 4; do echo hard:1m@120 easy:1m@50; done)
key=$(coach RIDER ann)
coach FITNESS ann 2027-01-01 200
coach ASSIGN ann 2027-01-07 hills

bike() { body="ann 2027-01-07T18:00:00 $*"
         mac=$(printf %s "$body" | openssl dgst -sha256 -hmac "$key" -r)
         printf %s "${mac%% *} $body" >/dev/udp/127.0.0.1/7001; }
ride() { bike POWER "$1" $(yes "$3" | head -n "$2"); }  # first second, seconds, watts
ride 0 120 110; ride 120 60 240; ride 180 60 100   # The next minute is lost.
ride 300 60 100; ride 360 60 238; ride 420 60 100; ride 480 45 0
ride 525 40 205; ride 565 60 100; bike END 625
sleep 1; coach REPORT ann 2027-01-07T18:00:00
```
```text
workout hills fitness=200W ride=10:25 ended
1 easy completed plan=2:00@110W at=0:00-2:00 ridden=2:00@110W
2 hard completed plan=1:00@240W at=2:00-3:00 ridden=1:00@240W
3 easy completed plan=1:00@100W at=3:00-4:00 ridden=1:00@100W
4 hard unknown plan=1:00@240W
unknown at=4:00-5:00
5 easy completed plan=1:00@100W at=5:00-6:00 ridden=1:00@100W
6 hard completed plan=1:00@240W at=6:00-7:00 ridden=1:00@238W
7 easy completed plan=1:00@100W at=7:00-8:00 ridden=1:00@100W
pause at=8:00-8:45
8 hard shortened plan=1:00@240W at=8:45-9:25 ridden=0:40@205W
9 easy completed plan=1:00@100W at=9:25-10:25 ridden=1:00@100W
fade began interval=8 at=8:45
```

For real use, make the token from 16 random bytes. Neither protocol is encrypted, so keep the coach's port on this machine or behind a tunnel.

## Reading a report
| An interval is | When |
|-|-|
| `completed` | It was ridden for nine tenths of its time, or for all but three seconds |
| `shortened` | It was ridden for less than that |
| `skipped` | It wasn't attempted |
| `unknown` | Lost readings could change the answer, or the bike hasn't ended the ride and it may be still to come |

`ridden` is the time that counted, and its average power. Interruptions are given as `off-target`, `paused` and `unknown`. Time between intervals gets a line of its own, which is `pause`, `unknown`, or `extra` for riding or a mixture.

A *rest between efforts* is an easy interval, other than an under, with a hard interval or an under directly before it and a hard one directly after it. If its riding doesn't complete it, and both those efforts have an `at`, it goes by the clock, whether the ride is open or ended:

```text
3 easy completed plan=2:00@100W rested=2:00
pause at=8:00-10:00
```

`rested` is the time between those two efforts, less any riding that's too hard to count for the rest, and less any lost readings. The rest is `completed` if that's long enough by the table above. Otherwise `skipped` becomes `shortened` if it's long enough for an attempt. If the lost readings could change that answer, the rest is `unknown`. The line ends with `rested` if that's more than `ridden`, even where it's longer than planned. Its other fields stay as they are, and so do the `pause` and `extra` lines.

Warm-ups, cool-downs, unders and other easy intervals that come two in a row never get `rested`. In an open ride, a stop followed by more of the same power can be one effort running over. The next effort then has no `at`, so a rest that was spent wholly stopped may stay `unknown` until the ride ends.

A *stop* is time in which the rider doesn't pedal, or pedals too gently to count for the rest that's planned next. In an ended ride with nothing lost:

- **A stop after an attempt at an effort parts it from the next, as the rest would.** It has to be long enough to complete that rest, and at most twice the rest's time. Each later spell of effort must still have a planned effort that it doesn't overrun, unless the rider attempted every effort with just its planned rest. The limit is that a pause of that length may split an effort, for a rider who also missed one.
- **After a completed effort, a stop shows a skipped effort just when pedaling that long at the rest's target would.** The rests beside a skipped effort don't go by the clock. The limits are those of pedaling. A long rest can pass for a skipped effort if the rider then gives up early, and a long cool-down can make the skipped one seem to be the last. A stop in the warm-up, or after a short effort, shows no skip by its length.

So a rider who attempts every effort, with just its planned rest, gets the same efforts and fade whether she pedals or stops. That can still fail, rarely, where efforts of a few seconds are cut short in a block or beside two easy intervals in a row. These rules also apply if a few readings lost in the warm-up would otherwise hide a short effort.

**A rider who gives up keeps her efforts' numbers.** Suppose that an ended ride with nothing lost has the plan's first intervals in turn, and then only easy riding or nothing.

- Each lasted its planned time, give or take a tenth or three seconds. The warm-up may run long, by less than the first effort's time.
- Each effort's power counts for it, and averages within 10% of its target. Each easy interval's counts for it, or is no more than 10% over its target.

Then those efforts are `completed`, and the later ones are `skipped`. The limit is that a rider who jumps over one of several close steps may be taken to have missed the last. A rider who gives up partway through an effort isn't covered, and noise can hide where a ramp's steps meet. Then an effort may still go to the target that it's nearest.

When a hard interval is missing, and a run of lost readings is long enough to complete it with the efforts that were seen still in the plan's order, it's taken to be in that gap, however far that is from its planned time. It's `unknown`, and like efforts after the gap take the later numbers. Readings can't settle what happened in a gap, so a rider who really skipped an effort gets the benefit of the doubt.

Lost readings elsewhere don't hide a short effort. If the ride has no room for every interval at its whole planned time, even counting them, an effort that was seen to be cut short is `shortened` and counts toward a fade. That needs every reading between the efforts seen on either side of it, or up to the ride's end after the last. Before the first, readings may be lost so long as they couldn't make up its time.

**Of two efforts back to back, the first isn't blamed for a gap in the second,** if its whole time was heard at a power that counts for it, and lost readings could then complete the second. It's `completed` or `unknown`. That also reaches back to earlier efforts in the block that were heard in full, where no change of power shows that they ended early. The limit is that a rider who really cut the first short, and went straight on to the second, gets the benefit of the doubt.

If an open ride can be read as every interval so far, in order, each in full and at its own power, it's read that way, however long any of them ran on. Where there's a choice, it's read as the fewest intervals. So of two in a row at one power, the second is `unknown` until the rider moves on from both. There are two limits. A rider who really skipped a ladder's short step gets the benefit of the doubt until the ride ends. For anyone else who has left the plan, the numbers stay a best guess until then.

Until a ride ends, readings can't tell a skipped effort from a long rest. So a missing hard interval is taken to be still to come, if the efforts that were seen can take earlier numbers. It's `unknown`, and so is every interval after it, and none of them is matched with any riding. An effort that was cut short is still `shortened`, and an interval that was passed over for an unlike effort is still `skipped`. But a real skip among like efforts only shows once the ride has ended.

The few seconds that a pause cuts off from an interval may be dropped. In an ended ride with nothing lost, that can make the interval `shortened`, as when an easy minute is ridden for 7 seconds and then, after a long pause, for 53. A rest that goes by the clock gets those seconds back. Under way, a rider who has kept to the plan isn't blamed for it. Among back-to-back efforts, the seconds may go to the next one, which can look like a fade. Neither the false verdict nor the false fade happens if the readings show every interval in full and at its target.

Where one spell of riding could be either of two intervals in a row, the earlier one gets its time first. So a rider who gives up has cut the later one short, and the rest after the last effort comes before the cool-down.

An `easy` interval that directly follows an effort, with a target at most 15 percentage points below that effort's, is an *under*. Every interval gets the verdict that it would get if the unders were planned `hard`. An under still prints as `easy`, and neither starts nor ends a fade. The limit is that an over that's ridden at the under's power may be `completed`, with its low average shown.

Noise rarely brings a false verdict. It can if an `easy` interval that isn't an under is close to the effort after it, unless the bike holds the power steady. Noise can also show a false fade after sprints of a few seconds.

The last line is `fade none`, `fade began …`, or if lost readings leave it in doubt, `fade possible …` or `fade unknown`. A fade is the point from which no hard interval was held again. NOTES.md has the thresholds. **An effort is measured against the rider's best one so far,** itself included, and never against a later one. The limit is that a first effort that's evenly weak is always held, if it's completed.

## Reading a log
`LOG rider first last` has a line for each ride that began on those days, and for each planned day with no ride, oldest first. A total always follows.

```text
2027-01-04T18:00:00 partial two completed=1/2 power=98% fade=began ride=16:00 ended work=126kJ
2027-01-05T18:00:00 unknown two completed=1/2 power=100% fade=unknown ride=18:00 ended work=114kJ lost=3:00
2027-01-06T18:00:00 no_plan ride=10:00 ended work=90kJ
2027-01-07 no_ride two
total planned=3 done=0 partial=1 unknown=1 no_ride=1 rides=3 faded=1 power=99% work=330kJ lost=3:00
```

A ride's line goes by its report. It says `no_plan`, or `no_fitness` and the workout, where `REPORT` gives that error. The *key* intervals are those that print as `hard`, or all of them if none does.

| In a ride's line | Means |
|-|-|
| `done`, `partial`, `unknown` | Every key interval is completed, or one is shortened or skipped, or neither |
| `completed` | How many of the key intervals are completed |
| `power` | Their printed averages as a share of their targets, each weighted by its `ridden` time. It's left out if that would divide by 0 |
| `fade` | The word after `fade` in the report |
| `work` | The sum of the ride's readings, rounded down to whole kilojoules |
| `lost` | The time of the lost readings within `ride`, if there are any |

In the total, each planned day counts once. It's `no_ride` if it has no ride, even if it's still to come, `done` if any of its rides is, `partial` if its only ride is, and otherwise `unknown`. The limit is that rides are never joined. So a workout that's split between two rides, as when a bike restarts, is `unknown`. `faded` counts the rides with `fade=began`, and `power` is over the key intervals of all the rides together.

`SQUAD first last` gives each rider's total, with their name in place of `total`.

## The coach's protocol
Send a line of words over TCP, beginning with `AUTH token`. The reply is `OK n` and n more lines, or `ERR word` (src/rejection.stet explains the words). The connection closes after a failed sign-in, an unknown command or a disk failure. After `ERR down`, a write may or may not have been saved.

| Command | What it does |
|-|-|
| `WORKOUT name interval…` | Adds or replaces a workout. `hard:3m@110` is three minutes at 110% of the rider's fitness setting |
| `WORKOUTS`, `SHOW name`, `RETIRE name` | Lists, shows or removes workouts |
| `RIDER rider`, `REKEY rider`, `RIDERS` | Adds a rider or replaces their bike's key, and returns the key; lists riders |
| `FITNESS rider day watts` | Sets their threshold power from that day on |
| `HISTORY rider`, `UNSET rider day` | Lists or removes those settings |
| `ASSIGN rider day workout` | Sets their plan for that day |
| `PLAN rider day`, `UNASSIGN rider day` | Shows or removes it |
| `RIDES rider [day]` | Lists their latest 100 rides, or the latest 100 through that day |
| `STRETCHES rider start` | Lists a ride's steady stretches, pauses and gaps. It needs no plan |
| `REPORT rider start` | Aligns a ride with its plan, even while it's under way |
| `LOG rider first last` | Gives their training log for those days |
| `SQUAD first last` | Gives every rider's total for those days, in the order of `RIDERS` |

## The bikes' protocol
A datagram is text, of up to 1,400 bytes:

    MAC rider start POWER first-second watts watts …
    MAC rider start END seconds

- `start` is the local time when the ride began, as in `2027-01-07T18:00:00`, and names the ride.
- There's one reading for each second, counted from 0. While the rider isn't pedaling, keep counting and send 0. When the ride is over, send `END` with its length.
- `MAC` is the HMAC-SHA-256, in hex, of everything after the first space. Its key is the 32 characters that `RIDER` returned.
- The reply is `MAC OK` once the datagram is on disk, or `MAC ERR word`. A wrong MAC gets no reply. After silence or `ERR down`, send it again. Order, repeats and delays don't matter.

## Limits
A name is up to 32 lower-case letters, digits and hyphens. A ride lasts up to 8 hours, with readings up to 4,000 W. A workout has up to 200 intervals, each of at least 5 seconds and up to 500%. A fitness setting is 20 to 1,000 W. There's room for 10,000 workouts, 10,000 riders, and 20,000 rides for each since their latest `RIDER` or `REKEY`. After that a new ride gets `ERR full`, until `REKEY`. Adding to a saved ride never counts, and no ride is removed. The largest report takes about 0.2 s and 40 MB, or 0.4 s if the ride is open or an effort is missing. With both a gap and a fade, or with stops and a short or missing effort, it takes up to about a second. With all of those, it takes up to two.

A log covers up to 92 days. If a rider has more than 500 rides in them, `LOG` gets `ERR full`, and their line in `SQUAD` is `NAME full`. A log takes as long as its rides' reports together, and bikes are answered meanwhile. The largest, of 500 eight-hour rides with gaps and fades, takes about five minutes and 125 MB. slow/longest_log.py tries it.

## What's proved
An *effort* is a hard interval. That includes an under, except in what's said of the fade. Riding is *on target* if its power counts for its interval. It's *clearly on target* if it's also nearer to that target than to an unlike effort's.

These gaps are shared by the rules below:
- **Which riding is matched with which interval is only tested,** except as said under "A rider who keeps to the plan". A wrong match can give a wrong verdict, fade or log without breaking any proof.
- **Keeping to the plan means riding the easy intervals on target too.** So those proofs don't cover a rider who stops or barely pedals through a rest, even if the clock completes it. That a stop parts efforts, or shows a skipped one, as the rest would is only tested.
- Riding at exactly the target is always on target. How far from it still counts, or counts clearly, is only tested. So is how hard a rest may be ridden.
- Verdicts go by each second's reading, or by its smoothed power. That the smoothed power is the average of the readings is only tested, as is the effect of noise.
- The wording of replies is only tested, except as said under "The report". So is the parsing of both protocols.
- No proof rules out a panic, or says how long anything takes.
- The tests' rides are made up, so the thresholds haven't met a real bike.

**Any ride**
- Matched intervals are in the plan's order, and no second belongs to two of them.
- `REPORT` uses the saved readings of the ride that was asked for, and that rider's plan for that day.
- Each target is the planned share of the rider's latest fitness setting on or before the ride's day.
- Hard intervals and unders are judged as hard, and no others are. That the verdicts are the same as if the unders were planned hard is only tested.
- A second is unknown exactly when its reading is lost, and paused exactly when the bike read zero. The stretches cover the whole ride, and none mixes riding, pauses and lost readings.
- An interval is completed exactly when enough of its matched riding is on target, and is only skipped if none is. Lost readings never count toward it. Rests that go by the clock have their own rules, below.
- An ended ride with nothing lost leaves no interval unknown.
- In an open ride, the effort after the last one that was matched is unknown and has no `at`. So is everything after it.

**A rider who keeps to the plan**

That means riding each interval on target, in order, for its whole time or longer, with pauses anywhere. A lost reading is assumed to fit.
- In an ended ride with nothing lost and every reading clearly on target, every interval is completed. Any other riding may come between the intervals. If even the cool-down is a second short, credit for the others is only tested.
- If the whole plan was ridden and any reading is lost, no interval is called skipped or shortened.
- In an open ride with every reading so far clearly on target, no interval is called skipped or shortened. The next effort and everything after it are unknown, and have no `at`.
- The easy intervals before that effort that haven't begun are unknown too, apart from a planned stop. That needs each reading to be nearer to its own target than to an unlike neighbor's.
- What a rider who gives up is credited with is only tested.
- Extra rests between back-to-back efforts are only tested, unless the ride has ended with nothing lost.
- For open rides, two things are only tested. One is that the intervals so far are completed where they were ridden. The other is an effort that both pauses and runs over, just before a planned stop.

**Lost readings**
- An interval isn't called skipped or shortened if its missing time would fit in the readings lost between its matched neighbors. In an open ride, it's never called either before a later interval has been matched.
- A missing interval isn't called skipped if it could be completed in the readings lost from an uncompleted effort that was seen just before or after it.
- Of two efforts back to back, the first isn't called skipped or shortened if it was on target for its whole time from the start of its `at`, and lost readings could then complete the second before any later interval. If it has a break in it or no `at`, or the gap is further along the block, that's only tested.
- Readings lost before the first matched effort don't hide a short effort, if they're too few to complete it. Nor do they hide a skipped one, if they're too few for an attempt. That's proved for an ended ride that loses no others, and has no room for the whole plan even counting them. For an open ride it's only tested.
- Which gap a missing effort is put in, and how the others are then numbered, are only tested.

**Rests between efforts**

These only apply once the efforts on both sides have been matched.
- A rest is completed if its whole time lies between them, and every reading there arrived and isn't too hard for it.
- By the clock, a rest's verdict and `rested` field follow from its rested time and lost readings, as "Reading a report" says.
- The rested time has every second between the efforts that's stopped, or whose smoothed power is gentle enough. It has no lost reading, and no second of another interval. Of the other seconds, only those with a gentle reading can count, and which of them do is only tested.
- The clock changes no other interval's verdict, no fade and no log. It never adds blame, or turns `shortened` into `skipped`.

**The report**
- Every interval has one line, in the plan's order. The lines' times are in order, and don't overlap.
- Every lost reading is in some line, which shows it as unknown time and counts it as nothing else. A `pause` line is nothing but zeros, and an `unknown` line nothing but lost readings.
- An interval's line is written from its verdict after going by the clock, and ends with any `rested` time.
- The averages, and the line for an open ride's unheard end, are only tested.

**The fade**
- A rider who keeps to the plan, with every effort at 95% of its target or more and none called skipped or shortened, never gets `fade began`, whatever is lost. With nothing lost, they don't get `fade possible` either. In an open ride, the readings must be clearly on target.
- It's never `fade began` if an effort from that point on is unknown, or `fade none` unless the last effort is called completed.
- If the last effort is called skipped or shortened, it's `fade began` or `fade possible`.
- An ended ride with nothing lost always gets `fade none` or `fade began`.
- Which low power is a fade, where it begins, and that a later effort's power has no part in whether one was held, are only tested. So is the rule that lost readings don't cause a fade for a rider who was short or weak somewhere. Rule 8 in NOTES.md gives a rare case where they still do.

**The log**
- A log is worked out from its rider's own settings, plans and saved readings, as they all stood at one moment. A rider's line in `SQUAD` comes from their log alone. Neither command changes any data.
- Each ride that was found is listed once, under its own day. It's reviewed as `REPORT` would review it, or is `no_plan` or `no_fitness` just when that can't be done. Finding the rides that began on those days is only tested.
- A ride's result, `completed` counts and fade follow from that review, and its work and lost time from its readings. An ended ride with nothing lost is never `unknown`.
- Every planned day counts exactly once, as "Reading a log" says. The total's rides, work and lost time add up those of all the rides.
- `power` is rounded to the nearest whole percentage, with halves rounded up. The sums that go into it are only tested.
- Also only tested are `faded`, the order of the lines, that `SQUAD` lists every rider, the limits of 92 days and 500 rides, and that bikes are answered meanwhile.

**Saved readings**
- No change to the store alters or removes a reading, removes or shrinks a ride, changes an ended ride's length or reopens it, or saves a reading outside its ride. These are also checked at each write.
- A signed, well-formed datagram is taken unless it passes a limit or contradicts what's saved. Its readings are then in its ride, and a ride reads back just as it's saved.
- Right after `RIDER` or `REKEY`, no datagram is refused as `full`. That each key gets just 20,000 rides is only tested.
- A bike is only told `OK` once the store has committed that change. That the store keeps it through a crash is the library's promise, which is only tested here.

**Who may do what**
- No command runs until the library has accepted a token on that connection, and nothing else on the coach's port can look at saved data.
- No command adds to a ride or changes one. A datagram changes nothing but its own rider's rides, and only if its MAC matches that rider's current key.
- A bike is only sent its own MAC and a fixed word. Whether its datagram is refused, and why, doesn't depend on another rider's readings, rides or key, unless the store itself fails. Whoever holds a rider's key can still test guesses at that rider's readings, by whether they get `ERR conflict`.
- The proofs take the library's word for tokens, HMAC and the store, and say nothing of what a reply's timing gives away. That a wrong MAC gets no reply is only tested.
