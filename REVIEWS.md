# Reviews

## 2027-01-07, at a5c4d35
I ran the built server on real sockets, and found five bugs. Each is in the report of a rider who stops or barely pedals between efforts, which the last ticket says that riders often do. Each ride gets the right verdicts if its rests are pedaled at 100 W.

Nothing went wrong with:
- The ticket's cases, the edges of a rest's time and power, and rests with lost readings.
- Odd dates, durations, names and datagrams, the limits on their size, and the largest rides. About 360,000 random plans and rides brought no panic.
- A wrong token, another rider's key, a replaced key, repeats, two bikes that contradict each other at once, and two coaches at once.
- A kill and a restart, a second server on the same data, data behind a link, and each `state` file cut short. The server refused to start, or gave the same totals.

Below, the fitness setting is 200 W, `3:00@220` is three minutes of readings at 220 W, and `@?` is lost. A ride has ended, unless it says otherwise. `three` is `easy:5m@55 hard:3m@110 easy:2m@50 hard:3m@110 easy:2m@50 hard:3m@110 easy:5m@50`.

### Bugs, worst first
**1. A tiring rider who stops for her rests gets `fade none`, and credit for an effort that she cut in half.**
- Input: `three`, ridden as `5:00@110, 3:00@220, 2:00@0, 1:30@220, 2:00@0, 1:30@220, 5:00@100`.
- Right: 4 and 6 are `shortened`, both rests are `completed`, and the last line is `fade began interval=4 at=11:30`. Each stop is just the planned rest, and NOTES.md says that timing doesn't give way to join two short efforts.
- Seen: 3, 4 and 5 are `skipped`, then `6 hard completed plan=3:00@220W at=10:00-15:00 ridden=3:00@220W paused=2:00` and `fade none`. The log has `completed=2/3` and `fade=none`.
- It's common. I rode four such efforts in all 70 ways where each lasts 3:00, 2:30, 2:00, 1:30 or 1:00 and none is longer than the one before. With the rests stopped, 41 rides had a wrong verdict for an effort, and 21 of those said `fade none`. With the rests at 15 W or 100 W, none did.

**2. An effort that's ridden in full is `skipped`, with a false fade, if a longer one beside it is cut short.**
- Input: `easy:5m@55 hard:1m@110 easy:1m@50 hard:5m@110 easy:1m@50 hard:1m@110 easy:5m@50`, ridden as `5:00@110, 1:00@220, 1:00@20, 3:00@220, 1:00@20, 1:00@220, 5:00@100`.
- Right: 4 is `shortened` with 3:00 ridden, 5 and 6 are `completed`, and it's `fade none`. She rested for the planned minute, and then held the last effort.
- Seen: `4 hard shortened plan=5:00@220W at=7:00-12:00 ridden=4:00@220W off-target=1:00`, 5 and 6 are `skipped`, and `fade began interval=4 at=12:00`. The log has `completed=1/3` and `fade=began`.
- It happens with stops too. Ride `easy:10m@60 hard:15s@110 easy:15s@50 hard:15s@110 easy:15s@50 hard:5m@110 easy:5m@50` as `10:00@120, 0:15@220, 0:15@0, 0:15@220, 0:15@0, 3:30@220, 5:00@100`. Then 3, 4 and 5 are `skipped` where they should be `completed`, and the fade begins at 4 instead of 6.

**3. A rider who sits out a middle effort is said to have skipped the last one, and to have faded.**
- Input: `three`, ridden as `5:00@110, 3:00@220, 7:00@0, 3:00@220, 5:00@100`.
- Right: 4 is `skipped`, 6 is `completed`, and it's `fade none`. She rode 6 at its planned time. By NOTES.md, a rest that's about long enough to hold the next effort and the rest after it is taken as skipping that effort.
- Seen: `4 hard completed plan=3:00@220W at=15:00-18:00 …`, 6 is `skipped`, and `fade began interval=6`.

**4. An effort that's ridden in full, with one pause, is `shortened` after a very gentle rest.**
- Input: `easy:5m@55 hard:4m@105 easy:2m@50 hard:3m@110 easy:2m@50 hard:2m@115 easy:2m@50 hard:1m@125 easy:5m@50`, ridden as `5:00@110, 4:00@210, 2:00@100, 3:00@220, 2:00@10, 0:20@230, 1:00@0, 1:40@230, 2:00@100, 1:00@250, 5:00@100`.
- Right: 6 is `completed` with `ridden=2:00@230W paused=1:00`, and the log says `done`. README.md only lets a pause cut off a few seconds, and 20 is an attempt at any interval.
- Seen: `6 hard shortened plan=2:00@230W at=17:20-19:00 ridden=1:40@230W`. The log says `partial` and `completed=3/4`.

**5. A sprint that's cut short vanishes, and the whole rests on both sides of it are `skipped`.**
- Input: `easy:5m@50 hard:15s@180 easy:2m@50 hard:15s@180 easy:2m@50 hard:5m@100 easy:5m@50`, ridden as `5:00@100, 0:15@360, 2:00@0, 0:07@360, 2:00@10, 5:00@200, 5:00@100`.
- Right: 4 is `shortened`, since by NOTES.md a quarter of an interval is an attempt, and 3 and 5 are `completed`. That's the answer if the second rest is at 0 W.
- Seen: 3, 4 and 5 are `skipped`, followed by `extra at=5:15-9:22 ridden=2:07@29W paused=2:00`.

### For the owner to decide
README.md or NOTES.md allows each of these, but they could mislead a coach.
- **In an open ride, stopping for every rest hides every effort but the first.** Ride `three` as planned, with both rests at 0 W and no `END`. Efforts 4 and 6 are `unknown`, 8:00 to 21:00 is `extra`, and rest 3 is `completed` at 21:00-23:00, in the cool-down. The log has `completed=1/3`, and keeps it if the bike never sends `END`.
- **Ten lost seconds can make a whole effort `skipped`, and bring a false fade** (rules 3 and 8). Ride `easy:5m@55 hard:1m@120 easy:15s@50 hard:5m@105 easy:15s@50 hard:1m@110 easy:5m@50` as `5:00@110, 1:00@240, 0:15@100, 2:30@210, 0:05@100, 0:10@?, 1:00@220, 5:00@100`. Then 6 is `skipped`, with `fade began interval=4 at=10:00`. Of 3,000 rides with one halved effort and one short gap, 10 had a false verdict for an effort or a false fade.
- **A bike that restarts, or is ridden for a moment, adds to `faded`.** A workout that's ridden in full but split between two rides gives `faded=2`. A 20-second ride before a perfect one gives `done=1` and `faded=1`.
- **Over-unders that are all ridden at the under's power are `done`.** Ride `easy:5m@55`, `hard:1m@105 easy:1m@95` twice and `easy:5m@50` as `5:00@110, 4:00@190, 5:00@100`. The log's only sign is `power=90%`.

## 2027-01-07, a second look, at 5f93dc1
The code is the same as above, so I looked at riders who pedal through their rests but don't hold their targets exactly. I ran about 50,000 made-up rides through the built server, and found four more bugs. In the first three, a rider who is a little off target gives up early, and her efforts get later numbers than they should.

I saw no bug in:
- Rides of 16 common workouts with lag, noise, drift or moments of coasting, or with an extra surge in the warm-up or cool-down. Of about 3,300 noisy rides, ended or open, 8 got a fade or an unexpected verdict, which I took for the rare cases that README.md allows.
- One effort cut short, sat out, paused or run over, or giving up early, all at just the targets. That includes ramps with steps of 1% to 6%.
- 5,000 open rides that kept to the plan, with any intervals running over. Each interval so far was completed where it was ridden.
- A command cut off by a closed connection, commands sent together, riders whose names begin alike, and a log's edges at midnight on a leap day.
- 24 long logs at once, with a fitness setting changed meanwhile. All gave the same total, and a bike waited 13 ms at most.
- Eight-hour rides that change every few seconds, against 200 intervals. Each report took under a second.
- Failing disk writes. The bike got `ERR down`, and after a restart the ride before it had its whole length.

The notation is as above.

### Bugs, worst first
**6. A rider who starts a rising workout 5% too hard, and gives up before its last effort, is credited with that effort and gets `fade none`.**
- Input: `easy:10m@55 hard:10m@90 easy:5m@50 hard:10m@95 easy:5m@50 hard:10m@100 easy:5m@50`, ridden as `10:00@110, 10:00@189, 5:00@100, 10:00@199, 5:00@100`.
- Right: 2 and 4 are `completed`, 6 is `skipped`, and it's `fade began interval=6`. She rode 1 to 5 at just their planned times, each within 5% of its target, and the ride ended at the second when 6 was due. That's the answer at 187 W and 197 W.
- Seen: 2 and 3 are `skipped`, then `6 hard completed plan=10:00@200W at=25:00-35:00 ridden=10:00@199W` and `fade none`. The log has `fade=none`. Without `END`, 1 to 5 are rightly `completed`.
- A ramp does the same at 4% over. Ride `easy:5m@50 hard:1m@100 hard:1m@106 hard:1m@112 hard:1m@118 hard:1m@124 hard:1m@130 easy:5m@50` as `5:00@100, 1:00@208, 1:00@220, 1:00@232, 1:00@244, 1:00@256, 5:00@100`. The first step is `skipped`, the top one that she never reached is `completed`, and it's `fade none`.

**7. A warm-up step that's ridden 7% too hard is taken for the first effort, which hides that the rider gave up.**
- Input: `easy:5m@50 easy:3m@80 easy:2m@50 hard:8m@90 easy:3m@50 hard:8m@90 easy:5m@50`, ridden as `5:00@100, 3:00@171, 2:00@100, 8:00@180, 5:00@100`.
- Right: 4 is `completed` at 10:00-18:00, 6 is `skipped`, and it's `fade began interval=6`. Whatever is said of the step, she rode 4 at just its planned time, length and power, and no effort after it. That's the answer with the step at 170 W.
- Seen: 2 and 3 are `skipped`, then `4 hard shortened plan=8:00@180W at=5:00-8:00 ridden=3:00@171W`, 5 is `shortened`, 6 is `completed` at 10:00-18:00, and it's `fade none`.

**8. Intervals that were ridden exactly as planned are `skipped` or `shortened`, if the rider is weak in a later one and then gives up.**
- Input: `easy:10m@60 hard:1m@100 easy:1m@50 hard:1m@100 easy:4m@50 hard:5m@110 easy:10m@50 hard:20m@100 easy:10m@50`, ridden as `10:00@120, 1:00@200, 1:00@100, 1:00@200, 4:00@100, 5:00@200, 10:00@100`.
- Right: 1 to 7 are `completed`, 8 is `skipped`, the fade begins at 17:00, and the log has `completed=3/4`. The first 17 minutes are the plan to the watt and the second. Then 6 was ridden in full at 91%, which by NOTES.md completes it. That's the report at 202 W.
- Seen: 2 is `skipped`, and 3, 5, 6, 7 and 8 are `shortened`. It's `fade began interval=6 at=12:00`, when she was just on target. The log has `completed=1/4`.
- Two efforts are enough. Ride `easy:10m@60 hard:2m@115 easy:3m@50 hard:3m@110 easy:10m@45` as `10:00@120, 2:00@218, 10:00@90`. Then 2, ridden in full at 95%, is `skipped`, 4 is `shortened`, and the log has `completed=0/2`.

**9. Readings lost in one effort make the whole effort just before it `shortened`, if the cool-down is short.**
- Input: `easy:5m@50 hard:3m@110 hard:5m@105 easy:5m@50`, ridden as `5:00@100, 3:00@210, 2:00@200, 3:00@?, 4:00@100`.
- Right: 2 is `completed`, or at worst `unknown`, and the log says `unknown`. All three of its minutes arrived, at 95% of its target. README.md says that an interval is `unknown` if lost readings could change the answer, and they do: with them at 200 W, 2 is `completed` and the log says `done`.
- Seen: `2 hard shortened plan=3:00@220W at=5:00-7:00 ridden=2:00@210W` and `fade possible interval=2 at=7:00`. The log says `partial` and `completed=0/2`. With a five-minute cool-down, 2 is `completed`.

### For the owner to decide
README.md or NOTES.md allows each of these, but they could mislead a coach.
- **A rider whose last effort is her best can be said to have faded from the first second of her first.** Ride `three` with its efforts as `3:00@200`, `3:00@205` and `2:15@250, 0:45@208`. She averages 200, 205 and 240 W, and gets `fade began interval=2 at=5:00`. Three efforts at 200 W are `fade none`, but one false reading of 2,500 W in the middle of the last brings the same fade.
- **In a tempo workout, ordinary rests and cool-downs are unders.** Ride `easy:10m@55 hard:20m@75 easy:5m@60 hard:20m@75 easy:10m@60` as `10:00@110, 20:00@150, 5:00@115, 20:00@150, 10:00@110`. The rest and the cool-down are `skipped`, for being 5 W and 10 W too gentle.
- **A planned stop is `skipped` if the rider spins through it.** Plan `three` with its rests as `easy:2m@0`, and ride them at 70 W. Both are `skipped`, with no `rested`. That's too hard for them by NOTES.md, though a rider might call it pedaling gently (rule 18).
- **In an open ride, efforts at 94% can all pass for a long warm-up.** Ride bug 7's workout as `5:00@100, 3:00@160, 2:00@100, 8:00@170, 3:00@100, 8:00@170, 5:00@100`, with no `END`. Then 10:00 to 34:00 is `extra`, and the log has `completed=0/2`. With `END`, or at 171 W, it's `done`.
