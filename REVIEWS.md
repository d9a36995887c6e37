# Reviews

## 2027-01-07, at a5c4d35
I ran the built server on real sockets, and found five bugs. Each is in the report of a rider who stops or barely pedals between efforts, which the last ticket says that riders often do. Each ride gets the right verdicts if its rests are pedaled at 100 W.

Nothing went wrong with:
- The ticket's cases, the edges of a rest's time and power, and rests with lost readings.
- Odd dates, durations, names and datagrams, the limits on their size, and the largest rides. About 360,000 random plans and rides brought no panic.
- A wrong token, another rider's key, a replaced key, repeats, two bikes that contradict each other at once, and two coaches at once.
- A kill and a restart, a second server on the same data, data behind a link, and each `state` file cut short. The server refused to start, or gave the same totals.

Below, the fitness setting is 200 W, `3:00@220` is three minutes of readings at 220 W, and `@?` is lost. A ride has ended, unless it says otherwise. `three` is `easy:5m@55 hard:3m@110 easy:2m@50 hard:3m@110 easy:2m@50 hard:3m@110 easy:5m@50`.

### Bugs, worst first
**1. A tiring rider who stops for her rests gets `fade none`, and credit for an effort that she cut in half.**
- Input: `three`, ridden as `5:00@110, 3:00@220, 2:00@0, 1:30@220, 2:00@0, 1:30@220, 5:00@100`.
- Right: 4 and 6 are `shortened`, both rests are `completed`, and the last line is `fade began interval=4 at=11:30`. Each stop is just the planned rest, and NOTES.md says that timing doesn't give way to join two short efforts.
- Seen: 3, 4 and 5 are `skipped`, then `6 hard completed plan=3:00@220W at=10:00-15:00 ridden=3:00@220W paused=2:00` and `fade none`. The log has `completed=2/3` and `fade=none`.
- It's common. I rode four such efforts in all 70 ways where each lasts 3:00, 2:30, 2:00, 1:30 or 1:00 and none is longer than the one before. With the rests stopped, 41 rides had a wrong verdict for an effort, and 21 of those said `fade none`. With the rests at 15 W or 100 W, none did.

**2. An effort that's ridden in full is `skipped`, with a false fade, if a longer one beside it is cut short.**
- Input: `easy:5m@55 hard:1m@110 easy:1m@50 hard:5m@110 easy:1m@50 hard:1m@110 easy:5m@50`, ridden as `5:00@110, 1:00@220, 1:00@20, 3:00@220, 1:00@20, 1:00@220, 5:00@100`.
- Right: 4 is `shortened` with 3:00 ridden, 5 and 6 are `completed`, and it's `fade none`. She rested for the planned minute, and then held the last effort.
- Seen: `4 hard shortened plan=5:00@220W at=7:00-12:00 ridden=4:00@220W off-target=1:00`, 5 and 6 are `skipped`, and `fade began interval=4 at=12:00`. The log has `completed=1/3` and `fade=began`.
- It happens with stops too. Ride `easy:10m@60 hard:15s@110 easy:15s@50 hard:15s@110 easy:15s@50 hard:5m@110 easy:5m@50` as `10:00@120, 0:15@220, 0:15@0, 0:15@220, 0:15@0, 3:30@220, 5:00@100`. Then 3, 4 and 5 are `skipped` where they should be `completed`, and the fade begins at 4 instead of 6.

**3. A rider who sits out a middle effort is said to have skipped the last one, and to have faded.**
- Input: `three`, ridden as `5:00@110, 3:00@220, 7:00@0, 3:00@220, 5:00@100`.
- Right: 4 is `skipped`, 6 is `completed`, and it's `fade none`. She rode 6 at its planned time. By NOTES.md, a rest that's about long enough to hold the next effort and the rest after it is taken as skipping that effort.
- Seen: `4 hard completed plan=3:00@220W at=15:00-18:00 …`, 6 is `skipped`, and `fade began interval=6`.

**4. An effort that's ridden in full, with one pause, is `shortened` after a very gentle rest.**
- Input: `easy:5m@55 hard:4m@105 easy:2m@50 hard:3m@110 easy:2m@50 hard:2m@115 easy:2m@50 hard:1m@125 easy:5m@50`, ridden as `5:00@110, 4:00@210, 2:00@100, 3:00@220, 2:00@10, 0:20@230, 1:00@0, 1:40@230, 2:00@100, 1:00@250, 5:00@100`.
- Right: 6 is `completed` with `ridden=2:00@230W paused=1:00`, and the log says `done`. README.md only lets a pause cut off a few seconds, and 20 is an attempt at any interval.
- Seen: `6 hard shortened plan=2:00@230W at=17:20-19:00 ridden=1:40@230W`. The log says `partial` and `completed=3/4`.

**5. A sprint that's cut short vanishes, and the whole rests on both sides of it are `skipped`.**
- Input: `easy:5m@50 hard:15s@180 easy:2m@50 hard:15s@180 easy:2m@50 hard:5m@100 easy:5m@50`, ridden as `5:00@100, 0:15@360, 2:00@0, 0:07@360, 2:00@10, 5:00@200, 5:00@100`.
- Right: 4 is `shortened`, since by NOTES.md a quarter of an interval is an attempt, and 3 and 5 are `completed`. That's the answer if the second rest is at 0 W.
- Seen: 3, 4 and 5 are `skipped`, followed by `extra at=5:15-9:22 ridden=2:07@29W paused=2:00`.

### For the owner to decide
README.md or NOTES.md allows each of these, but they could mislead a coach.
- **In an open ride, stopping for every rest hides every effort but the first.** Ride `three` as planned, with both rests at 0 W and no `END`. Efforts 4 and 6 are `unknown`, 8:00 to 21:00 is `extra`, and rest 3 is `completed` at 21:00-23:00, in the cool-down. The log has `completed=1/3`, and keeps it if the bike never sends `END`.
- **Ten lost seconds can make a whole effort `skipped`, and bring a false fade** (rules 3 and 8). Ride `easy:5m@55 hard:1m@120 easy:15s@50 hard:5m@105 easy:15s@50 hard:1m@110 easy:5m@50` as `5:00@110, 1:00@240, 0:15@100, 2:30@210, 0:05@100, 0:10@?, 1:00@220, 5:00@100`. Then 6 is `skipped`, with `fade began interval=4 at=10:00`. Of 3,000 rides with one halved effort and one short gap, 10 had a false verdict for an effort or a false fade.
- **A bike that restarts, or is ridden for a moment, adds to `faded`.** A workout that's ridden in full but split between two rides gives `faded=2`. A 20-second ride before a perfect one gives `done=1` and `faded=1`.
- **Over-unders that are all ridden at the under's power are `done`.** Ride `easy:5m@55`, `hard:1m@105 easy:1m@95` twice and `easy:5m@50` as `5:00@110, 4:00@190, 5:00@100`. The log's only sign is `power=90%`.
