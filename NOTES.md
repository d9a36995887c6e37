# Notes
README.md defines the words that are used here, and lists the matching's known limits.

## Rules that must always hold
1. My intervals are matched in the order that the coach planned them, and no second of my ride counts toward two.
2. My targets come from my fitness setting on the day of the ride. A setting for a later day never changes them.
3. A reading that the server has confirmed is never lost or changed, however datagrams are repeated or reordered, and whenever my key is replaced.
4. A new key always lets my bike start a ride.
5. Only my bike can add to my rides, and only the coach can read them. Whoever holds my key may still find my readings by guessing, since a datagram that contradicts them gets `ERR conflict`.
6. A lost reading is shown as unknown. It never counts as resting or as riding, so it never helps to complete an interval.
7. I'm not said to have skipped or shortened an interval if enough readings were lost at its place in the ride for me to have done it. Lost readings alone never make the report say `fade began`. Both have a known limit if I really cut an effort short.
8. If I rode every interval in full and in order, I'm never said to have skipped or shortened one, whatever readings were lost, and however much longer I warmed up, rested, paused or cooled down. The owner has allowed one known limit, for a pause in an ended ride.
9. A few readings lost in my warm-up never hide an effort that I plainly cut short. So the rules for stops apply despite them, if they're too few to complete any effort and those rules show a short one. But if the effort that's back to back with it ran over by as much, and each one's power counts for the other, the ride could be the whole plan. Rules 8 and 10 then win, and the short effort is `unknown`.
10. While my ride is open, I'm never said to have completed an interval that follows an effort that's still to come. If I've ridden every interval so far in full and in order, rule 8 protects those too. If each was also at its own power, running over never gets me blamed, or credited with one that I haven't begun. A pause after a completed effort, for as long as the zero interval that's planned next, is that interval. The known limits say what's left to a guess if I've left the plan.
11. If my report shows a rest's whole time between its two efforts, and the readings show that I spent it stopped or pedaling gently, that rest is `completed`. The clock decides only the rest's own line, and never my efforts, my fade or my log.
12. In an ended ride with nothing lost, if I attempt every effort in turn, with just its planned rest, my efforts and my fade are the same whether I pedaled those rests or stopped. That holds even if an effort overruns.
13. In an ended ride with nothing lost, if I keep to the plan's times and near its targets, and then give up, I'm credited with just the efforts that I rode. This doesn't cover giving up partway through an effort.
14. Whether I held an effort never depends on my power in a later one. That power can still decide which riding is matched with which effort.
15. My log never disagrees with my reports, and the squad's line for me depends on nobody else's data.
16. Every planned day counts exactly once in a log's total, so `done`, `partial`, `unknown` and `no_ride` add up to `planned`.
17. Asking for a log, or for the squad's, changes no data, and bikes are still answered meanwhile.

## Other rules
### Coaches, riders and rides
- There's one coach. Every token opens the same catalog and the same riders.
- The datagram is our own, so a real bike needs an adapter.
- The bike's clock is trusted. A ride with a wrong date is saved under that date, and one that passes midnight goes by the plan of the day that it began.
- A backdated fitness setting is a correction, so it changes the targets of rides from that day on.
- An assignment keeps the workout as it was when it was assigned. To pass on an edit, assign it again.
- In data from a release that didn't count rides by key, all of a rider's rides count toward their present key.
- A rider's log is of their data as it stood when work on it began, so readings and corrections that arrive meanwhile show in the next one. `SQUAD` works out one rider's at a time.

### What counts for an interval
- An effort counts from 70% of its target up, and an easy interval within 30% of the fitness setting either side of its target. Neither reaches past halfway to the neighboring intervals of the other kind. So an effort that's under its target can be completed, and still count toward a fade.
- An easy interval whose target is above that of the effort just before it is an under too.
- An attempt is a quarter of the interval, but at least 3 seconds, and 20 seconds always does. Anything less leaves it skipped.
- Not pedaling is a pause. It only counts toward a zero interval, or a rest's `rested` time.
- Riding is too hard for a rest if its stretch is above the range that counts for that interval, even a zero interval. Where a spell of such riding begins or ends with readings that aren't above that range, those are still rested.
- Time beyond an interval's planned length is extra. Under 10 seconds between intervals gets no line, unless a reading in it is lost.

### Matching
- Where riding could be for either of two intervals in a row, the earlier gets its time first. If it's too short to be completed, it takes time from the start of the next one of its kind, so long as nothing comes between them and the riding is at least as near to its own target. The easy interval just after an effort takes any such riding that counts for it.
- If an ended ride with nothing lost would be blamed for an interval, but its readings have every interval in full and in order, each is completed at the earliest place where it fits.
- An ended ride's timing gives way if that lets more efforts be found and completed, but not to split an effort that ran over, or to join two short ones.
- In an ended ride, where identical efforts can't be told apart by timing, and no gap could hide them, the missing ones are taken to be the last. A rest that's about long enough to hold the next effort and the rest after it is taken as skipping that effort.
- An effort is like an interval if it fits that one's length as well as its own, and its power is at most 5 percentage points further from the target.

### Stops
- A stop after an attempt at an effort only parts it from the next if each later spell of effort still has a planned effort that it doesn't overrun, or if rule 12 applies. Running two seconds over isn't overrunning, and a surge that's no attempt at any effort isn't a spell.
- A rest that's partly pedaled has a stop in it if the stopped time would be an attempt at it, and its whole length then goes toward parting the efforts. Several easy intervals between two efforts are one rest for this, which is long enough once it would complete the first.
- To show a skipped effort, a stop is taken as pedaling at the rest's target.

### Giving up
- Rule 13 needs each interval so far to have lasted its planned time, give or take a tenth or three seconds. The warm-up may run long, by less than the first effort's time. An interval's time runs between changes of power, and of efforts in a row at one power, the earlier gets its whole time first.
- Each effort's power has to count for it, and average within 10% of its target. Each easy interval's has to count for it, or be no more than 10% over its target.
- Only easy riding may follow. Riding is easy if it counts for none of the efforts left, or is near a later easy target and over 10% under theirs.

### Lost readings
- If any reading is lost and the ride has room for every interval's whole time, an interval that would be skipped or shortened is unknown. So it is if there's only room to complete them all, or if a gap may hide the interval beside it, unless it's an effort that's plainly short.
- An effort is plainly short if every reading arrived between the efforts seen on either side of it, or up to the ride's end after the last. Before the first, readings may be lost so long as they couldn't make up its time. A missing effort is plainly short if too few readings are lost in all for an attempt at it.
- A gap holds as many missing efforts as could be completed in it end to end, with no time allowed for rests. Glimpses of an effort in the gap count toward its length. Where there's a choice, as few efforts as possible are renumbered.
- A missing interval is unknown if it could be completed in the readings lost from a short effort next to it. So is a missing one beside it.
- Of two efforts back to back, the first is `completed` or `unknown` if its whole time was heard at a power that counts for it, and lost readings could then complete the second. Riding from after 20 seconds of easing off isn't part of that time. This reaches back to earlier efforts in the block that were heard in full, where no change of power shows that they ended early.

### Open rides
- An open ride has kept to the plan if each interval so far could have been completed, at a power that's nearer to its target than to any unlike effort's that comes later or just before. Any of them may run on for any time, through pauses and gaps. Then an interval that would be skipped or shortened is unknown.
- An interval's own power is also nearer to its target than to that of an unlike interval next to it, or next but for zero intervals. Targets within 5% of each other are alike. If the ride has kept to those powers, no interval is matched with riding from another one's turn, apart from two seconds for a change of gear.
- Where there's a choice, such a ride is read as the fewest intervals. So of two in a row at one power, the second is `unknown` until the rider moves on from both.
- A missing effort that could be either in a gap or still to come is still to come. An effort that's still going on, or paused, may yet be as long as any other. If the rider eases off where the next effort should follow with no rest, the effort is `unknown` until a later interval is matched or the ride ends.

### The fade
- The rider's best effort so far includes the one that's being measured. Low power alone is a fade only if it lasts a minute in all, or falls under 90%.
- An effort next to an under goes by its own readings, and not by a level that it may share with the under. One that runs into the next effort is smoothed by itself.
- If no effort is skipped or shortened, and the ride could be the plan so far with every effort at 95% of its target or more, there's no fade. If any reading is lost, there may be a `possible` one.
- A fade is only `possible` if it isn't found again with each gap filled as the plan asked, and again with each filled at the next level that was seen. So it is if an effort is unknown and there was room to ride it unheard after the last one.
- A gap that's too short to complete an effort doesn't put a fade in doubt, though it could hide a short attempt, or the timing of an effort that really was skipped.
