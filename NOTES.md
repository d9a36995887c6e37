# Notes

## Open questions
- **Should rule 7 also cover a ride with no lost readings?** Such rides were to keep their reports, so it doesn't, though a few of them break it. The alignment drops a few seconds of riding that a pause cuts off from the rest of an interval, so `7s@100 2m@0 53s@100` for a one-minute rest is `shortened`. And until a ride has ended, a long warm-up or rest can read as a skipped effort.
- **Should a gap that's too short to complete an effort put a fade in doubt?** Assumed not. But it could hide a short attempt, or the timing of an effort that really was skipped. The report can then call the last effort skipped and say `fade began`, of a rider who fell short earlier and recovered.

## Rules that must always hold
1. My intervals are matched in the order that the coach planned them.
2. No second of my ride counts toward two intervals.
3. A lost reading is shown as unknown. It never counts as resting or as riding, and I'm not said to have skipped or shortened an interval if enough readings were lost at its place in the ride for me to have done it.
4. My targets come from my fitness setting on the day of the ride. A setting for a later day never changes them.
5. A reading that the server has confirmed is never lost or changed, however datagrams are repeated or reordered.
6. Only my bike can add to my rides, and only the coach can read them.
7. If I rode every interval in full and in order, I'm never said to have skipped or shortened one, whatever readings were lost, and however much longer I warmed up, rested, paused or cooled down.
8. Lost readings alone never make the report say `fade began`.
9. Lost readings never count toward completing an interval.

## Other rules
- There's one coach. Every token opens the same catalog and the same riders.
- The datagram is our own, so a real bike needs an adapter.
- An interval that's ridden for its whole time but under its target is completed, if the effort was still recognizably that interval's. It counts toward fading.
- A backdated fitness setting is a correction, so it changes the targets of rides from that day on.
- An assignment keeps the workout as it was when it was assigned. To pass on an edit, assign it again.
- A ride is whatever the bike sends under one start time. Each ride on a day is aligned with that day's plan by itself, and one that passes midnight belongs to the day that it began.
- The bike's clock is trusted. A ride with a wrong date is saved under that date.
- Not pedaling is a pause, even during an easy interval. To let the rider stop, give that interval a target of 0.
- A hard interval counts from 70% of its target up, and an easy one within 30% of the fitness setting either side of its target. Neither reaches past halfway to the neighboring intervals of the other kind.
- An attempt is a quarter of the interval, but at least 3 seconds, and 20 seconds always does. Anything less leaves it skipped.
- Time beyond an interval's planned length is extra. Under 10 seconds between intervals gets no line, unless a reading in it is lost.
- Where identical efforts can't be told apart by timing, and no gap could hide them, the missing ones are taken to be the last. A rest that's about long enough to hold the next effort and the rest after it is taken as skipping that effort.
- A gap holds as many missing efforts as could be completed in it end to end, with no time allowed for rests. Glimpses of an effort in the gap count toward its length. Where there's a choice, as few efforts as possible are renumbered.
- An effort is like an interval if it fits that one's length as well as its own, and its power is at most 5 percentage points further from the target.
- If any reading is lost and the ride could be the whole plan, an interval that would be skipped or shortened is unknown.
- If a ride with lost readings hasn't ended, its unheard rest counts as a gap too. So a missing effort is taken to be still to come, if the efforts that were seen can take earlier numbers.
- A hard interval isn't held if it's skipped or shortened, or ends under 95% of the rider's best one that ride (or of the target, if that's less). Low power alone is a fade only if it lasts a minute in all, or falls under 90%.
- A fade is only `possible` if it isn't found again with each gap filled as the plan asked, or if an effort is unknown and there was room to ride it unheard after the last one.
