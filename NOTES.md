# Notes

## Open questions
SPEC.md is a brief, so these are guesses that the owner may want to change.
- **Is there one coach?** Assumed so. Every token opens the same catalog and the same riders.
- **What do the bikes speak?** No make is named, so the datagram is our own. A real bike needs an adapter.
- **Is an interval completed if it was ridden for its whole time, but under its target?** Yes, if the effort was still recognizably that interval's. The report gives its power beside the target, and it counts toward fading.
- **May the coach backdate a fitness setting?** Yes. It's taken as a correction, so it changes the targets of rides from that day on.

## Rules that must always hold
1. My intervals are matched in the order that the coach planned them.
2. No second of my ride counts toward two intervals.
3. A lost reading is shown as unknown. It never counts as resting or as riding, and I'm not said to have skipped or shortened an interval if enough readings were lost at its place in the ride for me to have done it.
4. My targets come from my fitness setting on the day of the ride. A setting for a later day never changes them.
5. A reading that the server has confirmed is never lost or changed, however datagrams are repeated or reordered.
6. Only my bike can add to my rides, and only the coach can read them.

## Other rules
- An assignment keeps the workout as it was when it was assigned. To pass on an edit, assign it again.
- A ride is whatever the bike sends under one start time. Each ride on a day is aligned with that day's plan by itself, and one that passes midnight belongs to the day that it began.
- The bike's clock is trusted. A ride with a wrong date is saved under that date.
- Not pedaling is a pause, even during an easy interval. To let the rider stop, give that interval a target of 0.
- A hard interval counts from 70% of its target up, and an easy one within 30% of the fitness setting either side of its target. Neither reaches past halfway to the neighboring intervals of the other kind.
- An attempt is a quarter of the interval, but at least 3 seconds, and 20 seconds always does. Anything less leaves it skipped.
- Time beyond an interval's planned length is extra. Under 10 seconds between intervals gets no line, unless a reading in it is lost.
- Where identical efforts can't be told apart by timing, the missing ones are taken to be the last. A rest that's about long enough to hold the next effort and the rest after it is taken as skipping that effort.
- A gap holds as many missing efforts as could be completed in it end to end, with no time allowed for rests. Glimpses of an effort in the gap count toward its length. Where there's a choice, as few efforts as possible are renumbered.
- An effort is like an interval if it fits that one's length as well as its own, and its power is at most 5 percentage points further from the target.
- If any reading is lost and the ride could be the whole plan, an interval that would be skipped or shortened is unknown.
- If a ride with lost readings hasn't ended, its unheard rest counts as a gap too. So an effort that's still to come moves no others, and none is skipped unless an unlike one follows it.
- A hard interval isn't held if it's skipped or shortened, or ends under 95% of the rider's best one that ride (or of the target, if that's less). Low power alone is a fade only if it lasts a minute in all, or falls under 90%.
- A fade is only `possible` if it isn't found again with each gap filled as the plan asked, or if an effort is unknown and there was room to ride it unheard after the last one.
