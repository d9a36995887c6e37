# Notes

## Open questions
- **Does a stop part two efforts if a later one overruns?** The rule for stops says not, but rule 20 allows for no such exception. Assumed that rule 20 wins for a rider who attempts every effort with just its planned rest, so she gets what pedaling those rests would give.
- **Does the rule for stops hold if a few readings are lost in the warm-up?** It's meant for rides with nothing lost, but rule 11 outranks that. So it holds if they're too few to complete any effort, and it shows an effort that was cut short.
- **Does rule 21 cover giving up partway through an effort?** Assumed not, since the rule for giving up needs each interval to have lasted its time. So a ramp that's ridden 4% over, and left in the middle of a step, can still have its first step `skipped`.

## Rules that must always hold
1. My intervals are matched in the order that the coach planned them.
2. No second of my ride counts toward two intervals.
3. A lost reading is shown as unknown. It never counts as resting or as riding, and I'm not said to have skipped or shortened an interval if enough readings were lost at its place in the ride for me to have done it. If I really cut an effort short, a gap that's too short to complete an effort may still leave me falsely blamed for another interval.
4. My targets come from my fitness setting on the day of the ride. A setting for a later day never changes them.
5. A reading that the server has confirmed is never lost or changed, however datagrams are repeated or reordered.
6. Only my bike can add to my rides, and only the coach can read them. Whoever holds my key may still learn, by `ERR conflict`, that a datagram contradicts what's saved, and so can find my readings by guessing.
7. If I rode every interval in full and in order, or every one so far of a ride that's under way, I'm never said to have skipped or shortened one, whatever readings were lost, and however much longer I warmed up, rested, paused or cooled down. README.md gives the one limit that the owner has allowed, for a pause in an ended ride. Among back-to-back efforts, this rule wins over rule 11.
8. Lost readings alone never make the report say `fade began`. If I really cut an effort short, a gap that's too short to complete an effort may still bring a false fade.
9. Lost readings never count toward completing an interval.
10. I'm never said to have completed an interval that follows an effort that's still to come. If I've left the plan, the numbers are a best guess until the ride ends, and an effort with a long stop in it may be taken for two.
11. A few readings lost in my warm-up never hide an effort that I plainly cut short. But if the effort back to back with it ran over by as much, and each one's power counts for the other, the ride could be the whole plan. Rule 7 then wins, and the short effort is `unknown`.
12. A new key always lets my bike start a ride, and every confirmed reading is still there.
13. Under way, if I've ridden every interval so far in full, in order and at its power, running over never gets me blamed, or credited with one that I haven't begun. If the plan has a stop next and I stop for that long after completing an effort, that's the stop, and not a pause in running over.
14. My log never disagrees with my reports, and the squad's line for me depends on nobody else's data.
15. Every planned day counts exactly once in a log's total, so `done`, `partial`, `unknown` and `no_ride` add up to `planned`.
16. Bikes are still answered while a long log is being worked out.
17. Asking for a log, or for the squad's, changes no data.
18. If my report shows a rest's whole time between its two efforts, and I spent it stopped or pedaling gently, that rest is `completed`. By rule 9, the readings have to show that I did.
19. Going by the clock never changes what's said of my efforts, my fade or my log.
20. In an ended ride with nothing lost, if I attempt every effort in turn, with just its planned rest, my efforts and my fade are the same whether I pedaled those rests or stopped.
21. In an ended ride with nothing lost, if I keep to the plan's times and near its targets, and then give up, I'm credited with just the efforts that I rode.
22. Whether I held an effort never depends on my power in a later one. That power can still decide which riding is matched with which effort.

## Other rules
- There's one coach. Every token opens the same catalog and the same riders.
- The datagram is our own, so a real bike needs an adapter.
- An interval that's ridden for its whole time but under its target is completed, if the effort was still recognizably that interval's. It counts toward fading.
- A backdated fitness setting is a correction, so it changes the targets of rides from that day on.
- An assignment keeps the workout as it was when it was assigned. To pass on an edit, assign it again.
- A ride is whatever the bike sends under one start time. Each ride on a day is aligned with that day's plan by itself, and one that passes midnight belongs to the day that it began.
- In data from a release that didn't count rides by key, all of a rider's rides count toward their present key.
- The bike's clock is trusted. A ride with a wrong date is saved under that date.
- Not pedaling is a pause, even during an easy interval, though it counts toward a rest's `rested` time. To let the rider stop in any other easy interval, give it a target of 0.
- Lost readings are never part of a rest's `rested` time. An easy interval between an under and an effort is a rest.
- A rest that's partly pedaled has a stop in it if the stopped time would be an attempt at it, and its whole length then goes toward parting the efforts. Several easy intervals between two efforts are one rest for this, which is long enough once it would complete the first.
- A spell doesn't overrun its effort by running two seconds over, and a surge that's no attempt at any effort isn't a spell.
- For a rider who gives up, an interval's time runs between changes of power. Of efforts in a row at one power, the earlier gets its whole time first. Riding is easy if it counts for none of the efforts left, or is near a later easy target and over 10% under theirs.
- Riding is too hard for a rest if its stretch is above the range that counts for that interval, even a planned stop. Where a spell of such riding between the efforts begins or ends with readings that aren't above that range, those are still rested.
- A hard interval counts from 70% of its target up, and an easy one within 30% of the fitness setting either side of its target. Neither reaches past halfway to the neighboring intervals of the other kind.
- An easy interval whose target is above that of the effort just before it is an under too. So is one that follows an under as closely, since it would be if that under were planned hard. An under counts as an effort in every rule here, except those of the fade.
- An attempt is a quarter of the interval, but at least 3 seconds, and 20 seconds always does. Anything less leaves it skipped.
- If an ended ride with nothing lost would be blamed for an interval, but its readings have every interval in full and in order, each is completed at the earliest place where it fits.
- An ended ride's timing gives way if that lets more efforts be found and completed, but not to split an effort that ran over, or to join two short ones. If a ride ends a few seconds into a long effort, those seconds may be taken for a later sprint that they'd complete.
- An interval that's too short to be completed takes time from the start of the next one of its kind, if nothing comes between them and the riding is at least as near to its own target. The rest after an effort takes any such riding that counts for it.
- A missing interval is unknown if it could be completed in the readings lost from a short effort next to it. So is a missing one beside it.
- Time beyond an interval's planned length is extra. Under 10 seconds between intervals gets no line, unless a reading in it is lost.
- In an ended ride, where identical efforts can't be told apart by timing, and no gap could hide them, the missing ones are taken to be the last. A rest that's about long enough to hold the next effort and the rest after it is taken as skipping that effort.
- An effort's whole time isn't taken as heard, when the next one has a gap, if that needs riding from after 20 seconds of easing off.
- A gap holds as many missing efforts as could be completed in it end to end, with no time allowed for rests. Glimpses of an effort in the gap count toward its length. Where there's a choice, as few efforts as possible are renumbered.
- An effort is like an interval if it fits that one's length as well as its own, and its power is at most 5 percentage points further from the target.
- A gap that's too short to complete an effort doesn't put a fade in doubt, though it could hide a short attempt, or the timing of an effort that really was skipped.
- If any reading is lost and the ride has room for every interval's whole time, an interval that would be skipped or shortened is unknown. So it is if there's only room to complete them all, or if a gap may hide the interval beside it. In those two cases an effort keeps its verdict if README.md's rule for short efforts applies, or if it's missing and too few readings are lost in all for an attempt at it.
- Under way, a missing effort that could be either in a gap or still to come is still to come. An effort that's still going on, or paused, may yet be as long as any other. If the rider eases off where the next effort should follow with no rest, the effort is `unknown` until a later interval is matched or the ride ends.
- A ride under way has kept to the plan if each interval so far could have been completed, at a power that's nearer to its target than to any unlike effort's that comes later or just before. Any of them may run on for any time, through pauses and gaps. Then an interval that would be skipped or shortened is unknown.
- An interval's own power is also nearer to its target than to that of an unlike interval next to it, or next but for planned stops. Targets within 5% of each other are alike. If a ride under way has kept to those powers, no interval is matched with riding from another one's turn, apart from two seconds for a change of gear.
- A hard interval isn't held if it's skipped or shortened, or ends under 95% of the rider's best one so far (or of the target, if that's less). Low power alone is a fade only if it lasts a minute in all, or falls under 90%.
- For a fade, an effort next to an under goes by its own readings, and not by a level that it may share with the under. One that runs into the next effort is smoothed by itself.
- A fade is only `possible` if it isn't found again with each gap filled as the plan asked, and again with each filled at the next level that was seen. So it is if an effort is unknown and there was room to ride it unheard after the last one.
- If no effort is skipped or shortened, and the ride could be the plan so far with every effort at 95% of its target or more, there's no fade. If any reading is lost, there may be a `possible` one.
- A rider's log is of their data as it stood when work on it began, so readings and corrections that arrive meanwhile show in the next one. `SQUAD` works out one rider's at a time.
