# Notes

## Open questions
SPEC.md is a brief, so these are guesses that the owner may want to change.
- **Is there one coach?** Assumed so. Every token opens the same catalog and the same riders.
- **What do the bikes speak?** No make is named, so the datagram is our own. A real bike needs an adapter.
- **Is an interval completed if it was ridden for its whole time, but under its target?** Yes, if the effort was still recognizably that interval's. The report gives its power beside the target, and it counts toward fading.
- **May the coach backdate a fitness setting?** Yes. It's taken as a correction, so it changes the targets of rides from that day on.

## Rules that must always hold
1. My intervals are matched in the order that the coach planned them.
2. No second of my ride counts toward two intervals.
3. A lost reading is shown as unknown. It never counts as resting or as riding, and I'm not said to have skipped or shortened an interval that I may have done while readings were lost.
4. My targets come from my fitness setting on the day of the ride. A setting for a later day never changes them.
5. A reading that the server has confirmed is never lost or changed, however datagrams are repeated or reordered.
6. Only my bike can add to my rides, and only the coach can read them.

## Other rules
- An assignment keeps the workout as it was when it was assigned. To pass on an edit, assign it again.
- A ride is whatever the bike sends under one start time. Each ride on a day is aligned with that day's plan by itself, and one that passes midnight belongs to the day that it began.
- The bike's clock is trusted. A ride with a wrong date is saved under that date.
- Not pedaling is a pause, even during an easy interval. To let the rider stop, give that interval a target of 0.
