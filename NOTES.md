# Notes

## Open questions
There are none.

## Rules that must always hold
1. A period that's still open never breaks my streak.
2. A rest period, whether by my pattern or as time off, is never a miss and never spends a skip, met or not.
3. My skips are spent only when they cover the whole gap. If they can't, my streak ends and I keep them all.
4. With the same skip settings, allowance and current period, my status depends only on each period's total, its quota and whether it's rest. So among the calls that were taken, a late report counts the same as a timely one, and the order in which I reported, booked or changed things makes no difference.
5. A tracker's confirmed record never goes down. One that's rebuilt is a new tracker, and may have a lower one.
6. A call that's refused changes nothing, and its reason is true. I'm told "already begun" of a new goal only if it starts before today.
7. I never hold more skips than `max_skips`.
8. If I'm told that I can skip a period, and I report nothing more and don't change my schedule, missing it doesn't break my streak.
9. No change to my schedule alters what a closed period counted for, and the call never lowers my streak or my record. A new goal leaves every earlier period its quota and kind, even if I report its activity afterwards. A withdrawal alters no open period, nor my streak, my record or my skips.
10. Once I withdraw a change, every answer is as if I'd never made a change for that period.

## Other rules
- A skipped period adds nothing to the streak.
- A miss with no streak to protect uses no skip.
- A skip can't cover the gap just before the period that earns it. The gap is paid for first, which makes room under `max_skips`.
- A skip that a rest period earns while the hand is full and a gap is unpaid waits for the room that paying will make. Until then it isn't in `skips` and covers no miss, and it's forfeited if the streak ends first.
- A save's `skips` includes any that are waiting for room, so it can be above `max_skips` by as much as its `gap`.
- Once a skip shows as earned or spent, no report and no passing of time takes that back.
- A rest period that's met during a gap still counts toward the record if the gap then grows too wide.
- A new pattern that makes work of today's met rest period has it pay for the gap.
- A new tracker takes late activity and bookings for periods before its first one, within the allowance. Once those are all met or booked off, its first skips don't wait for them to close.
- `can_skip` goes by the activity and the schedule so far, so a late report, or a change to the schedule before the due period, can change it. It counts a skip that will be in hand by then, even if `skips` doesn't show it yet.
- With no streak, `next_due` is never before the current period.
- A period of time off keeps its goal's quota, which is what it takes to meet it.
- Activity can't be taken back. To correct it, build a new tracker from the corrected log.
- A range that's backward is refused as backward, even if it also begins too soon, or is in a log that also has bad activity.
