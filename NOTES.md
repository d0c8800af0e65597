# Notes

## Open questions
There are none.

## Rules that must always hold
1. A period that's still open never breaks my streak.
2. A rest period is never a miss and never spends a skip, whether or not it's met.
3. My skips are spent only when they cover the whole gap. If they can't, my streak ends and I keep them all.
4. Reporting late, within the allowance, gives me the same result as reporting on time, so long as the same calls were taken.
5. A tracker's confirmed record never goes down. One that's rebuilt is a new tracker, and may have a lower one.
6. A call that's refused changes nothing.
7. I never hold more skips than `max_skips`.
8. If I'm told that I can skip a period, and I report nothing more and don't change my schedule, missing it doesn't break my streak.
9. Booking, cancelling or changing my goal never alters what a closed period counted for, and the call never lowers my streak or my record.
10. A period of time off is never a miss and never spends a skip.
11. With the same skip settings, allowance and current period, my status depends only on each period's total, its quota and whether it's rest. Among the calls that were taken, when and in what order I reported, booked or changed things makes no difference.
12. A change that starts today leaves every earlier period with the quota and kind that it had, also when I report its activity afterwards.
13. Once I withdraw a change, every answer is as if I'd never made a change for that period.
14. Withdrawing never alters an open or closed period, my streak, my record or my skips.
15. The reason for a refusal is true, and I'm told "already begun" of a new goal only if it starts before today.

## Other rules
- `tracker.rules` stays what the tracker started with, so a save keeps that quota and pattern after their last period has closed.
- A period is open for as long as activity can be reported for it, so through the allowance too. The streak and the record can be revised when one closes short.
- A skip shows as earned or spent once no earlier work period is both open and short. No report and no passing of time takes that back. Making rest of the met period that paid for a gap, by time off or by a new pattern from today, does put its skips back in hand, with the gap unpaid.
- A new tracker takes late activity for periods before its first one, within the allowance. Those are open and short, so its first skips wait until they've closed, been met or been booked off. With `allowance: 7` and `skip_every: 2`, a perfect first week shows no skips, and the eighth day shows 4.
- Meeting the quota in a rest period adds to the streak, but doesn't end a gap. If the gap then grows too wide, the streak ends with the skips kept, and the rest period still counts toward the record.
- A new pattern that makes work of today's met rest period has it pay for the gap.
- A skip that a rest period earns while the hand is full and a gap is unpaid waits for the room that paying will make. Until then it isn't in `skips` and covers no miss, and it's forfeited if the streak ends first.
- When a streak breaks, its skips stay in hand for the next one. Progress toward the next skip starts again.
- A skipped period adds nothing to the streak.
- Refusing a name that a save doesn't know is the caller's choice, by `json.decode_strict`.
- Activity can't be taken back. To correct it, build a new tracker from the corrected log.
- A miss with no streak to protect uses no skip.
- A skip can't cover the gap just before the period that earns it. The gap is paid for first, which makes room under `max_skips`.
- A save's `skips` includes any that are waiting for room, so it can be above `max_skips` by as much as its `gap`.
- `can_skip` goes by the activity and the schedule so far, so a late report, or a change to the schedule before the due period, can change it. It counts a skip that will be in hand by then, even if `skips` doesn't show it yet.
- With no streak, `next_due` is never before the current period. It's none only if no work period is left.
- A period of time off keeps its goal's quota, which is what it takes to meet it.
- A range that's backward and also begins too soon is refused as backward.
- A log's time off is checked before its activity, so a log with both faults is refused for the backward range.
