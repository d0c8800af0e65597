# Notes

## Open questions
SPEC.md leaves these open. Each has the answer that the package gives today.
- **How long is a period "still open"?** For as long as activity can be reported for it, so through the allowance too. A streak is never shown as broken while a late report could still save it. The price is that the streak and the record can be revised when an open period closes short, so there's also a confirmed record that never goes down.
- **When does a skip show as earned or spent?** Once no earlier work period is both open and short, since until then a gap could grow or the streak could end. So `skips` can trail the streak by up to the allowance, but it's never taken back.
- **Does meeting the quota in a rest period count?** Yes, it adds to the streak like any other period.
- **Does a met rest period end a gap?** No, since paying for the gap there would have a rest period spend a skip. The gap runs on to the next met work period. If it grows too wide first, the streak ends with the skips kept, and the rest period still counts toward the record.
- **What happens to skips when a streak breaks?** They stay in hand for the next streak, since they weren't spent. Progress toward the next skip starts again.
- **Does a skipped period add to the streak?** No. A streak counts only the periods whose quota was met.

## Rules that must always hold
1. A period that's still open never breaks my streak.
2. Resting never costs me a skip or my streak, and meeting the quota in a rest period spends no skip.
3. My skips are spent only when they cover the whole gap. If they can't, I keep them all.
4. Reporting late, within the allowance, gives me the same result as reporting on time.
5. My confirmed record never goes down.
6. A call that's refused changes nothing.
7. I never hold more skips than `max_skips`.
8. If I'm told that I can skip a period, and report nothing more, missing it doesn't break my streak.

## Other rules
- Activity can't be taken back. To correct it, build a new tracker from the corrected log.
- A new tracker takes late activity for periods before its first one, within the allowance. Those are open and short, so its first skips show only once they've closed or been met.
- A miss with no streak to protect uses no skip.
- A skip can't cover the gap just before the period that earns it. The gap is paid for first, which makes room under `max_skips`.
- A skip that's earned in a rest period, with a full hand and a gap to pay for, waits for the room that paying will make. Until then it isn't in `skips` and covers no miss, and it's forfeited if the streak ends first. A save counts it in its `skips`.
- `can_skip` goes by the activity so far, so a late report for an earlier period can change it. It counts a skip that will be in hand by then, even if `skips` doesn't show it yet.
- With no streak, `next_due` is never before the current period. It's none if the pattern is all rest.
