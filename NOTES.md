# Notes

## Open questions
SPEC.md leaves these open. Each has the answer that the package gives today.
- **How long is a period "still open"?** For as long as activity can be reported for it, so through the allowance too. A streak is never shown as broken while a late report could still save it. The price is that the streak and the record can be revised when an open period closes short, so there's also a confirmed record that never goes down.
- **When does a skip show as earned or spent?** Once no earlier work period is both open and short, since until then a gap could grow or the streak could end. So `skips` can trail the streak by up to the allowance, but it's never taken back.
- **Should short periods from before the streak hold back its skips too?** They do, since a late report could start the streak earlier and put a gap in it. So with `allowance: 7` and `skip_every: 2`, a new user's perfect first week shows no skips, though `can_skip` is true, and the eighth day shows 4. With an allowance that never runs out, none ever shows. The alternative is to show them at once, and let such a report take them back.
- **Does meeting the quota in a rest period count?** Yes, it adds to the streak like any other period.
- **Does a met rest period end a gap?** No, since paying for the gap there would have a rest period spend a skip. The gap runs on to the next met work period. If it grows too wide first, the streak ends with the skips kept, and the rest period still counts toward the record.
- **What if a rest period earns a skip while the hand is full and a gap is unpaid?** The skip waits for the room that paying will make. Until then it isn't in `skips` and covers no miss, and it's forfeited if the streak ends first. The alternative is to forfeit it at once, but then a late report for a rest period could lower `skips`.
- **What happens to skips when a streak breaks?** They stay in hand for the next streak, since they weren't spent. Progress toward the next skip starts again.
- **Does a skipped period add to the streak?** No. A streak counts only the periods whose quota was met.
- **Should a save refuse a name that it doesn't know?** That's left to the caller's choice of `json.decode_strict`. Plain `json.decode` reads a misspelled `skip_every` or `max_skips` as none. The package could refuse it either way, but then no later release could add a field that this one would still read.

## Rules that must always hold
1. A period that's still open never breaks my streak.
2. Resting never costs me a skip or my streak, and meeting the quota in a rest period spends no skip.
3. My skips are spent only when they cover the whole gap. If they can't, my streak ends and I keep them all.
4. Reporting late, within the allowance, gives me the same result as reporting on time.
5. My confirmed record never goes down.
6. A call that's refused changes nothing.
7. I never hold more skips than `max_skips`.
8. If I'm told that I can skip a period, and report nothing more, missing it doesn't break my streak.

## Other rules
- Activity can't be taken back. To correct it, build a new tracker from the corrected log.
- A new tracker takes late activity for periods before its first one, within the allowance. Those are open and short, so its first skips show only once they've closed or been met.
- A miss with no streak to protect uses no skip.
- A skip can't cover the gap just before the period that earns it. The gap is paid for first, which makes room under `max_skips`.
- A save's `skips` includes any that are waiting for room, so it can be above `max_skips` by as much as its `gap`.
- `can_skip` goes by the activity so far, so a late report for an earlier period can change it. It counts a skip that will be in hand by then, even if `skips` doesn't show it yet.
- With no streak, `next_due` is never before the current period. It's none if the pattern is all rest.
