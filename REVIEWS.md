# Reviews

## 2027-01-06, at c768e4d
**No bug was found.**

### What was tried
All of it went through a separate program that added the package with `stet add`.
- About 610,000 random calls agreed with a model written for this review. They mixed late reports, bookings, cancellations, changes from today, shuffled logs and saves in both forms, with periods, quotas and amounts at the ends of an Int.
- Saves by three earlier releases (160ea6e, f9ca0d0 and 76721b8) were all read. The last two give the same answers as this one for the calls that they had. The first differs only in `skips`, `gap` and `next_due`, whose rules have changed since.
- A save that's cut short anywhere, or written twice, is refused. No change to one byte of a binary save caused a panic, though 2% were read, as there's no checksum.
- A log of a million periods builds in under 0.1 s, and doesn't slow later calls. A pattern of 525,600 periods, 50,000 bookings made in reverse, and 20,000 periods that all stay open each took under 5 s.
- The README's examples and the demo run as described.

### For the owner to decide
README.md or NOTES.md names each of these gaps, so none is counted as a bug. Each could hurt a user, and the worst is first. Settings that aren't given are the defaults.

1. **Whether today's goal can be raised depends on what was reported first.** This is the open question in NOTES.md.
   - *Late can do worse than timely.* Quota 20, allowance 1. Meet 0, and in period 1 read 20 and ask for quota 30 from 1. If the 20 is recorded first, the change is refused, and in period 3 the streak is 2. If the 20 is recorded in period 2, the change is taken, and in period 3 the streak is 0. SPEC.md says that late activity gives the same result as timely activity, and NOTES.md's rules 4 and 11 give no exception.
   - *A typing slip can't be undone today.* Quota 20, with 12 recorded. Change to 3 from today, meaning 30. A change to 30, or back to 20, is now refused, and today closes as met. The ticket says that a second change for the same period replaces the first.
   - *The refusal doesn't say why.* It reads "period 0 has already begun, as the current period is 0", although a change may start then. It's also given on a rest period that was met.
2. **Making rest of a met period can cost the streak later.** A skip every 1, at most 1. Meet 0 and 2, and miss 1 and 3. In period 4 the streak is 2. But if period 2 was booked off after it was met, or made rest by a pattern from that day, the streak is 0. You asked for this for bookings. It now also happens to someone who only edits their pattern, and rule 2 says that resting never costs a streak.
3. **Going back a release can make saves unreadable, even if no goal was changed.** Quota 20. Record 25 today, and save. The release before this one (76721b8) refuses both forms. A release from before schedules (f9ca0d0) drops time off without a word under plain `json.decode`: meet 0, book 1 to 5, save, read it there and move to 6, and the streak is 0 and not 1.
4. **On the day of an upgrade, a quota that was really met can be refused.** Quota 20. Record 35 and save with 76721b8, which keeps 20. Read that here, and a change to 30 from today is refused. With no old save in between, it's taken.

## 2027-01-06, a second review, at a86fa0c
**No bug was found.** The code is the same as at c768e4d, and the four gaps above still stand.

### What was tried
This review looked where the first didn't, again through separate programs.
- Every calendar of up to 8 periods (met or not, work or time off), under 12 skip settings, agreed with a model written from the README and the notes. Those 1,048,560 cases were also compared in pairs that differ in one period, or in `max_skips`.
- 40,000 saves by the release that the first review left out (b79ee35) were read in both forms. Only `gap` and `next_due` ever differ, and only with rest periods and a `max_skips`, where 4b47965 changed the rule.
- A caller's own record, with 500 trackers in a list and in a map, was saved by b79ee35 and by 76721b8, and read here in both forms. A caller that has run `stet accept` gets `old-bytes` errors on upgrading from b79ee35, which the command that they suggest clears. From 160ea6e it gets 12, which weren't followed further.
- A JavaScript build of a caller gave the native answers for 20,000 logs with schedules, saved in both forms, with periods near 2^31, 2^53 and the ends of an Int.
- Bad JSON for `Rules`, `Activity`, `TimeOff` and `GoalChange` (out of range, null, fractional, repeated or missing) is refused with the field's name, and doesn't panic.
- `stet release` passes, as does a caller's `stet prove deps`.
- Two large sizes at once are slow only in the ways that the README names. A year of minutes, with a pattern as long and every other one missed, builds in 16 s. Stepping through 200,000 changes of goal takes 42 s in all, and 100,000 periods that all stay open take 188 s, with a status after each. That's under 2 ms a step on average. A million tied activities, bookings and changes build in under 0.1 s.

### For the owner to decide
Each follows from rules that README.md or NOTES.md gives, so none is counted as a bug. The worst is first. Settings that aren't given are the defaults.

1. **One wrong clock reading ends the streak and locks the tracker.** Allowance 1. Meet 0 to 99, and advance to 464, as a phone that's a year fast would. The streak is 0, and both advancing to 100 and recording for it are refused. Only a log or an older save brings it back, and the README doesn't tell a caller to keep either.
2. **The README's way to change a setting can lower the confirmed record,** which awards are to be based on, and which rule 5 says never goes down.
   - Meet 0 to 99 and move to 100: it's 100. Build again from the same log with allowance 7, and it's 93, and is back at 100 in period 107.
   - Book 100 to 109, meet the rest of 0 to 199, and move to 200: the streak and the confirmed record are 190. The README names `from_history` for changing the allowance, and that has no schedule, so with allowance 1 they're 90 and 100. `from_scheduled_history` keeps the streak, but the caller needs its own log of bookings and goals, as a tracker forgets the closed ones.
3. **A planned change can't be withdrawn.** Quota 20. Plan 30 from 7, and take it back the only way there is, with 20 from 7. Then change to 10 from today (0), and read 12 a day. The quota goes back to 20 in period 7, and the streak of 7 is 0 in period 8.
4. **A sick day or an extra day's work can leave a shorter streak later.** It saves an earlier streak, which spends the skip that the next one would have had. Unlike the first review's gap 2, no met period is made rest.
   - A skip every 2. Meet 0, 1, 4, 6 and 7: the streak is 3. With 2 booked off, it's 2, though rule 2 says that resting never costs a streak.
   - Five work periods and two of rest, and a skip every 5. Meet 0 to 4, 15, 16 and 18: the streak is 3. Meet the rest period 12 as well, and it's 1.
