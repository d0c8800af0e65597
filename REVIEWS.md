# Reviews

## 2027-01-06, at c768e4d
**No bug was found.**

### What was tried
All of it went through a separate program that added the package with `stet add`.
- About 610,000 random calls agreed with a model written for this review. They mixed late reports, bookings, cancellations, changes from today, shuffled logs and saves in both forms, with periods, quotas and amounts at the ends of an Int.
- Saves by three earlier releases (160ea6e, f9ca0d0 and 76721b8) were all read. The last two give the same answers as this one for the calls that they had. The first differs only in `skips`, `gap` and `next_due`, whose rules have changed since.
- A save that's cut short anywhere, or written twice, is refused. No change to one byte of a binary save caused a panic, though 2% were read, as there's no checksum.
- A log of a million periods builds in under 0.1 s, and doesn't slow later calls. A pattern of 525,600 periods, 50,000 bookings made in reverse, and 20,000 periods that all stay open each took under 5 s.
- The README's examples and the demo run as described.

### For the owner to decide
README.md or NOTES.md names each of these gaps, so none is counted as a bug. Each could hurt a user, and the worst is first. Settings that aren't given are the defaults.

1. **Whether today's goal can be raised depends on what was reported first.** This is the open question in NOTES.md.
   - *Late can do worse than timely.* Quota 20, allowance 1. Meet 0, and in period 1 read 20 and ask for quota 30 from 1. If the 20 is recorded first, the change is refused, and in period 3 the streak is 2. If the 20 is recorded in period 2, the change is taken, and in period 3 the streak is 0. SPEC.md says that late activity gives the same result as timely activity, and NOTES.md's rules 4 and 11 give no exception.
   - *A typing slip can't be undone today.* Quota 20, with 12 recorded. Change to 3 from today, meaning 30. A change to 30, or back to 20, is now refused, and today closes as met. The ticket says that a second change for the same period replaces the first.
   - *The refusal doesn't say why.* It reads "period 0 has already begun, as the current period is 0", although a change may start then. It's also given on a rest period that was met.
2. **Making rest of a met period can cost the streak later.** A skip every 1, at most 1. Meet 0 and 2, and miss 1 and 3. In period 4 the streak is 2. But if period 2 was booked off after it was met, or made rest by a pattern from that day, the streak is 0. You asked for this for bookings. It now also happens to someone who only edits their pattern, and rule 2 says that resting never costs a streak.
3. **Going back a release can make saves unreadable, even if no goal was changed.** Quota 20. Record 25 today, and save. The release before this one (76721b8) refuses both forms. A release from before schedules (f9ca0d0) drops time off without a word under plain `json.decode`: meet 0, book 1 to 5, save, read it there and move to 6, and the streak is 0 and not 1.
4. **On the day of an upgrade, a quota that was really met can be refused.** Quota 20. Record 35 and save with 76721b8, which keeps 20. Read that here, and a change to 30 from today is refused. With no old save in between, it's taken.
