# streaks
Counts how many periods in a row a goal was met, with a quota, rest periods, earned skips and an allowance for activity that's reported late. Time off can be booked, and the goal changed, as it runs. A period is any Int that you choose, such as the number of a day, a week or a build. The package reads no clock and no files.

Add it to a program with `stet add DIR habits/streaks`, where DIR is this folder.

```stet
import habits/streaks { Activity, Rules, Tracker }

fn main() {
  rules = Rules {
    quota: 20,
    pattern: [:work, :work, :work, :work, :work, :rest, :rest],
    skip_every: 2,
    max_skips: 3,
    allowance: 1,
  }

  var tracker = Tracker(rules, now: 0)
  tracker.record(Activity { period: 0, amount: 25 })

  tracker.advance(to: 2)
  tracker.record(Activity { period: 1, amount: 20 })  // This is late, but within the allowance.
  tracker.record(Activity { period: 2, amount: 5 })

  status = tracker.status()
  Console.print("streak {status.current}, skips {status.skips}, {status.needed} to go")
}
```
That prints `streak 2, skips 1, 15 to go`. demo/main.stet follows a reading habit for three weeks.

**Keep a log from the start,** as "Keeping a log" shows. You'll need it to change the settings, or to recover from a wrong clock.

## Rules
| Field | Default | Meaning |
|-|-|-|
| `quota` | 1 | The total that a period needs, at least 1. Amounts add up within a period, and don't carry over. |
| `pattern` | no rest | Work and rest periods, repeating, with the first item at period 0. If you count days from 1970, that's a Thursday. |
| `skip_every` | no skips | A skip is earned whenever the streak reaches a multiple of this, which is at least 1. |
| `max_skips` | no limit | The most skips that can be held. |
| `allowance` | 0 | How many periods late activity may be reported. |

A number that's out of range panics, so check one from a user with `Positive.of(n)` or `NonNegative.of(n)`.

- The current period and the `allowance` periods before it are *open*. They take activity, and never break a streak.
- Each period that meets the quota adds one to the streak, even a rest period.
- A work period that closes short is a *miss*. The misses between two met work periods are one *gap*.
- If the skips in hand cover the whole gap, the streak goes on, and they're spent when the next work period is met. If the gap outgrows them, the streak ends, and they're all kept for the next one.

## Time off and new goals
Import `TimeOff` and `GoalChange` too. A call that's refused fails with a `ScheduleRefusal`, and changes nothing.
```stet
tracker.book_time_off(TimeOff { first: 7, last: 18 })  // Both ends are included.
tracker.cancel_time_off(TimeOff { first: 17, last: 18 })
tracker.change_goal(GoalChange { from: 21, quota: 30, pattern: rules.pattern })
tracker.withdraw_goal_change(from: 21)
```
- Time off is rest, whatever the pattern says. It can be booked late, within the allowance.
- Its activity stays. A met period becomes a met rest period, so a gap that it had paid for waits for the next met work period.
- A goal holds until the next change starts. Changes may be made in any order, and a second for the same period replaces the first. Every pattern has its first item at period 0.
- A change can be withdrawn until its period begins. The goal before it then holds until the next change starts, and a change that it had replaced doesn't come back. Changing back to the old goal isn't the same: that's still a change, so it ends one that's later made for an earlier period.
- A change may start in the current period, which is then judged by the new quota and pattern. All that's recorded in it counts, even what was over the old quota.
- A change never lowers the streak. So once the current period is met, a quota above its total is refused with `:would_fall_short`, even in a rest period. That has the period, its total and the quota that you asked for. Start such a change from the next period.
- Each period is judged by its own goal, even if it's reported after another has started. The streak, the record, the skips, a gap and time off all carry over.
- `tracker.rules` stays what the tracker started with, so ask `scheduled` about a period.

## What rest promises
**A rest period is never a miss and never spends a skip, whether or not it's met.** That goes for time off too. But resting can still leave you with a shorter streak later, in two ways:
- **A day off can save a streak, which then spends a skip that the next one would have had.** With `skip_every: 2`, meet 0, 1, 4, 6 and 7. The first streak ends with its skip kept, that covers 5, and the streak is 3. With 2 booked off, the skip covers 3 instead, so missing 5 ends the streak. It's then 2, with a record of 3. Meeting a rest period can do the same, since that also makes a streak that skips are spent on.
- **Making rest of a met period joins the gaps on either side of it,** since only a met work period ends a gap. With `skip_every: 1` and `max_skips: 1`, meet 0 and 2 and move to 4, and the streak is 2. If 2 is booked off after it's met, or made rest by a new pattern, 1 and 3 are one gap. That's too wide, so the streak in 4 is 0, with 1 skip kept.

## Calls
| Call | What it does |
|-|-|
| `Tracker(rules, now)` | Starts with no activity. |
| `Tracker.from_history(rules, activities, now)` | Starts from a log in any order, as if all of it had been on time. It has no time off and no changes of goal. |
| `Tracker.from_scheduled_history(rules, activities, time_off, goal_changes, now)` | Does the same with a schedule, which may reach into the past. Of two changes for one period, the later in the list wins. Leave out time off that was canceled, and changes that were withdrawn along with any that they had replaced. A range that ends before it begins fails with `:backward`. |
| `advance(to)` | Moves to a period. Call it whenever time may have passed, before you record or read. It fails with `WentBack` for an earlier period. Moving forward is final, so see "A wrong clock". |
| `record(activity)` | Adds an amount to an open period, or fails with `:too_late`, `:too_early` or `:negative_amount`. |
| `book_time_off(range)` | Makes open or future periods rest, or fails with `:too_late` or `:backward`. Bookings may overlap or repeat. |
| `cancel_time_off(range)` | Has future periods follow their pattern again, or fails with `:already_begun` or `:backward`. It may cover part of a booking, several or none. |
| `change_goal(change)` | Sets the quota and the pattern from the current period or a future one. It fails with `:already_begun` for an earlier period, or with `:would_fall_short` if it starts in the current one, which is met and has less than the new quota. |
| `withdraw_goal_change(from)` | Takes back the change that starts in a future period, and does nothing if there's none. It fails with `:already_begun` for the current period or an earlier one. |
| `status()` | Returns the fields below. |
| `needed_in(period)` | Returns what a period still needs, or none if it's closed. |
| `scheduled(period)` | Returns a period's `quota` and its `kind`, which is `:work`, `:rest` or `:time_off`, or none if it's closed. Time off wins over rest. |
| `first_open()` | Returns the earliest period that takes activity. |

| Status | Meaning |
|-|-|
| `current`, `longest` | The streak and the record. |
| `confirmed_longest` | The record among closed periods. |
| `skips`, `gap` | The skips in hand, and how many of them are held for misses that are still to be paid for. |
| `needed` | What the current period still needs. |
| `next_due` | The first work period that the streak needs and that's still short, the `amount` that it lacks, and whether you `can_skip` it. It's none only if no work period is left. |

`current` and `longest` pass over an open period that's short. So if yesterday is short and today is met, today extends the streak, and that's revised if yesterday closes with no skip to cover it. **Base awards on `confirmed_longest`,** which never goes down unless you build a new tracker.

`skips` and `gap` wait for such a period. Today neither earns nor spends a skip until yesterday is met or closes. The periods before a new tracker's first are open and short too, so its first skips can show up to `allowance` periods late.

To save a tracker, use `json.encode` or `bytes.encode`. Read it back with `json.decode_strict` or `bytes.try_decode`. Plain `json.decode` skips names that it doesn't know, so it takes a misspelled `skip_every`, `max_skips` or `schedule` for none. Read `Rules` and `Activity` strictly too, or a misspelled field gets its default. A saved tracker holds only its rules, a tally, the open periods and the schedule from those on, so its size doesn't grow with its history.

Earlier releases' saves are still read. They kept no more than the quota for the current period, so only that much counts toward a higher one, or shows as the total in `:would_fall_short`. In turn, those releases refuse a save whose current period is over its quota, in either form. One from before there were schedules also refuses any bytes that this one writes. In JSON it refuses a schedule if it reads strictly, and otherwise drops it.

Calls take longer with a longer pattern, more open periods that have activity, or more bookings and changes that haven't closed. They don't with a longer jump, a longer booking or a change that's further away.

## Keeping a log
A tracker forgets closed periods, so neither it nor its save has enough to build another from. Keep these beside it, past ones included, and save them with it:
- Every activity that `record` took.
- All the time off that was booked, less the periods that were then canceled.
- Every change of goal that was taken, in order. When one is withdrawn, drop all that you have for its period.

This does all three. It needs `NonNegative`, `TimeOff` and `GoalChange` imported too.
```stet
data Habit {
  tracker: Tracker,
  activities: List<Activity> = [],
  time_off: List<TimeOff> = [],
  changes: List<GoalChange> = [],
}

// Each of these calls the tracker first, so a call that's refused isn't logged.
fn Habit.record(edit self, activity: Activity) {
  @tracker.record(activity)
  @activities.push(activity)
}

fn Habit.book_time_off(edit self, range: TimeOff) {
  @tracker.book_time_off(range)
  @time_off.push(range)
}

fn Habit.cancel_time_off(edit self, range: TimeOff) {
  @tracker.cancel_time_off(range)

  // Keep what each booking has on either side of the range.
  var kept = List<TimeOff>()
  for TimeOff { first, last } in @time_off {
    if first < range.first {
      kept.push(TimeOff { first, last: min(last, range.first - 1) })
    }

    if last > range.last {
      kept.push(TimeOff { first: max(first, range.last + 1), last })
    }
  }

  @time_off = kept
}

fn Habit.change_goal(edit self, change: GoalChange) {
  @tracker.change_goal(change)
  @changes.push(change)
}

fn Habit.withdraw_goal_change(edit self, from: Int) {
  @tracker.withdraw_goal_change(from)
  @changes.retain(change => change.from != from)  // This drops those that it replaced, too.
}

fn Habit.rebuild(edit self, rules: Rules, now: Int) {
  @tracker = Tracker.from_scheduled_history(rules, @activities, @time_off, @changes, now)
}
```

## Changing the settings
To change the allowance, `skip_every` or `max_skips`, build a new tracker from the whole log. Keep the quota and the pattern of `tracker.rules`, since those judge the periods before the first change of goal. Don't use `from_history` for this, as it would lose the schedule.
```stet
fn Habit.change_allowance(edit self, allowance: NonNegative) {
  @rebuild(Rules { ..@tracker.rules, allowance }, @tracker.now)
}
```
**A rebuilt tracker is a new one, so other settings can give it a lower confirmed record.** They apply to the whole past. A longer allowance reopens periods: with a streak of 190 that's all confirmed, an allowance of 7 leaves the streak at 190 and the confirmed record at 183. A shorter allowance or fewer skips can end the streak itself. Don't take back awards that you've already made. Keep your own list of them, so that none is made twice either.

## A wrong clock
**Moving forward is final.** A tracker can't tell a wrong clock from a long absence. One wrong reading closes every period that it passes, which can end the streak, and the tracker then refuses the real date. So check a long jump before you make it, by asking the user or a clock that you trust. Choose what's long for your periods. Here it's more than 7, and a shorter wrong jump can still end a streak.
```stet
// Returns false, and doesn't move, if the user should be asked whether the date is right.
fn Habit.catch_up(edit self, today: Int, is_confirmed: Bool = false) -> Bool {
  if today > @tracker.now.saturating_add(7) and not is_confirmed { return false }
  @tracker.advance(to: today)
  true
}
```
If the tracker has already moved, build a new one from the log, in the real period. **Confirm that date first.** `WentBack` alone isn't enough, since the earlier reading may be the wrong one, and this would then take real activity out of the log.
```stet
// Returns the activity that was logged for periods that haven't really begun.
fn Habit.recover(edit self, today: Int) -> List<Activity> {
  misdated = @activities.filter(activity => activity.period > today)
  @activities.retain(activity => activity.period <= today)
  @rebuild(@tracker.rules, today)
  misdated
}
```
- Activity that has the wrong date, or that was refused meanwhile, can still count. Add it to the log under its real period, and rebuild.
- Time off and changes of goal keep the periods that they were given. Cancel or withdraw any that came from the wrong date.
- This is a new tracker too, so its confirmed record may be lower than the one that the wrong date gave.
- Without a log, the only way back is a save from before the jump, which lacks whatever was done since.

## What's proved
These hold for all rules, and for any series of calls on a tracker that's new or built from a log, including calls that change its schedule. They don't cover a tracker from an earlier release's save, except where they say "any save". Rest includes time off.

**The spec's rules,** as a caller sees them in one status and the next (proved.stet):
- Time passing changes neither the streak, the record nor the skips, unless a work period closes short. So an open period never breaks a streak, and a rest period costs nothing when it closes.
- Recording activity never lowers the streak or the record. Recording it for a rest period never lowers `skips` or `gap`.
- Skips are spent only on a whole gap, once no open period can widen it. At most one goes on each miss, and the streak goes on.
- A miss ends the streak exactly when the gap outgrows the skips, and then none in hand is lost.
- Advancing many periods at once gives the same status as advancing one at a time.
- A streak never carries on across more misses than there are skips in hand. Every miss since the streak's last met work period is in `gap`, whatever was done in the rest periods among them.
- The whole status depends only on the skip settings, the allowance, the current period, and each period's total, its quota and whether it's rest. So among calls that were taken, a late report counts the same as a timely one, and order makes no difference. Order can still decide which calls are taken: with a quota of 20, a change to 30 from today is taken before today's 20 is recorded, and refused after.
- With no more activity and no change to the schedule, the streak is whole for as long as the `next_due` period is open. It survives that period closing exactly when `can_skip` says so.
- Booking, canceling, changing the goal or withdrawing a change never alters what a closed period counted for. The call leaves the streak and the record alone, unless a lower quota makes the current period met, which adds one to the streak.
- Of those calls, only a booking or a change from the current period can alter `skips` or `gap`. That can cost the streak later: making rest of a met period reopens the gap that it paid for, and the next miss adds to that gap.
- A change from the current period is taken unless that period is met and its total is below the new quota, and then the refusal gives that period, total and quota. If it's taken, the period has the new quota and pattern, and stays time off if it was. All its activity counts toward the new quota.
- A change makes no difference to an earlier period's quota, its kind or what it needs, even if its activity is reported afterwards.
- Once a change is withdrawn, the status and every period's quota, kind and needed amount are as if no change had been made for its period, whatever calls came in between.
- Withdrawing alters neither the streak, the record, the skips nor the gap, nor any period before the one that it names.
- A rest period is never due, and costs nothing when it closes. Met or not, it's never a miss and never spends a skip. That doesn't say that a streak is as long with rest as without it (see "What rest promises").

**The numbers and the calls:**
- Every field of the status, and each period's needed amount, quota and kind, is what you get by reading all the accepted activity, bookings, cancellations and changes that weren't withdrawn, one period at a time (definition.stet).
- `skips` is never more than `max_skips`, and the confirmed record never goes down. Both hold for a tracker from any save.
- `record`, `advance` and the four calls that change the schedule refuse exactly what's described above, and a refusal changes nothing. `from_history` refuses just a log with future or negative activity, and `from_scheduled_history` just that or a backward range. The reason that each of them gives is true, and a new goal is `:already_begun` just when it starts before the current period.
- A tracker keeps no time off for a closed period, and no change of goal whose last period has closed.
- Nothing overflows, and a call panics only if a count passes 2^63 - 1. Building `Rules` or a `GoalChange` with a number that's out of range still panics in your own code.
- Turning a tracker into its saved fields and back loses nothing, and is refused only if its record or its skips are above 2^62. Those fields come back the same through `json.try_decode` and `bytes.try_decode` (saving.stet).

## What's checked at run time
Reading a saved tracker refuses a missing field other than `skip_every`, `max_skips` and `schedule`, a number that's out of range, more skips than `max_skips` once the gap is paid for, a gap that's wider than `max_skips`, counts that contradict each other, activity outside the open periods or above a past period's quota, and a schedule that's out of order or has a part that concerns only closed periods. It can't tell whether the numbers were really earned.

## What's only tested
- The whole trip from a tracker to JSON or bytes and back, whose two halves are proved separately, and reading with `json.decode_strict`.
- That earlier releases' saves are still read, and that a missing or misspelled field is refused (tests/saving.tests).
- That a save has no trace of a withdrawn change, in either form (tests/model.tests).
- That no call takes longer for a long booking or a distant change (tests/schedule.tests and test/large_schedule.stet).
- The examples of keeping a log, changing the settings and dealing with a wrong clock, exactly as they're shown (tests/readme.tests).
- The two ways in which rest can leave a shorter streak (tests/schedule.tests).
- The wording of refusals, and which reason is given when two apply.
- That definition.stet means what "Rules" says above, such as when a skip is earned. The tests compare every field with a slow model that's written separately (tests/model.tests).
