# streaks
This Stet package counts how many periods in a row a goal was met, for habit trackers, build dashboards and attendance tools. You give it a quota and report activity. It tells you the streak, the record and what's needed to keep going. It allows for rest periods, time off, changes of goal and late reports, and long runs earn skips that can cover a miss.

A period is any Int that you choose, such as the number of a day, a week or a build. The package reads no clock and no files.

## Getting started
Make a program and add the package to it, where DIR is the full path of this folder.
```sh
stet new reading tool empty
cd reading
stet add DIR habits/streaks
```
Put this in src/main.stet.
```stet
import habits/streaks { Activity, Rules, Tracker }

fn main() {
  rules = Rules {
    quota: 20,
    pattern: [:work, :work, :work, :work, :work, :rest, :rest],
    skip_every: 2,
    max_skips: 3,
    allowance: 1,
  }

  var tracker = Tracker(rules, now: 0)
  tracker.record(Activity { period: 0, amount: 25 })

  tracker.advance(to: 2)
  tracker.record(Activity { period: 1, amount: 20 })  // This is late, but within the allowance.
  tracker.record(Activity { period: 2, amount: 5 })

  status = tracker.status()
  Console.print("streak {status.current}, skips {status.skips}, {status.needed} to go")
}
```
`stet run src/main.stet` prints `streak 2, skips 1, 15 to go`. For a longer example, demo/main.stet follows a reading habit for three weeks.

**Keep a log from the start,** as "Keeping a log" shows. You'll need it to change the settings, or to recover from a wrong clock.

## Everyday calls
A call that's refused changes nothing.

| Call | What it does |
|-|-|
| `Tracker(rules, now)` | Starts with no activity. |
| `advance(to)` | Moves to a period, or fails with `WentBack` for an earlier one. Call it whenever time may have passed, before you record or read. Moving forward is final, so see "A wrong clock". |
| `record(activity)` | Adds an amount to a period, or fails with `:too_late`, `:too_early` or `:negative_amount`. |
| `status()` | Returns the fields below. |
| `first_open()` | Returns the earliest period that takes activity. Those before it are closed. |
| `needed_in(period)` | Returns what a period still needs, or none if it's closed. |

## The status
| Field | Meaning |
|-|-|
| `current`, `longest` | The streak and the record. |
| `confirmed_longest` | The record among closed periods. **Base awards on this,** since it never goes down unless you build a new tracker. |
| `skips`, `gap` | The skips in hand, and how many of them are held for misses that are still to be paid for. |
| `needed` | What the current period still needs. |
| `next_due` | The first work `period` that the streak needs and that's still short, the `amount` that it lacks, and whether you `can_skip` it. It's none only if no work period is left. |

## Rules
The first two fields of `Rules` are the starting *goal*, and the other three are the *settings*.

| Field | Default | Meaning |
|-|-|-|
| `quota` | 1 | The total that a period needs, at least 1. Amounts add up within a period, and don't carry over. |
| `pattern` | no rest | Work and rest periods, repeating, with the first item at period 0. If you count days from 1970, that's a Thursday. |
| `skip_every` | no skips | A skip is earned whenever the streak reaches a multiple of this, which is at least 1. |
| `max_skips` | no limit | The most skips that can be held. |
| `allowance` | 0 | How many periods late activity may be reported. |

A number that's out of range panics, so check one from a user with `Positive.of(n)` or `NonNegative.of(n)`.

- The current period and the `allowance` periods before it are *open*. They take activity, and never break a streak.
- Each period that meets the quota adds one to the streak, even a rest period.
- A work period that closes short is a *miss*. The misses between two met work periods are one *gap*.
- If the skips in hand cover the whole gap, the streak goes on, and they're spent when the next work period is met. If the gap outgrows them, the streak ends, and they're all kept for the next one.

`current` and `longest` pass over an open period that's short. So if yesterday is short and today is met, today extends the streak, and that's revised if yesterday closes with no skip to cover it.

`skips` and `gap` wait for an open work period that's short, so today neither earns nor spends a skip until yesterday is met or closes. The periods before a new tracker's first are open and short too, so its first skips can show up to `allowance` periods late.

## Saving
Save a tracker with `json.encode` or `bytes.encode`, and read it back with `json.decode_strict` or `bytes.try_decode`. A save holds only the rules, a tally, the open periods and the schedule from those on, so its size doesn't grow with its history.

**Read JSON strictly.** Plain `json.decode` skips names that it doesn't know, so it takes a misspelled `skip_every`, `max_skips` or `schedule` for none. Read `Rules` and `Activity` strictly too, or a misspelled field gets its default.

Each save is checked as it's read, though that can't tell whether its numbers were really earned. It's refused if:
- A field other than those three is missing, a number is out of range, or its counts contradict each other.
- The gap, or the skips that are left once it's paid for, are above `max_skips`.
- It has activity outside the open periods, or above a past period's quota.
- Its schedule is out of order, or has a part that concerns only closed periods.

Earlier releases' saves are still read. Those from before a goal could start in the current period kept no more than the quota for it, so only that much counts toward a higher one, or shows as the total in `:would_fall_short`. In turn, those releases refuse a save whose current period is over its quota, in either form. One from before there were schedules also refuses any bytes that this one writes. In JSON it refuses a schedule if it reads strictly, and otherwise drops it.

## Time off and new goals
These calls change a tracker's *schedule*. They need `TimeOff` and `GoalChange` imported too.
```stet
tracker.book_time_off(TimeOff { first: 7, last: 18 })  // Both ends are included.
tracker.cancel_time_off(TimeOff { first: 17, last: 18 })
tracker.change_goal(GoalChange { from: 21, quota: 30, pattern: rules.pattern })
tracker.withdraw_goal_change(from: 21)
```

| Call | What it does | Its `ScheduleRefusal` |
|-|-|-|
| `book_time_off` | Makes open or future periods rest, whatever the pattern says. Bookings may overlap or repeat. | `:too_late` or `:backward` |
| `cancel_time_off` | Has future periods follow their pattern again. It may cover part of a booking, several or none. | `:already_begun` or `:backward` |
| `change_goal` | Sets the quota and the pattern from the current period or a future one, until the next change starts. | `:already_begun` for an earlier period, or `:would_fall_short` |
| `withdraw_goal_change` | Takes back the change that starts in a future period, if there is one. | `:already_begun` for the current period or an earlier one |

`tracker.rules` stays what the tracker started with, so ask `scheduled(period)` about a period. It returns the `quota` and the `kind`, which is `:work`, `:rest` or `:time_off`, or none if the period is closed. Time off wins over rest.

- Time off keeps its activity. A met period becomes a met rest period, so a gap that it had paid for waits for the next met work period.
- Changes of goal may be made in any order, and a second for the same period replaces the first. Every pattern has its first item at period 0.
- Each period is judged by its own goal, even if it's reported after another has started. The streak, the record, the skips, a gap and time off all carry over.
- If a change starts in the current period, all that's recorded in it counts, even what was over the old quota.
- A change never lowers the streak. So once the current period is met, even as rest, a quota above its total is refused with `:would_fall_short(period, total, quota)`. Start such a change from the next period.
- After a withdrawal, the goal before it holds until the next change starts, and a change that it had replaced doesn't come back. Changing back to the old goal isn't the same: that's still a change, so it ends one that's later made for an earlier period.

## Building from a log
`Tracker.from_history(rules, activities, now)` starts from a log in any order, as if all of it had been on time. It refuses future or negative activity, and has no time off and no changes of goal.

`Tracker.from_scheduled_history(rules, activities, time_off, goal_changes, now)` does the same with a schedule, which may reach into the past. Of two changes for one period, the later in the list wins. A range that ends before it begins fails with `:backward`.

## Keeping a log
A tracker forgets closed periods, so neither it nor its save has enough to build another from. Keep these beside it, past ones included, and save them with it:
- Every activity that `record` took.
- All the time off that was booked, less the periods that were then canceled.
- Every change of goal that was taken, in order. When one is withdrawn, drop all that you have for its period.

This does all three. It needs `NonNegative`, `TimeOff` and `GoalChange` imported too.
```stet
data Habit {
  tracker: Tracker,
  activities: List<Activity> = [],
  time_off: List<TimeOff> = [],
  changes: List<GoalChange> = [],
}

// Each of these calls the tracker first, so a call that's refused isn't logged.
fn Habit.record(edit self, activity: Activity) {
  @tracker.record(activity)
  @activities.push(activity)
}

fn Habit.book_time_off(edit self, range: TimeOff) {
  @tracker.book_time_off(range)
  @time_off.push(range)
}

fn Habit.cancel_time_off(edit self, range: TimeOff) {
  @tracker.cancel_time_off(range)

  // Keep what each booking has on either side of the range.
  var kept = List<TimeOff>()
  for TimeOff { first, last } in @time_off {
    if first < range.first {
      kept.push(TimeOff { first, last: min(last, range.first - 1) })
    }

    if last > range.last {
      kept.push(TimeOff { first: max(first, range.last + 1), last })
    }
  }

  @time_off = kept
}

fn Habit.change_goal(edit self, change: GoalChange) {
  @tracker.change_goal(change)
  @changes.push(change)
}

fn Habit.withdraw_goal_change(edit self, from: Int) {
  @tracker.withdraw_goal_change(from)
  @changes.retain(change => change.from != from)  // This drops those that it replaced, too.
}

fn Habit.rebuild(edit self, rules: Rules, now: Int) {
  @tracker = Tracker.from_scheduled_history(rules, @activities, @time_off, @changes, now)
}
```

## Changing the settings
To change the allowance, `skip_every` or `max_skips`, build a new tracker from the whole log. Keep the quota and the pattern of `tracker.rules`, since those judge the periods before the first change of goal. Don't use `from_history` for this, as it would lose the schedule.
```stet
fn Habit.change_allowance(edit self, allowance: NonNegative) {
  @rebuild(Rules { ..@tracker.rules, allowance }, @tracker.now)
}
```
**A rebuilt tracker is a new one, so other settings can give it a lower confirmed record.** They apply to the whole past. A longer allowance reopens periods: with a streak of 190 that's all confirmed, an allowance of 7 leaves the streak at 190 and the confirmed record at 183. A shorter allowance or fewer skips can end the streak itself. Don't take back awards that you've already made. Keep your own list of them, so that none is made twice either.

## A wrong clock
**Moving forward is final.** A tracker can't tell a wrong clock from a long absence. One wrong reading closes every period that it passes, which can end the streak, and the tracker then refuses the real date. So check a long jump before you make it, by asking the user or a clock that you trust. Choose what's long for your periods. Here it's more than 7, and a shorter wrong jump can still end a streak.
```stet
// Returns false, and doesn't move, if the user should be asked whether the date is right.
fn Habit.catch_up(edit self, today: Int, is_confirmed: Bool = false) -> Bool {
  if today > @tracker.now.saturating_add(7) and not is_confirmed { return false }
  @tracker.advance(to: today)
  true
}
```
If the tracker has already moved, build a new one from the log, in the real period. **Confirm that date first.** `WentBack` alone isn't enough, since the earlier reading may be the wrong one, and this would then take real activity out of the log.
```stet
// Returns the activity that was logged for periods that haven't really begun.
fn Habit.recover(edit self, today: Int) -> List<Activity> {
  misdated = @activities.filter(activity => activity.period > today)
  @activities.retain(activity => activity.period <= today)
  @rebuild(@tracker.rules, today)
  misdated
}
```
- Activity that has the wrong date, or that was refused meanwhile, can still count. Add it to the log under its real period, and rebuild.
- Time off and changes of goal keep the periods that they were given. Cancel or withdraw any that came from the wrong date.
- This is a new tracker too, so its confirmed record may be lower than the one that the wrong date gave.
- Without a log, the only way back is a save from before the jump, which lacks whatever was done since.

## What rest promises
**A rest period is never a miss and never spends a skip, whether or not it's met.** That goes for time off too. But resting can still leave you with a shorter streak later, in two ways:
- **A day off can save a streak, which then spends a skip that the next one would have had.** With `skip_every: 2`, meet 0, 1, 4, 6 and 7. The first streak ends with its skip kept, that covers 5, and the streak is 3. With 2 booked off, the skip covers 3 instead, so missing 5 ends the streak. It's then 2, with a record of 3. Meeting a rest period can do the same, since that also makes a streak that skips are spent on.
- **Making rest of a met period joins the gaps on either side of it,** since only a met work period ends a gap. With `skip_every: 1` and `max_skips: 1`, meet 0 and 2 and move to 4, and the streak is 2. If 2 is booked off after it's met, or made rest by a new pattern, 1 and 3 are one gap. That's too wide, so the streak in 4 is 0, with 1 skip kept.

## Speed
Calls take longer with a longer pattern, more open periods that have activity, or more bookings and changes that haven't closed. They don't with a longer jump, a longer booking or a change that's further away.

## What's proved
These hold for all rules, and for any series of calls on a tracker that's new or built from a log. They don't cover a tracker from an earlier release's save, except where they say "any save". Rest includes time off.

- **The answers follow a definition.** The status, and each period's quota, kind and needed amount, are what you get by reading all that was accepted and not withdrawn, one period at a time (proofs/definition.stet).
- **Open periods are safe.** Time passing changes neither the streak, the record nor the skips, unless a work period closes short. Recording activity never lowers the streak or the record.
- **Rest is never due, is never a miss and never spends a skip.** That doesn't say that a streak is as long with rest as without it (see "What rest promises").
- **Skips are spent only on a whole gap,** once no open period can widen it, and at most one goes on each miss. Every miss since the streak's last met work period is in `gap`. A miss ends the streak exactly when the gap outgrows the skips, and then none in hand is lost.
- **Late is as good as timely.** The status depends only on the settings, the current period, and each period's total, its quota and whether it's rest. So the order of the calls that were taken makes no difference, and nor does the size of each advance. Order can still decide which calls are taken: with a quota of 20, a change to 30 from today is taken before today's 20 is recorded, and refused after.
- **`next_due` can be relied on.** With no more activity and no change to the schedule, the streak is whole while that period is open, and survives its closing exactly when `can_skip` says so.
- **Changing the schedule never alters a closed period.** The call leaves the streak and the record alone, unless a lower quota makes the current period met, which adds one to the streak. Only a booking or a change from the current period can alter `skips` or `gap`, which can cost the streak later.
- **A new goal applies from its own period,** even the current one, whose activity all counts and whose time off stays. Neither making a change nor withdrawing it alters an earlier period. Once it's withdrawn, every answer is as if no change had been made for its period, whatever calls came in between.
- **Calls refuse exactly what's described above,** for a reason that's true, and a refusal changes nothing.
- **The numbers stay in bounds.** `skips` is never above `max_skips`, and the confirmed record never goes down, for a tracker from any save. Nothing overflows, and a call panics only if a count passes 2^63 - 1. Building `Rules` or a `GoalChange` with a number that's out of range still panics in your own code.
- **A tracker's saved fields lose nothing,** and are refused only if its record or its skips are above 2^62. They come back the same through `json.try_decode` and `bytes.try_decode`. A tracker keeps no time off for a closed period, and no change of goal whose last period has closed.

## What's only tested
- The definition means what "Rules" says, such as when a skip is earned. Every field is compared with a slow model that's written separately (tests/model.tests).
- A tracker survives the whole trip to JSON or bytes and back, whose two halves are proved separately, and `json.decode_strict` reads it too.
- Earlier releases' saves are still read, and a missing or misspelled field is refused (tests/saving.tests).
- A save has no trace of a withdrawn change, in either form (tests/model.tests).
- No call takes longer for a long booking or a distant change (tests/time_off.tests, tests/future_goals.tests and test/large_schedule.stet).
- The first example runs as shown (demo/getting_started.tests), and so do those for a log, the settings and a wrong clock (tests/readme.tests).
- Rest can leave a shorter streak in the two ways given (tests/time_off.tests).
- Refusals have the expected wording, and give the expected reason when two apply (tests/refusals.tests, tests/time_off.tests and tests/logs.tests).

## Working on the package
Start at streaks.stet, which has the everyday calls and lists its other parts. proved.stet is the index of the laws. It and the files in proofs/ only prove, and never run. Check a change with `stet prove --thorough`, and then `stet test --thorough --scripts`.
