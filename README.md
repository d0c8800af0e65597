# streaks
Counts how many periods in a row a goal was met, with a quota, rest periods, earned skips and an allowance for activity that's reported late. A period is any Int that you choose, such as the number of a day, a week or a build. The package reads no clock and no files.

Add it to a program with `stet add DIR habits/streaks`, where DIR is this folder.

```stet
import habits/streaks { Activity, Rules, Tracker }

fn main() {
  rules = Rules {
    quota: 20,
    pattern: [:work, :work, :work, :work, :work, :rest, :rest],
    skip_every: 2,
    max_skips: 3,
    allowance: 1,
  }

  var tracker = Tracker(rules, now: 0)
  tracker.record(Activity { period: 0, amount: 25 })

  tracker.advance(to: 2)
  tracker.record(Activity { period: 1, amount: 20 })  // This is late, but within the allowance.
  tracker.record(Activity { period: 2, amount: 5 })

  status = tracker.status()
  Console.print("streak {status.current}, skips {status.skips}, {status.needed} to go")
}
```
That prints `streak 2, skips 1, 15 to go`. demo/main.stet follows a reading habit for three weeks.

## Rules
| Field | Default | Meaning |
|-|-|-|
| `quota` | 1 | The total that a period needs, at least 1. Amounts add up within a period, and don't carry over. |
| `pattern` | no rest | Work and rest periods, repeating, with the first item at period 0. If you count days from 1970, that's a Thursday. |
| `skip_every` | no skips | A skip is earned whenever the streak reaches a multiple of this, which is at least 1. |
| `max_skips` | no limit | The most skips that can be held. |
| `allowance` | 0 | How many periods late activity may be reported. |

A number that's out of range panics, so check one from a user with `Positive.of(n)` or `NonNegative.of(n)`.

- The current period and the `allowance` periods before it are *open*. They take activity, and never break a streak.
- Each period that meets the quota adds one to the streak, even a rest period.
- A work period that closes short is a *miss*. The misses between two met work periods are one *gap*.
- If the skips in hand cover the whole gap, the streak goes on, and they're spent when the next work period is met. If the gap outgrows them, the streak ends, and they're all kept for the next one.

## Calls
| Call | What it does |
|-|-|
| `Tracker(rules, now)` | Starts with no activity. |
| `Tracker.from_history(rules, activities, now)` | Starts from a log in any order, as if all of it had been on time. Use it to change the rules, too. |
| `advance(to)` | Moves to a period. Call it whenever time may have passed, before you record or read. It fails with `WentBack` for an earlier period. |
| `record(activity)` | Adds an amount to an open period, or fails with `:too_late`, `:too_early` or `:negative_amount`. |
| `status()` | Returns the fields below. |
| `needed_in(period)` | Returns what a period still needs, or none if it's closed. |
| `first_open()` | Returns the earliest period that takes activity. |

| Status | Meaning |
|-|-|
| `current`, `longest` | The streak and the record. |
| `confirmed_longest` | The record among closed periods. |
| `skips`, `gap` | The skips in hand, and how many of them are held for misses that are still to be paid for. |
| `needed` | What the current period still needs. |
| `next_due` | The first work period that the streak needs and that's still short, the `amount` that it lacks, and whether you `can_skip` it. |

`current` and `longest` pass over an open period that's short. So if yesterday is short and today is met, today extends the streak, and that's revised if yesterday closes with no skip to cover it. **Base awards on `confirmed_longest`,** which never goes down.

`skips` and `gap` wait for such a period. Today neither earns nor spends a skip until yesterday is met or closes.

To save a tracker, use `json.encode` or `bytes.encode`. It holds only a tally and the open periods, so its size doesn't grow with its history. `advance` and `status` take longer with a longer pattern or more open periods that have activity, but not with a longer jump.

## What's proved
These hold for all rules and any series of calls on a new tracker. The first is also proved for a tracker that's built from a log.
- The streak, both records, the skips, the gap and each period's needed amount are what you get by reading all the accepted activity one period at a time (definition.stet).
- Those numbers depend only on each period's total and on the current period, so late activity gives the same ones as timely activity (proved.stet).
- Time passing changes neither the streak, the record nor the skips, unless a work period closes short. So open periods and rest periods cost nothing (proved.stet).
- A miss never takes a skip, and ends a streak exactly when the gap outgrows the skips. A met period takes no more than one skip for each miss in its gap.
- The confirmed record never goes down.
- `record` and `advance` refuse exactly what's described above, and a refusal changes nothing.
- `next_due` has the right amount, and no period that could break the streak comes before it.
- Nothing overflows, and the package's one panic is for a count that passes 2^63 - 1.

## What's only tested
- `can_skip`, and that `next_due` isn't earlier than it needs to be. The tests compare every field with a slow model (tests/model.tests).
- Which reason a refusal gives, and its wording.
- That a saved tracker reads back the same. Reading one checks its ranges and that its activity is in open periods, but can't tell whether its numbers were really earned.
