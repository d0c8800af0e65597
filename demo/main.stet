// Three weeks of a reading habit: 20 pages on each weekday. Day 0 is a Monday.

import streaks { Activity, Rules, Status, Tracker }

const weekdays = ["Mon", "Tue", "Wed", "Thu", "Fri", "Sat", "Sun"]

// The pages that were read on each day.
const pages_read = [25, 20, 30, 20, 22, 0, 0, 20, 5, 40, 20, 20, 0, 0, 0, 0, 0, 20, 20]

// This day's pages aren't reported until the next one.
const forgotten_day = 3

fn day_name(day: Int) -> Text { "{weekdays[day.floor_mod(7)]} {day}" }

fn describe(status: Status) -> Text {
  standing = "streak {status.current}, record {status.longest}, skips {status.skips}"
  due = status.next_due else return standing
  advice = if due.can_skip { ", or a skip" } else { "" }
  "{standing}; next: {due.amount} pages for {day_name(due.period)}{advice}"
}

fn main() {
  rules = Rules {
    quota: 20,
    pattern: [:work, :work, :work, :work, :work, :rest, :rest],
    skip_every: 4,
    max_skips: 2,
    allowance: 1,
  }

  var tracker = Tracker(rules, now: 0)
  for day, pages in pages_read {
    tracker.advance(to: day)
    if day == forgotten_day + 1 {
      tracker.record(Activity { period: forgotten_day, amount: pages_read[forgotten_day] })
    }

    if day != forgotten_day { tracker.record(Activity { period: day, amount: pages }) }
    Console.print("{day_name(day).pad_end(6)}  {describe(tracker.status())}")
  }
}
