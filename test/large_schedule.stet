// Runs a schedule that's too large for any call to visit each period, or to search all the bookings
// for each activity.

import bytes
import json
import streaks { Activity, GoalChange, Rules, TimeOff, Tracker }

// Each round has a new goal and one met period, and the rest of it is time off.
const rounds = 200_000
const round_size = 1_000_000_000_000

fn main() {
  starts = List.filled_by(rounds, round => round * round_size).reversed()
  history = starts.map(period => Activity { period, amount: 2 })
  time_off = starts.map(start => TimeOff { first: start + 1, last: start + round_size - 1 })
  changes = starts.map(from => GoalChange { from, quota: 2, pattern: [] })
  end = rounds * round_size

  past = Tracker.from_scheduled_history(Rules {}, history, time_off, changes, now: end)
  if past.status().current != rounds { panic("the streak runs through every round") }
  if json.encode(past).size > 300 { panic("a save drops the closed rounds") }

  var all_open =
    Tracker.from_scheduled_history(Rules { allowance: end }, history, time_off, changes, now: end)
  if all_open.status().next_due?.period != end { panic("no open round is short") }
  if json.decode_strict<Tracker>(json.encode(all_open)) != all_open { panic("it reads back") }

  all_open.record(Activity { period: end, amount: rounds })
  for quota in 1..=rounds {
    all_open.change_goal(GoalChange { from: end, quota, pattern: [] })
  }

  if all_open.status().current != rounds + 1 { panic("today meets each of its new goals") }

  var future = Tracker.from_scheduled_history(Rules {}, [], time_off, changes, now: 0)
  if bytes.try_decode<Tracker>(bytes.encode(future)) != future { panic("it reads back") }
  future.book_time_off(TimeOff { first: 0, last: end - 1 })
  if future.status().next_due?.period != end { panic("nothing is due in any round") }

  future.advance(to: 1)
  future.change_goal(GoalChange { from: 1, quota: 3, pattern: [] })
  if future.scheduled(round_size)?.quota != 2 { panic("a change from today keeps the later ones") }
  if bytes.try_decode<Tracker>(bytes.encode(future)) != future { panic("it reads back") }

  for start in starts[..rounds - 1] { future.withdraw_goal_change(from: start) }
  if future.scheduled(end)?.quota != 3 { panic("today's goal holds once the others are withdrawn") }
  if json.encode(future).size > 300 { panic("a save drops the withdrawn changes") }
}
