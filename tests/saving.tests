import bytes
import codec
import json
import streaks { Activity, Due, GoalChange, Rules, Status, TimeOff, Tracker }
import ./helpers { off, twenty }

// Users keep this text, so a change that stops it from being read would lose their streaks.
const saved = `{"rules":{"quota":5,"pattern":["work","work","rest"],"skip_every":2,"allowance":1},`
  + `"now":5,"closed":{"streak":2,"longest":2,"skips":1,"gap":1},"open":[[4,3]]}`

// The same tracker, as the first release wrote it in bytes.
const saved_hex = "8497172f2746b22bbb62040385be712d7af77d148603db0201e063c0f889c0f889c02ad705058490"
  + "1a9c3abb4bd86901020201"

fn sample() -> Tracker {
  rules = Rules { quota: 5, pattern: [:work, :work, :rest], skip_every: 2, allowance: 1 }
  history = [(0, 5), (1, 5), (4, 3)].map(((period, amount)) => Activity { period, amount })
  Tracker.from_history(rules, history, now: 5)
}

test "a saved tracker carries on where it left off" {
  expect json.encode(sample()) == saved

  var tracker = json.decode<Tracker>(saved)
  tracker.record(Activity { period: 4, amount: 2 })
  expect tracker.status().current == 3 and tracker.status().skips == 0
}

test "bytes that the first release saved are still read, and written with one more field" {
  // A record in bytes names all its fields, so there's now a fifth, `schedule` (ea65), with none
  // (e0).
  expect codec.hex(bytes.encode(sample()))
    == saved_hex.replace("8497172f27", "8597172f27ea65").replace("2ad705", "2ad705e0")
  expect bytes.try_decode<Tracker>(codec.from_hex(saved_hex) else panic("it's hex")) == sample()
}

test "any tracker reads back the same" (rules: Rules, history: List<Activity>, now: Int) {
  valid = history.filter(activity => activity.amount >= 0 and activity.period <= now)
  tracker = Tracker.from_history(rules, valid, now)
  expect json.decode<Tracker>(json.encode(tracker)) == tracker
  expect bytes.try_decode<Tracker>(bytes.encode(tracker)) == tracker
}

test "a saved tracker that contradicts itself is refused" {
  (good, bad) = each(
    (`"quota":5`, `"quota":0`),
    (`"gap":1`, `"gap":2`),
    (`"longest":2`, `"longest":1`),
    (`"streak":2`, `"streak":0`),
    ("[4,3]", "[3,3]"),
    ("[4,3]", "[6,3]"),
    ("[4,3]", "[4,6]"),
    ("[4,3]", "[4,3],[4,5]"),
  )

  expect json.decode<Tracker>(saved.replace(good, bad)) fails json.Error { .. }
}

test "a save keeps what's over the quota, until that period has passed" {
  var tracker = sample()
  tracker.record(Activity { period: 4, amount: 9 })
  tracker.record(Activity { period: 5, amount: 9 })
  tracker.advance(to: 5)
  expect json.encode(tracker) == saved.replace("[4,3]", "[4,5],[5,9]")
  expect json.decode_strict<Tracker>(json.encode(tracker)) == tracker
  expect bytes.try_decode<Tracker>(bytes.encode(tracker)) == tracker

  tracker.advance(to: 6)
  expect json.encode(tracker).contains(`"open":[[5,5]]`)
}

test "a saved tracker with an empty tally is refused" {
  emptied = saved.replace(`{"streak":2,"longest":2,"skips":1,"gap":1}`, "\{}")
  expect json.decode<Tracker>(emptied) fails json.Error { path: "closed.streak", .. }
}

test "a saved tracker with a misspelled field is refused" {
  field = each("streak", "longest", "skips", "gap", "quota", "pattern", "allowance", "now", "open")
  expect json.decode<Tracker>(saved.replace("\"{field}\"", "\"{field}x\"")) fails json.Error { .. }
}

test "a strict reader also refuses a misspelled rule that's optional" {
  expect json.decode_strict<Tracker>(saved) == sample()

  misspelled = saved.replace("skip_every", "skip_evry")
  expect json.decode_strict<Tracker>(misspelled) fails json.Error { .. }
}

test "a saved tracker can't hold more than max_skips" {
  limited = saved.replace(`"allowance"`, `"max_skips":1,"allowance"`)
  expect json.decode<Tracker>(limited).status().skips == 1

  too_many = limited.replace(`"skips":1`, each(`"skips":3`, `"skips":9`))
  expect json.decode<Tracker>(too_many) fails json.Error { .. }

  // A second skip may only be waiting for a gap that the first one covers.
  unearned = limited.replace(`"skips":1,"gap":1`, each(`"skips":2,"gap":0`, `"skips":2,"gap":2`))
  expect json.decode<Tracker>(unearned) fails json.Error { .. }
}

test "a skip that's waiting for room is saved, and isn't in hand" {
  rules = Rules { pattern: [:work, :work, :rest], skip_every: 1, max_skips: 1 }
  history = [0, 2].map(period => Activity { period })
  text = json.encode(Tracker.from_history(rules, history, now: 3))
  expect text.contains(`"skips":2,"gap":1`)
  expect json.decode<Tracker>(text).status() is Status { skips: 1, gap: 1, .. }
}

// Its open period is met, so that the status has to add to each count.
fn with_counts(streak: Int, skips: Int) -> Text {
  `{"rules":{"quota":1,"pattern":[],"skip_every":1,"allowance":0},"now":5,"open":[[5,1]],`
    + "\"closed\":\{\"streak\":{streak},\"longest\":{streak},\"skips\":{skips},\"gap\":0}}"
}

test "a saved count that's about to overflow is refused" {
  huge = each((1 << 62) + 1, Int.max_value())
  expect json.decode<Tracker>(with_counts(streak: huge, skips: 0)) fails json.Error { .. }
  expect json.decode<Tracker>(with_counts(streak: 1, skips: huge)) fails json.Error { .. }
}

test "the highest counts that are read have room to grow" {
  most = 1 << 62
  var tracker = json.decode<Tracker>(with_counts(streak: most, skips: most))
  tracker.advance(to: 6)
  tracker.record(Activity { period: 6 })
  expect tracker.status().current == most + 2 and tracker.status().skips == most + 2

  // The reader of bytes has the same limit.
  expect bytes.try_decode<Tracker>(bytes.encode(tracker)) is none
}

const with_schedule = saved.replace("]]}", `]],"schedule":{"time_off":[`)
  + `{"first":4,"last":6},{"first":8,"last":9}],"goal_changes":[`
  + `{"from":6,"quota":2,"pattern":[]},{"from":9,"quota":7,"pattern":["rest"]}]}}`

test "a save keeps the schedule" {
  var tracker = sample()
  tracker.book_time_off(TimeOff { first: 4, last: 9 })
  tracker.cancel_time_off(TimeOff { first: 7, last: 7 })
  tracker.change_goal(GoalChange { from: 9, quota: 7, pattern: [:rest] })
  tracker.change_goal(GoalChange { from: 6, quota: 2, pattern: [] })
  expect json.encode(tracker) == with_schedule
  expect json.decode_strict<Tracker>(with_schedule) == tracker
  expect bytes.try_decode<Tracker>(bytes.encode(tracker)) == tracker
}

test "a misspelled schedule is refused by a strict reader, and dropped by a plain one" {
  var tracker = Tracker(twenty, now: 0)
  tracker.book_time_off(off(1, 2))
  misspelled = json.encode(tracker).replace("schedule", "shedule")
  expect json.decode_strict<Tracker>(misspelled) fails json.Error { .. }
  expect json.decode<Tracker>(misspelled).scheduled(1)?.kind == :work
}

test "saved time off that's closed, backward, out of order or incomplete is refused" {
  (good, bad) = each(
    (`"first":4`, `"first":3`),
    (`"last":9`, `"last":7`),
    (`"first":8`, `"first":5`),
    (`"first":8`, `"first":7`),
    (`,"last":9`, ""),
    ("time_off", "time_of"),
  )

  expect json.decode<Tracker>(with_schedule.replace(good, bad)) fails json.Error { .. }
}

test "saved goals that are closed, out of order, incomplete or below a total are refused" {
  (good, bad) = each(
    (
      `[{"from":6`,
      `[{"from":1,"quota":5,"pattern":[]},{"from":4,"quota":5,"pattern":[]},{"from":6`,
    ),
    (`"from":9`, `"from":6`),
    (`"from":9`, `"from":5`),
    (`"quota":7`, `"quota":0`),
    (`"quota":7,`, ""),
    (`,"pattern":[]`, ""),
    ("goal_changes", "goals"),
    (`"from":6`, `"from":4`),
  )

  expect json.decode<Tracker>(with_schedule.replace(good, bad)) fails json.Error { .. }
}

test "a save from before there were schedules can be given one" {
  var tracker = json.decode_strict<Tracker>(
    `{"rules":{"quota":20,"pattern":[],"skip_every":2,"max_skips":3,"allowance":1},"now":0,`
      + `"closed":{"streak":0,"longest":0,"skips":0,"gap":0},"open":[[0,20]]}`
  )

  hex = "8497172f2746b22bbb62001485be712d7af77d148603db02010360140084901a9c3abb4bd86900000000"
  expect bytes.try_decode<Tracker>(codec.from_hex(hex) else panic("it's hex")) == tracker

  tracker.book_time_off(TimeOff { first: 1, last: 2 })
  tracker.change_goal(GoalChange { from: 3, quota: 30, pattern: [] })
  back = json.decode_strict<Tracker>(json.encode(tracker))
  expect bytes.try_decode<Tracker>(bytes.encode(tracker)) == back
  expect back.status().current == 1
  expect back.status().next_due == Due { period: 3, amount: 30, can_skip: false }
}

test "a save from before a goal could start today takes such a change" {
  var tracker = json.decode_strict<Tracker>(with_schedule)
  hex = "8597172f27ea6546b22bbb62040385be712d7af77d148603db0201e063c0f889c0f889c02ad705824661e27e"
    + "a203b815148603db0660020961c02ad707a202c090f8bb040608090584901a9c3abb4bd86901020201"
  expect bytes.try_decode<Tracker>(codec.from_hex(hex) else panic("it's hex")) == tracker

  tracker.change_goal(GoalChange { from: 5, quota: 3, pattern: [] })
  expect [4, 5, 6].filter_map(period => tracker.scheduled(period)?.quota) == [5, 3, 2]
}
