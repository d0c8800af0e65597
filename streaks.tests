// Plays periods from 0, where # meets the quota and . has no activity. The last one is current.
fn play(periods: Str, rules: Rules = Rules {}) -> Tracker {
  var tracker = Tracker(rules, now: 0)
  for period, mark in periods.bytes {
    tracker.advance(to: period)
    if mark == '#' { tracker.record(Activity { period, amount: rules.quota }) }
  }

  tracker
}

test "amounts add up to the quota within a period, and don't carry over" {
  var tracker = Tracker(Rules { quota: 10 }, now: 0)
  tracker.record(Activity { period: 0, amount: 9 })
  expect tracker.status().current == 0
  tracker.record(Activity { period: 0, amount: 1 })
  expect tracker.status().current == 1
  tracker.record(Activity { period: 0, amount: 50 })
  tracker.advance(to: 1)
  tracker.record(Activity { period: 1, amount: 9 })
  expect tracker.status().current == 1
}

test "a period breaks the streak only once it has closed" {
  expect play("##.").status().current == 2
  expect play("##..").status() is Status { current: 0, longest: 2, .. }

  lenient = Rules { allowance: 2 }
  expect play("##...", lenient).status().current == 2
  expect play("##....", lenient).status().current == 0
}

test "rest spends no skip, and meeting the quota during it counts" {
  rules = Rules { pattern: [:work, :work, :rest], skip_every: 2 }
  expect play("##.#", rules).status() is Status { current: 3, skips: 1, gap: 0, .. }
  expect play("###", rules).status().current == 3
}

test "a gap runs on across rest" {
  rules = Rules { pattern: [:work, :work, :work, :rest], skip_every: 1, max_skips: 1 }
  expect play("##..#", rules).status().current == 3
  expect play("##...#", rules).status().current == 1
}

test "meeting the quota in a rest period spends no skip" {
  rules = Rules { pattern: [:work, :work, :work, :rest], skip_every: 2 }
  expect play("##..", rules).status() is Status { current: 2, skips: 1, gap: 1, .. }
  expect play("##.#", rules).status() is Status { current: 3, skips: 1, gap: 1, .. }

  // The gap runs on, so the skip is kept if another miss makes it too wide.
  expect play("##.#..", rules).status() is Status { current: 0, longest: 3, skips: 1, .. }

  // This spends the skip, and earns another.
  expect play("##.##", rules).status() is Status { current: 4, skips: 1, gap: 0, .. }
}

test "a rest period that earns a skip with a full hand pays for no part of the gap" {
  rules = Rules { pattern: [:work, :work, :work, :rest], skip_every: 1, max_skips: 1 }
  rested = play("##.#", rules).status()
  expect rested is Status { current: 3, skips: 1, gap: 1, .. }
  expect rested.next_due?.can_skip == false

  // Periods 2 and 4 are one gap, which one skip can't cover.
  expect play("##.#.#", rules).status() is Status { current: 1, longest: 3, skips: 1, .. }
}

test "a streak doesn't outlast its skips when only rest periods are met" {
  rules = Rules { pattern: [:work, :rest], skip_every: 1, max_skips: 1 }
  expect play("##" + ".#".repeat(50), rules).status().longest == 3
}

test "a late report for a rest period doesn't forfeit a skip" {
  rules = Rules {
    pattern: [:work, :work, :work, :work, :rest],
    skip_every: 2,
    max_skips: 1,
    allowance: 1,
  }

  var tracker = play("###..#", rules)
  expect tracker.status() is Status { current: 4, skips: 1, gap: 0, .. }
  tracker.record(Activity { period: 4 })
  expect tracker.status() is Status { current: 5, skips: 1, gap: 0, .. }
}

test "a late report saves the streak and the skip" {
  rules = Rules { skip_every: 2, allowance: 1 }
  var tracker = play("##.#", rules)
  tracker.record(Activity { period: 2 })
  expect tracker.status() == play("####", rules).status()
  tracker.advance(to: 5)
  expect tracker.status() is Status { current: 4, skips: 2, gap: 0, .. }
}

test "a skip isn't shown as spent while its gap can still grow" {
  rules = Rules { skip_every: 2, allowance: 1 }
  var tracker = play("##..#", rules)
  expect tracker.status() is Status { current: 3, skips: 1, gap: 1, .. }
  expect play("##..#.", rules).status() is Status { current: 1, skips: 1, gap: 0, .. }

  // The late report ends the gap at one miss. That spends the skip, and period 4 earns another.
  tracker.record(Activity { period: 3 })
  expect tracker.status() is Status { current: 4, skips: 1, gap: 0, .. }
}

test "skips are spent together once the last miss of their gap has closed" {
  rules = Rules { skip_every: 4, allowance: 1 }
  expect play("########..#", rules).status() is Status { current: 9, skips: 2, gap: 1, .. }
  expect play("########..#.", rules).status() is Status { current: 9, skips: 0, gap: 0, .. }
}

test "a skip isn't shown as earned while it hangs on an open period" {
  rules = Rules { skip_every: 2, allowance: 1 }
  var tracker = play("#.#", rules)
  expect tracker.status() is Status { current: 2, skips: 0, .. }
  expect play("#.#.", rules).status() is Status { current: 1, skips: 0, .. }
  tracker.record(Activity { period: 1 })
  expect tracker.status() is Status { current: 3, skips: 1, .. }
}

test "a new tracker shows no skip until the periods before its first have closed" {
  rules = Rules { skip_every: 2, allowance: 7 }
  first_week = play("#######", rules).status()
  expect first_week is Status { current: 7, skips: 0, .. }
  expect first_week.next_due?.can_skip == true
  expect play("########", rules).status().skips == 4
}

test "a limit of no skips leaves none to cover a miss" {
  var tracker = play("###", Rules { quota: 20, skip_every: 1, max_skips: 0 })
  expect tracker.status() is Status { current: 3, skips: 0, .. }
  expect tracker.status().next_due == Due { period: 3, amount: 20, can_skip: false }
  tracker.advance(to: 4)
  expect tracker.status() is Status { current: 0, longest: 3, confirmed_longest: 3, .. }
}

test "a record that hangs on an open period isn't confirmed" {
  rules = Rules { allowance: 1 }
  expect play("##.#", rules).status() is Status { current: 3, longest: 3, confirmed_longest: 2, .. }
  expect play("##.#.", rules).status()
    is Status { current: 1, longest: 2, confirmed_longest: 2, .. }
}

test "a refused call says why, and changes nothing" {
  before = play("####.", Rules { allowance: 1 })
  var tracker = copy before
  expect tracker.record(Activity { period: 2 }) fails :too_late(2, 3)
  expect tracker.record(Activity { period: 5 }) fails :too_early(5, 4)
  expect tracker.record(Activity { period: 3, amount: -1 }) fails :negative_amount(-1)
  expect tracker.advance(to: 3) fails WentBack { now: 4, to: 3 }
  expect tracker == before
}

test "the largest amounts and the longest jump don't overflow" {
  first = Int.min_value()
  last = Int.max_value()
  var tracker = Tracker(Rules { quota: last, allowance: each(0, 1, last) }, now: first)
  tracker.record(Activity { period: first, amount: last - 1 })
  tracker.record(Activity { period: first, amount: last })
  tracker.advance(to: last)
  expect tracker.status() is Status { current: 0, longest: 1, .. }
  tracker.record(Activity { period: last, amount: last })
  expect tracker.status().current == 1
}

test "a pattern of nothing but rest never breaks a streak" {
  var tracker = play("#..#", Rules { pattern: [:rest] })
  tracker.advance(to: Int.max_value())
  expect tracker.status().current == 2
}

test "only the open periods are kept" {
  expect play("#".repeat(1000), Rules { allowance: 2 }).open.size == 3
}

test "what's needed moves on to the next work period once the quota is met" {
  var tracker = play("#.", Rules { quota: 10, pattern: [:work, :work, :rest] })
  tracker.record(Activity { period: 1, amount: 4 })
  expect tracker.status().needed == 6
  expect tracker.status().next_due == Due { period: 1, amount: 6, can_skip: false }
  tracker.record(Activity { period: 1, amount: 6 })
  expect tracker.status().needed == 0
  expect tracker.status().next_due == Due { period: 3, amount: 10, can_skip: false }
}

test "an earlier open period is due only if the streak depends on it" {
  rules = Rules { allowance: 3 }
  expect play("#.#", rules).status().next_due?.period == 1
  expect play("..#", rules).status().next_due?.period == 3
  expect play("...", rules).status().next_due?.period == 2
}

test "a due period can be skipped only with a skip that's spare by then" {
  rules = Rules { skip_every: 2 }
  expect play("##.", rules).status().next_due?.can_skip == true
  expect play("##..", rules).status().next_due?.can_skip == false
  expect play("#.#", Rules { ..rules, allowance: 1 }).status().next_due?.can_skip == false
}

test "nothing is due if no work period is left" {
  expect play("#.", Rules { pattern: [:rest] }).status().next_due is none

  var tracker = Tracker(Rules {}, now: Int.max_value())
  tracker.record(Activity { period: tracker.now })
  expect tracker.status().next_due is none
}

test "a history may be in any order, and older than the allowance" {
  rules = Rules { quota: 2, skip_every: 2 }
  history = [3, 0, 1, 3, 1, 2, 0].map(period => Activity { period })
  expect Tracker.from_history(rules, history, now: 3) == play("##.#", rules)
  expect Tracker.from_history(rules, [], now: 3) == Tracker(rules, now: 3)
}

test "a history with future or negative activity is refused" {
  expect Tracker.from_history(Rules {}, [Activity { period: 4 }], now: 3) fails :too_early(4, 3)

  negative = Activity { period: 0, amount: -2 }
  expect Tracker.from_history(Rules {}, [negative], now: 3) fails :negative_amount(-2)
}
