const earning = Rules { skip_every: 2, max_skips: 3 }

// Plays periods in order, where # is met, r is a rest period that's met, and . is missed.
fn play(periods: Str, rules: Rules = earning) -> Tally {
  var tally = Tally {}
  for mark in periods.bytes {
    tally = if mark == '.' {
      tally.after_missed(rules, 1)
    } else {
      tally.after_met(rules, mark == 'r')
    }
  }

  tally
}

test "a miss with no skip ends the streak, and the record stays" {
  expect play("###.#", Rules {}) == Tally { streak: 1, longest: 3 }
}

test "skips are earned at each multiple, up to the most that can be held" {
  expect play("#").skips == 0
  expect play("##").skips == 1
  expect play("#####").skips == 2
  expect play("##########").skips == 3
}

test "skips are spent when the gap ends, and skipped periods add nothing" {
  expect play("####..") == Tally { streak: 4, longest: 4, skips: 2, gap: 2 }
  expect play("####..#") == Tally { streak: 5, longest: 5, skips: 0 }
}

test "a gap that's too wide spends nothing, and the next streak has the skips" {
  expect play("####...") == Tally { streak: 0, longest: 4, skips: 2 }
  expect play("####...#..#") == Tally { streak: 2, longest: 4, skips: 1 }
}

test "a skip can't cover the gap before the period that earns it" {
  expect play("#.#") == Tally { streak: 1, longest: 1 }
}

test "a skip that's spent makes room for one that the same period earns" {
  expect play("###.#", Rules { ..earning, max_skips: 1 }).skips == 1
}

test "a met rest period leaves the gap for the next met work period" {
  expect play("##.r") == Tally { streak: 3, longest: 3, skips: 1, gap: 1 }
  expect play("##.rr") == Tally { streak: 4, longest: 4, skips: 2, gap: 1 }
  expect play("##.rr#") == Tally { streak: 5, longest: 5, skips: 1 }
}

test "a skip that's earned in rest with a full hand waits for the gap to be paid for" {
  rules = Rules { ..earning, max_skips: 1 }
  expect play("###.r", rules) == Tally { streak: 4, longest: 4, skips: 2, gap: 1 }
  expect play("###.r", rules).skips_in_hand(rules) == 1
  expect play("###.r#", rules) == Tally { streak: 5, longest: 5, skips: 1, gap: 0 }

  // It's forfeited if the streak ends first, or if there's no gap, since then no room is made.
  expect play("###.r.", rules) == Tally { streak: 0, longest: 4, skips: 1, gap: 0 }
  expect play("###r", rules) == Tally { streak: 4, longest: 4, skips: 1, gap: 0 }
}

fn expect_misses_to_add_up(rules: Rules, tally: Tally, count: u8) {
  var singly = tally
  for _ in 0..count { singly = singly.after_missed(rules, 1) }
  expect tally.after_missed(rules, count) == singly
}

test "misses count the same together as one at a time" (tally: Tally, count: u8) {
  expect_misses_to_add_up(Rules {}, tally, count)
}

test "misses also add up while a skip is waiting for room" {
  expect_misses_to_add_up(earning, play(each("#######.r", "#######..rrr")), u8(each(0..=4)))
}
