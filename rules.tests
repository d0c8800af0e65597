const weekdays = Rules { pattern: [:work, :work, :work, :work, :work, :rest, :rest] }

test "the pattern repeats on both sides of period 0" {
  resting = List.filled_by(21, at => at - 7).filter(period => weekdays.is_rest(period))
  expect resting == [-2, -1, 5, 6, 12, 13]
}

test "an empty pattern has no rest" (period: Int) { expect not Rules {}.is_rest(period) }

test "work periods are counted as if one at a time" (rules: Rules, from: i32, length: u8) {
  to = Int(from) + length
  var count = 0
  for period in Int(from)..to {
    if not rules.is_rest(period) { count += 1 }
  }

  expect work_between(rules.pattern, from, to) == count
}

test "work periods are counted across the whole range of an Int" {
  expect work_between([], Int.min_value(), Int.max_value()) == 0xffff_ffff_ffff_ffff
  expect work_between([:rest, :work], Int.min_value(), Int.max_value()) == Int.max_value()
}
