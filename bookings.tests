fn booked(pairs: [(Int, Int)]) -> Bookings {
  var bookings = Bookings()
  for (first, last) in pairs { bookings.add(TimeOff { first, last }) }
  bookings
}

test "bookings that overlap, repeat or touch become one" {
  expect booked([(5, 6), (1, 2), (5, 6), (2, 4), (8, 8)]).ranges
    == [TimeOff { first: 1, last: 6 }, TimeOff { first: 8, last: 8 }]
}

test "a removal may cover part of a booking, several or none" {
  var bookings = booked([(1, 9), (11, 12), (14, 20)])
  bookings.remove(TimeOff { first: 3, last: 4 })
  bookings.remove(TimeOff { first: 8, last: 15 })
  bookings.remove(TimeOff { first: 30, last: 40 })
  expect bookings == booked([(1, 2), (5, 7), (16, 20)])
}

type Offset = Int where 0 <= it < 12

test "bookings hold the same periods as a list of flags" (steps: [(Offset, Offset, Bool)]) {
  for base in [Int.min_value(), -5, Int.max_value() - 11] {
    var bookings = Bookings(), flags = [false; 12]
    for (a, b, is_off) in steps {
      range = TimeOff { first: base + min(a, b), last: base + max(a, b) }
      if is_off { bookings.add(range) } else { bookings.remove(range) }
      for offset in min(a, b)..=max(a, b) { flags[offset] = is_off }
      for offset, flag in flags { expect bookings.has(base + offset) == flag }
    }
  }
}
