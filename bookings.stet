// Which periods are booked as time off. They're kept as ranges, so a long booking costs no more
// than a short one.

import bytes { Bytes }
import json { Json }
import ./proofs/definition { any_covers, covers }

// The periods from `first` to `last`, both included.
pub data TimeOff is Json, Bytes { first: Int, last: Int }

internal type Bookings { pub readonly ranges: List<TimeOff> }
  claim are_in_order(@ranges)

// The ranges don't even touch, so there's just one way to hold any set of periods.
spec fn are_in_order(ranges: [TimeOff]) -> Bool {
  every i in 0..ranges.size {
    ranges[i].first <= ranges[i].last and every j in 0..i { ranges[j].last + 1 < ranges[i].first }
  }
}

internal fn Bookings.new() -> Bookings { Bookings { ranges: [] } }

// Takes ranges in any order. They're sorted first so that each goes at the end, and moves no
// others.
internal fn Bookings.from_log(log: [TimeOff]) -> Bookings {
  require log.all(range => range.first <= range.last)
  claim every period: Int { any_covers(result.ranges, period) == any_covers(log, period) }

  var bookings = Bookings()
  sorted = log.sorted_by(range => range.first)
  for at, range in sorted {
    invariant every period: Int {
      any_covers(bookings.ranges, period) == any_covers(sorted[..at], period)
    }

    bookings.add(range)
  }

  bookings
}

// Returns none unless the ranges are as they'd be kept.
internal fn Bookings.from_sorted(take ranges: List<TimeOff>) -> Bookings? {
  claim (result is not none) == are_in_order(old ranges)
  claim if result is some(bookings) { bookings.ranges == old ranges }

  for at, range in ranges {
    if range.last < range.first or (at > 0 and not is_apart(ranges[at - 1], range)) { return none }
  }

  Bookings { ranges }
}

// The booking that this period is in, or else the next one.
internal fn Bookings.at_or_after(self, period: Int) -> TimeOff? {
  claim if result is some(range) { @ranges.has(range) and period <= range.last }
  claim every other in @ranges {
    other.last < period or (result is some(range) and range.first <= other.first)
  }

  @ranges.get(@ranges.partition_point(range => range.last < period))
}

internal fn Bookings.has(self, period: Int) -> Bool {
  claim result == any_covers(@ranges, period)

  @at_or_after(period) is some(range) and range.first <= period
}

// Joins a range to those that it overlaps or touches.
internal fn Bookings.add(edit self, added: TimeOff) {
  require added.first <= added.last
  claim every period: Int {
    any_covers(@ranges, period) == (any_covers(old @ranges, period) or covers(added, period))
  }

  start = @ranges.partition_point(range => is_apart(range, added))
  end = @ranges.partition_point(range => not is_apart(added, range))
  joined = if start == end {
    added
  } else {
    TimeOff {
      first: min(added.first, @ranges[start].first),
      last: max(added.last, @ranges[end - 1].last),
    }
  }

  @ranges.remove_range(start, end)
  @ranges.insert(start, joined)
}

// Takes out the bookings that a range overlaps, and puts back what they had on either side of it.
internal fn Bookings.remove(edit self, removed: TimeOff) {
  require removed.first <= removed.last
  claim every period: Int {
    any_covers(@ranges, period) == (any_covers(old @ranges, period) and not covers(removed, period))
  }

  start = @ranges.partition_point(range => range.last < removed.first)
  end = @ranges.partition_point(range => range.first <= removed.last)
  if start == end { return }

  spec before = @ranges[..start]
  spec after = @ranges[end..]

  first = @ranges[start].first
  last = @ranges[end - 1].last
  @ranges.remove_range(start, end)
  if last > removed.last {
    @ranges.insert(start, TimeOff { first: removed.last + 1, last })
  }

  if first < removed.first {
    @ranges.insert(start, TimeOff { first, last: removed.first - 1 })
  }

  // The other bookings are still there, on either side of what was put back.
  prove @ranges[..start] == before and @ranges[@ranges.size - after.size..] == after
  prove if last > removed.last {
    @ranges[@ranges.size - after.size - 1] == TimeOff { first: removed.last + 1, last }
  }
}

// Whether there's a period after one range and before the other.
fn is_apart(earlier: TimeOff, later: TimeOff) -> Bool { i128(earlier.last) + 1 < later.first }
