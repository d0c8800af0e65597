// The calls that read and change a running tracker's schedule.

part of streaks

pub type TimeOff = bookings.TimeOff
pub type GoalChange = goals.GoalChange

// Time off wins over rest by the pattern.
pub type ScheduledKind = work | rest | time_off

// What the schedule says of a period. Rest and time off have a quota too, since they can be met.
pub data Scheduled is Json { quota: Positive, kind: ScheduledKind }

// Why a change to the schedule wasn't made.
pub type ScheduleRefusal =
  | backward(first: Int, last: Int)
  | too_late(period: Int, first_open: Int)
  | already_begun(period: Int, now: Int)

ScheduleRefusal is Shown {
  fn text(self) -> Text {
    match self {
      :backward(first, last) => "the range from {first} to {last} ends before it begins"
      :too_late(period, first_open) => "{Refusal.too_late(period, first_open)}"
      :already_begun(period, now) =>
        "period {period} has already begun, as the current period is {now}"
    }
  }
}

// What an open or future period asks for. Returns none for a closed one.
pub fn Tracker.scheduled(self, period: Int) -> Scheduled? {
  if period < @first_open() { return none }

  quota = @quota(period)
  if @schedule.time_off.has(period) { return Scheduled { quota, kind: :time_off } }
  Scheduled { quota, kind: if @is_rest(period) { :rest } else { :work } }
}

// Makes some open or future periods rest periods, whatever their pattern says. Their activity
// stays.
pub fn Tracker.book_time_off(edit self, range: TimeOff) fails ScheduleRefusal {
  refuse_backward(range)
  if range.first < @first_open() { fail :too_late(range.first, @first_open()) }

  @schedule.time_off.add(range)
}

// Has some future periods follow their pattern again, whichever of them were booked.
pub fn Tracker.cancel_time_off(edit self, range: TimeOff) fails ScheduleRefusal {
  refuse_backward(range)
  if range.first <= @now { fail :already_begun(range.first, @now) }

  @schedule.time_off.remove(range)
}

// Sets the quota and the pattern from a future period on, until the next change starts. It replaces
// any change for the same period.
pub fn Tracker.change_goal(edit self, change: GoalChange) fails ScheduleRefusal {
  if change.from <= @now { fail :already_begun(change.from, @now) }

  @schedule.goals.put(change)
}

fn refuse_backward(range: TimeOff) fails ScheduleRefusal {
  if range.last < range.first { fail :backward(range.first, range.last) }
}
