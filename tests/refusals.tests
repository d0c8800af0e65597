// How refusals are worded, and which reason is given when two apply.

import streaks { Activity, Refusal, ScheduleRefusal, Tracker, WentBack }
import ./helpers { off, twenty }

test "refusals read as sentences" {
  expect "{Refusal.negative_amount(-1)}" == "the amount -1 is negative"
  expect "{Refusal.too_early(5, 4)}" == "period 5 hasn't begun, as the current period is 4"
  expect "{Refusal.too_late(2, 3)}" == "period 2 is closed, as the allowance reaches back only to 3"
  expect "{WentBack { now: 4, to: 3 }}" == "can't go back from period 4 to 3"
}

test "a schedule's refusals read as sentences" {
  expect "{ScheduleRefusal.backward(6, 5)}" == "the range from 6 to 5 ends before it begins"
  expect "{ScheduleRefusal.too_late(2, 3)}"
    == "period 2 is closed, as the allowance reaches back only to 3"
  expect "{ScheduleRefusal.already_begun(3, 4)}"
    == "period 3 has already begun, as the current period is 4"
  expect "{ScheduleRefusal.would_fall_short(0, 25, 30)}"
    == "period 0 is already met, and its total of 25 would fall short of a quota of 30"
}

test "a negative amount or a backward range is refused as that, whatever its period" {
  var tracker = Tracker(twenty, now: 0)
  tracker.advance(to: 3)
  expect tracker.record(Activity { period: each(0, 9), amount: -1 }) fails :negative_amount(-1)
  expect tracker.cancel_time_off(off(2, 1)) fails :backward(2, 1)
}
