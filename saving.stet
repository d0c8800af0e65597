// How a tracker is saved, and what's checked when one is read back.

part of streaks

// These are the fields of Rules and Tally, but with no defaults. So a number that's missing or
// misspelled is refused, and isn't taken for a streak of 0 or a quota of 1.
data SavedRules {
  quota: Positive,
  pattern: List<PeriodKind>,
  skip_every: Positive?,
  max_skips: NonNegative?,
  allowance: NonNegative,
}

data SavedTally { streak: NonNegative, longest: NonNegative, skips: NonNegative, gap: NonNegative }

data SavedSchedule { time_off: List<TimeOff>, goal_changes: List<GoalChange> }

data SavedTracker {
  rules: SavedRules,
  now: Int,
  closed: SavedTally,
  open: Progress,

  // This is none if it would be empty, as in every save from before there were schedules.
  schedule: SavedSchedule?,
}

// Each step of a count takes a recorded activity, so no real history gets this far. Reading nothing
// higher leaves a count about as far again to grow before it overflows.
const max_saved_count = 1 << 62

pub Tracker is StandIn {
  fn stand_in(self) -> SavedTracker {
    Rules { quota, pattern, skip_every, max_skips, allowance } = @rules
    Tally { streak, longest, skips, gap } = @closed
    SavedTracker {
      rules: SavedRules { quota, pattern, skip_every, max_skips, allowance },
      now: @now,
      closed: SavedTally { streak, longest, skips, gap },
      open: @open,
      schedule: saved_schedule(@schedule),
    }
  }

  rejection = "must have counts, open periods and a schedule that fit its rules"

  fn from_stand_in(take saved: SavedTracker) -> Tracker? {
    claim if result is some(tracker) { tracker.has_room_to_count() }

    SavedTracker { rules: written, now, closed, open, schedule: listed } = take saved
    SavedRules { quota, pattern, skip_every, max_skips, allowance } = take written
    SavedTally { streak, longest, skips, gap } = closed
    rules = Rules { quota, pattern, skip_every, max_skips, allowance }
    first_open = rules.first_open(now)
    schedule = try read_schedule(listed)

    if not schedule.has_nothing_before(first_open) { return none }
    if longest > max_saved_count or skips > max_saved_count { return none }
    if streak > longest or gap > skips or (streak == 0 and gap > 0) { return none }

    // Beyond a full hand, one skip may be waiting for each miss in the gap.
    if max_skips is some(most) and (gap > most or skips - gap > most) { return none }
    if open.any((period, _) => period < first_open or period > now) { return none }
    if open.any((period, total) => total > total_cap(rules, schedule, now, period)) { return none }

    Tracker { rules, now, closed: Tally { streak, longest, skips, gap }, open, schedule }
  }
}

fn saved_schedule(schedule: Schedule) -> SavedSchedule? {
  if schedule == Schedule {} { return none }
  SavedSchedule { time_off: schedule.time_off.ranges, goal_changes: schedule.goals.changes }
}

// Returns none if the schedule is out of order.
fn read_schedule(take saved: SavedSchedule?) -> Schedule? {
  SavedSchedule { time_off, goal_changes } = saved else return Schedule {}
  Schedule {
    time_off: try Bookings.from_sorted(time_off),
    goals: try Goals.from_sorted(goal_changes),
  }
}

pub Tracker is Json, Bytes

// A tracker is written as its saved fields. They have a line of their own so that a claim can say
// that they read back.
pub SavedTracker is Json, Bytes

spec fn Tracker.has_room_to_count(self) -> Bool {
  @closed.streak <= 1 << 62 and @closed.longest <= 1 << 62 and @closed.skips <= 1 << 62
}

// The saved form loses nothing, and the checks turn away no tracker whose counts are in range.
internal proof fn saved_form_reads_back(tracker: Tracker) {
  require tracker.has_room_to_count()
  claim Tracker.from_stand_in(tracker.stand_in()) is some(back) and identical(back, tracker)
}

// Neither format loses any of the saved fields.
internal proof fn saved_fields_read_back(saved: SavedTracker) {
  claim json.try_decode<SavedTracker>(json.encode(saved)) == saved
  claim bytes.try_decode<SavedTracker>(bytes.encode(saved)) == saved
}
