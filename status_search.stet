// The search behind `status`: which period is the first that's short, and the tally up to it.

part of streaks

// Where a walk through the periods came to one that's short, if it did, and the tally up to there.
data Walk { short: Int?, tally: Tally }

fn Tracker.walk_from(self, from: Int) -> Walk {
  require @first_open() <= from <= @now

  spec end = first_short_in(@plan(), @met(), from, @now + 1)
  claim result.short == @first_short(from)
  claim result.tally.standing() == @standing_at(end)

  short = @first_short(from)
  prove end == min(short else @now + 1, @now + 1)
  Walk { short, tally: @tally_through(min(short else @now, @now)) }
}

// The first work period from this one on that's short of the quota.
fn Tracker.first_short(self, from: Int) -> Int? {
  claim if result is some(period) { period >= from and @shortfall(period) > 0 }
  claim every period in from..=Int.max_value() {
    if @shortfall(period) > 0 { result is some(first) and first <= period }
  }

  var next = from
  loop {
    invariant next >= from and every period in from..next { @shortfall(period) == 0 }
    decreases Int.max_value() - next

    // A stretch that has work is short within one round of its pattern after the last met period.
    stretch = @schedule.stretch_from(@rules, next)
    if has_work(stretch.pattern) {
      for period in next..=stretch.last {
        if @shortfall(period) > 0 { return period }
      }
    }

    next = try stretch.last.checked_add(1)
  }
}

// The closed tally, with the met open periods up to and including `last` added to it.
fn Tracker.tally_through(self, last: Int) -> Tally {
  claim result.standing() == @standing_at(last + 1)

  met_count = @met_through(last)
  is_all_rest =
    @open.all((period, total) => period > last or total < @quota(period) or @is_rest(period))
  var tally = @closed
  for done in 0..met_count {
    invariant tally.standing() == on_many_met(@rules, @closed.standing(), done, is_all_rest)

    tally = tally.after_met(@rules, is_all_rest)
  }

  prove @met().all(period => period >= last + 1 or rests_in(@plan(), period)) == is_all_rest
  proof open_stretch(@plan(), @closed.standing(), @met(), @first_open(), last + 1)
  tally
}

// Counts the met open periods up to and including `last`.
fn Tracker.met_through(self, last: Int) -> NonNegative {
  claim result == @met().count(period => period < last + 1)

  proof met_before(@open, @plan(), last + 1)
  proof count_same(
    @open.entry_list(),
    entry => entry.key < last + 1 and entry.value >= quota_in(@plan(), entry.key),
    entry => entry.key <= last and entry.value >= @quota(entry.key),
  )
  @open.count((period, total) => period <= last and total >= @quota(period))
}

// The first open period that's part of the current streak, or `now` if there's no streak.
fn Tracker.first_at_stake(self) -> Int {
  claim @first_open() <= result <= @now
  claim if @closed.streak > 0 { result == @first_open() }
  claim every period in @met() { result <= period }
  claim @closed.streak > 0 or result == @now or @met().has(result)

  if @closed.streak > 0 { return @first_open() }

  earlier = met_periods(@rules, @schedule, @open, @first_open(), @now)

  // The prover needs a long search without this step.
  prove every period in @met() { period == @now or earlier.has(period) }
  earlier.first() else @now
}
