// How a streak, its record and its skips change as periods are met or missed.

import ./definition { Standing, on_met, on_missed }
import ./rules { NonNegative, Rules }

internal data Tally {
  streak: NonNegative = 0,
  longest: NonNegative = 0,
  skips: NonNegative = 0,

  // The work periods missed since the streak last grew. Their skips stay in hand until a met period
  // ends the gap, because only then is it known that they cover all of it.
  gap: NonNegative = 0,
} where streak <= longest and gap <= skips and (streak > 0 or gap == 0)

// Pays for the gap, if there's one, and adds a period to the streak.
internal fn Tally.after_met(self, rules: Rules) -> Tally {
  claim result.standing() == on_met(rules, @standing())

  // A skip is never lost, except one for each miss in the gap.
  claim result.skips >= @skips - @gap

  streak = one_more(@streak)
  left = @skips - @gap
  is_earned = rules.skip_every is some(interval) and streak % interval == 0
  is_full = rules.max_skips is some(most) and left >= most
  skips = if is_earned and not is_full { one_more(left) } else { left }
  Tally { streak, longest: max(@longest, streak), skips, gap: 0 }
}

// Each step of a count takes a recorded activity, so no real history gets to the end of an Int.
fn one_more(count: NonNegative) -> NonNegative {
  count.checked_add(1) else panic("fewer than 2^63 periods have been met")
}

// Widens the gap by some work periods, or ends the streak if the skips can't cover them too.
internal fn Tally.after_missed(self, count: i128) -> Tally {
  require count >= 0
  claim result.standing() == on_missed(@standing(), count)

  // A miss never takes a skip or the record, and ends a streak only if the skips fall short.
  claim result.skips == @skips and result.longest == @longest
  claim result.streak == if @gap + count <= @skips { @streak } else { 0 }

  if @can_skip(count) {
    Tally { ..self, gap: @gap + Int(count) }
  } else {
    Tally { ..self, streak: 0, gap: 0 }
  }
}

// Whether there's a streak, and it would survive this many more misses.
internal fn Tally.can_skip(self, count: i128) -> Bool { @streak > 0 and count <= @skips - @gap }

internal spec fn Tally.standing(self) -> Standing {
  Standing { streak: @streak, longest: @longest, skips: @skips, gap: @gap }
}
