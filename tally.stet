// How a streak, its record and its skips change as periods are met or missed.

import ./proofs/definition { Standing, held, on_met, on_missed }
import ./rules { NonNegative, Rules }

internal data Tally {
  streak: NonNegative = 0,
  longest: NonNegative = 0,

  // The skips in hand, and any that are waiting for the room that paying for the gap will make.
  skips: NonNegative = 0,

  // The missed work periods that are still to be paid for. Their skips stay in hand until a met
  // work period ends the gap, because only then is it known that they cover all of it.
  gap: NonNegative = 0,
} where streak <= longest and gap <= skips and (streak > 0 or gap == 0)

// Adds a period to the streak. A work period pays for the gap, and a rest period leaves it waiting.
internal fn Tally.after_met(self, rules: Rules, is_rest: Bool) -> Tally {
  claim result.standing() == on_met(rules, @standing(), is_rest)

  // A skip is never lost, except one for each miss in the gap, and never in a rest period.
  claim result.skips >= @skips - @gap
  claim if is_rest { result.skips >= @skips and result.gap == @gap } else { result.gap == 0 }

  // The gap's skips take up no room, so working in a rest period can't forfeit a skip that a work
  // period would have kept. If the hand is full, the new one waits until the gap is paid for.
  streak = add_counts(@streak, 1)
  spare = with_earned(rules, streak, @skips - @gap)
  gap = if is_rest { @gap } else { 0 }
  Tally { streak, longest: max(@longest, streak), skips: add_counts(spare, gap), gap }
}

// Adds the skip that a streak of this length earns, if there's one and it fits.
fn with_earned(rules: Rules, streak: Int, skips: NonNegative) -> NonNegative {
  is_earned = rules.skip_every is some(interval) and streak % interval == 0
  is_full = rules.max_skips is some(most) and skips >= most
  if is_earned and not is_full { add_counts(skips, 1) } else { skips }
}

// Each step of a count takes a recorded activity, so no real history gets to the end of an Int.
internal fn add_counts(a: NonNegative, b: NonNegative) -> NonNegative {
  a.checked_add(b) else panic("fewer than 2^63 periods have been met")
}

// Widens the gap by some work periods, or ends the streak if the skips can't cover them too.
internal fn Tally.after_missed(self, rules: Rules, count: i128) -> Tally {
  require count >= 0
  claim result.standing() == on_missed(rules, @standing(), count)

  // A miss never takes a skip in hand or the record, and ends a streak only if the skips fall
  // short.
  claim result.skips_in_hand(rules) == @skips_in_hand(rules) and result.longest == @longest
  claim result.streak == if @gap + count <= @skips_in_hand(rules) { @streak } else { 0 }

  if @can_skip(rules, count) {
    Tally { ..self, gap: @gap + Int(count) }
  } else {
    Tally { ..self, streak: 0, skips: @skips_in_hand(rules), gap: 0 }
  }
}

// Whether there's a streak, and it would survive this many more misses.
internal fn Tally.can_skip(self, rules: Rules, count: i128) -> Bool {
  @streak > 0 and count <= @skips_in_hand(rules) - @gap
}

// Only these can cover a miss.
internal fn Tally.skips_in_hand(self, rules: Rules) -> NonNegative {
  claim result == held(rules, @skips)

  if rules.max_skips is some(most) { min(@skips, most) } else { @skips }
}

internal spec fn Tally.standing(self) -> Standing {
  Standing { streak: @streak, longest: @longest, skips: @skips, gap: @gap }
}
