// Checking a swap's new dates, and finding the swaps that have lost their stints.
import time { DayNumber }
import ./calendar { Day }
import ./roster { Roster, Stint, Swap }

// A date that's further than this from the usual one is taken for a slip in the year.
const max_shift_days = 183

pub type BadDates = backwards | too_long | too_far

// Changing the pattern can leave a swap with no stint to replace. It's kept in case the pattern is
// changed back, but meanwhile it only counts for the time when the pattern had its stint.
pub fn stray_swaps(roster: Roster) -> List<DayNumber> {
  claim every day: DayNumber {
    result.has(day) == (roster.swaps.has(day) and not roster.pattern.flies_out_on(day))
  }

  roster.swaps.keys().filter(day => not roster.pattern.flies_out_on(day)).sorted()
}

// New dates that are the same as the usual ones aren't a swap at all.
pub fn swap_to(usual: Stint, out: Day, back: Day) -> Swap? {
  claim succeeds == (usual.out - 183 <= out <= usual.out + 183 and out < back <= out + 90)
  claim if succeeds {
    match result {
      none => (out, back) == (usual.out, usual.back)
      some(:moved(stint)) => (stint.out, stint.back) == (out, back) and stint != usual
      some(:given_away) => false
    }
  }

  if (out - usual.out).abs() > max_shift_days { fail BadDates.too_far }
  if back <= out { fail BadDates.backwards }
  if back - out > roster.max_days { fail BadDates.too_long }
  stint = Stint { out, back }
  if stint == usual { none } else { some(:moved(stint)) }
}

// Whether every swap has dates that `swap_to` would accept.
pub fn are_within_limits(roster: Roster) -> Bool {
  for day, swap in roster.swaps {
    :moved(stint) = swap else continue
    _ = swap_to(roster.pattern.stint_from(day), stint.out, stint.back) catch _ { return false }
  }

  true
}
