// Choosing a stint to swap, checking its new dates, and seeing what the swap would change.
import time { DayNumber }
import ./activity { Activity }
import ./calendar { Day }
import ./ranking { Directory }
import ./roster { Roster, Stint, Swap }

// A date that's further than this from the usual one is taken for a slip in the year.
const max_shift_days = 183

// One turn of the pattern, and what has become of it.
pub data Turn { usual: Stint, swap: Swap? }

pub type BadDates = backwards | too_long | too_far

// The turns whose usual dates or new dates touch these days, in their usual order.
pub fn turns_between(roster: Roster, first: Day, last: Day) -> List<Turn> {
  var days = Set<DayNumber>()
  for day in first - roster.pattern.days_away..=last { days.add(day) }
  for day, swap in roster.swaps {
    if swap is :moved(stint) and stint.out <= last and first <= stint.back { days.add(day) }
  }

  var turns = List<Turn>()
  for day in days {
    if roster.pattern.flies_out_on(day) {
      turns.push(Turn { usual: roster.pattern.stint_from(day), swap: roster.swaps.get(day) })
    }
  }

  turns.sorted_by(turn => turn.usual.out)
}

// Changing the pattern can leave a swap with no stint to replace. It's kept in case the pattern is
// changed back, but meanwhile it does nothing.
pub fn stray_swaps(roster: Roster) -> List<DayNumber> {
  roster.swaps.keys().filter(day => not roster.pattern.flies_out_on(day)).sorted()
}

// New dates that are the same as the usual ones aren't a swap at all.
pub fn swap_to(usual: Stint, out: Day, back: Day) -> Swap? {
  if (out - usual.out).abs() > max_shift_days { fail BadDates.too_far }
  if back <= out { fail BadDates.backwards }
  if back - out > roster.max_days { fail BadDates.too_long }
  stint = Stint { out, back }
  if stint == usual { none } else { some(:moved(stint)) }
}

// The sessions that an activity's best start would share, which is 0 if it's dropped.
pub data Change { activity: Activity, before: Size, after: Size }

// The biggest gains come first, and the biggest losses last.
pub fn changes(activities: [Activity], before: Directory, after: Directory) -> List<Change> {
  all = activities.map(activity => Change {
    activity,
    before: shared_in(before, activity),
    after: shared_in(after, activity),
  })

  all
    .filter(change => change.before != change.after)
    .sorted_by(change => change.before - change.after)
}

fn shared_in(directory: Directory, activity: Activity) -> Size {
  found = directory.matches.first_where(found => found.activity.id == activity.id) else return 0
  found.best.shared()
}
