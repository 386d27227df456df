// Choosing a stint to swap, checking its new dates, and seeing what the swap would change.
import time { DayNumber }
import ./activity { Activity }
import ./calendar { Day, Span, day_of, midnight, takes_any_of }
import ./history { History, Period }
import ./ranking { Directory }
import ./roster { Flights, Roster, Stint, Swap }

// A date that's further than this from the usual one is taken for a slip in the year.
const max_shift_days = 183

// One turn of the pattern, and what has become of it.
pub data Turn { usual: Stint, swap: Swap? }

pub type BadDates = backwards | too_long | too_far

// Whether a turn begins on this day, and its usual dates or its new ones touch `first` to `last`.
spec fn has_turn_in(roster: Roster, usual_out: DayNumber, first: Day, last: Day) -> Bool {
  roster.pattern.flies_out_on(usual_out)
    and (touches(roster.pattern.stint_from(usual_out), first, last)
      or (roster.stint_for(usual_out) is some(stint) and touches(stint, first, last)))
}

spec fn touches(stint: Stint, first: Day, last: Day) -> Bool {
  not (stint.back < first or last < stint.out)
}

// The turns whose usual dates or new dates touch these days, in their usual order.
pub fn turns_between(roster: Roster, first: Day, last: Day) -> List<Turn> {
  claim every day: DayNumber {
    result.any(turn => turn.usual.out == day) == has_turn_in(roster, day, first, last)
  }

  claim every turn in result {
    turn.usual.back == turn.usual.out + roster.pattern.days_away
      and any day: DayNumber { turn.usual.out == day and turn.swap == roster.swaps.get(day) }
  }

  claim every i in 1..result.size { result[i - 1].usual.out < result[i].usual.out }

  var days = Set<DayNumber>()
  for day in first - roster.pattern.days_away..=last {
    invariant every seen: DayNumber {
      days.has(seen) == (first - roster.pattern.days_away <= seen < day)
    }

    days.add(day)
  }

  for day, swap in roster.swaps {
    invariant every seen: DayNumber {
      days.has(seen)
        == (first - roster.pattern.days_away <= seen <= last
          or (not _rest.has(seen)
            and roster.swaps.get(seen) is some(:moved(stint))
            and touches(stint, first, last)))
    }

    if swap is :moved(stint) and stint.out <= last and first <= stint.back { days.add(day) }
  }

  var turns = List<Turn>()
  for day in days {
    invariant every seen: DayNumber {
      turns.any(turn => turn.usual.out == seen)
        == (has_turn_in(roster, seen, first, last) and not _rest.has(seen))
    }

    invariant turns.all_distinct(turn => turn.usual.out)

    if roster.pattern.flies_out_on(day) {
      turns.push(Turn { usual: roster.pattern.stint_from(day), swap: roster.swaps.get(day) })
    }
  }

  turns.sorted_by(turn => turn.usual.out)
}

// `current` has the turns that today's roster has too, and `earlier` has the rest.
pub data Listing { current: List<Turn>, earlier: List<Turn> }

spec fn is_turn_of(roster: Roster, turn: Turn) -> Bool {
  roster.pattern.flies_out_on(turn.usual.out)
    and turn.usual.back == turn.usual.out + roster.pattern.days_away
    and any day: DayNumber { turn.usual.out == day and turn.swap == roster.swaps.get(day) }
}

// The whole days on which a calendar shows the stint, with its travel and its recovery.
fn days_drawn(stint: Stint, flights: Flights) -> Span {
  busy = flights.time_busy(stint)
  Span { start: midnight(busy.day()), end: midnight(max(stint.back, day_of(busy.end - 1)) + 1) }
}

// Whether its usual dates or its new ones have a day in this time.
fn Turn.reaches(self, span: Span, flights: Flights) -> Bool {
  claim if result {
    any minute in span.start..span.end { is_drawn_at(self, minute, flights) }
  }

  claim every minute in span.start..span.end { result or not is_drawn_at(self, minute, flights) }

  prove if days_drawn(@usual, flights).overlaps(span) {
    is_drawn_at(self, max(span.start, days_drawn(@usual, flights).start), flights)
  }

  prove if @swap is some(:moved(stint)) and days_drawn(stint, flights).overlaps(span) {
    is_drawn_at(self, max(span.start, days_drawn(stint, flights).start), flights)
  }

  days_drawn(@usual, flights).overlaps(span)
    or (@swap is some(:moved(stint)) and days_drawn(stint, flights).overlaps(span))
}

spec fn is_drawn_at(turn: Turn, minute: Int, flights: Flights) -> Bool {
  takes_any_of(days_drawn(turn.usual, flights), minute, minute + 1)
    or (turn.swap is some(:moved(stint))
      and takes_any_of(days_drawn(stint, flights), minute, minute + 1))
}

spec fn goes_by(roster: Roster, turn: Turn, minute: Int) -> Bool {
  is_turn_of(roster, turn) and is_drawn_at(turn, minute, roster.flights)
}

// Of the turns that touch these days, those that reach the period, by the roster of that time.
fn turns_during(period: Period, first: Day, last: Day) -> List<Turn> {
  require midnight(first) <= period.span.start and period.span.end <= midnight(last + 1)
  claim every minute in period.span.start..period.span.end {
    every day: DayNumber {
      if has_turn_in(period.roster, day, day_of(minute), day_of(minute)) {
        any turn in result { turn.usual.out == day and is_turn_of(period.roster, turn) }
      }
    }
  }

  claim every turn in result {
    any minute in period.span.start..period.span.end { goes_by(period.roster, turn, minute) }
  }

  turns = turns_between(period.roster, first, last)
  prove every turn in turns { is_turn_of(period.roster, turn) }
  turns.filter(turn => turn.reaches(period.span, period.roster.flights))
}

// The turns that the calendar goes by on these days.
pub fn listing(history: History, first: Day, last: Day) -> Listing {
  require first <= last

  // Each turn that touches a day is listed, with the swap that the details of that time have.
  claim every minute in midnight(first)..midnight(last + 1) {
    roster = history.at(minute).roster
    every day: DayNumber {
      if has_turn_in(roster, day, day_of(minute), day_of(minute)) {
        any turn in result.current + result.earlier {
          turn.usual.out == day and is_turn_of(roster, turn)
        }
      }
    }
  }

  // No other is.
  claim every turn in result.current + result.earlier {
    any minute in midnight(first)..midnight(last + 1) {
      goes_by(history.at(minute).roster, turn, minute)
    }
  }

  var drawn = List<Turn>()
  periods = history.periods(Span { start: midnight(first), end: midnight(last + 1) })
  for done, period in periods {
    invariant every turn: Turn {
      drawn.has(turn) == periods[..done].any(it => turns_during(it, first, last).has(turn))
    }

    drawn.append(turns_during(period, first, last).filter(turn => not drawn.has(turn)))
  }

  current = turns_between(history.family.roster, first, last).filter(turn => drawn.has(turn))
  earlier = drawn.filter(turn => not current.has(turn))
  prove every period in periods {
    every minute in period.span.start..period.span.end {
      every day: DayNumber {
        if has_turn_in(period.roster, day, day_of(minute), day_of(minute)) {
          any turn in drawn { turn.usual.out == day and is_turn_of(period.roster, turn) }
        }
      }
    }
  }

  prove every turn in drawn {
    any period in periods {
      any minute in period.span.start..period.span.end { goes_by(period.roster, turn, minute) }
    }
  }

  prove every period in periods {
    every minute in period.span.start..period.span.end {
      every turn in drawn {
        if goes_by(period.roster, turn, minute) { goes_by(history.at(minute).roster, turn, minute) }
      }
    }
  }

  Listing { current, earlier }
}

// Changing the pattern can leave a swap with no stint to replace. It's kept in case the pattern is
// changed back, but meanwhile it only counts for the time when the pattern had its stint.
pub fn stray_swaps(roster: Roster) -> List<DayNumber> {
  claim every day: DayNumber {
    result.has(day) == (roster.swaps.has(day) and not roster.pattern.flies_out_on(day))
  }

  roster.swaps.keys().filter(day => not roster.pattern.flies_out_on(day)).sorted()
}

// New dates that are the same as the usual ones aren't a swap at all.
pub fn swap_to(usual: Stint, out: Day, back: Day) -> Swap? {
  claim succeeds == (usual.out - 183 <= out <= usual.out + 183 and out < back <= out + 90)
  claim if succeeds {
    match result {
      none => (out, back) == (usual.out, usual.back)
      some(:moved(stint)) => (stint.out, stint.back) == (out, back) and stint != usual
      some(:given_away) => false
    }
  }

  if (out - usual.out).abs() > max_shift_days { fail BadDates.too_far }
  if back <= out { fail BadDates.backwards }
  if back - out > roster.max_days { fail BadDates.too_long }
  stint = Stint { out, back }
  if stint == usual { none } else { some(:moved(stint)) }
}

// Whether every swap has dates that `swap_to` would accept.
pub fn are_within_limits(roster: Roster) -> Bool {
  for day, swap in roster.swaps {
    :moved(stint) = swap else continue
    _ = swap_to(roster.pattern.stint_from(day), stint.out, stint.back) catch _ { return false }
  }

  true
}

// The sessions that an activity's best start would share, which is 0 if it's dropped.
pub data Change { activity: Activity, before: Size, after: Size }

// The biggest gains come first, and the biggest losses last.
pub fn changes(activities: [Activity], before: Directory, after: Directory) -> List<Change> {
  claim every activity in activities {
    result.any(change => change.activity == activity)
      == (shared_in(before, activity) != shared_in(after, activity))
  }

  claim every change in result {
    activities.has(change.activity)
      and change.before == shared_in(before, change.activity)
      and change.after == shared_in(after, change.activity)
  }

  claim every i in 1..result.size {
    result[i - 1].after - result[i - 1].before >= result[i].after - result[i].before
  }

  all = activities.map(activity => Change {
    activity,
    before: shared_in(before, activity),
    after: shared_in(after, activity),
  })

  all
    .filter(change => change.before != change.after)
    .sorted_by(change => change.before - change.after)
}

fn shared_in(directory: Directory, activity: Activity) -> Size {
  spec own = directory.matches.filter(found => found.activity.id == activity.id)
  claim if own.is_empty() { result == 0 } else { own.any(found => found.best.shared() == result) }

  found = directory.matches.first_where(found => found.activity.id == activity.id) else return 0
  found.best.shared()
}
