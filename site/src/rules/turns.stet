// The list of stints: the turns of the pattern that the calendar goes by, each with its swap.
import time { DayNumber }
import ./calendar { Day, Span, day_of, midnight, takes_any_of }
import ./history { History, Period }
import ./roster { Flights, Roster, Stint, Swap }

// One turn of the pattern, and what has become of it.
pub data Turn { usual: Stint, swap: Swap? }

// Whether a turn begins on this day, and its usual dates or its new ones touch `first` to `last`.
spec fn has_turn_in(roster: Roster, usual_out: DayNumber, first: Day, last: Day) -> Bool {
  roster.pattern.flies_out_on(usual_out)
    and (touches(roster.pattern.stint_from(usual_out), first, last)
      or (roster.stint_for(usual_out) is some(stint) and touches(stint, first, last)))
}

spec fn touches(stint: Stint, first: Day, last: Day) -> Bool {
  not (stint.back < first or last < stint.out)
}

// The turns whose usual dates or new dates touch these days, in their usual order.
pub fn turns_between(roster: Roster, first: Day, last: Day) -> List<Turn> {
  claim every day: DayNumber {
    result.any(turn => turn.usual.out == day) == has_turn_in(roster, day, first, last)
  }

  claim every turn in result {
    turn.usual.back == turn.usual.out + roster.pattern.days_away
      and any day: DayNumber { turn.usual.out == day and turn.swap == roster.swaps.get(day) }
  }

  claim every i in 1..result.size { result[i - 1].usual.out < result[i].usual.out }

  var days = Set<DayNumber>()
  for day in first - roster.pattern.days_away..=last {
    invariant every seen: DayNumber {
      days.has(seen) == (first - roster.pattern.days_away <= seen < day)
    }

    days.add(day)
  }

  for day, swap in roster.swaps {
    invariant every seen: DayNumber {
      days.has(seen)
        == (first - roster.pattern.days_away <= seen <= last
          or (not _rest.has(seen)
            and roster.swaps.get(seen) is some(:moved(stint))
            and touches(stint, first, last)))
    }

    if swap is :moved(stint) and stint.out <= last and first <= stint.back { days.add(day) }
  }

  var turns = List<Turn>()
  for day in days {
    invariant every seen: DayNumber {
      turns.any(turn => turn.usual.out == seen)
        == (has_turn_in(roster, seen, first, last) and not _rest.has(seen))
    }

    invariant turns.all_distinct(turn => turn.usual.out)

    if roster.pattern.flies_out_on(day) {
      turns.push(Turn { usual: roster.pattern.stint_from(day), swap: roster.swaps.get(day) })
    }
  }

  turns.sorted_by(turn => turn.usual.out)
}

// `current` has the turns that today's roster has too, and `earlier` has the rest.
pub data Listing { current: List<Turn>, earlier: List<Turn> }

spec fn is_turn_of(roster: Roster, turn: Turn) -> Bool {
  roster.pattern.flies_out_on(turn.usual.out)
    and turn.usual.back == turn.usual.out + roster.pattern.days_away
    and any day: DayNumber { turn.usual.out == day and turn.swap == roster.swaps.get(day) }
}

// The whole days on which a calendar shows the stint, with its travel and its recovery.
fn days_drawn(stint: Stint, flights: Flights) -> Span {
  busy = flights.time_busy(stint)
  Span { start: midnight(busy.day()), end: midnight(max(stint.back, day_of(busy.end - 1)) + 1) }
}

// Whether its usual dates or its new ones have a day in this time.
fn Turn.reaches(self, span: Span, flights: Flights) -> Bool {
  claim if result {
    any minute in span.start..span.end { is_drawn_at(self, minute, flights) }
  }

  claim every minute in span.start..span.end { result or not is_drawn_at(self, minute, flights) }

  prove if days_drawn(@usual, flights).overlaps(span) {
    is_drawn_at(self, max(span.start, days_drawn(@usual, flights).start), flights)
  }

  prove if @swap is some(:moved(stint)) and days_drawn(stint, flights).overlaps(span) {
    is_drawn_at(self, max(span.start, days_drawn(stint, flights).start), flights)
  }

  days_drawn(@usual, flights).overlaps(span)
    or (@swap is some(:moved(stint)) and days_drawn(stint, flights).overlaps(span))
}

spec fn is_drawn_at(turn: Turn, minute: Int, flights: Flights) -> Bool {
  takes_any_of(days_drawn(turn.usual, flights), minute, minute + 1)
    or (turn.swap is some(:moved(stint))
      and takes_any_of(days_drawn(stint, flights), minute, minute + 1))
}

spec fn goes_by(roster: Roster, turn: Turn, minute: Int) -> Bool {
  is_turn_of(roster, turn) and is_drawn_at(turn, minute, roster.flights)
}

// Of the turns that touch these days, those that reach the period, by the roster of that time.
fn turns_during(period: Period, first: Day, last: Day) -> List<Turn> {
  require midnight(first) <= period.span.start and period.span.end <= midnight(last + 1)
  claim every minute in period.span.start..period.span.end {
    every day: DayNumber {
      if has_turn_in(period.roster, day, day_of(minute), day_of(minute)) {
        any turn in result { turn.usual.out == day and is_turn_of(period.roster, turn) }
      }
    }
  }

  claim every turn in result {
    any minute in period.span.start..period.span.end { goes_by(period.roster, turn, minute) }
  }

  turns = turns_between(period.roster, first, last)
  prove every turn in turns { is_turn_of(period.roster, turn) }
  turns.filter(turn => turn.reaches(period.span, period.roster.flights))
}

// The turns that the calendar goes by on these days.
pub fn listing(history: History, first: Day, last: Day) -> Listing {
  require first <= last

  // Each turn that touches a day is listed, with the swap that the details of that time have.
  claim every minute in midnight(first)..midnight(last + 1) {
    roster = history.at(minute).roster
    every day: DayNumber {
      if has_turn_in(roster, day, day_of(minute), day_of(minute)) {
        any turn in result.current + result.earlier {
          turn.usual.out == day and is_turn_of(roster, turn)
        }
      }
    }
  }

  // No other is.
  claim every turn in result.current + result.earlier {
    any minute in midnight(first)..midnight(last + 1) {
      goes_by(history.at(minute).roster, turn, minute)
    }
  }

  var drawn = List<Turn>()
  periods = history.periods(Span { start: midnight(first), end: midnight(last + 1) })
  for done, period in periods {
    invariant every turn: Turn {
      drawn.has(turn) == periods[..done].any(it => turns_during(it, first, last).has(turn))
    }

    drawn.append(turns_during(period, first, last).filter(turn => not drawn.has(turn)))
  }

  current = turns_between(history.family.roster, first, last).filter(turn => drawn.has(turn))
  earlier = drawn.filter(turn => not current.has(turn))
  prove every period in periods {
    every minute in period.span.start..period.span.end {
      every day: DayNumber {
        if has_turn_in(period.roster, day, day_of(minute), day_of(minute)) {
          any turn in drawn { turn.usual.out == day and is_turn_of(period.roster, turn) }
        }
      }
    }
  }

  prove every turn in drawn {
    any period in periods {
      any minute in period.span.start..period.span.end { goes_by(period.roster, turn, minute) }
    }
  }

  prove every period in periods {
    every minute in period.span.start..period.span.end {
      every turn in drawn {
        if goes_by(period.roster, turn, minute) { goes_by(history.at(minute).roster, turn, minute) }
      }
    }
  }

  Listing { current, earlier }
}
