// The roster a day at a time, as a calendar shows it.
import time { DayNumber }
import ./calendar { Day, Span, midnight, weekday_of }
import ./history { History }
import ./roster { Roster, is_home }

pub table DayKind | label: Str {
  home            | "Home and rested"
  flies_out       | "Flies out"
  away            | "Away"
  flies_home      | "Flies home"
  turnaround      | "Flies home and out again"
  travelling      | "Travelling"
  recovering      | "Recovering"
  changed         | "Roster changed"
}

// A day goes by the details of its own time. If they were changed during it, and the old and the
// new would call it different things, neither name is true of all of it.
pub fn kind_at_the_time(history: History, day: Day) -> DayKind {
  claim every kind: DayKind {
    if kind != :changed {
      (result == kind) == every minute in midnight(day)..midnight(day + 1) {
        kind_of_day(history.at(minute).roster, day) == kind
      }
    }
  }

  // A day that's called away or recovering has no free minute, so no outing is ever on one.
  claim every minute in midnight(day)..midnight(day + 1) {
    if result is :away | :recovering { not is_home(history.at(minute).roster, minute, minute + 1) }
  }

  periods = history.periods(Span { start: midnight(day), end: midnight(day + 1) })
  kinds = periods.map(period => kind_of_day(period.roster, day))
  prove every i, period in periods {
    kind_of_day(history.at(period.span.start).roster, day) == kinds[i]
  }

  prove every minute in midnight(day)..midnight(day + 1) {
    kinds.has(kind_of_day(history.at(minute).roster, day))
  }

  if kinds.all(kind => kind == kinds[0]) { kinds[0] } else { :changed }
}

pub fn kind_of_day(roster: Roster, day: Day) -> DayKind {
  // A day is called home exactly when every minute of it is free.
  claim (result == :home) == is_home(roster, midnight(day), midnight(day + 1))

  // A day that's called away or recovering has no free minute, so no outing is ever on one.
  claim every minute in midnight(day)..midnight(day + 1) {
    if result is :away | :recovering { not is_home(roster, minute, minute + 1) }
  }

  // A flight is only shown on its own day, and a stint always shows from the day that it begins.
  claim if result is :flies_out | :turnaround {
    any usual_out: DayNumber { roster.stint_for(usual_out)?.out == day }
  }

  claim if result is :flies_home | :turnaround {
    any usual_out: DayNumber { roster.stint_for(usual_out)?.back == day }
  }

  claim every usual_out: DayNumber {
    if roster.stint_for(usual_out) is some(stint) and stint.out <= day < stint.back {
      result == :away or (result is :flies_out | :turnaround and day == stint.out)
    }
  }

  whole_day = Span { start: midnight(day), end: midnight(day + 1) }
  stints = roster.stints_during(whole_day)
  if stints.is_empty() { return :home }

  if stints.any(stint => stint.out < day < stint.back) { return :away }

  // A swap can end one stint on the day that the next begins. Nobody flies between them unless
  // there's time to get home.
  flights = roster.flights
  gets_home = flights.lands + flights.minutes_after < flights.takes_off - flights.minutes_before
  one_ends = stints.any(stint => stint.back == day)
  one_begins = stints.any(stint => stint.out == day)
  if one_ends and one_begins {
    return if gets_home { :turnaround } else { :away }
  }

  if one_begins { return :flies_out }
  if one_ends { return :flies_home }

  is_on_the_road = stints.any(stint => flights.time_away(stint).overlaps(whole_day))
  if is_on_the_road { :travelling } else { :recovering }
}

pub data TimeAtHome { days: Size, weekends: Size }

// Counts the days from `first` to `last` that are wholly free, and the weekends with both days so.
pub fn time_at_home(roster: Roster, first: Day, last: Day) -> TimeAtHome {
  claim result.days
    == range_list(first, last + 1).count(day => is_home(roster, day * 24 * 60, (day + 1) * 24 * 60))

  days = List.filled_by(last - first + 1, i => first + i)
  free = days.filter(day => kind_of_day(roster, day) == :home)
  weekends = free.count(day => weekday_of(day) == :saturday and free.has(day + 1))
  TimeAtHome { days: free.size, weekends }
}
