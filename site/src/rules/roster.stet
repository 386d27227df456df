// When the fly-in worker is away, and when they're home and rested.
import time { DayNumber }
import ./calendar { ClockTime, Day, Span, day_of, is_at, midnight, minutes_in_day, takes_any_of }

part proofs/roster

pub const max_days = 90
pub const max_recovery_days = 7
pub const max_airport_minutes = 12 * 60

pub type DayCount = Int where 1 <= it <= max_days, "must be from 1 to 90 days"
pub type RecoveryDays = Int where 0 <= it <= max_recovery_days, "must be from 0 to 7 days"
pub type AirportMinutes = Int where 0 <= it <= max_airport_minutes, "must be from 0 to 720 minutes"

// The usual roster, which repeats both before and after `first_flight`. The days away run from the
// day of the flight out up to the day of the flight home, so 14 and 7 keep to one weekday.
pub data Pattern { first_flight: DayNumber, days_away: DayCount, days_home: DayCount }

pub data Flights {
  takes_off: ClockTime,
  minutes_before: AirportMinutes,
  lands: ClockTime,
  minutes_after: AirportMinutes,
  // These are whole days, after the day of the flight home.
  recovery_days: RecoveryDays,
}

// One spell at work, by the days of its two flights.
pub data Stint { out: Day, back: Day } where out < back

pub type Swap = moved(Stint) | given_away

// Each swap is kept under the day on which its stint would usually have begun. The pattern never
// looks at the swaps, which is why one can't shift the rest.
pub data Roster { pattern: Pattern, flights: Flights, swaps: Map<DayNumber, Swap> = Map() }

pub fn Pattern.flies_out_on(self, day: Day) -> Bool {
  (day - @first_flight).floor_mod(@days_away + @days_home) == 0
}

pub fn Pattern.stint_from(self, day: Day) -> Stint { Stint { out: day, back: day + @days_away } }

// From leaving the house to walking back in.
pub fn Flights.time_away(self, stint: Stint) -> Span {
  claim is_at(result.start + @minutes_before, stint.out, @takes_off)
  claim is_at(result.end - @minutes_after, stint.back, @lands)

  Span {
    start: midnight(stint.out) + @takes_off - @minutes_before,
    end: midnight(stint.back) + @lands + @minutes_after,
  }
}

// From leaving the house to being home and rested.
pub fn Flights.time_busy(self, stint: Stint) -> Span {
  claim result.start == @time_away(stint).start and result.end >= @time_away(stint).end

  // Once home, the worker rests just to the end of the last recovery day, if there is one.
  claim every minute: Int {
    if minute >= @time_away(stint).end {
      (minute < result.end)
        == (@recovery_days > 0 and day_of(minute) <= stint.back + @recovery_days)
    }
  }

  away = @time_away(stint)
  if @recovery_days == 0 { return away }
  rested = midnight(stint.back) + (1 + @recovery_days) * minutes_in_day
  Span { start: away.start, end: max(away.end, rested) }
}

// The stint that's worked in place of the usual one from this day. It's none if the pattern has no
// flight out then, or if that stint was given away.
pub fn Roster.stint_for(self, usual_out: DayNumber) -> Stint? {
  // A stint that hasn't been swapped itself is where the pattern puts it, whatever else has been.
  claim if @pattern.flies_out_on(usual_out) and not @swaps.has(usual_out) {
    result is some(stint)
      and stint.out == usual_out
      and stint.back == usual_out + @pattern.days_away
  }

  // A moved stint is worked at its new dates, and a swap never adds a stint to the roster.
  claim if @pattern.flies_out_on(usual_out) and @swaps.get(usual_out) is some(:moved(stint)) {
    result == stint
  }

  claim (result is none)
    == (not @pattern.flies_out_on(usual_out) or @swaps.get(usual_out) is some(:given_away))

  if not @pattern.flies_out_on(usual_out) { return none }
  match @swaps.get(usual_out) {
    none => @pattern.stint_from(usual_out)
    some(:moved(stint)) => stint
    some(:given_away) => none
  }
}

// What it means to be home: no stint of the whole endless roster takes up any of the time.
pub spec fn is_home(roster: Roster, from: Int, to: Int) -> Bool {
  every usual_out: DayNumber {
    if roster.stint_for(usual_out) is some(stint) {
      not takes_any_of(roster.flights.time_busy(stint), from, to)
    }
  }
}

// The stints that take up any of this time, in no particular order.
pub fn Roster.stints_during(self, span: Span) -> List<Stint> {
  claim result.is_empty() == is_home(self, span.start, span.end)
  claim every stint in result {
    any usual_out: DayNumber { @stint_during(usual_out, span) == stint }
  }

  claim every usual_out: DayNumber {
    if @stint_during(usual_out, span) is some(stint) { result.has(stint) }
  }

  // A usual stint that begins outside these days can't reach the span, but a moved one might.
  first = day_of(span.start) - @pattern.days_away - @flights.recovery_days - 1
  last = day_of(span.end) + 1

  var found = List<Stint>()
  for day in first..=last {
    invariant found.is_empty() == every done in first..day { @stint_during(done, span) is none }
    invariant every done in first..day {
      if @stint_during(done, span) is some(stint) { found.has(stint) }
    }

    if @stint_during(day, span) is some(stint) { found.push(stint) }
  }

  for day, _ in @swaps {
    invariant found.is_empty() == every done: DayNumber {
      if first <= done <= last or (@swaps.has(done) and not _rest.has(done)) {
        @stint_during(done, span) is none
      }
    }

    invariant every done: DayNumber {
      if first <= done <= last or (@swaps.has(done) and not _rest.has(done)) {
        if @stint_during(done, span) is some(stint) { found.has(stint) }
      }
    }

    if first <= day <= last { continue }
    if @stint_during(day, span) is some(stint) { found.push(stint) }
  }

  found
}

fn Roster.stint_during(self, usual_out: DayNumber, span: Span) -> Stint? {
  spec is_then = @stint_for(usual_out) is some(it) and @flights.time_busy(it).overlaps(span)
  claim result == if is_then { @stint_for(usual_out) } else { none }

  stint = try @stint_for(usual_out)
  if @flights.time_busy(stint).overlaps(span) { stint } else { none }
}

// Swaps one stint, or with none puts it back as it usually is.
pub fn Roster.swap(edit self, usual_out: DayNumber, swap: Swap?) {
  claim @swaps.get(usual_out) == swap
  claim @pattern == old @pattern and @flights == old @flights
  claim every other: DayNumber {
    if other != usual_out { @stint_for(other) == (old self).stint_for(other) }
  }

  // The worker isn't home on any day between a moved stint's new flights.
  claim if swap is some(:moved(stint)) and @pattern.flies_out_on(usual_out) {
    every day in stint.out + 1..stint.back { not is_home(self, midnight(day), midnight(day + 1)) }
  }

  // Nobody gains or loses a minute at home outside the stint's old and new dates.
  claim every span: Span {
    if (old self).stint_during(usual_out, span) is none and @stint_during(usual_out, span) is none {
      is_home(self, span.start, span.end) == is_home(old self, span.start, span.end)
    }
  }

  match swap {
    some(made) => @swaps[usual_out] = made
    none => _ = @swaps.swap_remove(usual_out)
  }
}
