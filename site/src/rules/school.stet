// When the child is at school, or on the way there or back.
import time { DayNumber }
import ./calendar { ClockTime, Span, Weekday, day_of, is_at, midnight, takes_any_of, weekday_of }
import ./terms

pub const max_trip_minutes = 120

pub type TripMinutes = Int where 0 <= it <= max_trip_minutes, "must be from 0 to 120 minutes"
pub data Hours { starts: ClockTime, ends: ClockTime } where starts < ends

// A weekday that isn't in `week` has no school.
pub data School { week: Map<Weekday, Hours>, minutes_each_way: TripMinutes }

// From leaving the house to walking back in, or none if there's no school that day.
pub fn School.time_busy(self, day: DayNumber) -> Span? {
  claim (result is not none) == (@week.has(weekday_of(day)) and terms.is_term_time(day))
  claim if result is some(busy) and @week.get(weekday_of(day)) is some(hours) {
    is_at(busy.start + @minutes_each_way, day, hours.starts)
      and is_at(busy.end - @minutes_each_way, day, hours.ends)
  }

  hours = try @week.get(weekday_of(day))
  if not terms.is_term_time(day) { return none }
  Span {
    start: midnight(day) + hours.starts - @minutes_each_way,
    end: midnight(day) + hours.ends + @minutes_each_way,
  }
}

// What it means to be out of school: no school day of any year takes up any of the time.
pub spec fn is_out_of_school(school: School, from: Int, to: Int) -> Bool {
  every day: DayNumber {
    if school.time_busy(day) is some(busy) { not takes_any_of(busy, from, to) }
  }
}

pub fn School.takes_up(self, span: Span) -> Bool {
  claim result == not is_out_of_school(self, span.start, span.end)

  // The trip to or from school could cross midnight, so the days on each side count too.
  first = day_of(span.start) - 1
  for day in first..=day_of(span.end) + 1 {
    if @time_busy(day) is some(busy) and busy.overlaps(span) { return true }
  }

  false
}
