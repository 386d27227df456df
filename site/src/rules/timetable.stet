// When an activity takes new members, and the dates of the sessions that follow.
import ./calendar { ClockTime, Day, Span, Weekday, date_of, midnight, monday_of, weekday_of }
import ./terms

pub type Intake =
  | any_week
  | term_weeks(List<Int>)
  // The first week is the 1st to the 7th.
  | week_of_month(Int)
  | holidays

const max_sessions = 52

pub type SessionCount = Int where 1 <= it <= max_sessions
pub type Tally = Int where 0 <= it <= max_sessions

pub data Timetable {
  // A course always starts on the first of these.
  weekdays: List<Weekday>,
  starts: ClockTime,
  minutes: Int where 1 <= it <= 12 * 60,
  sessions: SessionCount,
  every_weeks: Int where 1 <= it <= 4 = 1,
  intake: Intake,
  has_term_breaks: Bool = true,
} where not weekdays.is_empty()

// Nothing runs from 24 December to 1 January, or in the school holidays if it has term breaks.
pub spec fn is_open(timetable: Timetable, day: Int) -> Bool {
  if not calendar.has_date(day) { return false }
  date = date_of(day)
  (date.month > 1 or date.day > 1)
    and (date.month < 12 or date.day < 24)
    and if timetable.has_term_breaks { terms.is_term_time(day) }
}

// Whether the doors are open, whatever the day of the week.
pub fn Timetable.runs_on(self, day: Day) -> Bool {
  claim result == is_open(self, day)

  not terms.is_christmas_break(day) and (terms.is_term_time(day) or not @has_term_breaks)
}

pub spec fn is_start_day(timetable: Timetable, day: Int) -> Bool {
  is_open(timetable, day) and weekday_of(day) == timetable.weekdays[0] and match timetable.intake {
    :any_week => true
    :term_weeks(weeks) => any week in weeks { terms.week_of_term(day) == week }
    :week_of_month(week) => 7 * (week - 1) < date_of(day).day <= 7 * week
    :holidays => terms.week_of_term(day) is none and date_of(day).month < 12
  }
}

pub fn Timetable.starts_on(self, day: Day) -> Bool {
  claim result == is_start_day(self, day)

  weekday_of(day) == @weekdays[0] and @runs_on(day) and @takes_members_on(day)
}

// Earliest first.
pub fn Timetable.start_days(self, first: Day, last: Day) -> List<Day> {
  claim every day in result { first <= day <= last and is_start_day(self, day) }
  claim every day in first..=last {
    if is_start_day(self, day) { result.has(day) }
  }

  claim every i in 0..result.size {
    every j in 0..i { result[j] < result[i] }
  }

  var days = List<Day>()
  for day in first..=last {
    if @starts_on(day) { days.push(day) }
  }

  days
}

fn Timetable.takes_members_on(self, day: Day) -> Bool {
  match @intake {
    :any_week => true
    :term_weeks(weeks) => terms.week_of_term(day) is some(week) and weeks.has(week)
    :week_of_month(week) => (date_of(day).day + 6) / 7 == week
    // A holiday course in December would be cut in two by Christmas.
    :holidays => not terms.is_term_time(day) and date_of(day).month != 12
  }
}

// Whether a course that began on `start` meets on this day, if it hasn't ended by then.
spec fn meets_on(timetable: Timetable, start: Day, day: Int) -> Bool {
  start <= day
    and is_open(timetable, day)
    and timetable.weekdays.has(weekday_of(day))
    and (day - start + calendar.days_since_monday(start)) / 7 % timetable.every_weeks == 0
}

// It begins at this time of day, and is as long as any other session.
pub spec fn is_held_at(time: Span, starts: ClockTime, timetable: Timetable) -> Bool {
  time.start.floor_mod(24 * 60) == starts and time.end - time.start == timetable.minutes
}

// Each session is at the timetable's time, on the first day that it meets after the one before.
pub spec fn keeps_to_timetable(times: [Span], timetable: Timetable, start: Day) -> Bool {
  every i, time in times {
    from = day_after(times[..i], start)
    from <= time.day()
      and meets_on(timetable, start, time.day())
      and is_held_at(time, timetable.starts, timetable)
      and every day in from..time.day() { not meets_on(timetable, start, day) }
  }
}

spec fn day_after(times: [Span], start: Day) -> Int {
  if times.is_empty() { start } else { times[times.size - 1].day() + 1 }
}

// A session that would fall in a break isn't lost. The course runs on for longer instead.
pub fn Timetable.sessions_from(self, start: Day) -> List<Span> {
  claim result.size == @sessions and keeps_to_timetable(result, self, start)

  var sessions = List<Span>(), day = start
  while sessions.size < @sessions {
    // The sessions so far are right, and it hasn't met since the last of them.
    invariant keeps_to_timetable(sessions, self, start)
    invariant start <= day_after(sessions, start) <= day
    invariant every passed in day_after(sessions, start)..day { not meets_on(self, start, passed) }

    week = (day - monday_of(start)) / 7
    if @weekdays.has(weekday_of(day)) and week % @every_weeks == 0 and @runs_on(day) {
      sessions.push(@session_at(day, @starts))
    }

    day += 1
  }

  sessions
}

pub fn Timetable.session_at(self, day: Day, starts: ClockTime) -> Span {
  Span { start: midnight(day) + starts, end: midnight(day) + starts + @minutes }
}
