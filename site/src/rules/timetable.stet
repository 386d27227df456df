// When an activity takes new members, and the dates of the sessions that follow.
import ./calendar { ClockTime, Day, Span, Weekday, date_of, midnight, monday_of, weekday_of }
import ./terms

pub type Intake =
  | any_week
  | term_weeks(List<Int>)
  // The first week is the 1st to the 7th.
  | week_of_month(Int)
  | holidays

const max_sessions = 52

pub type SessionCount = Int where 1 <= it <= max_sessions
pub type Tally = Int where 0 <= it <= max_sessions

pub data Timetable {
  // A course always starts on the first of these.
  weekdays: List<Weekday>,
  starts: ClockTime,
  minutes: Int where 1 <= it <= 12 * 60,
  sessions: SessionCount,
  every_weeks: Int where 1 <= it <= 4 = 1,
  intake: Intake,
  has_term_breaks: Bool = true,
} where not weekdays.is_empty()

// Whether the doors are open, whatever the day of the week.
pub fn Timetable.runs_on(self, day: Day) -> Bool {
  not terms.is_christmas_break(day) and (terms.is_term_time(day) or not @has_term_breaks)
}

pub fn Timetable.start_days(self, first: Day, last: Day) -> List<Day> {
  var days = List<Day>()
  for day in first..=last {
    if weekday_of(day) == @weekdays[0] and @runs_on(day) and @takes_members_on(day) {
      days.push(day)
    }
  }

  days
}

fn Timetable.takes_members_on(self, day: Day) -> Bool {
  match @intake {
    :any_week => true
    :term_weeks(weeks) => terms.week_of_term(day) is some(week) and weeks.has(week)
    :week_of_month(week) => (date_of(day).day + 6) / 7 == week
    // A holiday course in December would be cut in two by Christmas.
    :holidays => not terms.is_term_time(day) and date_of(day).month != 12
  }
}

// A session that would fall in a break isn't lost. The course runs on for longer instead.
pub fn Timetable.sessions_from(self, start: Day) -> List<Span> {
  claim result.size == @sessions

  var sessions = List<Span>(), day = start
  while sessions.size < @sessions {
    week = (day - monday_of(start)) / 7
    if @weekdays.has(weekday_of(day)) and week % @every_weeks == 0 and @runs_on(day) {
      sessions.push(@session_at(day, @starts))
    }

    day += 1
  }

  sessions
}

pub fn Timetable.session_at(self, day: Day, starts: ClockTime) -> Span {
  Span { start: midnight(day) + starts, end: midnight(day) + starts + @minutes }
}
