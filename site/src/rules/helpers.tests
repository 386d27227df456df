// Ways to write dates and rosters in the tests. Every date is in 2027 unless it says otherwise.
import time
import ./activity { Activity, Price }
import ./calendar { Day, Minute, Span, Weekday, clock, midnight }
import ./family { Family }
import ./history { History }
import ./roster { Flights, Pattern, Roster }
import ./school { Hours, School }
import ./timetable { SessionCount, Timetable }

// Takes "03-09" or "2026-03-09".
pub fn day(text: Str) -> Day {
  date = time.Date.parse(if text.size == 5 { "2027-{text}" } else { "{text}" })
  (date else panic("that isn't a date")).day_number()
}

// Takes "03-09 03-16".
pub fn days(text: Str) -> List<Day> { text.split(' ').list().map(word => day(word)) }

// Takes "03-09 16:30".
pub fn at(text: Str) -> Minute {
  (date, some(hour)) = text.cut(' ') else panic("that has no time")
  of_day = time.TimeOfDay.parse(hour) else panic("that isn't a time")
  midnight(day(date)) + clock(of_day.hour, of_day.minute)
}

pub fn span(start: Str, end: Str) -> Span { Span { start: at(start), end: at(end) } }

// He leaves at 4:30 on Tuesday 9 March, is in at 19:15 on the 23rd and is rested by the 25th. The
// next flights out are on 30 March, 20 April and 11 May.
pub fn two_and_one() -> Roster {
  Roster {
    pattern: Pattern { first_flight: day("03-09"), days_away: 14, days_home: 7 },
    flights: Flights {
      takes_off: clock(6),
      minutes_before: 90,
      lands: clock(18, 30),
      minutes_after: 45,
      recovery_days: 1,
    },
  }
}

// She leaves for school at 8:35 on weekdays, and is home at 15:10.
pub fn example_family() -> Family {
  hours = Hours { starts: clock(8, 45), ends: clock(15) }
  week = Map.of(Weekday.all[..5], weekday => (weekday, hours))
  Family { roster: two_and_one(), school: School { week, minutes_each_way: 10 } }
}

// Their details have never been changed.
pub fn example_history() -> History { History { family: example_family() } }

// From 10 to 11, in term time.
pub fn saturdays(sessions: SessionCount) -> Timetable {
  Timetable { weekdays: [:saturday], starts: clock(10), minutes: 60, sessions, intake: :any_week }
}

// It costs $120, and is a quarter of an hour from home.
pub fn saturday_class(sessions: SessionCount) -> Activity {
  Activity {
    id: "class",
    name: "Saturday class",
    kind: :class,
    venue: "The hall",
    about: "",
    minutes_each_way: 15,
    timetable: saturdays(sessions),
    price: Price { fee: 12000 },
  }
}
