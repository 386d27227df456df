// What the family has told the page.
import time
import ../rules/calendar { Weekday, clock }
import ../rules/family { Family }
import ../rules/roster { Flights, Pattern, Roster }
import ../rules/school { Hours, School }

pub live family = example()

// Two weeks away and one at home, flying on Tuesdays.
fn example() -> Family {
  first_flight = time.Date { year: 2027, month: 1, day: 5 }.day_number()
  pattern = Pattern { first_flight, days_away: 14, days_home: 7 }
  flights = Flights {
    takes_off: clock(6),
    minutes_before: 90,
    lands: clock(18, 30),
    minutes_after: 45,
    recovery_days: 1,
  }

  hours = Hours { starts: clock(8, 45), ends: clock(15) }
  week = Map.of(Weekday.all[..5], weekday => (weekday, hours))
  Family { roster: Roster { pattern, flights }, school: School { week, minutes_each_way: 10 } }
}
