// What the plan would become if an activity were added from a start, or moved to it.
import time { DayNumber }
import ./activity { Activity }
import ./booking { Booking }
import ./calendar { Day }
import ./choices { Choices }
import ./history { History }
import ./plan

// `own` is how many of the plan's sessions would be this activity's.
pub data Forecast { start: DayNumber, sessions: Int, cost: Int, own: Int, bookings: List<Booking> }

// It makes the very change that the button would, in a copy.
pub fn forecast(
  take choices: Choices,
  activities: [Activity],
  history: History,
  id: Str,
  start: DayNumber,
  today: Day,
) -> Forecast {
  _ = choices.pick(id, start, today)
  bookings = choices.bookings(activities, history)
  Forecast {
    start,
    sessions: plan.total_sessions(bookings),
    cost: plan.total_cost(bookings),
    own: shared_by(id, bookings),
    bookings,
  }
}

fn shared_by(id: Str, bookings: [Booking]) -> Int {
  bookings.sum(booking => if booking.activity.id == id { booking.counted_sessions() } else { 0 })
}

spec fn is_as_good(one: Forecast, other: Forecast) -> Bool {
  if one.sessions != other.sessions { return one.sessions > other.sessions }
  if one.cost != other.cost { one.cost < other.cost } else { one.start <= other.start }
}

pub fn best_with_plan(forecasts: [Forecast]) -> DayNumber? {
  claim (result is none) == forecasts.all(it => it.own <= 0)
  claim if result is some(start) {
    any best in forecasts {
      best.start == start
        and best.own > 0
        and every other in forecasts { other.own <= 0 or is_as_good(best, other) }
    }
  }

  worthwhile = forecasts.filter(it => it.own > 0)
  worthwhile.min_by(it => (-it.sessions, it.cost, it.start))?.start
}

// A course as it would be, and the sessions that it has now.
pub data Loser { booking: Booking, had: Int }

// The other courses that would have fewer sessions.
pub fn Forecast.losers(self, id: Str, before: [Booking]) -> List<Loser> {
  courses = @bookings.map(booking => Loser { booking, had: shared_by(booking.activity.id, before) })
  courses.filter(it => it.booking.activity.id != id and it.booking.counted_sessions() < it.had)
}
