// What the plan would become if an activity were added from a start, or moved to it.
import time { DayNumber }
import ./activity { Activity }
import ./booking { Booking }
import ./calendar { Day }
import ./choices { Choices }
import ./history { History }
import ./plan

// `own` is how many of the plan's sessions would be this activity's.
pub data Forecast { start: DayNumber, sessions: Int, cost: Int, own: Int, bookings: List<Booking> }

// It makes the very change that the button would, in a copy.
pub fn forecast(
  take choices: Choices,
  activities: [Activity],
  history: History,
  id: Str,
  start: DayNumber,
  today: Day,
) -> Forecast {
  _ = choices.pick(id, start, today)
  bookings = choices.bookings(activities, history)
  Forecast {
    start,
    sessions: plan.total_sessions(bookings),
    cost: plan.total_cost(bookings),
    own: bookings.first_where(it => it.activity.id == id)?.counted_sessions() else 0,
    bookings,
  }
}

spec fn is_as_good(one: Forecast, other: Forecast) -> Bool {
  if one.sessions != other.sessions { return one.sessions > other.sessions }
  if one.cost != other.cost { one.cost < other.cost } else { one.start <= other.start }
}

pub fn best_with_plan(forecasts: [Forecast]) -> DayNumber? {
  claim (result is none) == forecasts.all(it => it.own <= 0)
  claim if result is some(start) {
    any best in forecasts {
      best.start == start
        and best.own > 0
        and every other in forecasts { other.own <= 0 or is_as_good(best, other) }
    }
  }

  worthwhile = forecasts.filter(it => it.own > 0)
  worthwhile.min_by(it => (-it.sessions, it.cost, it.start))?.start
}
