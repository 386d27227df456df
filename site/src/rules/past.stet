// How the plan stood for the sessions and makeups that have started. It's noted before each change,
// so that the change settles only what's still to come.
import time { DayNumber }
import ./activity { Activity }
import ./calendar { Minute }
import ./enrolment { Losses, enrol }
import ./history { History }
import ./plan { Booking, Outing }

// `kept` has the minute at which each of the course's outings started. What the roster, school or
// a blocked day took isn't here, since the history of the details has that, and a late swap may
// change it. `shown` has the sessions and makeups that they could have gone to while the course
// wasn't counted. Those were never outings, so they keep no time from any other course.
pub data Past {
  id: Text,
  start: DayNumber,
  kept: Set<Minute> = Set(),
  shown: Set<Minute> = Set(),
  losses: Losses = Map(),
}

pub fn Past.is_of(self, id: Str, start: Int) -> Bool { @id == id and @start == start }

// A course that's ruled out goes on showing what it showed, even if another has had that time
// since. It only loses it when it comes back.
pub fn Past.standing_losses(self, activity: Activity, history: History) -> Losses {
  is_spared = not @shown.is_empty() and enrol(activity, history, @start).is_ruled_out()
  @losses.filter((minute, _) => not (is_spared and @shown.has(minute)))
}

pub fn past_of(pasts: [Past], id: Str, start: DayNumber) -> Past {
  pasts.first_where(it => it.is_of(id, start)) else Past { id, start }
}

// A course that has left the plan keeps its past for Undo, but goes after those that stayed.
pub fn noted(pasts: [Past], bookings: [Booking], history: History, now: Minute) -> List<Past> {
  // Each course's losses so far are noted with their reasons, and none that's still to come.
  claim result.size >= bookings.size
  claim every i, booking in bookings { is_noted(result[i], booking, now) }

  had = bookings.flat_map(it => outings_had(pasts, it, history))
  var noted = List<Past>()
  for done, booking in bookings {
    invariant noted.size == done and every i in 0..done { is_noted(noted[i], bookings[i], now) }

    noted.push(updated(pasts, booking, had, history, now).up_to(now))
  }

  for past in pasts {
    if bookings.any(it => past.is_of(it.activity.id, it.enrolment.start)) { continue }
    started = past.up_to(now)
    if started.kept.size + started.shown.size + started.losses.size > 0 { noted.push(started) }
  }

  noted
}

spec fn is_noted(past: Past, booking: Booking, now: Minute) -> Bool {
  past.is_of(booking.activity.id, booking.enrolment.start) and every minute: Minute {
    past.losses.get(minute) == if minute <= now { booking.losses.get(minute) } else { none }
  }
}

// A course that's no longer counted still had the outings that started while it was.
fn outings_had(pasts: [Past], booking: Booking, history: History) -> List<Outing> {
  past = past_of(pasts, booking.activity.id, booking.enrolment.start)
  is_counted = booking.enrolment.is_possible()
  booking.outings(history).filter(outing => is_counted or past.kept.has(outing.time.start))
}

fn updated(pasts: [Past], booking: Booking, had: [Outing], history: History, now: Minute) -> Past {
  activity = booking.activity
  begun = had.filter(outing => outing.time.start <= now)
  var past = past_of(pasts, activity.id, booking.enrolment.start)
  var losses = copy booking.losses
  for time in booking.enrolment.times(activity) {
    invariant past.is_of(activity.id, booking.enrolment.start)

    // Even a time that it has no use for is lost, or a late swap could give it one.
    trip = history.at(time.start).outing(time, activity.minutes_each_way)
    other = plan.clash(activity.id, trip, had) else continue
    if not losses.has(time.start) { losses[time.start] = :gave_way(other.name) }
    if plan.clash(activity.id, trip, begun) is not none { _ = past.kept.swap_remove(time.start) }
  }

  shared = Set.of(booking.outings(history).map(outing => outing.time.start))
  if booking.enrolment.is_possible() { past.kept.add_all(shared) }
  past.shown = shared.difference(past.kept)

  // An outing that a late swap has taken stays kept, for when the swap is put back, until another
  // course begins an outing in its time.
  for minute, loss in losses {
    if not past.kept.has(minute) { past.losses[minute] = loss }
  }

  past
}

// A session that starts in this very minute has started.
fn Past.up_to(self, now: Minute) -> Past {
  Past {
    ..self,
    kept: @kept.filter(minute => minute <= now),
    shown: @shown.filter(minute => minute <= now),
    losses: @losses.filter((minute, _) => minute <= now),
  }
}
