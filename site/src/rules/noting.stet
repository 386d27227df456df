// Brings the record of the past up to date. That's done before each change, so that the change
// settles only what's still to come.
import ./booking { Booking }
import ./calendar { Minute }
import ./clashes { is_free, joined, losses_to }
import ./enrolment { Losses, real_time_of }
import ./history { History }
import ./outing { Outing, has_outings_in, is_outing_to, wanted_by }
import ./past { Past }

// A course that has left the plan keeps its past for Undo, but goes after those that stayed.
pub fn noted(pasts: [Past], bookings: [Booking], history: History, now: Minute) -> List<Past> {
  claim result.size >= bookings.size
  claim every i, booking in bookings { is_noted(result[i], booking, now) }

  // Any time so far that another course's outing was in the way of is lost, unless it's kept.
  claim every i, booking in bookings {
    has_clashes(result[i], booking, outings_had(bookings, history), history, now)
  }

  had = outings_had(bookings, history)
  var noted = List<Past>()
  for done, booking in bookings {
    invariant noted.size == done and every i in 0..done {
      is_noted(noted[i], bookings[i], now) and has_clashes(noted[i], bookings[i], had, history, now)
    }

    noted.push(updated(booking, had, history, now))
  }

  for past in pasts {
    if bookings.any(it => it.goes_with(past)) { continue }
    started = past.up_to(now)
    if started.kept.size + started.shown.size + started.losses.size > 0 { noted.push(started) }
  }

  noted
}

spec fn is_noted(past: Past, booking: Booking, now: Minute) -> Bool {
  was = booking.past
  past.is_of(booking.activity.id, booking.enrolment.start) and every minute: Minute {
    is_outing = booking.enrolment.is_possible() and is_shared_at(minute, booking)

    // Nothing that's still to come is noted, and nothing is kept but the plan's own outings.
    if minute > now {
      not past.kept.has(minute) and not past.shown.has(minute) and not past.losses.has(minute)
    } else if past.kept.has(minute) {
      (is_outing or was.kept.has(minute))
        and not past.shown.has(minute)
        and past.losses.get(minute) == was.losses.get(minute)
    } else {
      not is_outing
        and past.shown.has(minute) == is_shared_at(minute, booking)
        and (if was.losses.has(minute) { past.losses.has(minute) })
        and if booking.losses.get(minute) is some(loss) { past.losses.get(minute) == loss }
    }
  }
}

spec fn is_shared_at(minute: Minute, booking: Booking) -> Bool {
  any session in booking.enrolment.sessions {
    session.is_shared() and real_time_of(session).start == minute
  }
}

// It has lost the started times that these outings are in the way of, and no others that it hadn't.
spec fn has_clashes(
  past: Past,
  booking: Booking,
  had: [Outing],
  history: History,
  now: Minute,
) -> Bool {
  was = booking.past
  every minute: Minute {
    if minute <= now and not past.kept.has(minute) {
      past.losses.has(minute)
        == (was.losses.has(minute)
          or booking.losses.has(minute)
          or is_taken_at(minute, booking, had, history))
    }
  }
}

spec fn is_taken_at(minute: Minute, booking: Booking, outings: [Outing], history: History) -> Bool {
  any time in booking.enrolment.times(booking.activity) {
    time.start == minute and not is_free(time, booking.activity, outings, history)
  }
}

// A course that's no longer counted still had the outings that started while it was.
fn outings_had(bookings: [Booking], history: History) -> List<Outing> {
  claim every booking in bookings {
    if booking.enrolment.is_possible() { has_outings_in(result, booking, history) }
  }

  claim every outing in result {
    any booking in bookings {
      (booking.enrolment.is_possible() or booking.past.kept.has(outing.time.start))
        and any session in booking.enrolment.sessions {
          is_outing_to(outing, session, booking.activity, history)
        }
    }
  }

  var had = List<Outing>()
  for booking in bookings {
    is_counted = booking.enrolment.is_possible()
    had.append(
      wanted_by(booking, history).filter(it => is_counted or booking.past.kept.has(it.time.start))
    )
  }

  had
}

fn updated(booking: Booking, had: [Outing], history: History, now: Minute) -> Past {
  claim is_noted(result, booking, now)
  claim has_clashes(result, booking, had, history, now)

  kept = kept_times(booking, had, history, now)
  shown = shown_times(booking, kept)
  losses = lost_times(booking, kept, had, history)
  Past { id: booking.activity.id, start: booking.enrolment.start, kept, shown, losses }.up_to(now)
}

// An outing that a late swap has taken stays kept, for when the swap is put back, until another
// course begins an outing in its time.
fn kept_times(booking: Booking, had: [Outing], history: History, now: Minute) -> Set<Minute> {
  begun = had.filter(outing => outing.time.start <= now)
  times = booking.times().filter(time => booking.past.kept.has(time.start))
  overtaken = losses_to(begun, times, booking.activity, history)
  var kept = booking.past.kept.filter(minute => not overtaken.has(minute))
  if booking.enrolment.is_possible() { kept.add_all(shared_starts(booking)) }
  kept
}

fn shown_times(booking: Booking, kept: Set<Minute>) -> Set<Minute> {
  if booking.enrolment.is_possible() { Set() } else { shared_starts(booking).difference(kept) }
}

// Even a time that the course has no use for is lost, or a late swap could give it one.
fn lost_times(booking: Booking, kept: Set<Minute>, had: [Outing], history: History) -> Losses {
  losses = joined(losses_to(had, booking.times(), booking.activity, history), booking.losses)
  joined(booking.past.losses, losses.filter((minute, _) => not kept.has(minute)))
}

fn shared_starts(booking: Booking) -> Set<Minute> {
  claim every minute: Minute { result.has(minute) == is_shared_at(minute, booking) }

  shared = booking.enrolment.sessions.filter(session => session.is_shared())
  Set.of(shared.map(session => session.real_time().start))
}
