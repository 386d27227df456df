// Why settling changes nothing where nothing clashes: the time that one course holds is never any
// that another wants.
part of settling

import ../activity { Activity }
import ../calendar { Span }
import ../history { door_to_door }

// A course that's ruled out has no outings, but still shows the sessions that they could go to. So
// the rule holds in two ways: of every course, and of just those that aren't ruled out, whatever
// the rest would clash with.
pub type Scope = every_course | not_ruled_out

pub spec fn is_in(scope: Scope, booking: Booking) -> Bool {
  scope == :every_course or not booking.enrolment.is_ruled_out()
}

// No two of the courses want the same time.
pub spec fn nothing_clashes(bookings: [Booking], history: History, scope: Scope) -> Bool {
  every one in bookings {
    every other in bookings {
      if is_in(scope, one) and is_in(scope, other) { are_apart(one, other, history) }
    }
  }
}

// An outing that has started keeps its time even if its course is ruled out, so it can still clash.
pub spec fn nothing_kept_clashes(
  bookings: [Booking],
  pasts: [Past],
  history: History,
  scope: Scope,
) -> Bool {
  every one in bookings {
    every other in bookings {
      every past in pasts {
        if is_in(scope, one)
            and not is_in(scope, other)
            and past.is_of(other.activity.id, other.enrolment.start) {
          goes_round(one, past, other.activity, history)
        }
      }
    }
  }
}

// None of this course's outings overlaps one that the other activity's past has kept.
spec fn goes_round(one: Booking, past: Past, activity: Activity, history: History) -> Bool {
  every time: Span {
    every own in one.enrolment.sessions {
      (leave, back) = door_to_door(real_time_of(own), one.activity, history)
      (from, to) = door_to_door(time, activity, history)
      if own.is_shared()
          and past.kept.has(time.start)
          and time.end - time.start == activity.timetable.minutes {
        min(back, to) <= max(leave, from)
      }
    }
  }
}

// The same sessions, makeups, reasons and bill.
pub spec fn are_unchanged(before: [Booking], bookings: [Booking], scope: Scope) -> Bool {
  bookings.size == before.size and every i, was in before {
    if is_in(scope, was) { bookings[i].enrolment == was.enrolment }
  }
}

// None of the time that's held is any that the courses want.
spec fn leaves_room(held: [Outing], bookings: [Booking], history: History, scope: Scope) -> Bool {
  every one in bookings {
    if is_in(scope, one) { is_clear_of(held, one, history) }
  }
}

// Nothing clashes, and the plan has taken no course's compulsory session.
pub spec fn is_calm(bookings: [Booking], history: History, scope: Scope) -> Bool {
  nothing_clashes(bookings, history, scope) and every one in bookings {
    one.enrolment.is_ruled_out() or not one.enrolment.misses_compulsory()
  }
}

// Each outing is one that was held already, or one of this course's.
spec fn adds_outings_of(
  booking: Booking,
  was_held: [Outing],
  held: [Outing],
  history: History,
) -> Bool {
  every outing in held {
    was_held.has(outing) or any session in booking.enrolment.sessions {
      is_outing_to(outing, session, booking.activity, history)
    }
  }
}

proof fn holds_only_its_own(
  before: [Booking],
  at: Int,
  booking: Booking,
  was_held: [Outing],
  held: [Outing],
  history: History,
) {
  require 0 <= at < before.size and booking.activity == before[at].activity
  require adds_outings_of(booking, was_held, held, history)
  claim every scope: Scope {
    if nothing_clashes(before, history, scope)
        and leaves_room(was_held, before, history, scope)
        and is_in(scope, before[at])
        and booking.enrolment == before[at].enrolment {
      leaves_room(held, before, history, scope)
    }
  }
}

// A course that's ruled out holds only the outings that have started.
proof fn holds_only_what_it_kept(
  before: [Booking],
  booking: Booking,
  past: Past,
  was_held: [Outing],
  held: [Outing],
  history: History,
) {
  require is_true_booking(booking, history) and adds_outings_of(booking, was_held, held, history)
  require every outing in held { was_held.has(outing) or past.kept.has(outing.time.start) }
  claim every one in before {
    if goes_round(one, past, booking.activity, history) and is_clear_of(was_held, one, history) {
      is_clear_of(held, one, history)
    }
  }

  prove every session in booking.enrolment.sessions {
    time = real_time_of(session)
    time.end - time.start == booking.activity.timetable.minutes
  }
}

// A course that's clear of the time that's held is apart from each course whose time is among it.
proof fn goes_round_held(booking: Booking, others: [Booking], held: [Outing], history: History) {
  claim every other in others {
    if is_clear_of(held, booking, history) and has_outings_in(held, other, history) {
      are_apart(booking, other, history)
    }
  }
}

proof fn stays_calm(before: [Booking], bookings: [Booking], held: [Outing], history: History) {
  require all_follow_from(before, bookings, history)
  claim every scope: Scope {
    if is_calm(before, history, scope) and are_unchanged(before, bookings, scope) {
      is_calm(bookings, history, scope)
        and if leaves_room(held, before, history, scope) {
          leaves_room(held, bookings, history, scope)
        }
    }
  }

  prove every i, booking in bookings { booking.activity == before[i].activity }
}

// So two of a course's times that start together are the same time.
proof fn are_all_as_long(booking: Booking, history: History) {
  require is_true_booking(booking, history)

  spec minutes = booking.activity.timetable.minutes
  claim every time in booking.times() { time.end - time.start == minutes }
  claim every session in booking.enrolment.sessions {
    real_time_of(session).end - real_time_of(session).start == minutes
  }
}

// Whatever a course loses, it only ever goes at one of its times that it hasn't lost.
proof fn goes_at_its_own_times(was: Booking, booking: Booking, history: History) {
  require is_true_booking(was, history) and is_true_booking(booking, history)
  require follows_from(was, booking)
  require was.times() returns _
  claim every session in booking.enrolment.sessions {
    time = real_time_of(session)
    if session.is_shared() { was.times().has(time) and not booking.losses.has(time.start) }
  }

  (before, times) = (was.enrolment.sessions, was.times())
  prove every i, session in booking.enrolment.sessions {
    session.time == before[i].time and booking.enrolment.start <= session.time.day()
  }

  prove every i, session in booking.enrolment.sessions {
    if session.makeup is some(makeup) { times.has(makeup) } else { times.has(before[i].time) }
  }
}
