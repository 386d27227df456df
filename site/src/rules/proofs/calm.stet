// Why settling changes nothing where nothing clashes: the time that one course holds is never any
// that another wants.
part of settling

// Each outing is one that was held already, or one of this course's.
spec fn adds_outings_of(
  booking: Booking,
  was_held: [Outing],
  held: [Outing],
  history: History,
) -> Bool {
  every outing in held {
    was_held.has(outing) or any session in booking.enrolment.sessions {
      is_outing_to(outing, session, booking.activity, history)
    }
  }
}

proof fn holds_only_its_own(
  before: [Booking],
  at: Int,
  booking: Booking,
  was_held: [Outing],
  held: [Outing],
  history: History,
) {
  require 0 <= at < before.size and booking.activity == before[at].activity
  require adds_outings_of(booking, was_held, held, history)
  claim every scope: Scope {
    if nothing_clashes(before, history, scope)
        and leaves_room(was_held, before, history, scope)
        and is_in(scope, before[at])
        and booking.enrolment == before[at].enrolment {
      leaves_room(held, before, history, scope)
    }
  }
}

// A course that's ruled out holds only the outings that have started.
proof fn holds_only_what_it_kept(
  before: [Booking],
  booking: Booking,
  past: Past,
  was_held: [Outing],
  held: [Outing],
  history: History,
) {
  require is_true_booking(booking, history) and adds_outings_of(booking, was_held, held, history)
  require every outing in held { was_held.has(outing) or past.kept.has(outing.time.start) }
  claim every one in before {
    if goes_round(one, past, booking.activity, history) and is_clear_of(was_held, one, history) {
      is_clear_of(held, one, history)
    }
  }

  prove every session in booking.enrolment.sessions {
    time = real_time_of(session)
    time.end - time.start == booking.activity.timetable.minutes
  }
}

proof fn stays_calm(before: [Booking], bookings: [Booking], held: [Outing], history: History) {
  require all_follow_from(before, bookings, history)
  claim every scope: Scope {
    if is_calm(before, history, scope) and are_unchanged(before, bookings, scope) {
      is_calm(bookings, history, scope)
        and if leaves_room(held, before, history, scope) {
          leaves_room(held, bookings, history, scope)
        }
    }
  }

  prove every i, booking in bookings { booking.activity == before[i].activity }
}
