// When nothing clashes or has clashed, each course has just what it would have alone.
import ./activity { Activity }
import ./calendar { Span }
import ./enrolment { enrol, ignores_idle_losses, is_ruled_out_alike, real_time_of, spares }
import ./history { History, door_to_door }
import ./past { Past, past_of }
import ./plan { Booking, Outing, Picks, are_apart, is_clear_of }

// A course that's ruled out has no outings, but still shows the sessions that they could go to. So
// the rule holds in two ways: of every course, and of just those that aren't ruled out, whatever
// the rest would clash with.
pub type Scope = every_course | not_ruled_out

pub spec fn is_in(scope: Scope, booking: Booking) -> Bool {
  scope == :every_course or not booking.enrolment.is_ruled_out()
}

// With no past and no settling, each course is enrolled as if it were the only one.
pub proof fn each_has_what_it_would_alone(
  activities: [Activity],
  picks: Picks,
  history: History,
  pasts: [Past],
  scope: Scope,
) {
  claim if plan.unsettled(activities, picks, history, []) returns alone
      and plan.bookings(activities, picks, history, pasts: pasts) returns booked
      and nothing_clashes(alone, history, scope)
      and nothing_was_lost(alone, pasts, scope)
      and nothing_kept_clashes(alone, pasts, history, scope) {
    are_unchanged(alone, booked, scope) and every i, one in alone {
      one.enrolment == enrol(one.activity, history, one.enrolment.start)
        and booked[i].shared() == one.shared()
        // So it has no clash of its own for the past to note.
        and if is_in(scope, one) { spares(booked[i].losses, one.enrolment) }
    }
  }

  alone = plan.unsettled(activities, picks, history, [])
  found = plan.unsettled(activities, picks, history, pasts)
  booked = plan.bookings(activities, picks, history, pasts: pasts)
  prove alone.size == found.size
  prove every i, one in alone {
    found[i].activity == one.activity and found[i].enrolment.start == one.enrolment.start
  }

  prove every i, one in alone {
    found[i].enrolment.is_ruled_out() == one.enrolment.is_ruled_out()
  } by {
    is_ruled_out_alike(
      one.enrolment,
      found[i].enrolment,
      one.activity,
      history,
      one.losses,
      found[i].losses,
    )
  }

  if nothing_clashes(alone, history, scope)
      and nothing_was_lost(alone, pasts, scope)
      and nothing_kept_clashes(alone, pasts, history, scope) {
    prove every i, one in alone {
      if is_in(scope, one) { found[i].enrolment == one.enrolment }
    } by {
      ignores_idle_losses(
        one.enrolment,
        found[i].enrolment,
        one.activity,
        history,
        one.losses,
        found[i].losses,
      )
    }

    prove is_calm(found, history, scope)
    prove nothing_kept_clashes(found, pasts, history, scope)
    prove are_unchanged(found, booked, scope)
    prove every booking in booked { spares(booking.losses, booking.enrolment) }
  }
}

// No two of the courses want the same time.
pub spec fn nothing_clashes(bookings: [Booking], history: History, scope: Scope) -> Bool {
  every one in bookings {
    every other in bookings {
      if is_in(scope, one) and is_in(scope, other) { are_apart(one, other, history) }
    }
  }
}

// No session or makeup that a course would have had alone is on record as lost.
spec fn nothing_was_lost(alone: [Booking], pasts: [Past], scope: Scope) -> Bool {
  every one in alone {
    if is_in(scope, one) {
      spares(past_of(pasts, one.activity.id, one.enrolment.start).losses, one.enrolment)
    }
  }
}

// An outing that has started keeps its time even if its course is ruled out, so it can still clash.
pub spec fn nothing_kept_clashes(
  bookings: [Booking],
  pasts: [Past],
  history: History,
  scope: Scope,
) -> Bool {
  every one in bookings {
    every other in bookings {
      every past in pasts {
        if is_in(scope, one)
            and not is_in(scope, other)
            and past.is_of(other.activity.id, other.enrolment.start) {
          goes_round(one, past, other.activity, history)
        }
      }
    }
  }
}

// None of this course's outings overlaps one that the other activity's past has kept.
pub spec fn goes_round(one: Booking, past: Past, activity: Activity, history: History) -> Bool {
  every time: Span {
    every own in one.enrolment.sessions {
      (leave, back) = door_to_door(real_time_of(own), one.activity, history)
      (from, to) = door_to_door(time, activity, history)
      if own.is_shared()
          and past.kept.has(time.start)
          and time.end - time.start == activity.timetable.minutes {
        min(back, to) <= max(leave, from)
      }
    }
  }
}

// The same sessions, makeups, reasons and bill.
pub spec fn are_unchanged(before: [Booking], bookings: [Booking], scope: Scope) -> Bool {
  bookings.size == before.size and every i, was in before {
    if is_in(scope, was) { bookings[i].enrolment == was.enrolment }
  }
}

// None of the time that's held is any that the courses want.
pub spec fn leaves_room(
  held: [Outing],
  bookings: [Booking],
  history: History,
  scope: Scope,
) -> Bool {
  every one in bookings {
    if is_in(scope, one) { is_clear_of(held, one, history) }
  }
}

// Nothing clashes, and the plan has taken no course's compulsory session.
pub spec fn is_calm(bookings: [Booking], history: History, scope: Scope) -> Bool {
  nothing_clashes(bookings, history, scope) and every one in bookings {
    one.enrolment.is_ruled_out() or not one.enrolment.misses_compulsory()
  }
}
