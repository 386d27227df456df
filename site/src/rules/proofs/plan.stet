// What the family can rely on, of the whole plan.
part of plan

import ../blocks { is_unblocked }
import ../calendar { Minute, day_of }
import ../clashes { are_apart }
import ../enrolment { are_idle, ignores_idle_losses, is_ruled_out_alike }
import ../family { can_both_go }
import ../history { is_changed_at }
import ../roster { is_home }
import ../school { is_out_of_school }
import ../settling { Scope, are_unchanged, is_calm, is_in, nothing_clashes, nothing_kept_clashes }

// The plan never sends them out while either is busy, or to a course that would turn them away.
pub proof fn never_sends_them_in_vain(
  activities: [Activity],
  picks: Picks,
  history: History,
  pasts: [Past],
) {
  claim if bookings(activities, picks, history, pasts: pasts) returns booked
      and outings(booked, history) returns planned {
    every outing in planned {
      family = history.at(outing.time.start)
      is_home(family.roster, outing.trip.start, outing.trip.end)
        and is_out_of_school(family.school, outing.trip.start, outing.trip.end)
        and is_unblocked(family.blocks, outing.trip.start, outing.trip.end)
        and any booking in booked {
          booking.activity.id == outing.id and attends_compulsory(booking, planned, history)
        }
    }
  }
}

// They can both go to each compulsory session, and it's among the outings.
spec fn attends_compulsory(booking: Booking, planned: [Outing], history: History) -> Bool {
  every i, session in booking.enrolment.sessions {
    if i < booking.activity.compulsory {
      can_both_go(history.at(session.time.start), session.time, booking.activity.minutes_each_way)
        and planned.any(outing => outing.id == booking.activity.id and outing.time == session.time)
    }
  }
}

// Once a day is blocked, no outing that's still to start has a minute on it, whatever had been
// settled before.
pub proof fn keeps_a_blocked_day_free(
  activities: [Activity],
  picks: Picks,
  pasts: [Past],
  before: History,
  history: History,
  now: Minute,
) {
  require is_changed_at(now, before, history)
  claim if bookings(activities, picks, history, pasts: pasts) returns booked
      and outings(booked, history) returns planned {
    every outing in planned {
      every minute in outing.trip.start..outing.trip.end {
        every day, _ in history.family.blocks { outing.time.start <= now or day_of(minute) != day }
      }
    }
  }

  never_sends_them_in_vain(activities, picks, history, pasts)
}

// Nor does it ever have them at two activities at once.
pub proof fn never_double_books(
  activities: [Activity],
  picks: Picks,
  history: History,
  pasts: [Past],
) {
  claim if bookings(activities, picks, history, pasts: pasts) returns booked
      and outings(booked, history) returns planned {
    every one in planned {
      every other in planned { one.id == other.id or not one.trip.overlaps(other.trip) }
    }
  }

  booked = bookings(activities, picks, history, pasts: pasts)
  prove every one in booked {
    every other in booked {
      if one.enrolment.is_possible() and other.enrolment.is_possible() {
        are_apart(one, other, history)
      }
    }
  }

  planned = outings(booked, history)
  prove every one in planned {
    every other in planned {
      every first in booked {
        every second in booked {
          if is_outing_of(one, first, history) and is_outing_of(other, second, history) {
            one.id == other.id or not one.trip.overlaps(other.trip)
          }
        }
      }
    }
  } by {
    keep_apart(one, other, first, second, history)
  }
}

proof fn keep_apart(one: Outing, other: Outing, first: Booking, second: Booking, history: History) {
  claim if are_apart(first, second, history)
      and is_outing_of(one, first, history)
      and is_outing_of(other, second, history) {
    one.id == other.id or not one.trip.overlaps(other.trip)
  }
}

// When nothing clashes or has clashed, each course has just what it would have alone.
pub proof fn each_has_what_it_would_alone(
  activities: [Activity],
  picks: Picks,
  history: History,
  pasts: [Past],
  scope: Scope,
) {
  claim if unsettled(activities, picks, history, []) returns alone
      and bookings(activities, picks, history, pasts: pasts) returns booked
      and nothing_clashes(alone, history, scope)
      and nothing_was_lost(alone, pasts, scope)
      and nothing_kept_clashes(alone, pasts, history, scope) {
    are_unchanged(alone, booked, scope) and every i, one in alone {
      one.enrolment == enrol(one.activity, history, one.enrolment.start)
        and booked[i].counted_sessions() == one.counted_sessions()
        // So it has no clash of its own for the past to note.
        and if is_in(scope, one) { are_idle(booked[i].losses, one.enrolment) }
    }
  }

  alone = unsettled(activities, picks, history, [])
  found = unsettled(activities, picks, history, pasts)
  booked = bookings(activities, picks, history, pasts: pasts)
  prove alone.size == found.size
  prove every i, one in alone {
    found[i].activity == one.activity and found[i].enrolment.start == one.enrolment.start
  }

  prove every i, one in alone {
    found[i].enrolment.is_ruled_out() == one.enrolment.is_ruled_out()
  } by {
    is_ruled_out_alike(
      one.enrolment,
      found[i].enrolment,
      one.activity,
      history,
      one.losses,
      found[i].losses,
    )
  }

  if nothing_clashes(alone, history, scope)
      and nothing_was_lost(alone, pasts, scope)
      and nothing_kept_clashes(alone, pasts, history, scope) {
    prove every i, one in alone {
      if is_in(scope, one) { found[i].enrolment == one.enrolment }
    } by {
      ignores_idle_losses(
        one.enrolment,
        found[i].enrolment,
        one.activity,
        history,
        one.losses,
        found[i].losses,
      )
    }

    prove is_calm(found, history, scope)
    prove nothing_kept_clashes(found, pasts, history, scope)
    prove are_unchanged(found, booked, scope)
    prove every booking in booked { are_idle(booking.losses, booking.enrolment) }
  }
}

// No session or makeup that a course would have had alone is on record as lost.
spec fn nothing_was_lost(alone: [Booking], pasts: [Past], scope: Scope) -> Bool {
  every one in alone {
    if is_in(scope, one) {
      are_idle(past_of(pasts, one.activity.id, one.enrolment.start).losses, one.enrolment)
    }
  }
}
