// The plan, worked out afresh from the family's picks and the history of its details, and the
// outings and totals that it comes to.
import time { DayNumber }
import ./activity { Activity }
import ./booking { Booking, has_losses_on_record, is_true_booking }
import ./enrolment { enrol }
import ./history { History }
import ./outing { Outing, is_outing_to, wanted_by }
import ./past { Past, past_of }
import ./settling { is_settled, settle }
import ./timetable { is_start_day }

part proofs/plan

// The start date that was chosen for each activity, by its id.
pub type Picks = Map<Text, DayNumber>

spec fn is_bookable(activity: Activity, picks: Picks) -> Bool {
  picks.get(activity.id) is some(start) and is_start_day(activity.timetable, start)
}

// The settled plan, in the order of the activities, which is favourite first. A course that can't
// be done or is left out is still here, so that they can be told.
pub fn bookings(
  activities: [Activity],
  picks: Picks,
  history: History,
  pasts: [Past] = [],
) -> List<Booking> {
  claim result.map(it => it.activity) == activities.filter(it => is_bookable(it, picks))
  claim every booking in result {
    picks.get(booking.activity.id) == booking.enrolment.start
      and is_start_day(booking.activity.timetable, booking.enrolment.start)
      and is_true_booking(booking, history)
  }

  claim is_settled(result, history)

  // Each has its own past. Whatever had been lost stays lost, for the same reason, though a course
  // that's ruled out may still show it.
  claim every booking in result {
    past = past_of(pasts, booking.activity.id, booking.enrolment.start)
    identical(booking.past, past) and every minute, loss in past.losses {
      booking.losses.get(minute) == loss
        or (booking.enrolment.is_ruled_out() and past.shown.has(minute))
    }
  }

  settle(unsettled(activities, picks, history, pasts), history, pasts)
}

// Each course as it would go by itself, less what it's on record as having lost.
pub fn unsettled(
  activities: [Activity],
  picks: Picks,
  history: History,
  pasts: [Past],
) -> List<Booking> {
  claim result.map(it => it.activity) == activities.filter(it => is_bookable(it, picks))
  claim every booking in result {
    Booking { activity, enrolment, past, losses } = booking
    picks.get(activity.id) == enrolment.start
      and is_start_day(activity.timetable, enrolment.start)
      and identical(past, past_of(pasts, activity.id, enrolment.start))
      and has_losses_on_record(booking)
      and enrolment == enrol(activity, history, enrolment.start, losses: losses)
      and is_true_booking(booking, history)
  }

  var found = List<Booking>()
  for activity in activities {
    start = picks.get(activity.id) else continue
    if not activity.timetable.starts_on(start) { continue }
    found.push(Booking.resumed(activity, history, past_of(pasts, activity.id, start)))
  }

  found
}

// The start that was picked for it, if a change of timetable has taken that away.
pub fn stray_start(activity: Activity, picks: Picks) -> DayNumber? {
  claim result == if is_bookable(activity, picks) { none } else { picks.get(activity.id) }

  start = try picks.get(activity.id)
  if activity.timetable.starts_on(start) { none } else { start }
}

spec fn is_outing_of(outing: Outing, booking: Booking, history: History) -> Bool {
  booking.enrolment.is_possible() and any session in booking.enrolment.sessions {
    is_outing_to(outing, session, booking.activity, history)
  }
}

// Earliest first.
pub fn outings(bookings: [Booking], history: History) -> List<Outing> {
  // There's one outing for each shared session of a course that they can do, and no other.
  claim result.size == bookings.sum(booking => booking.counted_sessions())
  claim every outing in result {
    any booking in bookings { is_outing_of(outing, booking, history) }
  }

  claim every booking in bookings {
    every session in booking.enrolment.sessions {
      if booking.enrolment.is_possible() and session.is_shared() {
        any outing in result { is_outing_to(outing, session, booking.activity, history) }
      }
    }
  }

  claim every i in 1..result.size { result[i - 1].time.start <= result[i].time.start }

  var found = List<Outing>()
  for booking in bookings {
    if booking.enrolment.is_possible() { found.append(wanted_by(booking, history)) }
  }

  found.sorted_by(outing => outing.time.start)
}

pub fn total_sessions(bookings: [Booking]) -> Int {
  claim result
    == bookings.sum(it => if it.enrolment.misses_compulsory() { 0 } else { it.enrolment.shared() })

  bookings.sum(booking => booking.counted_sessions())
}

pub fn total_cost(bookings: [Booking]) -> Int {
  // They pay for just the courses that have something to share.
  claim result
    == bookings.sum(it => if it.counted_sessions() == 0 { 0 } else { it.enrolment.bill.total() })

  possible = bookings.filter(booking => booking.enrolment.is_possible())
  possible.sum(booking => booking.enrolment.bill.total())
}
