// The activities that the family has chosen, worked out afresh from the history of its details.
import time { DayNumber }
import ./activity { Activity }
import ./calendar { Span, takes_any_of }
import ./enrolment { Enrolment, Losses, Session, enrol, is_true_course }
import ./family { can_both_go }
import ./history { History }
import ./past { Past, past_of }
import ./roster { is_home }
import ./school { is_out_of_school }
import ./settling { settle }
import ./timetable { is_start_day }

// The start date that was chosen for each activity, by its id.
pub type Picks = Map<Text, DayNumber>

pub data Booking { activity: Activity, enrolment: Enrolment, losses: Losses = Map() }

// One session that they'd go to. `trip` runs from leaving the house to walking back in.
pub data Outing {
  id: Text,
  name: Text,
  venue: Text,
  time: Span,
  trip: Span,
  is_makeup: Bool,
  is_compulsory: Bool,
}

spec fn is_bookable(activity: Activity, picks: Picks) -> Bool {
  picks.get(activity.id) is some(start) and is_start_day(activity.timetable, start)
}

// The settled plan, in the order of the activities, which is favourite first. A course that can't
// be done or is left out is still here, so that they can be told.
pub fn bookings(
  activities: [Activity],
  picks: Picks,
  history: History,
  pasts: [Past] = [],
) -> List<Booking> {
  claim result.map(it => it.activity) == activities.filter(it => is_bookable(it, picks))
  claim every booking in result {
    picks.get(booking.activity.id) == booking.enrolment.start
      and is_start_day(booking.activity.timetable, booking.enrolment.start)
      and is_true_course(booking.enrolment, booking.activity, history, booking.losses)
  }

  var found = List<Booking>()
  for activity in activities {
    start = picks.get(activity.id) else continue
    if not activity.timetable.starts_on(start) { continue }
    losses = past_of(pasts, activity.id, start).losses
    found.push(Booking {
      activity,
      enrolment: enrol(activity, history, start, losses: losses),
      losses,
    })
  }

  settle(found, history, pasts)
}

// The start that was picked for it, if a change of timetable has taken that away.
pub fn stray_start(activity: Activity, picks: Picks) -> DayNumber? {
  claim result == if is_bookable(activity, picks) { none } else { picks.get(activity.id) }

  start = try picks.get(activity.id)
  if activity.timetable.starts_on(start) { none } else { start }
}

// A course that would turn them away has no sessions to share.
pub fn Booking.shared(self) -> Size {
  claim result == if @enrolment.misses_compulsory() { 0 } else { @enrolment.shared() }

  if @enrolment.is_possible() { @enrolment.shared() } else { 0 }
}

// It's that session, or the makeup for it, with all of the travel on each side.
spec fn is_outing_to(
  outing: Outing,
  session: Session,
  activity: Activity,
  history: History,
) -> Bool {
  travel = activity.minutes_each_way + history.at(outing.time.start).extra_minutes
  (outing.id, outing.name, outing.venue) == (activity.id, activity.name, activity.venue)
    and outing.is_compulsory == session.is_compulsory
    and outing.trip.start == outing.time.start - travel
    and outing.trip.end == outing.time.end + travel
    and match session.makeup {
      some(makeup) => outing.is_makeup and outing.time == makeup
      none => not outing.is_makeup and outing.time == session.time and session.obstacle is none
    }
}

spec fn is_outing_of(outing: Outing, booking: Booking, history: History) -> Bool {
  booking.enrolment.is_possible() and any session in booking.enrolment.sessions {
    is_outing_to(outing, session, booking.activity, history)
  }
}

// One for each session that's shared, whether or not the course can be done.
pub fn Booking.outings(self, history: History) -> List<Outing> {
  var found = List<Outing>()
  for session in @enrolment.sessions {
    if not session.is_shared() { continue }
    time = session.makeup else session.time
    found.push(Outing {
      id: @activity.id,
      name: @activity.name,
      venue: @activity.venue,
      time,
      trip: history.at(time.start).outing(time, @activity.minutes_each_way),
      is_makeup: session.makeup is not none,
      is_compulsory: session.is_compulsory,
    })
  }

  found
}

// Earliest first.
pub fn outings(bookings: [Booking], history: History) -> List<Outing> {
  // There's one outing for each shared session of a course that they can do, and no other.
  claim result.size == bookings.sum(booking => booking.shared())
  claim every outing in result {
    any booking in bookings { is_outing_of(outing, booking, history) }
  }

  claim every booking in bookings {
    every session in booking.enrolment.sessions {
      if booking.enrolment.is_possible() and session.is_shared() {
        any outing in result { is_outing_to(outing, session, booking.activity, history) }
      }
    }
  }

  claim every i in 1..result.size { result[i - 1].time.start <= result[i].time.start }

  var found = List<Outing>()
  for booking in bookings {
    if booking.enrolment.is_possible() { found.append(booking.outings(history)) }
  }

  found.sorted_by(outing => outing.time.start)
}

// The plan never sends them out while either is busy, or to a course that would turn them away.
pub proof fn can_be_relied_on(activities: [Activity], picks: Picks, history: History) {
  claim if bookings(activities, picks, history) returns booked
      and outings(booked, history) returns planned {
    every outing in planned {
      family = history.at(outing.time.start)
      is_home(family.roster, outing.trip.start, outing.trip.end)
        and is_out_of_school(family.school, outing.trip.start, outing.trip.end)
        and any booking in booked {
          booking.activity.id == outing.id and attends_compulsory(booking, history)
        }
    }
  }
}

spec fn attends_compulsory(booking: Booking, history: History) -> Bool {
  every i, session in booking.enrolment.sessions {
    if i < booking.activity.compulsory {
      can_both_go(history.at(session.time.start), session.time, booking.activity.minutes_each_way)
    }
  }
}

spec fn is_in_the_way(other: Outing, id: Str, trip: Span) -> Bool {
  other.id != id and takes_any_of(trip, other.trip.start, other.trip.end)
}

// Another activity's outing that they'd have to be on at the same time as this activity's trip.
pub fn clash(id: Str, trip: Span, outings: [Outing]) -> read Outing? {
  claim match result {
    some(other) => outings.has(other) and is_in_the_way(other, id, trip)
    none => every other in outings { not is_in_the_way(other, id, trip) }
  }

  outings.first_where(other => other.trip.overlaps(trip) and other.id != id)
}

// The names of the other activities whose outings clash with any of these, each once.
pub fn clashes_with(wanted: [Outing], planned: [Outing]) -> List<Text> {
  var names = List<Text>()
  for other in planned {
    if clash(other.id, other.trip, wanted) is not none and not names.has(other.name) {
      names.push(other.name)
    }
  }

  names
}

pub fn total_sessions(bookings: [Booking]) -> Int { bookings.sum(booking => booking.shared()) }

pub fn total_cost(bookings: [Booking]) -> Int {
  // They pay for just the courses that have something to share.
  claim result == bookings.sum(it => if it.shared() == 0 { 0 } else { it.enrolment.bill.total() })

  possible = bookings.filter(booking => booking.enrolment.is_possible())
  possible.sum(booking => booking.enrolment.bill.total())
}
