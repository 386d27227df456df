// Going out to a session or a makeup, with the travel on each side.
import ./activity { Activity }
import ./booking { Booking }
import ./calendar { Span }
import ./enrolment { Session }
import ./history { History }

// One session that they'd go to. `trip` runs from leaving the house to walking back in.
pub data Outing {
  id: Text,
  name: Text,
  venue: Text,
  time: Span,
  trip: Span,
  is_makeup: Bool,
  is_compulsory: Bool,
}

// It's that session, or the makeup for it, with all of the travel on each side.
pub spec fn is_outing_to(
  outing: Outing,
  session: Session,
  activity: Activity,
  history: History,
) -> Bool {
  travel = activity.minutes_each_way + history.at(outing.time.start).extra_minutes
  (outing.id, outing.name, outing.venue) == (activity.id, activity.name, activity.venue)
    and outing.is_compulsory == session.is_compulsory
    and outing.trip.start == outing.time.start - travel
    and outing.trip.end == outing.time.end + travel
    and match session.makeup {
      some(makeup) => outing.is_makeup and outing.time == makeup
      none => not outing.is_makeup and outing.time == session.time and session.obstacle is none
    }
}

pub spec fn has_outings_in(outings: [Outing], booking: Booking, history: History) -> Bool {
  every session in booking.enrolment.sessions {
    if session.is_shared() {
      any outing in outings { is_outing_to(outing, session, booking.activity, history) }
    }
  }
}

// One for each session that's shared. The plan only has them if the course can be done.
pub fn wanted_by(booking: Booking, history: History) -> List<Outing> {
  claim result.size == booking.enrolment.shared() and has_outings_in(result, booking, history)
  claim every outing in result {
    any session in booking.enrolment.sessions {
      is_outing_to(outing, session, booking.activity, history)
    }
  }

  var found = List<Outing>()
  for session in booking.enrolment.sessions {
    if not session.is_shared() { continue }
    time = session.real_time()
    found.push(Outing {
      id: booking.activity.id,
      name: booking.activity.name,
      venue: booking.activity.venue,
      time,
      trip: history.trip(time, booking.activity),
      is_makeup: session.makeup is not none,
      is_compulsory: session.is_compulsory,
    })
  }

  found
}
