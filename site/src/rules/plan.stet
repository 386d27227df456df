// The activities that the family has chosen, worked out afresh for the roster as it is now.
import time { DayNumber }
import ./activity { Activity }
import ./calendar { Span }
import ./enrolment { Enrolment, enrol }
import ./family { Family }

// The start date that was chosen for each activity, by its id.
pub type Picks = Map<Text, DayNumber>

pub data Booking { activity: Activity, enrolment: Enrolment }

// One session that they'd go to. `trip` runs from leaving the house to walking back in.
pub data Outing {
  id: Text,
  name: Text,
  venue: Text,
  time: Span,
  trip: Span,
  is_makeup: Bool,
  is_compulsory: Bool,
}

// Earliest first. A pick that a swap has made impossible is still here, so that they can be told.
pub fn bookings(activities: [Activity], picks: Picks, family: Family) -> List<Booking> {
  var found = List<Booking>()
  for activity in activities {
    start = picks.get(activity.id) else continue
    found.push(Booking { activity, enrolment: enrol(activity, family, start) })
  }

  found.sorted_by(booking => booking.enrolment.start)
}

// A course that would turn them away has no sessions to share.
pub fn Booking.shared(self) -> Size {
  if @enrolment.is_possible() { @enrolment.shared() } else { 0 }
}

// Earliest first.
pub fn outings(bookings: [Booking], family: Family) -> List<Outing> {
  var found = List<Outing>()
  for booking in bookings {
    if not booking.enrolment.is_possible() { continue }
    activity = booking.activity
    for session in booking.enrolment.sessions {
      if not session.is_shared() { continue }
      time = session.makeup else session.time
      found.push(Outing {
        id: activity.id,
        name: activity.name,
        venue: activity.venue,
        time,
        trip: family.outing(time, activity.minutes_each_way),
        is_makeup: session.makeup is not none,
        is_compulsory: session.is_compulsory,
      })
    }
  }

  found.sorted_by(outing => outing.time.start)
}

// Another activity's outing that they'd have to be on at the same time.
pub fn Outing.clash(self, outings: [Outing]) -> read Outing? {
  outings.first_where(other => other.id != @id and other.trip.overlaps(@trip))
}

// Nobody can be in two places at once, so both sides of a clash are left out.
pub fn without_clashes(outings: [Outing]) -> List<Outing> {
  claim every one in result {
    every other in result { one.id == other.id or not one.trip.overlaps(other.trip) }
  }

  claim every outing in outings {
    if outing.clash(outings) is none { result.has(outing) }
  }

  outings.filter(outing => outing.clash(outings) is none)
}

pub fn total_cost(bookings: [Booking]) -> Int {
  possible = bookings.filter(booking => booking.enrolment.is_possible())
  possible.sum(booking => booking.enrolment.bill.total())
}
