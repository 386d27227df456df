// The activities that the family has chosen, worked out afresh from the history of its details.
import time { DayNumber }
import ./activity { Activity }
import ./calendar { Minute, Span, takes_any_of }
import ./enrolment {
  Enrolment, Losses, Session, enrol, is_enrolled, is_ruled_out_alike, real_time_of,
}
import ./family { can_both_go }
import ./history { History, door_to_door }
import ./past { Past, past_of }
import ./settling { is_settled, settle }
import ./timetable { is_start_day }

part proofs/plan

// The start date that was chosen for each activity, by its id.
pub type Picks = Map<Text, DayNumber>

pub data Booking { activity: Activity, enrolment: Enrolment, losses: Losses = Map() }

// One session that they'd go to. `trip` runs from leaving the house to walking back in.
pub data Outing {
  id: Text,
  name: Text,
  venue: Text,
  time: Span,
  trip: Span,
  is_makeup: Bool,
  is_compulsory: Bool,
}

spec fn is_bookable(activity: Activity, picks: Picks) -> Bool {
  picks.get(activity.id) is some(start) and is_start_day(activity.timetable, start)
}

// The course goes just as the details and its losses have it.
pub spec fn is_true_booking(booking: Booking, history: History) -> Bool {
  Booking { activity, enrolment, losses } = booking
  is_enrolled(enrolment, activity, history, losses) and every session in enrolment.sessions {
    if losses.get(session.time.start) is some(loss)
        and can_both_go(history.at(session.time.start), session.time, activity.minutes_each_way) {
      session.obstacle == some(:lost(loss))
    }
  }
}

// The settled plan, in the order of the activities, which is favourite first. A course that can't
// be done or is left out is still here, so that they can be told.
pub fn bookings(
  activities: [Activity],
  picks: Picks,
  history: History,
  pasts: [Past] = [],
) -> List<Booking> {
  claim result.map(it => it.activity) == activities.filter(it => is_bookable(it, picks))
  claim every booking in result {
    picks.get(booking.activity.id) == booking.enrolment.start
      and is_start_day(booking.activity.timetable, booking.enrolment.start)
      and is_true_booking(booking, history)
  }

  claim is_settled(result, history)

  // Whatever had been lost stays lost, for the same reason, though a course that's ruled out may
  // still show it.
  claim every booking in result {
    past = past_of(pasts, booking.activity.id, booking.enrolment.start)
    every minute, loss in past.losses {
      booking.losses.get(minute) == loss
        or (booking.enrolment.is_ruled_out() and past.shown.has(minute))
    }
  }

  settle(unsettled(activities, picks, history, pasts), history, pasts)
}

// Each course as it would go by itself, less what it's on record as having lost.
pub fn unsettled(
  activities: [Activity],
  picks: Picks,
  history: History,
  pasts: [Past],
) -> List<Booking> {
  claim result.map(it => it.activity) == activities.filter(it => is_bookable(it, picks))
  claim every booking in result {
    Booking { activity, enrolment, losses } = booking
    picks.get(activity.id) == enrolment.start
      and is_start_day(activity.timetable, enrolment.start)
      and has_losses_of(past_of(pasts, activity.id, enrolment.start), booking)
      and enrolment == enrol(activity, history, enrolment.start, losses: losses)
      and is_true_booking(booking, history)
  }

  var found = List<Booking>()
  for activity in activities {
    start = picks.get(activity.id) else continue
    if not activity.timetable.starts_on(start) { continue }
    found.push(resumed(activity, history, past_of(pasts, activity.id, start)))
  }

  found
}

// A course that's ruled out goes on showing what it showed, even if another has had that time
// since. It only loses it when it comes back.
spec fn has_losses_of(past: Past, booking: Booking) -> Bool {
  (if past.shown.is_empty() { identical(booking.losses, past.losses) }) and every minute: Minute {
    is_spared = booking.enrolment.is_ruled_out() and past.shown.has(minute)
    booking.losses.get(minute) == if is_spared { none } else { past.losses.get(minute) }
  }
}

fn resumed(activity: Activity, history: History, past: Past) -> Booking {
  claim result.activity == activity and result.enrolment.start == past.start
  claim result.enrolment == enrol(activity, history, past.start, losses: result.losses)
  claim has_losses_of(past, result) and is_true_booking(result, history)

  enrolment = enrol(activity, history, past.start, losses: past.losses)
  if past.shown.is_empty() or not enrolment.is_ruled_out() {
    return Booking { activity, enrolment, losses: past.losses }
  }

  losses = past.losses.filter((minute, _) => not past.shown.has(minute))
  spared = enrol(activity, history, past.start, losses: losses)
  proof is_ruled_out_alike(enrolment, spared, activity, history, past.losses, losses)
  Booking { activity, enrolment: spared, losses }
}

// The start that was picked for it, if a change of timetable has taken that away.
pub fn stray_start(activity: Activity, picks: Picks) -> DayNumber? {
  claim result == if is_bookable(activity, picks) { none } else { picks.get(activity.id) }

  start = try picks.get(activity.id)
  if activity.timetable.starts_on(start) { none } else { start }
}

// A course that would turn them away has no sessions to share.
pub fn Booking.shared(self) -> Size {
  claim result == if @enrolment.misses_compulsory() { 0 } else { @enrolment.shared() }

  if @enrolment.is_possible() { @enrolment.shared() } else { 0 }
}

// It's that session, or the makeup for it, with all of the travel on each side.
pub spec fn is_outing_to(
  outing: Outing,
  session: Session,
  activity: Activity,
  history: History,
) -> Bool {
  travel = activity.minutes_each_way + history.at(outing.time.start).extra_minutes
  (outing.id, outing.name, outing.venue) == (activity.id, activity.name, activity.venue)
    and outing.is_compulsory == session.is_compulsory
    and outing.trip.start == outing.time.start - travel
    and outing.trip.end == outing.time.end + travel
    and match session.makeup {
      some(makeup) => outing.is_makeup and outing.time == makeup
      none => not outing.is_makeup and outing.time == session.time and session.obstacle is none
    }
}

spec fn is_outing_of(outing: Outing, booking: Booking, history: History) -> Bool {
  booking.enrolment.is_possible() and any session in booking.enrolment.sessions {
    is_outing_to(outing, session, booking.activity, history)
  }
}

pub spec fn has_outings_in(outings: [Outing], booking: Booking, history: History) -> Bool {
  every session in booking.enrolment.sessions {
    if session.is_shared() {
      any outing in outings { is_outing_to(outing, session, booking.activity, history) }
    }
  }
}

// One for each session that's shared, whether or not the course can be done.
pub fn Booking.outings(self, history: History) -> List<Outing> {
  claim result.size == @enrolment.shared() and has_outings_in(result, self, history)
  claim every outing in result {
    any session in @enrolment.sessions { is_outing_to(outing, session, @activity, history) }
  }

  var found = List<Outing>()
  for session in @enrolment.sessions {
    if not session.is_shared() { continue }
    time = session.real_time()
    found.push(Outing {
      id: @activity.id,
      name: @activity.name,
      venue: @activity.venue,
      time,
      trip: history.trip(time, @activity),
      is_makeup: session.makeup is not none,
      is_compulsory: session.is_compulsory,
    })
  }

  found
}

// Earliest first.
pub fn outings(bookings: [Booking], history: History) -> List<Outing> {
  // There's one outing for each shared session of a course that they can do, and no other.
  claim result.size == bookings.sum(booking => booking.shared())
  claim every outing in result {
    any booking in bookings { is_outing_of(outing, booking, history) }
  }

  claim every booking in bookings {
    every session in booking.enrolment.sessions {
      if booking.enrolment.is_possible() and session.is_shared() {
        any outing in result { is_outing_to(outing, session, booking.activity, history) }
      }
    }
  }

  claim every i in 1..result.size { result[i - 1].time.start <= result[i].time.start }

  var found = List<Outing>()
  for booking in bookings {
    if booking.enrolment.is_possible() { found.append(booking.outings(history)) }
  }

  found.sorted_by(outing => outing.time.start)
}

pub spec fn are_apart(one: Booking, other: Booking, history: History) -> Bool {
  one.activity.id == other.activity.id or every own in one.enrolment.sessions {
    every session in other.enrolment.sessions {
      (leave, back) = door_to_door(real_time_of(own), one.activity, history)
      (from, to) = door_to_door(real_time_of(session), other.activity, history)
      if own.is_shared() and session.is_shared() { min(back, to) <= max(leave, from) }
    }
  }
}

// None of the other activities' outings takes any of the trip to it.
pub spec fn is_free(time: Span, activity: Activity, outings: [Outing], history: History) -> Bool {
  (leave, back) = door_to_door(time, activity, history)
  every other in outings {
    other.id == activity.id or not takes_any_of(other.trip, leave, back)
  }
}

pub spec fn is_clear_of(outings: [Outing], booking: Booking, history: History) -> Bool {
  every session in booking.enrolment.sessions {
    if session.is_shared() {
      is_free(real_time_of(session), booking.activity, outings, history)
    }
  }
}

spec fn is_in_the_way(other: Outing, id: Str, trip: Span) -> Bool {
  other.id != id and takes_any_of(trip, other.trip.start, other.trip.end)
}

// Another activity's outing that they'd have to be on at the same time as this activity's trip.
pub fn clash(id: Str, trip: Span, outings: [Outing]) -> read Outing? {
  claim match result {
    some(other) => outings.has(other) and is_in_the_way(other, id, trip)
    none => every other in outings { not is_in_the_way(other, id, trip) }
  }

  outings.first_where(other => other.trip.overlaps(trip) and other.id != id)
}

// The names of the other activities whose outings clash with any of these, each once.
pub fn clashes_with(wanted: [Outing], planned: [Outing]) -> List<Text> {
  claim every name: Text {
    result.has(name) == any other in planned {
      other.name == name and wanted.any(own => is_in_the_way(other, own.id, own.trip))
    }
  }

  var names = List<Text>()
  for other in planned {
    if clash(other.id, other.trip, wanted) is not none and not names.has(other.name) {
      names.push(other.name)
    }
  }

  names
}

pub fn total_sessions(bookings: [Booking]) -> Int {
  claim result
    == bookings.sum(it => if it.enrolment.misses_compulsory() { 0 } else { it.enrolment.shared() })

  bookings.sum(booking => booking.shared())
}

pub fn total_cost(bookings: [Booking]) -> Int {
  // They pay for just the courses that have something to share.
  claim result == bookings.sum(it => if it.shared() == 0 { 0 } else { it.enrolment.bill.total() })

  possible = bookings.filter(booking => booking.enrolment.is_possible())
  possible.sum(booking => booking.enrolment.bill.total())
}
