// The activities that the family has chosen, worked out afresh from the history of its details.
import time { DayNumber }
import ./activity { Activity }
import ./calendar { Span, takes_any_of }
import ./enrolment { Enrolment, Session, enrol, is_true_course }
import ./family { can_both_go }
import ./history { History }
import ./roster { is_home }
import ./school { is_out_of_school }
import ./timetable { is_start_day }

// The start date that was chosen for each activity, by its id.
pub type Picks = Map<Text, DayNumber>

pub data Booking { activity: Activity, enrolment: Enrolment }

// One session that they'd go to. `trip` runs from leaving the house to walking back in.
pub data Outing {
  id: Text,
  name: Text,
  venue: Text,
  time: Span,
  trip: Span,
  is_makeup: Bool,
  is_compulsory: Bool,
}

spec fn is_bookable(activity: Activity, picks: Picks) -> Bool {
  picks.get(activity.id) is some(start) and is_start_day(activity.timetable, start)
}

// In the order given. A pick that a swap has made impossible is still here, so that they can be
// told.
pub fn bookings(activities: [Activity], picks: Picks, history: History) -> List<Booking> {
  claim result.map(it => it.activity) == activities.filter(it => is_bookable(it, picks))
  claim every booking in result {
    picks.get(booking.activity.id) == booking.enrolment.start
      and is_start_day(booking.activity.timetable, booking.enrolment.start)
      and is_true_course(booking.enrolment, booking.activity, history, Map())
  }

  var found = List<Booking>()
  for activity in activities {
    start = picks.get(activity.id) else continue
    if not activity.timetable.starts_on(start) { continue }
    found.push(Booking { activity, enrolment: enrol(activity, history, start) })
  }

  found
}

// The start that was picked for it, if a change of timetable has taken that away.
pub fn stray_start(activity: Activity, picks: Picks) -> DayNumber? {
  claim result == if is_bookable(activity, picks) { none } else { picks.get(activity.id) }

  start = try picks.get(activity.id)
  if activity.timetable.starts_on(start) { none } else { start }
}

// A course that would turn them away has no sessions to share.
pub fn Booking.shared(self) -> Size {
  claim result == if @enrolment.misses_compulsory() { 0 } else { @enrolment.shared() }

  if @enrolment.is_possible() { @enrolment.shared() } else { 0 }
}

// It's that session, or the makeup for it, with all of the travel on each side.
spec fn is_outing_to(
  outing: Outing,
  session: Session,
  activity: Activity,
  history: History,
) -> Bool {
  travel = activity.minutes_each_way + history.at(outing.time.start).extra_minutes
  (outing.id, outing.name, outing.venue) == (activity.id, activity.name, activity.venue)
    and outing.is_compulsory == session.is_compulsory
    and outing.trip.start == outing.time.start - travel
    and outing.trip.end == outing.time.end + travel
    and match session.makeup {
      some(makeup) => outing.is_makeup and outing.time == makeup
      none => not outing.is_makeup and outing.time == session.time and session.obstacle is none
    }
}

spec fn is_outing_of(outing: Outing, booking: Booking, history: History) -> Bool {
  booking.enrolment.is_possible() and any session in booking.enrolment.sessions {
    is_outing_to(outing, session, booking.activity, history)
  }
}

// Earliest first.
pub fn outings(bookings: [Booking], history: History) -> List<Outing> {
  // There's one outing for each shared session of a course that they can do, and no other.
  claim result.size == bookings.sum(booking => booking.shared())
  claim every outing in result {
    any booking in bookings { is_outing_of(outing, booking, history) }
  }

  claim every booking in bookings {
    every session in booking.enrolment.sessions {
      if booking.enrolment.is_possible() and session.is_shared() {
        any outing in result { is_outing_to(outing, session, booking.activity, history) }
      }
    }
  }

  claim every i in 1..result.size { result[i - 1].time.start <= result[i].time.start }

  var found = List<Outing>()
  for booking in bookings {
    if not booking.enrolment.is_possible() { continue }
    activity = booking.activity
    for session in booking.enrolment.sessions {
      if not session.is_shared() { continue }
      time = session.makeup else session.time
      found.push(Outing {
        id: activity.id,
        name: activity.name,
        venue: activity.venue,
        time,
        trip: history.at(time.start).outing(time, activity.minutes_each_way),
        is_makeup: session.makeup is not none,
        is_compulsory: session.is_compulsory,
      })
    }
  }

  found.sorted_by(outing => outing.time.start)
}

// The plan never sends them out while either is busy, or to a course that would turn them away.
pub proof fn can_be_relied_on(activities: [Activity], picks: Picks, history: History) {
  claim if bookings(activities, picks, history) returns booked
      and outings(booked, history) returns planned {
    every outing in planned {
      family = history.at(outing.time.start)
      is_home(family.roster, outing.trip.start, outing.trip.end)
        and is_out_of_school(family.school, outing.trip.start, outing.trip.end)
        and any booking in booked {
          booking.activity.id == outing.id and attends_compulsory(booking, history)
        }
    }
  }
}

spec fn attends_compulsory(booking: Booking, history: History) -> Bool {
  every i, session in booking.enrolment.sessions {
    if i < booking.activity.compulsory {
      can_both_go(history.at(session.time.start), session.time, booking.activity.minutes_each_way)
    }
  }
}

spec fn are_at_once(one: Outing, other: Outing) -> Bool {
  one.id != other.id and takes_any_of(one.trip, other.trip.start, other.trip.end)
}

// Another activity's outing that they'd have to be on at the same time.
pub fn Outing.clash(self, outings: [Outing]) -> read Outing? {
  claim match result {
    some(other) => outings.has(other) and are_at_once(self, other)
    none => every other in outings { not are_at_once(self, other) }
  }

  outings.first_where(other => other.id != @id and other.trip.overlaps(@trip))
}

// Nobody can be in two places at once, so both sides of a clash are left out.
pub fn without_clashes(outings: [Outing]) -> List<Outing> {
  claim every one in result {
    every other in result { one.id == other.id or not one.trip.overlaps(other.trip) }
  }

  claim every outing in outings {
    result.has(outing) == every other in outings { not are_at_once(outing, other) }
  }

  // Nothing is added, repeated or reordered.
  claim result == outings.filter(one => not outings.any(other => are_at_once(one, other)))

  outings.filter(outing => outing.clash(outings) is none)
}

// Two activities insist on the same time, and this is one of them.
spec fn is_double_booked(id: Str, outings: [Outing]) -> Bool {
  any own in outings {
    any other in outings {
      own.id == id and own.is_compulsory and other.is_compulsory and are_at_once(own, other)
    }
  }
}

// Another activity's compulsory outing that clashes with a compulsory one of this activity.
pub fn compulsory_clash(id: Str, outings: [Outing]) -> Outing? {
  claim (result is not none) == is_double_booked(id, outings)
  claim if result is some(other) {
    outings.has(other)
      and other.is_compulsory
      and outings.any(own => own.id == id and own.is_compulsory and are_at_once(own, other))
  }

  compulsory = outings.filter(outing => outing.is_compulsory)
  for own in outings {
    if own.id == id and own.is_compulsory and own.clash(compulsory) is some(other) { return other }
  }

  none
}

// The outings that the plan promises. If two compulsory sessions clash, one of the courses would
// turn them away. There's no telling which they'd give up, so neither is counted.
pub fn counted(outings: [Outing]) -> List<Outing> {
  claim result
    == without_clashes(outings).filter(outing => not is_double_booked(outing.id, outings))

  // They can go to all of these, and to each of their courses' compulsory sessions as well.
  claim every one in outings {
    every other in outings {
      if is_needed_for(result, one) and is_needed_for(result, other) { not are_at_once(one, other) }
    }
  }

  without_clashes(outings).filter(outing => compulsory_clash(outing.id, outings) is none)
}

spec fn is_needed_for(promised: [Outing], outing: Outing) -> Bool {
  promised.has(outing) or (outing.is_compulsory and promised.any(it => it.id == outing.id))
}

// Why an outing isn't counted, with the other activity's outing that's to blame.
pub type Doubt = clash(Outing) | compulsory_clash(Outing)

// An outing as it's shown to them.
pub data Entry { outing: Outing, doubt: Doubt? }

pub fn entries(outings: [Outing]) -> List<Entry> {
  claim result.map(entry => entry.outing) == outings

  // Nothing looks settled that the plan doesn't promise, and nothing that it does is in doubt.
  claim every entry in result { (entry.doubt is none) == counted(outings).has(entry.outing) }

  outings.map(outing => Entry { outing, doubt: outing.doubt(outings) })
}

fn Outing.doubt(self, outings: [Outing]) -> Doubt? {
  if @clash(outings) is some(other) { return some(:clash(other)) }
  some(:compulsory_clash(try compulsory_clash(@id, outings)))
}

pub fn total_cost(bookings: [Booking]) -> Int {
  // They pay for just the courses that have something to share, whatever clashes.
  claim result == bookings.sum(it => if it.shared() == 0 { 0 } else { it.enrolment.bill.total() })

  possible = bookings.filter(booking => booking.enrolment.is_possible())
  possible.sum(booking => booking.enrolment.bill.total())
}
