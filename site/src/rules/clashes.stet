// Two activities clash when their trips overlap.
import ./activity { Activity }
import ./booking { Booking }
import ./calendar { Minute, Span, takes_any_of }
import ./enrolment { Losses, real_time_of }
import ./history { History, door_to_door }
import ./outing { Outing }

pub spec fn are_apart(one: Booking, other: Booking, history: History) -> Bool {
  one.activity.id == other.activity.id or every own in one.enrolment.sessions {
    every session in other.enrolment.sessions {
      (leave, back) = door_to_door(real_time_of(own), one.activity, history)
      (from, to) = door_to_door(real_time_of(session), other.activity, history)
      if own.is_shared() and session.is_shared() { min(back, to) <= max(leave, from) }
    }
  }
}

// None of the other activities' outings takes any of the trip to it.
pub spec fn is_free(time: Span, activity: Activity, outings: [Outing], history: History) -> Bool {
  (leave, back) = door_to_door(time, activity, history)
  every other in outings {
    other.id == activity.id or not takes_any_of(other.trip, leave, back)
  }
}

pub spec fn is_clear_of(outings: [Outing], booking: Booking, history: History) -> Bool {
  every session in booking.enrolment.sessions {
    if session.is_shared() {
      is_free(real_time_of(session), booking.activity, outings, history)
    }
  }
}

spec fn is_in_the_way(other: Outing, id: Str, trip: Span) -> Bool {
  other.id != id and takes_any_of(trip, other.trip.start, other.trip.end)
}

// Another activity's outing that they'd have to be on at the same time as this activity's trip.
fn clash(id: Str, trip: Span, outings: [Outing]) -> read Outing? {
  claim match result {
    some(other) => outings.has(other) and is_in_the_way(other, id, trip)
    none => every other in outings { not is_in_the_way(other, id, trip) }
  }

  outings.first_where(other => other.trip.overlaps(trip) and other.id != id)
}

// Each of the activity's times that another's outing is in the way of.
pub fn losses_to(outings: [Outing], times: [Span], activity: Activity, history: History) -> Losses {
  claim every minute: Minute {
    result.has(minute) == any time in times {
      time.start == minute and not is_free(time, activity, outings, history)
    }
  }

  var found: Losses = Map()
  for time in times {
    other = clash(activity.id, history.trip(time, activity), outings) else continue
    found[time.start] = :gave_way(other.name)
  }

  found
}

// Where both have a time, the later reason stands.
pub fn joined(take losses: Losses, later: Losses) -> Losses {
  claim every minute: Minute {
    result.get(minute)
      == if later.has(minute) { later.get(minute) } else { (old losses).get(minute) }
  }

  for minute, loss in later { losses[minute] = loss }
  losses
}

// The names of the other activities whose outings clash with any of these, each once.
pub fn clashes_with(wanted: [Outing], planned: [Outing]) -> List<Text> {
  claim every name: Text {
    result.has(name) == any other in planned {
      other.name == name and wanted.any(own => is_in_the_way(other, own.id, own.trip))
    }
  }

  var names = List<Text>()
  for other in planned {
    if clash(other.id, other.trip, wanted) is not none and not names.has(other.name) {
      names.push(other.name)
    }
  }

  names
}
