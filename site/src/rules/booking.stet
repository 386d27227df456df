// One course of the plan, and the time that it has lost to the others.
import ./activity { Activity }
import ./calendar { Minute }
import ./enrolment { Enrolment, Losses, enrol, is_enrolled, is_ruled_out_alike }
import ./family { can_both_go }
import ./history { History }
import ./past { Past }

// `past` is what's on record for this start. `losses` has all that the plan has no room for, both
// on that record and still to come.
pub data Booking { activity: Activity, enrolment: Enrolment, past: Past, losses: Losses = Map() }

// The course goes just as the details and its losses have it.
pub spec fn is_true_booking(booking: Booking, history: History) -> Bool {
  Booking { activity, enrolment, losses, .. } = booking
  is_enrolled(enrolment, activity, history, losses) and every session in enrolment.sessions {
    if losses.get(session.time.start) is some(loss)
        and can_both_go(history.at(session.time.start), session.time, activity.minutes_each_way) {
      session.obstacle == some(:lost(loss))
    }
  }
}

// The course with nothing else in the plan, and nothing on record.
pub fn Booking.alone(take activity: Activity, take enrolment: Enrolment) -> Booking {
  past = Past { id: activity.id, start: enrolment.start }
  Booking { activity, enrolment, past }
}

// What it adds to the plan's total, which is nothing if the course would turn them away.
pub fn Booking.counted_sessions(self) -> Size {
  claim result == if @enrolment.misses_compulsory() { 0 } else { @enrolment.shared() }

  if @enrolment.is_possible() { @enrolment.shared() } else { 0 }
}

// A course that's ruled out goes on showing what it showed, even if another has had that time
// since. It only loses it when it comes back.
pub spec fn has_losses_on_record(booking: Booking) -> Bool {
  past = booking.past
  (if past.shown.is_empty() { identical(booking.losses, past.losses) }) and every minute: Minute {
    is_spared = booking.enrolment.is_ruled_out() and past.shown.has(minute)
    booking.losses.get(minute) == if is_spared { none } else { past.losses.get(minute) }
  }
}

pub fn resumed(activity: Activity, history: History, past: Past) -> Booking {
  claim result.activity == activity and result.enrolment.start == past.start
  claim result.enrolment == enrol(activity, history, past.start, losses: result.losses)
  claim identical(result.past, past)
    and has_losses_on_record(result)
    and is_true_booking(result, history)

  enrolment = enrol(activity, history, past.start, losses: past.losses)
  if past.shown.is_empty() or not enrolment.is_ruled_out() {
    return Booking { activity, enrolment, past, losses: past.losses }
  }

  losses = past.losses.filter((minute, _) => not past.shown.has(minute))
  spared = enrol(activity, history, past.start, losses: losses)
  proof is_ruled_out_alike(enrolment, spared, activity, history, past.losses, losses)
  Booking { activity, enrolment: spared, past, losses }
}
