// One course of the plan, and the time that it has lost to the others.
import ./activity { Activity }
import ./calendar { Minute, Span }
import ./enrolment { Enrolment, Losses, enrol, is_enrolled, is_ruled_out_alike }
import ./family { can_both_go }
import ./history { History }
import ./past { Past }

// `past` is what's on record for this start. `losses` has all that the plan has no room for, both
// on that record and still to come.
pub data Booking { activity: Activity, enrolment: Enrolment, past: Past, losses: Losses = Map() }

// The course goes just as the details and its losses have it.
pub spec fn is_true_booking(booking: Booking, history: History) -> Bool {
  Booking { activity, enrolment, losses, .. } = booking
  is_enrolled(enrolment, activity, history, losses) and every session in enrolment.sessions {
    if losses.get(session.time.start) is some(loss)
        and can_both_go(history.at(session.time.start), session.time, activity.minutes_each_way) {
      session.obstacle == some(:lost(loss))
    }
  }
}

// The course with nothing else in the plan, and nothing on record.
pub fn Booking.alone(take activity: Activity, take enrolment: Enrolment) -> Booking {
  past = Past { id: activity.id, start: enrolment.start }
  Booking { activity, enrolment, past }
}

pub fn Booking.goes_with(self, past: Past) -> Bool { past.is_of(@activity.id, @enrolment.start) }

// Every time that the course could want: its sessions, and the makeups that it holds for them.
pub fn Booking.times(self) -> List<Span> { @enrolment.times(@activity) }

// What it adds to the plan's total, which is nothing if the course would turn them away.
pub fn Booking.counted_sessions(self) -> Size {
  claim result == if @enrolment.misses_compulsory() { 0 } else { @enrolment.shared() }

  if @enrolment.is_possible() { @enrolment.shared() } else { 0 }
}

// It has lost just what the record says, less what it showed if it's ruled out.
pub spec fn has_losses_on_record(booking: Booking) -> Bool {
  past = booking.past
  (if past.shown.is_empty() { identical(booking.losses, past.losses) }) and every minute: Minute {
    is_spared = booking.enrolment.is_ruled_out() and past.shown.has(minute)
    booking.losses.get(minute) == if is_spared { none } else { past.losses.get(minute) }
  }
}

// The course as its record leaves it, before anything that's still to come is settled.
pub fn Booking.resumed(activity: Activity, history: History, take past: Past) -> Booking {
  claim result.activity == activity and result.enrolment.start == result.past.start
  claim result.enrolment == enrol(activity, history, result.past.start, losses: result.losses)
  claim identical(result.past, old past)
    and has_losses_on_record(result)
    and is_true_booking(result, history)

  enrolment = enrol(activity, history, past.start, losses: past.losses)
  standing = enrolment.standing()
  if not past.losses.any((minute, _) => past.spares(minute, :clash, standing)) {
    return Booking { activity, enrolment, past, losses: past.losses }
  }

  losses = past.losses.filter((minute, _) => not past.spares(minute, :clash, standing))
  spared = enrol(activity, history, past.start, losses: losses)
  proof is_ruled_out_alike(enrolment, spared, activity, history, past.losses, losses)
  Booking { activity, enrolment: spared, past, losses }
}
