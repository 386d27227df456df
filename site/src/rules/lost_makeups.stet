// The makeups that a clash has cost a course. Its sessions can't tell, since each of those gives
// only the reason that it was itself missed.
import ./booking { Booking }
import ./calendar { Span }
import ./enrolment { enrol }
import ./history { History }

// `rival` is the name of the activity that has the time.
pub data LostMakeup { time: Span, rival: Text }

// Each makeup that gave way, and with which the course would have another session. Earliest first.
pub fn lost_makeups(booking: Booking, history: History) -> List<LostMakeup> {
  Booking { activity, enrolment, losses } = booking
  if enrolment.misses_compulsory() { return [] }

  var lost = List<LostMakeup>()
  for time in enrolment.times(activity) {
    some(:gave_way(rival)) = losses.get(time.start) else continue
    if enrolment.sessions.any(session => session.time == time) { continue }
    others = losses.filter((minute, _) => minute != time.start)
    if enrol(activity, history, enrolment.start, losses: others).shared() > enrolment.shared() {
      lost.push(LostMakeup { time, rival })
    }
  }

  lost
}
