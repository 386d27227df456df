// What the plan makes of a course, and what a change would do to it. fate_wording.stet puts both
// into words.
import ./booking { Booking }
import ./calendar { Span }
import ./enrolment { Standing, enrol }
import ./history { History }

// A session or a makeup that gave way, and the name of the activity that has its time.
pub data Clash { time: Span, rival: Text }

// Each list is earliest first.
pub data Fate {
  standing: Standing,
  counted_sessions: Size,
  lost_sessions: List<Clash>,
  lost_makeups: List<Clash>,
}

pub fn fate_of(booking: Booking, history: History) -> Fate {
  Fate {
    standing: booking.enrolment.standing(),
    counted_sessions: booking.counted_sessions(),
    lost_sessions: booking.enrolment.sessions.filter_map(session => Clash {
      time: session.time,
      rival: try session.rival(),
    }),
    lost_makeups: lost_makeups(booking, history),
  }
}

pub fn Fate.clashes(self) -> List<Clash> { @lost_sessions + @lost_makeups }

// Each makeup that gave way, and with which the course would have another session. The sessions
// can't tell, since each of those gives only the reason that it was itself missed.
fn lost_makeups(booking: Booking, history: History) -> List<Clash> {
  Booking { activity, enrolment, losses, .. } = booking
  if losses.is_empty() or enrolment.misses_compulsory() { return [] }

  var lost = List<Clash>()
  for time in booking.times() {
    some(:gave_way(rival)) = losses.get(time.start) else continue
    if enrolment.sessions.any(session => session.time == time) { continue }
    others = losses.filter((minute, _) => minute != time.start)
    if enrol(activity, history, enrolment.start, losses: others).shared() > enrolment.shared() {
      lost.push(Clash { time, rival })
    }
  }

  lost
}

// A course's fate after a change, and how many sessions it had before.
pub data Effect { key id: Text, name: Text, had: Size, fate: Fate }

pub fn Effect.is_for_the_worse(self) -> Bool { @fate.counted_sessions < @had }

// The courses of `before` that have more sessions in `after`, or fewer. They're in the order of
// `after`, and the history is the one that it goes by.
pub fn effects(before: [Booking], after: [Booking], history: History) -> List<Effect> {
  var found = List<Effect>()
  for booking in after {
    (id, name) = (booking.activity.id, booking.activity.name)
    had = before.first_where(it => it.activity.id == id)?.counted_sessions() else continue
    if had != booking.counted_sessions() {
      found.push(Effect { id, name, had, fate: fate_of(booking, history) })
    }
  }

  found
}
