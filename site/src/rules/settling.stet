// Hands out the family's time among the plan's courses, so that no two of them have the same.
import ./calendar { Span }
import ./enrolment { enrol }
import ./history { History }
import ./past { Past }
import ./plan { Booking, Outing }

// Each round goes through the courses in order of preference. The last is for the courses whose
// compulsory sessions the roster or school has taken. They aren't counted, but may yet come back.
type Round = compulsory | ordinary | makeups | left_over

// The bookings are given favourite first, and stay in that order.
pub fn settle(take bookings: List<Booking>, history: History, pasts: [Past]) -> List<Booking> {
  var held = List<Outing>()

  // An outing that has started keeps its time, even if its course is no longer counted.
  for past in pasts {
    at = bookings.find_where(it => past.is_of(it.activity.id, it.enrolment.start)) else continue
    give_way(edit bookings[at], held, history)
    held.append(bookings[at].outings(history).filter(outing => past.kept.has(outing.time.start)))
  }

  for round in Round.all {
    for edit booking in bookings {
      if not takes_part(booking, round) { continue }
      give_way(edit booking, held, history)
      if round == :compulsory and booking.enrolment.misses_compulsory() {
        leave_out(edit booking, held, history)
      } else {
        held.append(booking.outings(history).filter(outing => is_handed_out(outing, round)))
      }
    }
  }

  bookings
}

fn takes_part(booking: Booking, round: Round) -> Bool {
  match round {
    :compulsory => not booking.enrolment.is_ruled_out()
    :ordinary | :makeups => not booking.enrolment.misses_compulsory()
    :left_over => booking.enrolment.is_ruled_out()
  }
}

fn is_handed_out(outing: Outing, round: Round) -> Bool {
  match round {
    :compulsory => outing.is_compulsory
    :ordinary => not outing.is_makeup
    :makeups | :left_over => true
  }
}

// The course loses each session and makeup that would clash with another activity's outing.
fn give_way(edit booking: Booking, held: [Outing], history: History) {
  had_lost = booking.losses.size
  for time in booking.enrolment.times(booking.activity) {
    if booking.losses.has(time.start) { continue }
    trip = history.at(time.start).outing(time, booking.activity.minutes_each_way)
    other = plan.clash(booking.activity.id, trip, held) else continue
    booking.losses[time.start] = :gave_way(other.name)
  }

  if booking.losses.size > had_lost { enrol_again(edit booking, history) }
}

// The course loses everything but the outings that it has already had.
fn leave_out(edit booking: Booking, held: [Outing], history: History) {
  had = held.filter(it => it.id == booking.activity.id).map(it => it.time.start)
  for time in booking.enrolment.times(booking.activity) {
    if had.has(time.start) or booking.losses.has(time.start) { continue }
    booking.losses[time.start] = :left_out
  }

  enrol_again(edit booking, history)
}

fn enrol_again(edit booking: Booking, history: History) {
  start = booking.enrolment.start
  booking.enrolment = enrol(booking.activity, history, start, losses: booking.losses)
}
