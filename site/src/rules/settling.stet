// Hands out the family's time among the plan's courses, so that no two of them have the same.
import ./booking { Booking, is_true_booking }
import ./calendar { Minute, Span }
import ./clashes { are_apart, is_clear_of, is_free, joined, losses_to }
import ./enrolment {
  Losses, are_idle, enrol, ignores_idle_losses, is_ruled_out_alike, real_time_of,
}
import ./family { Loss }
import ./history { History }
import ./outing { Outing, has_outings_in, is_outing_to, wanted_by }
import ./past { Past, Threat }

part proofs/settling

// Each round goes through the courses in order of preference. The last is for the courses that
// miss a compulsory session. They aren't counted and are given no time, but may yet come back.
type Round = compulsory | ordinary | makeups | left_over

// It's the same course with the same past, and with all that it had lost, for the same reasons.
spec fn follows_from(was: Booking, booking: Booking) -> Bool {
  booking.activity == was.activity
    and identical(booking.past, was.past)
    and booking.enrolment.start == was.enrolment.start
    and booking.enrolment.is_ruled_out() == was.enrolment.is_ruled_out()
    and every minute: Minute {
      was.losses.get(minute) is none or booking.losses.get(minute) == was.losses.get(minute)
    }
}

spec fn all_follow_from(before: [Booking], bookings: [Booking], history: History) -> Bool {
  bookings.size == before.size and every i, booking in bookings {
    follows_from(before[i], booking) and is_true_booking(booking, history)
  }
}

// No two of the courses that have all their compulsory sessions want the same time.
pub spec fn is_settled(bookings: [Booking], history: History) -> Bool {
  every i, one in bookings {
    every j in 0..i {
      one.enrolment.misses_compulsory()
        or bookings[j].enrolment.misses_compulsory()
        or are_apart(one, bookings[j], history)
    }
  }
}

// The bookings are given favourite first, and stay in that order.
pub fn settle(take bookings: List<Booking>, history: History, pasts: [Past]) -> List<Booking> {
  proved require every booking in bookings { is_true_booking(booking, history) }
  claim all_follow_from(old bookings, result, history) and is_settled(result, history)
  claim every scope: Scope {
    if is_calm(old bookings, history, scope)
        and nothing_kept_clashes(old bookings, pasts, history, scope) {
      are_unchanged(old bookings, result, scope)
    }
  }

  // An outing that has started keeps its time, even if its course is no longer counted. These go in
  // the record's order, so that a course which Undo brings back comes after those that stayed.
  var held = List<Outing>()
  for past in pasts {
    invariant all_follow_from(old bookings, bookings, history)
    invariant every scope: Scope {
      if is_calm(old bookings, history, scope)
          and nothing_kept_clashes(old bookings, pasts, history, scope) {
        are_unchanged(old bookings, bookings, scope)
          and leaves_room(held, old bookings, history, scope)
      }
    }

    at = bookings.find_where(it => it.goes_with(past)) else continue
    give_way(edit bookings[at], held, history)
    spec was_held = held
    held.append(wanted_by(bookings[at], history).filter(outing => past.kept.has(outing.time.start)))
    proof holds_only_its_own(old bookings, at, bookings[at], was_held, held, history)
    proof holds_only_what_it_kept(old bookings, bookings[at], past, was_held, held, history)
  }

  proof stays_calm(old bookings, bookings, held, history)
  hand_out(:compulsory, edit bookings, edit held, history)
  hand_out(:ordinary, edit bookings, edit held, history)
  hand_out(:makeups, edit bookings, edit held, history)
  hand_out(:left_over, edit bookings, edit held, history)
  bookings
}

fn hand_out(round: Round, edit bookings: List<Booking>, edit held: List<Outing>, history: History) {
  proved require every booking in bookings { is_true_booking(booking, history) }
  claim all_follow_from(old bookings, bookings, history)
  claim if round == :makeups { is_settled(bookings, history) }
  claim every i, booking in bookings {
    round != :left_over
      or booking.enrolment.misses_compulsory()
      or identical(booking, (old bookings)[i])
  }

  claim every scope: Scope {
    if is_calm(old bookings, history, scope)
        and leaves_room(old held, old bookings, history, scope) {
      are_unchanged(old bookings, bookings, scope)
        and (round == :left_over
          or (is_calm(bookings, history, scope) and leaves_room(held, bookings, history, scope)))
    }
  }

  for i in 0..bookings.size {
    invariant every scope: Scope {
      if is_calm(old bookings, history, scope)
          and leaves_room(old held, old bookings, history, scope) {
        are_unchanged(old bookings, bookings, scope)
          and ((round == :left_over and scope == :not_ruled_out)
            or leaves_room(held, old bookings, history, scope))
      }
    }

    invariant all_follow_from(old bookings, bookings, history)
    invariant every j, booking in bookings {
      round != :left_over
        or booking.enrolment.misses_compulsory()
        or identical(booking, (old bookings)[j])
    }

    // Each course so far has its time held, so the later ones have to go round it.
    invariant every j in 0..i {
      if round == :makeups and not bookings[j].enrolment.misses_compulsory() {
        has_outings_in(held, bookings[j], history) and every k in 0..j {
          bookings[k].enrolment.misses_compulsory() or are_apart(bookings[j], bookings[k], history)
        }
      }
    }

    spec so_far = bookings
    edit booking = bookings[i]
    if not takes_part(booking, round) { continue }
    give_way(edit booking, held, history)
    if round == :compulsory and booking.enrolment.misses_compulsory() {
      leave_out(edit booking, history)
    } else {
      spec was_held = held
      held.append(wanted_by(booking, history).filter(outing => is_handed_out(outing, round)))
      proof holds_only_its_own(old bookings, i, booking, was_held, held, history)
      proof goes_round_held(booking, so_far, was_held, history)
      prove if round == :makeups { has_outings_in(held, booking, history) }
    }
  }

  proof stays_calm(old bookings, bookings, held, history)
}

fn takes_part(booking: Booking, round: Round) -> Bool {
  match round {
    :compulsory => not booking.enrolment.is_ruled_out()
    :ordinary | :makeups => not booking.enrolment.misses_compulsory()
    :left_over => booking.enrolment.misses_compulsory()
  }
}

fn is_handed_out(outing: Outing, round: Round) -> Bool {
  match round {
    :compulsory => outing.is_compulsory
    :ordinary => not outing.is_makeup
    :makeups => true
    :left_over => false
  }
}

// The course loses each time at risk that would clash with another activity's outing.
fn give_way(edit booking: Booking, held: [Outing], history: History) {
  proved require is_true_booking(booking, history)
  claim follows_from(old booking, booking) and is_true_booking(booking, history)
  claim if (old booking).enrolment.misses_compulsory() { booking.enrolment.misses_compulsory() }
  claim if is_clear_of(held, old booking, history) { booking.enrolment == (old booking).enrolment }

  // It ends up clear of the time that's held. So does a course that's ruled out, except for what it
  // showed as it started.
  claim booking.enrolment.is_ruled_out() or is_clear_of(held, booking, history)
  claim every session in booking.enrolment.sessions {
    time = real_time_of(session)
    if session.is_shared() and not booking.past.shown.has(time.start) {
      is_free(time, booking.activity, held, history)
    }
  }

  spec was = booking
  losses = losses_to(held, at_risk(booking, :clash), booking.activity, history)
  lose(edit booking, losses, history)
  proof are_all_as_long(was, history)
  proof goes_at_its_own_times(was, booking, history)
  prove every time in was.times() {
    is_free(time, booking.activity, held, history)
      or booking.losses.has(time.start)
      or (was.enrolment.is_ruled_out() and was.past.shown.has(time.start))
  }
}

// The course loses every time at risk.
fn leave_out(edit booking: Booking, history: History) {
  proved require is_true_booking(booking, history)
  claim follows_from(old booking, booking) and is_true_booking(booking, history)

  losses = Map.of(at_risk(booking, :being_left_out), time => (time.start, Loss.left_out))
  lose(edit booking, losses, history)
}

// The times that the course hasn't lost yet, and that its past doesn't spare it.
fn at_risk(booking: Booking, threat: Threat) -> List<Span> {
  standing = booking.enrolment.standing()
  booking.times().filter(time => {
    not booking.losses.has(time.start) and not booking.past.spares(time.start, threat, standing)
  })
}

fn lose(edit booking: Booking, more: Losses, history: History) {
  proved require is_true_booking(booking, history)
  proved require every minute, _ in more { not booking.losses.has(minute) }
  claim follows_from(old booking, booking) and is_true_booking(booking, history)
  claim every minute: Minute {
    booking.losses.get(minute)
      == if more.has(minute) { more.get(minute) } else { (old booking).losses.get(minute) }
  }

  claim if are_idle(more, (old booking).enrolment) { booking.enrolment == (old booking).enrolment }

  if more.is_empty() { return }
  spec was = booking
  booking.losses = joined(booking.losses, more)
  booking.enrolment =
    enrol(booking.activity, history, booking.enrolment.start, losses: booking.losses)
  proof is_ruled_out_alike(
    was.enrolment, booking.enrolment, was.activity, history, was.losses, booking.losses,
  )
  prove if are_idle(more, was.enrolment) { booking.enrolment == was.enrolment } by {
    ignores_idle_losses(
      was.enrolment, booking.enrolment, was.activity, history, was.losses, booking.losses,
    )
  }
}
