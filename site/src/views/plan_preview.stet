// What adding a start, or moving to it, would do to the plan.
import ../rules/activity { Activity }
import ../rules/booking { Booking }
import ../rules/enrolment { Enrolment }
import ../rules/forecast { Forecast, Loser }
import ../rules/lost_makeups { lost_makeups }
import ../state/household
import ../state/planning
import ../wording

// `alone` is how the course would go from that start with nothing else in the plan.
pub view PlanPreview(activity: Activity, alone: Enrolment, forecast: Forecast) {
  losers = forecast.losers(activity.id, planning.bookings)
  sessions = forecast.sessions.with_noun("session", "sessions")

  <p class="preview alert" class.warning={forecast.own < alone.shared() or not losers.is_empty()}>
    <span>
      "Our plan would have " <strong>"{sessions} for {wording.dollars(forecast.cost)}"</strong> "."
      for loser in losers key loser.booking.activity.id {
        " {describe(loser)}"
        makeups = lost_makeups(loser.booking, household.history)
        if wording.makeups_at_stake(makeups) is some(words) { " {words}" }
      }
      for booking in forecast.bookings key booking.activity.id {
        if booking.activity.id == activity.id and forecast.own < alone.shared() {
          " {describe_own(booking, alone)}"
        }
      }
    </span>
  </p>
}

fn describe(loser: Loser) -> Text {
  (name, enrolment) = (loser.booking.activity.name, loser.booking.enrolment)
  if enrolment.misses_compulsory() { return "{name} would be left out." }
  lost = (loser.had - enrolment.shared()).with_noun("session", "sessions")
  "{name} would lose {lost}{if enrolment.shared() == 0 { ", and have nothing to share" } else { "" }}."
}

fn describe_own(booking: Booking, alone: Enrolment) -> Text {
  settled = booking.enrolment
  fate = if settled.misses_compulsory() {
    "be left out"
  } else if settled.shared() == 0 {
    "have nothing to share"
  } else {
    "keep {settled.shared()} of its {alone.shared()} sessions together"
  }

  rivals = wording.rivals(settled.sessions, lost_makeups(booking, household.history))
  "This course would {fate}{if rivals.is_empty() { "" } else { ", as it gives way to {rivals}" }}."
}
