// What adding a start, or moving to it, would do to the plan.
import ../fate_wording
import ../rules/booking { Booking }
import ../rules/fate { effects }
import ../rules/forecast { Forecast }
import ../state/household
import ../state/planning
import ../wording

// `alone` is how the course would go from that start with nothing else in the plan.
pub view PlanPreview(alone: Booking, forecast: Forecast) {
  own = effects([alone], forecast.bookings, household.history).filter(it => it.is_for_the_worse())
  others = effects(planning.bookings, forecast.bookings, household.history)
    .filter(it => it.id != alone.activity.id and it.is_for_the_worse())

  is_harmful = forecast.own < alone.counted_sessions() or not others.is_empty()
  sessions = forecast.sessions.with_noun("session", "sessions")

  <p class="preview alert" class.warning={is_harmful}>
    <span>
      "Our plan would have " <strong>"{sessions} for {wording.dollars(forecast.cost)}"</strong> "."
      for effect in others {
        " {fate_wording.harm_to_another(effect)}"
        if fate_wording.makeups_at_stake(effect) is some(words) { " {words}" }
      }
      if own.first() is some(effect) { " {fate_wording.harm_to_this_course(effect)}" }
    </span>
  </p>
}
