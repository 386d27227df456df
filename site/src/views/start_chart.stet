// A bar for each start date, as tall as the number of sessions that it would share.
import ../rules/calendar { Day }
import ../rules/enrolment { Enrolment }
import ../wording

pub view StartChart(options: [Enrolment], best: Day?, chosen: Day?, on.choose: Day) {
  tallest =
    options.filter(option => option.is_possible()).map(option => option.shared()).max() else 1

  <div class="starts" role="group" aria-label="Start dates">
    for option in options key option.start {
      (shared, is_best) = (option.shared(), best == option.start)
      verdict = if option.is_possible() { "{shared} together" } else { "can't be done" }

      <button
        class="plain start"
        class.best={is_best}
        aria-label="{wording.date(option.start)}: {verdict}{if is_best { ", the best" } else { "" }}"
        aria-pressed={chosen == option.start}
        on.click={on.choose(option.start)}
      >
        <span class="column">
          if option.is_possible() {
            <strong>"{shared}"</strong>
            <span class="bar" style.height="{4 * F64(shared) / F64(tallest)}rem"></span>
          } else {
            <span class="cross">"✕"</span>
          }
        </span>
        <span class="date">{wording.day_and_month(option.start)}</span>
        <small>
          if is_best { "Best" }
        </small>
      </button>
    }
  </div>
  <p class="muted">
    "Each bar is the sessions you'd share from that date."
    if options.any(option => not option.is_possible()) {
      " A cross marks a start that can't be done."
    }
  </p>
}
