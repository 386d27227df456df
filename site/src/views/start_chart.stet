// A bar for each start date, as tall as the number of sessions that it would share.
import ../rules/calendar { Day }
import ../rules/enrolment { Enrolment }
import ../rules/forecast { Forecast }
import ../wording

// There's a forecast for each option, or none at all if the plan has no other activity.
pub view StartChart(
  options: [Enrolment],
  best: Day?,
  forecasts: [Forecast],
  best_with_plan: Day?,
  chosen: Day?,
  on.choose: Day,
) {
  tallest =
    options.filter(option => option.is_possible()).map(option => option.shared()).max() else 1

  <div
    class="starts"
    class.with-plan={not forecasts.is_empty()}
    role="group"
    aria-label="Start dates"
  >
    for i, option in options key option.start {
      (shared, is_best) = (option.shared(), best == option.start)
      verdict = if option.is_possible() { "{shared} together" } else { "can't be done" }
      (in_plan, suits_plan) = (forecasts.get(i)?.sessions, best_with_plan == option.start)
      plan_verdict = match in_plan {
        some(count) =>
          ". The plan would have {count}{if suits_plan { ". Best with our plan" } else { "" }}"
        none => ""
      }

      <button
        class="plain start"
        class.best={is_best}
        aria-label="{wording.date(option.start)}: {verdict}{if is_best { ", the best" } else { "" }}{plan_verdict}"
        aria-pressed={chosen == option.start}
        on.click={on.choose(option.start)}
      >
        <span class="column">
          if option.is_possible() {
            <strong>"{shared}"</strong>
            <span class="bar" style.height="{4 * F64(shared) / F64(tallest)}rem"></span>
          } else {
            <span class="cross">"✕"</span>
          }
        </span>
        <span class="date">{wording.day_and_month(option.start)}</span>
        <small>
          if is_best { "Best" }
        </small>
        if in_plan is some(count) {
          <span class="in-plan" class.suits={suits_plan}>
            <span class="count">"Plan: {count}"</span>
            if suits_plan { <span>"Best with our plan"</span> }
          </span>
        }
      </button>
    }
  </div>
  <p class="muted">
    "Each bar is the sessions you'd share from that date."
    if not forecasts.is_empty() {
      " Under it is how many the whole plan would have, with its clashes settled."
    }
    if options.any(option => not option.is_possible()) {
      " A cross marks a start that can't be done."
    }
  </p>
}
