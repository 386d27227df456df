// All about one activity: its terms, its start dates, and each session from the chosen one.
import icons { Icon }
import widgets/dialog
import ../fate_wording
import ../rules/activity { Activity }
import ../rules/booking { Booking }
import ../rules/calendar { Day }
import ../rules/enrolment { enrol }
import ../rules/fate { fate_of }
import ../rules/forecast
import ../rules/ranking
import ../rules/setbacks
import ../state/browsing
import ../state/household
import ../state/opened
import ../state/planning
import ../state/today
import ../wording
import ./activity_icon { ActivityIcon }
import ./match_card { Figures }
import ./plan_preview { PlanPreview }
import ./session_table { SessionTable }
import ./start_chart { StartChart }
import ./timeline { CourseTimeline }

pub view Details(activity: Activity, start: Day?) {
  live options = ranking.enrolments(activity, household.family, browsing.window)
  live best = ranking.best_of(@options)
  live forecasts = if planning.bookings.any(it => it.activity.id != activity.id) {
    planning.forecasts(activity.id, @options.map(option => option.start))
  } else {
    []
  }

  live best_with_plan = forecast.best_with_plan(@forecasts)
  live suggested: Day? = if planning.picks.has(activity.id) { none } else { @best_with_plan }

  // A start that has passed is let go, unless it's the planned one.
  live asked_for: Day? = if start is some(day)
      and (day > today.day or planning.picks.get(activity.id) == day) {
    day
  } else {
    none
  }

  live chosen = (@asked_for else @suggested else @best?.start else @options.first()?.start).map(
    day => booking_from(activity, day)
  )

  <dialog.Dialog class="details" aria-label={activity.name} on.close={opened.close()}>
    <header>
      <ActivityIcon activity={activity}/>
      <hgroup><h2>{activity.name}</h2><p>{activity.about}</p></hgroup>
      <button class="ghost icon" aria-label="Close" on.click={opened.close()}>
        <Icon name={icons.x}/>
      </button>
    </header>
    <Terms activity={activity}/>
    <section>
      <h3>"When to start"</h3>
      if @options.is_empty() {
        <p class="muted">"It has no start date in the next {browsing.horizon.label}."</p>
      } else {
        <StartChart
          options={@options}
          best={@best?.start}
          forecasts={@forecasts}
          best_with_plan={@best_with_plan}
          chosen={@chosen?.enrolment.start}
          on.choose={opened.open(activity, value)}
        />
      }
      if @best is none { <LaterStart activity={activity}/> }
    </section>
    if @chosen is some(booking) { <Course booking={booking}/> }
  </dialog.Dialog>
}

// The start that's in the plan is shown as it was settled, and any other as it would go by itself.
fn booking_from(activity: Activity, start: Day) -> Booking {
  for booking in planning.bookings {
    if booking.activity.id == activity.id and booking.enrolment.start == start { return booking }
  }

  alone_from(activity, start)
}

fn alone_from(activity: Activity, start: Day) -> Booking {
  Booking.alone(activity, enrol(activity, household.history, start))
}

view LaterStart(activity: Activity) {
  start = setbacks.later_start(activity, household.family, browsing.window) else return

  <p>
    <button on.click={opened.open(activity, start)}>
      "See the first start that works, {wording.date_and_year(start)}"
    </button>
  </p>
}

view Terms(activity: Activity) {
  travel = activity.minutes_each_way + household.family.extra_minutes
  breaks = if activity.timetable.has_term_breaks {
    "Stops for school holidays"
  } else {
    "Only stops for Christmas"
  }

  <dl class="terms">
    <div><dt>"When"</dt><dd>{wording.when(activity.timetable)}</dd></div>
    <div><dt>"Where"</dt><dd>"{activity.venue}, {travel} minutes each way"</dd></div>
    <div><dt>"Price for two"</dt><dd>{wording.price(activity.price)}</dd></div>
    <div><dt>"Term breaks"</dt><dd>{breaks}</dd></div>
    <div>
      <dt>"Attendance"</dt><dd>{wording.compulsory(activity) else "Nothing is compulsory"}</dd>
    </div>
    <div><dt>"Missed sessions"</dt><dd>{wording.policy(activity)}</dd></div>
  </dl>
}

view Course(booking: Booking) {
  live alone = alone_from(booking.activity, booking.enrolment.start)
  live forecast = planning.forecasts(booking.activity.id, [booking.enrolment.start])[0]
  live fate = fate_of(booking, household.history)

  (activity, enrolment) = (booking.activity, booking.enrolment)

  <section class="course">
    <div class="course-heading">
      <hgroup>
        <h3>"Starting {wording.date(enrolment.start)}"</h3>
        if enrolment.is_possible() { <p class="bill">{wording.bill(enrolment.bill)}</p> }
      </hgroup>
      if enrolment.is_possible() { <Figures enrolment={enrolment}/> }
      if @alone.enrolment.is_possible() {
        <PlanButton activity={activity} start={enrolment.start}/>
      }
    </div>
    if @alone.enrolment.is_possible() and planning.picks.get(activity.id) != enrolment.start {
      <PlanPreview alone={@alone} forecast={@forecast}/>
    }
    if fate_wording.why_not_counted(@fate) is some(words) {
      <p class="alert danger">{words}</p>
    }
    <CourseTimeline enrolment={enrolment}/>
    <SessionTable activity={activity} enrolment={enrolment}/>
  </section>
}

// It stays one button whatever it says, so that it keeps the focus.
view PlanButton(activity: Activity, start: Day) {
  planned = planning.picks.get(activity.id)

  <button
    class="plan"
    class.primary={planned != start}
    aria-disabled={planned == start}
    on.click={
      // The details stay on this start, though a planned activity would open on another.
      opened.open(activity, start)
      planning.pick(activity.id, activity.name, start)
    }
  >
    if planned == start {
      <Icon name={icons.check}/>"In our plan"
    } else if planned is none {
      <Icon name={icons.plus}/>"Add to our plan"
    } else {
      "Move our plan to this start"
    }
  </button>
}
