// The activities that the family has chosen, and the outings that they add up to.
import icons { Icon }
import extra/sortable { Sortable }
import ../catalogue/catalogue
import ../fate_wording
import ../rules/booking { Booking }
import ../rules/fate { fate_of }
import ../rules/plan
import ../state/household
import ../state/navigation
import ../state/opened
import ../state/planning
import ../wording
import ./activity_icon { ActivityIcon }
import ./agenda { Agenda }
import ./match_card { Figures }
import ./timeline { CourseTimeline }

pub view OurPlan() {
  if planning.is_unreadable {
    <p class="alert warning" role="alert">"The plan that was saved here couldn't be read."</p>
  }
  <StrayPicks/>
  if planning.bookings.is_empty() {
    <div class="empty">
      <p>"Nothing is planned yet. Open an activity, pick a start date, and add it here."</p>
      <button on.click={navigation.show(:activities)}>"Look through the activities"</button>
    </div>
  } else {
    <div class="stack">
      <Totals/>
      <p class="muted">
        "Your favourite comes first. When two activities clash, compulsory sessions get the time first, and otherwise the higher one does."
      </p>
      <Sortable
        class="cards"
        tabindex="-1"
        items={planning.bookings}
        id={booking => copy booking.activity.id}
        name={booking => copy booking.activity.name}
        label="Our courses, favourite first"
        by_handle_only
        on.move={planning.put_above(value.id, value.before)}
      >
        view row(booking) { <BookingCard booking={booking}/> }
      </Sortable>
      <Agenda/>
    </div>
  }
}

view StrayPicks() {
  for activity in catalogue.activities {
    start = plan.stray_start(activity, planning.picks) else continue

    <div class="stray alert warning" role="alert">
      <p>
        "{activity.name} no longer starts on {wording.date_and_year(start)}, so it isn't being counted."
      </p>
      <button
        class="small"
        aria-label="Remove {activity.name}"
        on.click={planning.remove(activity.id, activity.name)}
      >
        "Remove"
      </button>
    </div>
  }
}

view Totals() {
  <h2 class="totals">
    <em>{plan.total_sessions(planning.bookings).with_noun("session", "sessions")}</em>
    " together, for "
    <em>{wording.dollars(plan.total_cost(planning.bookings))}</em>
    " in all"
  </h2>
}

view BookingCard(booking: Booking) {
  live fate = fate_of(booking, household.history)

  (activity, enrolment) = (booking.activity, booking.enrolment)

  <div class="booking" data-id={activity.id}>
    <header>
      <ActivityIcon activity={activity}/>
      <hgroup>
        <h3>{activity.name}</h3><p>"From {wording.date(enrolment.start)} · {activity.venue}"</p>
      </hgroup>
      if enrolment.is_possible() { <Figures enrolment={enrolment}/> }
    </header>
    if fate_wording.why_not_counted(@fate) is some(words) {
      <p class="alert danger">{words}</p>
    } else if fate_wording.giving_way(@fate) is some(words) {
      <p class="gives-way muted">{words}</p>
    }
    <CourseTimeline enrolment={enrolment}/>
    <div class="row">
      <button
        class="small"
        aria-label="Dates for {activity.name}"
        on.click={opened.open(activity, enrolment.start)}
      >
        "Dates and details"
      </button>
      <button
        class="small ghost"
        aria-label="Remove {activity.name}"
        on.click={planning.remove(activity.id, activity.name)}
      >
        "Remove"
      </button>
      if planning.bookings.size > 1 { <PlaceButtons id={activity.id} name={activity.name}/> }
    </div>
  </div>
}

// Neither is ever really disabled, so that it keeps the focus at the end of the list.
view PlaceButtons(id: Str, name: Str) {
  ids = planning.bookings.map(it => copy it.activity.id)
  place = ids.find(id) else return

  <div class="row end">
    <button
      class="small ghost"
      aria-label="Put {name} up"
      aria-disabled={place == 0}
      on.click={if place > 0 { planning.put_above(id, ids[place - 1]) }}
    >
      <Icon name={icons.arrow_up}/>"Up"
    </button>
    <button
      class="small ghost"
      aria-label="Put {name} down"
      aria-disabled={place == ids.size - 1}
      on.click={planning.put_above(id, ids.get(place + 2))}
    >
      <Icon name={icons.arrow_down}/>"Down"
    </button>
  </div>
}
