// The activities that can't work, each with its reason.
import ../rules/activity { Activity }
import ../rules/setbacks
import ../state/browsing
import ../state/household
import ../state/opened
import ../wording
import ./activity_icon { ActivityIcon }
import ./explanations

pub view Dropped() {
  if not browsing.dropped.is_empty() {
    <section class="dropped">
      <h2>"Dropped for this roster"</h2>
      <ul class="cards">
        for activity in browsing.dropped { <DroppedCard activity={activity}/> }
      </ul>
    </section>
  }
}

view DroppedCard(activity: Activity) {
  live setback = setbacks.setback(activity, household.family, browsing.window)
  live later = setbacks.later_start(activity, household.family, browsing.window)

  <li class="panel opens" data-id={activity.id} on.click={opened.open(activity)}>
    <ActivityIcon activity={activity}/>
    <div>
      <h3><button class="plain">{activity.name}</button></h3>
      <p class="muted">{wording.when(activity.timetable)}</p>
      <p class="reason">
        {explanations.setback(@setback, activity)}
        if @later is some(start) { " A start on {wording.date_and_year(start)} would work." }
      </p>
    </div>
  </li>
}
