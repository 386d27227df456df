// One activity in the ranked list.
import icons { Icon }
import ../rules/booking { Booking }
import ../rules/clashes { clashes_with }
import ../rules/enrolment { Enrolment }
import ../rules/history { History }
import ../rules/outing
import ../rules/ranking { Match }
import ../state/household
import ../state/opened
import ../state/planning
import ../wording
import ./activity_icon { ActivityIcon }
import ./timeline { CourseTimeline }

pub view MatchCard(rank: Int, found: Match) {
  live wanted = outing.wanted_by(Booking.alone(found.activity, found.best), History {
    family: household.family,
  })

  live clashes = clashes_with(@wanted, planning.outings)

  (activity, best) = (found.activity, found.best)

  <li class="match panel opens" data-id={activity.id} on.click={opened.open(activity)}>
    <header>
      <span class="rank">"{rank}"</span>
      <ActivityIcon activity={activity}/>
      <hgroup>
        <h3><button class="plain">{activity.name}</button></h3>
        <p>"{activity.kind.label} · {wording.when(activity.timetable)}"</p>
      </hgroup>
      <Figures enrolment={best}/>
    </header>
    <CourseTimeline enrolment={best}/>
    <footer>
      <p class="best-start">"Best start " <strong>{wording.date(best.start)}</strong></p>
      if planning.picks.get(activity.id) is some(start) {
        <span class="badge primary">"In our plan from {wording.day_and_month(start)}"</span>
      }
      if not @clashes.is_empty() {
        <span class="clash badge warning">"Clashes with {wording.listed(@clashes)}"</span>
      }
      if wording.compulsory(activity) is some(words) { <span class="badge">{words}</span> }
      if best.makeups() > 0 {
        <span class="badge">"Counts {best.makeups().with_noun("makeup", "makeups")}"</span>
      }
      if best.bill.refund > 0 {
        <span class="badge">"{wording.dollars(best.bill.refund)} refunded"</span>
      }
      <span class="more" aria-hidden="true">
        "Dates and details" <Icon name={icons.chevron_right}/>
      </span>
    </footer>
  </li>
}

pub view Figures(enrolment: Enrolment) {
  <dl class="figures">
    <div>
      <dt>"together"</dt>
      <dd class="shared">"{enrolment.shared()}" <small>" of {enrolment.sessions.size}"</small></dd>
    </div>
    if enrolment.cost_per_session() is some(cost) {
      <div><dt>"a session"</dt><dd class="cost">{wording.dollars_or_free(cost)}</dd></div>
    }
  </dl>
}
