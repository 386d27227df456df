// Why an activity was dropped, and whether waiting would help.
import ./activity { Activity }
import ./calendar { Day }
import ./enrolment { Session, enrol }
import ./family { Family, Obstacle }
import ./history { History }
import ./ranking { Window }
import ./timetable { is_start_day }

pub type Setback = no_start | misses_compulsory(List<Obstacle>) | misses_everything(List<Obstacle>)

spec fn names_obstacles(named: [Obstacle], sessions: [Session]) -> Bool {
  every obstacle: Obstacle {
    obstacle is :blocked(_)
      or named.has(obstacle) == sessions.any(it => it.obstacle == some(obstacle))
  }
}

// This is only for an activity that has no possible start in the window.
pub fn setback(activity: Activity, family: Family, window: Window) -> Setback {
  // Of the roster and school, it names just the obstacles that were met, and if any session is
  // compulsory, just at those.
  spec tried = ranking.enrolments(activity, family, window)
  spec met = tried.flat_map(enrolment => enrolment.sessions)
  claim match result {
    :no_start => tried.is_empty()
    :misses_compulsory(named) => not tried.is_empty()
      and activity.compulsory > 0
      and names_obstacles(named, met.filter(it => it.is_compulsory))
    :misses_everything(named) =>
      not tried.is_empty() and activity.compulsory == 0 and names_obstacles(named, met)
  }

  // It blames blocked days exactly when there would be a possible start without them.
  spec unblocked = ranking.enrolments(activity, Family { ..family, blocks: Map() }, window)
  claim if result is :misses_compulsory(named) | :misses_everything(named) {
    named.any(it => it is :blocked(_))
      == (not family.blocks.is_empty() and unblocked.any(it => it.is_possible()))
  }

  enrolments = ranking.enrolments(activity, family, window)
  if enrolments.is_empty() { return :no_start }

  has_compulsory = activity.compulsory > 0
  sessions = enrolments.flat_map(enrolment => enrolment.sessions)
  needed = sessions.filter(session => session.is_compulsory or not has_compulsory)
  known: List<Obstacle> = [:away, :recovering, :at_school]
  var obstacles = known.filter(it => needed.any(session => session.obstacle == some(it)))
  if needs_blocked_days(activity, family, window) { obstacles.push(:blocked("")) }
  if has_compulsory { :misses_compulsory(obstacles) } else { :misses_everything(obstacles) }
}

// The sessions' own obstacles can't tell, since the blocked days may have taken only makeups.
fn needs_blocked_days(activity: Activity, family: Family, window: Window) -> Bool {
  if family.blocks.is_empty() { return false }
  unblocked = Family { ..family, blocks: Map() }
  ranking.enrolments(activity, unblocked, window).any(enrolment => enrolment.is_possible())
}

// The first start that would work in the year after the window.
pub fn later_start(activity: Activity, family: Family, window: Window) -> Day? {
  claim if result is some(start) {
    window.last < start <= window.last + 365
      and is_start_day(activity.timetable, start)
      and enrol(activity, History { family }, start).is_possible()
  }

  claim every day in window.last + 1..(result else window.last + 366) {
    if is_start_day(activity.timetable, day) {
      not enrol(activity, History { family }, day).is_possible()
    }
  }

  starts = activity.timetable.start_days(window.last + 1, window.last + 365)
  history = History { family }
  starts.first_where(start => enrol(activity, history, start).is_possible())
}
