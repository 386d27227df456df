// Why an activity was dropped, and whether waiting would help.
import ./activity { Activity }
import ./calendar { Day }
import ./enrolment { enrol }
import ./family { Family, Obstacle }
import ./ranking { Window }

pub type Setback = no_start | misses_compulsory(List<Obstacle>) | misses_everything(List<Obstacle>)

// This is only for an activity that has no possible start in the window.
pub fn setback(activity: Activity, family: Family, window: Window) -> Setback {
  enrolments = ranking.enrolments(activity, family, window)
  if enrolments.is_empty() { return :no_start }

  has_compulsory = activity.compulsory > 0
  sessions = enrolments.flat_map(enrolment => enrolment.sessions)
  needed = sessions.filter(session => session.is_compulsory or not has_compulsory)
  obstacles = Obstacle.all.filter(it => needed.any(session => session.obstacle == some(it)))
  if has_compulsory { :misses_compulsory(obstacles) } else { :misses_everything(obstacles) }
}

// The first start that would work in the year after the window.
pub fn later_start(activity: Activity, family: Family, window: Window) -> Day? {
  starts = activity.timetable.start_days(window.last + 1, window.last + 365)
  starts.first_where(start => enrol(activity, family, start).is_possible())
}
