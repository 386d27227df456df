// That trimming the earlier details is safe.
part of history

import ../blocks

// No session can tell such details apart, so trimming changes no outcome and no reason.
pub proof fn trimming_changes_nothing(
  one: Family,
  other: Family,
  activity: Activity,
  session: Span,
) {
  require agree_around(session.start, one, other)
  require session.end - session.start == activity.timetable.minutes
  claim one.obstacle(session, activity.minutes_each_way)
    == other.obstacle(session, activity.minutes_each_way)

  travel = activity.minutes_each_way + one.extra_minutes
  prove every day: DayNumber {
    if blocks.is_partly_on(day, session.start - travel, session.end + travel) {
      one.blocks.get(day) == other.blocks.get(day)
    }
  }
}
