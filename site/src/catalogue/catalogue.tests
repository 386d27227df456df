import ../rules/calendar { minutes_in_day }
import ../rules/helpers { day }
import ../rules/school

pub fn activity_of(id: Str) -> Activity {
  activities.first_where(activity => activity.id == id) else panic("no activity has that id")
}

test "no two activities have the same id or the same name" {
  expect Set.of(activities.map(activity => activity.id)).size == activities.size
  expect Set.of(activities.map(activity => activity.name)).size == activities.size
}

test "every activity starts several times a year, and on its start date" {
  for activity in activities {
    starts = activity.timetable.start_days(day("01-01"), day("12-31"))
    expect starts.size >= 4 and activity.compulsory <= activity.timetable.sessions
    for start in starts {
      expect activity.timetable.sessions_from(start)[0].day() == start
    }
  }
}

// The plan only looks for clashes between two activities. A makeup has a weekday of its own, so
// it's enough that neither trip crosses midnight.
test "no makeup can run into a session of its own activity, however far out they live" {
  for activity in activities {
    :makeups(makeups) = activity.policy else continue
    trip = activity.minutes_each_way + school.max_trip_minutes
    for starts in [activity.timetable.starts, makeups.starts] {
      expect starts >= trip and starts + activity.timetable.minutes + trip <= minutes_in_day
    }
  }
}
