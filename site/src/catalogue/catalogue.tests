import ../rules/helpers { day }

test "no two activities have the same id or the same name" {
  expect Set.of(activities.map(activity => activity.id)).size == activities.size
  expect Set.of(activities.map(activity => activity.name)).size == activities.size
}

test "every activity starts several times a year, and on its start date" {
  for activity in activities {
    starts = activity.timetable.start_days(day("01-01"), day("12-31"))
    expect starts.size >= 4 and activity.compulsory <= activity.timetable.sessions
    for start in starts {
      expect activity.timetable.sessions_from(start)[0].day() == start
    }
  }
}
