import ./helpers { day, days, saturdays, span }

fn days_from(timetable: Timetable, start: Str) -> List<Day> {
  timetable.sessions_from(day(start)).map(session => session.day())
}

fn autumn_starts(intake: Intake, has_term_breaks: Bool) -> List<Day> {
  Timetable { ..saturdays(4), intake, has_term_breaks }.start_days(day("04-03"), day("05-01"))
}

expect saturdays(1).sessions_from(day("03-06")) == [span("03-06 10:00", "03-06 11:00")]

test "a course pauses for the term break, unless it has none" {
  expect days_from(saturdays(4), "04-03") == days("04-03 04-10 05-01 05-08")
  all_year = Timetable { ..saturdays(4), has_term_breaks: false }
  expect days_from(all_year, "04-03") == days("04-03 04-10 04-17 04-24")
  expect days_from(all_year, "12-11") == days("12-11 12-18 2028-01-08 2028-01-15")
}

test "a course can meet twice a week, or once a fortnight" {
  twice = Timetable { ..saturdays(4), weekdays: [:saturday, :monday] }
  expect days_from(twice, "03-06") == days("03-06 03-08 03-13 03-15")
  fortnightly = Timetable { ..saturdays(4), every_weeks: 2 }
  expect days_from(fortnightly, "03-20") == days("03-20 04-03 05-01 05-15")
}

test "each kind of intake has its own start dates" {
  expect autumn_starts(:any_week, true) == days("04-03 04-10 05-01")
  expect autumn_starts(:any_week, false) == days("04-03 04-10 04-17 04-24 05-01")
  expect autumn_starts(:term_weeks([1, 10]), true) == days("04-10 05-01")
  expect autumn_starts(:week_of_month(1), false) == days("04-03 05-01")
  expect autumn_starts(:week_of_month(3), true) == []
  expect autumn_starts(:holidays, false) == days("04-17 04-24")
}

test "a holiday course doesn't start in December, though school is out by the 20th" {
  holidays = Timetable { ..saturdays(3), weekdays: [:thursday], intake: :holidays }
  expect Timetable { ..holidays, has_term_breaks: false }.start_days(
    day("12-01"),
    day("2028-01-14"),
  ) == days("2028-01-06 2028-01-13")
}
