import ./activity { Makeups, Refunds }
import ./calendar { clock }
import ./helpers { at, day, days, example_history, saturday_class, saturdays, span }
import ./timetable { Timetable }

// He's home on the Saturdays of 6 and 27 March, 17 April and 8 May, and on the Sundays after them.
fn from(start: Str, activity: Activity) -> Enrolment {
  enrol(activity, example_history(), day(start))
}

fn with_sunday_makeups(limit: Int, within_weeks: Int) -> Activity {
  makeups = Makeups { limit, within_weeks, weekday: :sunday, starts: clock(10) }
  Activity { ..saturday_class(8), policy: :makeups(makeups) }
}

fn makeup_days(enrolment: Enrolment) -> List<Day> {
  enrolment.sessions.filter_map(session => session.makeup?.day())
}

test "only the sessions that he's home for are shared, and they carry the whole cost" {
  enrolment = from("03-06", saturday_class(8))
  shared = enrolment.sessions.filter(session => session.is_shared())
  expect shared.map(session => session.time.day()) == days("03-06 03-27 05-08")
  expect enrolment.cost_per_session() == 4000
}

test "the cost of a session is rounded to the nearest cent" {
  var class = saturday_class(8)
  class.price.fee = 10000
  expect from("03-06", class).cost_per_session() == 3333
  class.price.fee = 20000
  expect from("03-06", class).cost_per_session() == 6667
}

test "a start isn't possible if a compulsory session would be missed" {
  expect from("03-06", Activity { ..saturday_class(8), compulsory: 1 }).is_possible()
  expect not from("03-06", Activity { ..saturday_class(8), compulsory: 2 }).is_possible()
  expect not from("03-13", Activity { ..saturday_class(8), compulsory: 1 }).is_possible()
  expect from("03-13", saturday_class(8)).is_possible()
}

test "a start with nothing to share isn't possible, and has no cost per session" {
  enrolment = from("03-13", saturday_class(2))
  expect not enrolment.is_possible() and enrolment.cost_per_session() is none
}

test "a makeup is used once, and isn't held in the term break" {
  // The Sunday of 28 March makes up for the 13th, and not for the 20th too. He's home on 18 April,
  // but that's in the holidays, so the next is 9 May, for 1 May.
  enrolment = from("03-06", with_sunday_makeups(5, 3))
  expect makeup_days(enrolment) == days("03-28 05-09")
  expect enrolment.sessions[1].makeup is not none and enrolment.sessions[6].makeup is not none
  expect enrolment.shared() == 5 and enrolment.cost_per_session() == 2400
}

test "makeups stop at their limit, and have to come soon enough" {
  expect makeup_days(from("03-06", with_sunday_makeups(1, 3))) == days("03-28")
  expect makeup_days(from("03-06", with_sunday_makeups(5, 1))) == []
}

test "a compulsory session can't be made up" {
  enrolment = from("03-20", Activity { ..with_sunday_makeups(5, 3), compulsory: 1 })
  expect enrolment.sessions[0].makeup is none and not enrolment.is_possible()
}

test "refunds bring the cost of a session down" {
  class = Activity { ..saturday_class(8), policy: :refunds(Refunds { limit: 3, each: 1000 }) }
  expect from("03-06", class).cost_per_session() == 3000
}

test "a makeup isn't held over Christmas, even by an activity with no term breaks" {
  // He's home on the Sundays of 26 December and 16 January, but not on Saturday 18 December.
  var class = with_sunday_makeups(5, 5)
  class.timetable = Timetable { ..saturdays(1), has_term_breaks: false }
  expect from("12-18", class).sessions[0].makeup == span("2028-01-16 10:00", "2028-01-16 11:00")
}

// They're at a concert at 10 on each of these days.
fn giving_way(activity: Activity, dates: [Str]) -> Enrolment {
  losses: Losses = Map.of(dates, date => (at("{date} 10:00"), Loss.gave_way("Concert")))
  enrol(activity, example_history(), day("03-06"), losses: losses)
}

test "a session that gives way has no visit fee, and is refunded like any other" {
  var class = Activity { ..saturday_class(1), policy: :refunds(Refunds { limit: 3, each: 1000 }) }
  class.price.each_visit = 500
  expect giving_way(class, []).bill.total() == 12500
  expect giving_way(class, ["03-06"]).bill.total() == 11000
}

test "a session that gives way takes the first makeup that isn't lost too" {
  class = with_sunday_makeups(1, 4)
  expect giving_way(class, ["03-06"]).sessions[0].makeup?.day() == day("03-07")
  expect giving_way(class, ["03-06", "03-07"]).sessions[0].makeup?.day() == day("03-28")
}

test "another activity is only blamed if they could otherwise have gone" {
  sessions = giving_way(saturday_class(2), ["03-06", "03-13"]).sessions
  expect sessions.map(it => it.obstacle) == [some(:lost(:gave_way("Concert"))), some(:away)]
}

test "a course is ruled out by the roster, even if an earlier compulsory session gave way" {
  one = giving_way(Activity { ..saturday_class(4), compulsory: 1 }, ["03-06"])
  expect one.standing() == :left_out(one.sessions[0])
  two = giving_way(Activity { ..saturday_class(4), compulsory: 2 }, ["03-06"])
  expect two.standing() == :ruled_out(two.sessions[1])
  expect giving_way(saturday_class(4), ["03-06"]).standing() == :possible
  expect giving_way(saturday_class(4), ["03-06", "03-27"]).standing() == :nothing_to_share
}
