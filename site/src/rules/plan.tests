import ./calendar { ClockTime, clock }
import ./family { Family }
import ./helpers { day, days, example_family, example_history, saturday_class, span }

// It has two Saturdays to share from 6 March: that one and the 27th.
fn class_at(id: Str, starts: ClockTime) -> Activity {
  var class = Activity { ..saturday_class(4), id }
  class.timetable.starts = starts
  class
}

fn book(activities: [Activity]) -> List<Booking> {
  bookings(activities, Map.of(activities, it => (copy it.id, day("03-06"))), example_history())
}

fn days_out(booked: [Booking]) -> List<Int> {
  outings(booked, example_history()).map(outing => outing.time.day())
}

test "two activities clash unless there's time to get home from one and out to the other" {
  expect days_out(book([class_at("a", clock(10)), class_at("b", clock(11, 29))]))
    == days("03-06 03-27")
  expect days_out(book([class_at("a", clock(10)), class_at("b", clock(11, 30))]))
    == days("03-06 03-06 03-27 03-27")
}

test "a booking that misses a compulsory session adds no outings and no cost" {
  booked = book([class_at("a", clock(10)), Activity { ..class_at("b", clock(14)), compulsory: 2 }])
  expect booked.map(booking => booking.counted_sessions()) == [2, 0]
  expect days_out(booked) == days("03-06 03-27") and total_cost(booked) == 12000
}

test "a pick that's no longer in the catalogue is passed over" {
  var picks: Picks = Map()
  picks["gone"] = day("03-06")
  expect bookings([saturday_class(4)], picks, example_history()) == []
}

test "living out of town lengthens each outing, which can make two of them clash" {
  classes = [class_at("a", clock(10)), class_at("b", clock(11, 30))]
  family = Family { ..example_family(), extra_minutes: 1 }
  history = History { family }
  picks: Picks = Map.of(classes, it => (copy it.id, day("03-06")))
  planned = outings(bookings(classes, picks, history), history)
  expect planned[0].trip == span("03-06 09:44", "03-06 11:16")
  expect planned.map(outing => outing.id) == ["a", "a"]
}

fn ids_out(activities: [Activity]) -> List<Text> {
  outings(book(activities), example_history()).map(outing => outing.id)
}

test "a compulsory session beats a favourite's other sessions, but not its compulsory ones" {
  // They meet only on 6 March, since the second has just the one session.
  (course, once) = (class_at("course", clock(10)), Activity { ..saturday_class(1), id: "once" })
  expect ids_out([course, once]) == ["course", "course"]
  expect ids_out([course, Activity { ..once, compulsory: 1 }]) == ["once", "course"]
  expect ids_out([Activity { ..course, compulsory: 1 }, Activity { ..once, compulsory: 1 }])
    == ["course", "course"]
}

test "a course that can't have all its compulsory sessions takes no time from any other" {
  var weekend = Activity { ..saturday_class(2), id: "weekend", compulsory: 2 }
  weekend.timetable.weekdays = [:saturday, :sunday]
  var sunday = Activity { ..saturday_class(1), id: "sunday", compulsory: 1 }
  sunday.timetable.weekdays = [:sunday]
  activities = [sunday, weekend, Activity { ..saturday_class(1), id: "saturday", compulsory: 1 }]
  picks: Picks = Map.of(activities, it => (copy it.id, day("03-06") + Int(it.id == "sunday")))
  booked = bookings(activities, picks, example_history())
  expect booked.map(booking => booking.counted_sessions()) == [1, 0, 1]
    and total_cost(booked) == 24000
  expect booked[1].enrolment.sessions.map(it => it.obstacle)
    == [some(:lost(:left_out)), some(:lost(:gave_way("Saturday class")))]
}
