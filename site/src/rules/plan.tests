import ./calendar { ClockTime, clock }
import ./family { Family }
import ./helpers { day, days, example_family, example_history, saturday_class, span }

// It has two Saturdays to share from 6 March: that one and the 27th.
fn class_at(id: Str, starts: ClockTime) -> Activity {
  var class = Activity { ..saturday_class(4), id }
  class.timetable.starts = starts
  class
}

fn book(activities: [Activity]) -> List<Booking> {
  bookings(activities, Map.of(activities, it => (copy it.id, day("03-06"))), example_history())
}

fn days_out(booked: [Booking]) -> List<Int> {
  without_clashes(outings(booked, example_history())).map(outing => outing.time.day())
}

test "two activities clash unless there's time to get home from one and out to the other" {
  expect days_out(book([class_at("a", clock(10)), class_at("b", clock(11, 29))])) == []
  expect days_out(book([class_at("a", clock(10)), class_at("b", clock(11, 30))]))
    == days("03-06 03-06 03-27 03-27")
}

test "a booking that misses a compulsory session adds no outings and no cost" {
  booked = book([class_at("a", clock(10)), Activity { ..class_at("b", clock(14)), compulsory: 2 }])
  expect booked.map(booking => booking.shared()) == [2, 0]
  expect days_out(booked) == days("03-06 03-27") and total_cost(booked) == 12000
}

test "a pick that's no longer in the catalogue is passed over" {
  var picks: Picks = Map()
  picks["gone"] = day("03-06")
  expect bookings([saturday_class(4)], picks, example_history()) == []
}

test "living out of town lengthens each outing, which can make two of them clash" {
  classes = [class_at("a", clock(10)), class_at("b", clock(11, 30))]
  family = Family { ..example_family(), extra_minutes: 1 }
  planned = outings(book(classes), History { family })
  expect planned[0].trip == span("03-06 09:44", "03-06 11:16")
  expect without_clashes(planned) == []
}

test "courses whose compulsory sessions clash aren't counted at all, and others still are" {
  // The two meet only on 6 March, since the second has just the one session.
  (course, other) =
    (Activity { ..class_at("course", clock(10)), compulsory: 1 }, class_at("other", clock(14)))
  var once = Activity { ..saturday_class(1), id: "once" }
  planned = outings(book([course, once, other]), example_history())
  expect counted(planned).map(outing => outing.id) == ["other", "course", "other"]

  once.compulsory = 1
  double_booked = outings(book([course, once, other]), example_history())
  expect counted(double_booked).map(outing => outing.id) == ["other", "other"]
}
