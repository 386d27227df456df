import ./calendar { clock }
import ./helpers { at, day, days, example_family, example_history, two_and_one }
import ./roster { Stint }

fn kinds(roster: Roster, dates: Str) -> List<DayKind> {
  days(dates).map(date => kind_of_day(roster, date))
}

test "a turn of the roster goes out, away, home, recovering and rested" {
  expect kinds(two_and_one(), "03-08 03-09 03-10 03-22 03-23 03-24 03-25")
    == [:home, :flies_out, :away, :away, :flies_home, :recovering, :home]
}

test "the evening before a very early flight isn't a whole day at home" {
  var roster = two_and_one()
  roster.flights.takes_off = 60
  expect kinds(roster, "03-07 03-08 03-09") == [:home, :travelling, :flies_out]
}

test "stints that a swap has joined have no flights between them" {
  var roster = two_and_one()
  roster.swap(day("03-30"), some(:moved(Stint { out: day("03-23"), back: day("04-01") })))
  expect kinds(roster, "03-23 03-24 04-01") == [:away, :away, :flies_home]
}

test "he flies between two stints if that gives him a minute at home" {
  var roster = two_and_one()
  roster.swap(day("03-30"), some(:moved(Stint { out: day("03-23"), back: day("04-01") })))
  roster.flights.takes_off = clock(20, 45)
  expect kinds(roster, "03-23") == [:away]
  roster.flights.takes_off = clock(20, 46)
  expect kinds(roster, "03-22 03-23 03-24") == [:away, :turnaround, :away]
}

test "a weekend needs both its days" {
  expect time_at_home(two_and_one(), day("03-01"), day("03-27"))
    == TimeAtHome { days: 8, weekends: 1 }
}

test "a day on which the details changed keeps its name only if the old and the new agree on it" {
  var rests_longer = example_family()
  rests_longer.roster.flights.recovery_days = 3
  for (changed, names) in [
    ("03-04 23:59", "home recovering home"), ("03-05 00:00", "home changed home"),
    ("03-05 23:58", "home changed home"), ("03-06 12:00", "home home home"),
  ] {
    var history = example_history()
    history.change(at(changed), rests_longer)
    expect days("03-04 03-05 03-06").map(it => kind_at_the_time(history, it).name).join(" ")
      == names
  }
}
