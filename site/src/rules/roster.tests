import ./helpers { day, span, two_and_one }

fn is_free(roster: Roster, start: Str, end: Str) -> Bool {
  roster.stints_during(span(start, end)).is_empty()
}

fn flights_out(roster: Roster) -> List<Day> {
  roster.stints_during(span("03-08 00:00", "05-12 00:00")).map(stint => stint.out).sorted()
}

test "he's home until he leaves for the airport" {
  expect is_free(two_and_one(), "03-09 03:00", "03-09 04:30")
  expect not is_free(two_and_one(), "03-09 03:00", "03-09 04:31")
}

test "a recovery day is the whole of the day after landing" {
  expect not is_free(two_and_one(), "03-24 23:59", "03-25 09:00")
  expect is_free(two_and_one(), "03-25 00:00", "03-30 04:30")
}

test "with no recovery days, he's free once he's back from the airport" {
  var roster = two_and_one()
  roster.flights.recovery_days = 0
  expect not is_free(roster, "03-23 19:14", "03-23 21:00")
  expect is_free(roster, "03-23 19:15", "03-23 21:00")
}

test "the trips to and from the airport can cross midnight" {
  var roster = two_and_one()
  roster.flights = Flights {
    takes_off: 60,
    minutes_before: 240,
    lands: 23 * 60,
    minutes_after: 600,
    recovery_days: 0,
  }

  expect not is_free(roster, "03-08 20:00", "03-08 21:01")
  expect not is_free(roster, "03-24 08:59", "03-24 10:00")
  expect is_free(roster, "03-24 09:00", "03-29 21:00")
}

test "the roster runs back before its first flight, and on for years" {
  expect not is_free(two_and_one(), "02-16 09:00", "02-16 10:00")
  expect is_free(two_and_one(), "02-15 09:00", "02-15 10:00")

  // This is a thousand turns of 21 days later.
  expect is_free(two_and_one(), "2084-09-04 09:00", "2084-09-04 10:00")
  expect not is_free(two_and_one(), "2084-09-05 09:00", "2084-09-05 10:00")
}

test "a swap moves one stint, and can be taken back" {
  var roster = two_and_one()
  roster.swap(day("03-30"), some(:moved(Stint { out: day("04-02"), back: day("04-12") })))
  expect flights_out(roster) == [day("03-09"), day("04-02"), day("04-20"), day("05-11")]

  roster.swap(day("03-30"), some(:given_away))
  expect flights_out(roster) == [day("03-09"), day("04-20"), day("05-11")]

  roster.swap(day("03-30"), none)
  expect roster == two_and_one()
}

test "a stint that's moved far from its usual dates still keeps him away" {
  var roster = two_and_one()
  roster.swap(day("05-11"), some(:moved(Stint { out: day("03-26"), back: day("03-28") })))
  expect not is_free(roster, "03-27 09:00", "03-27 10:00")
  expect is_free(roster, "05-15 09:00", "05-15 10:00")
}

test "a swap does nothing once the pattern has no such stint" {
  var roster = two_and_one()
  roster.swap(day("03-30"), some(:moved(Stint { out: day("03-26"), back: day("03-28") })))
  roster.pattern.first_flight = day("03-10")
  expect flights_out(roster) == [day("03-10"), day("03-31"), day("04-21")]
}
