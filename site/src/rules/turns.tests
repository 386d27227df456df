import ./helpers { at, day, days, example_family, example_history, two_and_one }

fn turns_in_april(roster: Roster) -> List<Day> {
  turns_between(roster, day("04-01"), day("04-30")).map(turn => turn.usual.out)
}

test "a month has the turns that touch it, and any that were moved into it" {
  var roster = two_and_one()
  expect turns_in_april(roster) == days("03-30 04-20")
  roster.swap(day("03-09"), some(:moved(Stint { out: day("04-15"), back: day("04-17") })))
  roster.swap(day("04-20"), some(:given_away))
  expect turns_in_april(roster) == days("03-09 03-30 04-20")
}

test "a moved stint is listed if it's under way when the month begins or ends" {
  for (out, back, listed) in [
    ("03-25", "03-31", "03-30 04-20"), ("03-25", "04-01", "03-09 03-30 04-20"),
    ("04-30", "05-03", "03-09 03-30 04-20"), ("05-01", "05-03", "03-30 04-20"),
  ] {
    var roster = two_and_one()
    roster.swap(day("03-09"), some(:moved(Stint { out: day(out), back: day(back) })))
    expect turns_in_april(roster) == days(listed)
  }
}

test "an earlier pattern's turns are listed once, for its own time, unless today's has them too" {
  var history = example_history(), family = example_family()
  family.extra_minutes = 5
  history.change(at("03-15 12:00"), family)
  expect listing(history, day("03-01"), day("05-31")).earlier == []

  family.roster.pattern.days_away = 8
  history.change(at("03-29 12:00"), family)
  expect listing(history, day("03-01"), day("05-31")).earlier.map(turn => turn.usual.out)
    == days("02-16 03-09")
  expect listing(history, day("04-01"), day("05-31")).earlier == []
}
