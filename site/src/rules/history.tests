import ./helpers { at, day, days, example_family }

// The extra minutes tell one set of details from another.
fn with_extra(minutes: Int) -> Family { Family { ..example_family(), extra_minutes: minutes } }

fn extras(history: History, times: [Str]) -> List<Int> {
  times.map(time => Int(history.at(at(time)).extra_minutes))
}

test "details stand from the minute after they're entered to the minute of the next change" {
  var history = History { family: with_extra(0) }
  history.change(at("03-05 12:00"), with_extra(1))
  history.change(at("03-08 09:00"), with_extra(2))
  expect extras(history, [
    "01-01 00:00", "03-05 12:00", "03-05 12:01", "03-08 09:00", "03-08 09:01",
  ]) == [0, 0, 1, 1, 2]
}

test "of several changes in one minute, only the last is kept" {
  var history = History { family: with_extra(0) }
  for minutes in 1..=5 { history.change(at("03-05 12:00"), with_extra(minutes)) }
  expect extras(history, ["03-05 12:00", "03-05 12:01"]) == [0, 5] and history.earlier.size == 1
}

test "a change that was made by a fast clock doesn't hold up the next" {
  var history = History { family: with_extra(0) }
  history.change(at("2037-03-05 12:00"), with_extra(1))
  history.change(at("03-05 12:00"), with_extra(2))
  expect extras(history, ["03-05 12:00", "03-05 12:01"]) == [0, 2]
}

test "a swap reaches the patterns that had its stint, and forgetting it leaves them alone" {
  var history = History { family: example_family() }, changed = example_family()
  changed.roster.pattern.days_home = 8
  changed.roster.pattern.first_flight = day("03-30")
  history.change(at("03-29 12:00"), changed)
  history.swap(day("03-09"), some(:given_away))
  history.forget(day("03-09"))
  expect history.at(at("03-12 18:30")).roster.stint_for(day("03-09")) is none
  expect history.family == changed
}

test "earlier details keep just the blocked days within a day of their time" {
  blocked = days("03-03 03-04 03-05 03-08 03-09 03-10")
  family = Family { ..example_family(), blocks: Map.of(blocked, it => (it, "")) }
  var history = History { family: example_family() }
  for time in ["03-05 12:00", "03-08 09:00"] {
    history.change(at(time), family)
    history.trim_blocks()
  }

  expect history.at(at("03-06 12:00")).blocks.keys() == days("03-04 03-05 03-08 03-09")
  expect history.family == family
}
