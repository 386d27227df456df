import time
import ./catalogue/catalogue
import ./rules/calendar { ClockTime, Span }
import ./rules/helpers { span }

fn file_for(name: Str, venue: Str, id: Str) -> Text {
  time = span("03-06 10:00", "03-06 11:00")
  outing = Outing { id, name, venue, time, trip: time, is_makeup: true, is_compulsory: false }
  write([outing], Moment.from_ms(0))
}

expect file_for("Karate", "Scout Hall, Wattle Street", "karate").contains(`Scout Hall\, Wattle`)

expect file_for(`Salt; pepper \ herbs`, "Kitchen", "cooking").contains(`Salt\; pepper \\ herbs`)

test "an outing's times are written as the library has them, on any day" (
  day: time.DayNumber,
  starts: ClockTime,
  is_makeup: Bool,
) {
  // It ends with the day's last minute.
  (start, end) = (day * 1440 + starts, day * 1440 + 1439)
  (session, trip) = (Span { start, end }, Span { start: start - 20, end: end + 20 })
  outing = Outing {
    id: "chess",
    name: "Chess",
    venue: "Café",
    time: session,
    trip,
    is_makeup,
    is_compulsory: false,
  }

  file = write([outing], Moment.from_ms(0))
  lines = file.lines()
  expect lines.has("DTSTART:{digits(start)}") and lines.has("DTEND:{digits(end)}")
  expect lines.has("UID:chess-{digits(start)}@activities-around-the-roster")
}

fn digits(minute: Int) -> Text {
  time.format(Moment.from_ms(minute * 60_000)).first_bytes(19).replace("-", "").replace(":", "")
}

test "no activity has a line that's too long" {
  for activity in catalogue.activities {
    file = file_for(activity.name, activity.venue, activity.id)
    expect file.lines().all(line => line.size <= 75)
  }
}

test "a long line is folded between letters, and unfolds to what it was" {
  name = "{each("", "x")}{"é".repeat(each(20..80))}"
  file = file_for(name, "Hall", "long")
  expect file.lines().all(line => line.size <= 75)
  expect file.replace("\r\n ", "").lines().has("SUMMARY:{name} (makeup)")
}
