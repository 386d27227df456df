// Writes outings as an iCalendar file (RFC 5545), which a phone's calendar can open.
import ./rules/calendar { Minute, date_of, day_of, minutes_in_day }
import ./rules/outing { Outing }
import ./wording

const max_line_bytes = 75

pub fn write(outings: [Outing], now: Moment) -> Text {
  var lines: List<Text> = [
    "BEGIN:VCALENDAR",
    "VERSION:2.0",
    "PRODID:-//Activities Around the Roster//EN",
  ]

  for outing in outings { lines.append(event(outing, now)) }
  lines.push("END:VCALENDAR")
  lines.map(line => folded(line)).join("\r\n") + "\r\n"
}

fn event(outing: Outing, now: Moment) -> List<Text> {
  title = "{outing.name}{if outing.is_makeup { " (makeup)" } else { "" }}"
  description = "Leave home at {wording.hour(outing.trip.start)}."
  [
    "BEGIN:VEVENT",
    // The same outing always has the same id, so a second import doesn't double it.
    "UID:{outing.id}-{stamp(outing.time.start)}@activities-around-the-roster",
    "DTSTAMP:{stamp(now.ms().floor_div(60_000))}Z",
    "DTSTART:{stamp(outing.time.start)}",
    "DTEND:{stamp(outing.time.end)}",
    "STATUS:CONFIRMED",
    "SUMMARY:{escaped(title)}",
    "LOCATION:{escaped(outing.venue)}",
    "DESCRIPTION:{escaped(description)}",
    "END:VEVENT",
  ]
}

// With no zone after it, a time means whatever the clock shows where the reader is.
fn stamp(minute: Minute) -> Text {
  (date, of_day) = (date_of(day_of(minute)), minute.floor_mod(minutes_in_day))
  digits = "{date}".replace("-", "")
  "{digits}T{(of_day / 60).zero_pad(2)}{(of_day % 60).zero_pad(2)}00"
}

fn escaped(text: Str) -> Text {
  text.replace(`\`, `\\`).replace(",", `\,`).replace(";", `\;`)
}

// A line that's too long goes on in the next, after a space.
fn folded(line: Str) -> Text {
  if line.size <= max_line_bytes { return line }
  first = line.first_bytes(max_line_bytes)
  "{first}\r\n{folded(" {line[first.size..]}")}"
}
