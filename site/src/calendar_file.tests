import ./catalogue/catalogue
import ./rules/helpers { span }

fn file_for(name: Str, venue: Str, id: Str) -> Text {
  time = span("03-06 10:00", "03-06 11:00")
  write(
    [Outing { id, name, venue, time, trip: time, is_makeup: true, is_compulsory: false }],
    Moment.from_ms(0),
  )
}

expect file_for("Karate", "Scout Hall, Wattle Street", "karate").contains(`Scout Hall\, Wattle`)

test "no activity needs a line so long that it would have to be folded" {
  for activity in catalogue.activities {
    file = file_for(activity.name, activity.venue, activity.id)
    expect file.lines().all(line => line.size <= 75)
  }
}
