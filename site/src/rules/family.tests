import ./calendar { clock }
import ./helpers { day, days, example_family, span }

// The session is an hour long, and a quarter of an hour from home.
fn obstacle_at(family: Family, start: Str) -> Obstacle? {
  begins = span(start, start).start
  family.obstacle(Span { start: begins, end: begins + 60 }, 15)
}

test "she needs time to get home from school, and then to the session" {
  expect obstacle_at(example_family(), "03-04 15:24") == some(:at_school)
  expect obstacle_at(example_family(), "03-04 15:25") is none
}

test "a morning session has to leave time to get home, and then to school" {
  expect obstacle_at(example_family(), "03-04 07:20") is none
  expect obstacle_at(example_family(), "03-04 07:21") == some(:at_school)
}

test "there's no school at the weekend, in the holidays or on a day off" {
  var family = example_family()
  expect obstacle_at(family, "03-06 10:00") is none
  expect obstacle_at(family, "04-15 10:00") is none
  expect obstacle_at(family, "03-04 10:00") == some(:at_school)
  family.school.week.swap_remove(:thursday)
  expect obstacle_at(family, "03-04 10:00") is none
}

test "he has to be home from the session before he leaves for the airport" {
  var family = example_family()
  family.roster.flights.takes_off = clock(20)
  expect obstacle_at(family, "03-09 17:15") is none
  expect obstacle_at(family, "03-09 17:16") == some(:away)
}

test "living out of town adds to both trips" {
  var family = example_family()
  family.extra_minutes = 20
  expect obstacle_at(family, "03-04 15:44") == some(:at_school)
  expect obstacle_at(family, "03-04 15:45") is none
  expect obstacle_at(family, "03-04 07:01") == some(:at_school)
}

test "recovery is only blamed when nothing else is in the way" {
  expect obstacle_at(example_family(), "03-23 19:00") == some(:away)
  expect obstacle_at(example_family(), "03-23 19:30") == some(:recovering)
  expect obstacle_at(example_family(), "03-24 10:00") == some(:at_school)
  expect obstacle_at(example_family(), "03-24 17:00") == some(:recovering)
}

test "a blocked day runs from midnight to midnight, and takes the travel too" {
  var family = example_family()
  family.blocks[day("03-06")] = "Wedding"
  expect obstacle_at(family, "03-05 22:45") is none
  expect obstacle_at(family, "03-05 22:46") == some(:blocked("Wedding"))
  expect obstacle_at(family, "03-07 00:14") == some(:blocked("Wedding"))
  expect obstacle_at(family, "03-07 00:15") is none
}

test "a blocked day is only blamed when the roster and school would have let them go" {
  var family = example_family()
  for blocked in days("03-04 03-12 03-24") { family.blocks[blocked] = "" }
  expect obstacle_at(family, "03-04 10:00") == some(:at_school)
  expect obstacle_at(family, "03-04 17:00") == some(:blocked(""))
  expect obstacle_at(family, "03-12 17:00") == some(:away)
  expect obstacle_at(family, "03-24 17:00") == some(:recovering)
}
