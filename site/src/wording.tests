import ./catalogue/catalogue { activity_of }
import ./rules/helpers { at, day }

expect date(day("03-06")) == "Sat 6 Mar"
expect hours(at("03-06 00:00"), at("03-06 12:05")) == "12am–12:05pm"
expect hours(at("03-06 11:59"), at("03-06 23:00")) == "11:59am–11pm"
expect [0, 905, 123400].map(cents => dollars(cents)) == ["$0", "$9.05", "$1,234"]

test "a timetable says which days it's on" {
  expect when(activity_of("karate").timetable) == "Mondays and Thursdays 6pm–7pm"
  expect when(activity_of("birds").timetable) == "Sundays 6:30am–8:30am, every 2 weeks"
  expect when(activity_of("circus").timetable) == "Thursday, Friday and Saturday 9:30am–12pm"
}

test "an activity's terms are put into words" {
  expect price(activity_of("cooking").price) == "$40 up front, and $22 a visit"
  expect price(activity_of("riding").price) == "$65 a visit"
  expect compulsory(activity_of("sailing")) == "First 2 sessions compulsory"
  expect compulsory(activity_of("camp")) == "No session can be missed"
  expect policy(activity_of("pottery")) == "Up to 3 makeups, on Sundays at 2pm, within 3 weeks"
  expect policy(activity_of("choir")) == "$6 back for each, up to 4"
}
