import ./catalogue/catalogue
import ./rules/helpers { at, day }

fn activity(id: Str) -> Activity { catalogue.find(id) else panic("no activity has that id") }

expect date(day("03-06")) == "Sat 6 Mar"
expect hours(at("03-06 00:00"), at("03-06 12:05")) == "12am–12:05pm"
expect hours(at("03-06 11:59"), at("03-06 23:00")) == "11:59am–11pm"
expect [0, 905, 123400].map(cents => dollars(cents)) == ["$0", "$9.05", "$1,234"]

test "a timetable says which days it's on" {
  expect when(activity("karate").timetable) == "Mondays and Thursdays 6pm–7pm"
  expect when(activity("birds").timetable) == "Sundays 6:30am–8:30am, every 2 weeks"
  expect when(activity("circus").timetable) == "Thursday, Friday and Saturday 9:30am–12pm"
}

test "an activity's terms are put into words" {
  expect price(activity("cooking").price) == "$40 up front, and $22 a visit"
  expect price(activity("riding").price) == "$65 a visit"
  expect compulsory(activity("sailing")) == "First 2 sessions compulsory"
  expect compulsory(activity("camp")) == "No session can be missed"
  expect policy(activity("pottery")) == "Up to 3 makeups, on Sundays at 2pm, within 3 weeks"
  expect policy(activity("choir")) == "$6 back for each, up to 4"
}
