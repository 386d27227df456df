import time
import ./helpers { day, span }

expect weekday_of(day("03-01")) == :monday
expect monday_of(day("03-07")) == day("03-01")
expect day_of(-1) == -1

test "weekdays agree with the library's" (number: time.DayNumber) {
  expect Int(weekday_of(number)) + 1 == date_of(number).weekday()
}

test "spans that only touch don't overlap" {
  lesson = span("03-01 16:00", "03-01 17:00")
  expect not lesson.overlaps(span("03-01 17:00", "03-01 18:00"))
  expect lesson.overlaps(span("03-01 16:59", "03-01 18:00"))
}
