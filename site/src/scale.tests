import ./rules/helpers { at, day, days, span }

test "a scale has whole weeks, and at least four" {
  expect Scale.covering(day("03-06"), day("03-07")) == Scale { monday: day("03-01"), weeks: 4 }
  expect Scale.covering(day("03-06"), day("04-04")).weeks == 5
  expect Scale.covering(day("03-06"), day("04-05")).weeks == 6
}

test "times, labels and holidays are placed along a scale" {
  scale = Scale { monday: day("03-01"), weeks: 10 }
  expect ["02-01 00:00", "03-08 00:00", "06-01 00:00"].map(time => scale.percent(at(time)))
    == [0.0, 10.0, 100.0]
  expect scale.labelled_days() == days("03-01 03-15 03-29 04-12 04-26")
  expect scale.holidays() == [span("04-12 00:00", "04-26 00:00")]
}
