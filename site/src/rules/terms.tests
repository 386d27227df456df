import ./helpers { day }

test "the terms of 2027 begin and end on the right days" {
  for (first, last) in [
    ("02-01", "04-11"), ("04-26", "07-04"), ("07-19", "09-26"), ("10-11", "12-19"),
  ] {
    expect week_of_term(day(first) - 1) is none
    expect week_of_term(day(first)) == 1
    expect week_of_term(day(last)) == 10
    expect week_of_term(day(last) + 1) is none
  }
}

test "the summer holidays last until the first Monday in February" {
  for holiday in day("12-20")..day("2028-02-07") { expect not is_term_time(holiday) }
  expect week_of_term(day("2028-02-07")) == 1
}

test "the Christmas break is nine days long" {
  expect not is_christmas_break(day("12-23")) and is_christmas_break(day("12-24"))
  expect is_christmas_break(day("01-01")) and not is_christmas_break(day("01-02"))
}
