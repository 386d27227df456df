// The made-up town's school year: four terms of ten weeks from the first Monday in February, with
// two weeks between them. That's close to Western Australia's.
import time { Date, DayNumber }
import ./calendar { Day, days_since_monday }

const terms_in_year = 4
const weeks_in_term = 10
const weeks_between_terms = 2

// Counts from 1, and is none in the holidays. A week runs from Monday to Sunday.
pub fn week_of_term(day: DayNumber) -> Int? {
  spec first_day = first_day_of_school(Date.from_day_number(day).year)
  claim every week: Int {
    (result == week)
      == (1 <= week <= 10
        and any term in 0..4 { 0 <= day - (first_day + 7 * (12 * term + week - 1)) < 7 })
  }

  week = (day - first_day_of_school(Date.from_day_number(day).year)).floor_div(7)
  turn = weeks_in_term + weeks_between_terms
  if week < 0 or week >= terms_in_year * turn or week % turn >= weeks_in_term { return none }
  week % turn + 1
}

pub fn is_term_time(day: DayNumber) -> Bool {
  claim result == any week in 1..=10 { week_of_term(day) == week }

  week_of_term(day) is not none
}

// The whole town shuts from Christmas Eve to New Year's Day.
pub fn is_christmas_break(day: DayNumber) -> Bool {
  date = Date.from_day_number(day)
  (date.month == 12 and date.day >= 24) or (date.month == 1 and date.day == 1)
}

fn first_day_of_school(year: time.Year) -> Day {
  claim calendar.weekday_of(result) == :monday
  claim 0 <= result - Date { year, month: 2, day: 1 }.day_number() < 7

  february = Date { year, month: 2, day: 1 }.day_number()
  february + (7 - days_since_monday(february)) % 7
}
