// The town's calendar and timetables, worked out by turning the pages a day at a time. It uses
// nothing from the rules but their types, so that it can be a check on them.
import ./catalogue
import ../rules/helpers { day }
import ../rules/terms
import ../rules/timetable { Timetable }

// `weekday` is 0 on a Monday, and `term_week` is 0 in the holidays.
pub data Page { month: Int, date: Int, weekday: Int, term_week: Int }

// This is Friday 1 January 2027.
pub const first_day = 20819

// After this many years, the dates fall on the same weekdays again.
pub const years = 28

const month_lengths = [31, 28, 31, 30, 31, 30, 31, 31, 30, 31, 30, 31]

// There are two more years on the end, for courses to finish in.
const pages: List<Page> = turn_pages(2027 + years + 2)

fn turn_pages(end_year: Int) -> List<Page> {
  term = List.filled_by(10, week => week + 1) + [0, 0]
  school_year = term + term + term + term
  var found = List<Page>(), weekday = 4
  for year in 2027..end_year {
    var week = -1
    for i, length in month_lengths {
      for date in 1..=length + Int(i == 1 and year % 4 == 0) {
        if weekday == 0 and i > 0 { week += 1 }
        term_week = if 0 <= week < school_year.size { school_year[week] } else { 0 }
        found.push(Page { month: i + 1, date, weekday, term_week })
        weekday = (weekday + 1) % 7
      }
    }
  }

  found
}

pub fn page(number: Int) -> Page { pages[number - first_day] }

pub fn is_open(timetable: Timetable, today: Page) -> Bool {
  if (today.month, today.date) is (12, 24..=31) | (1, 1) { return false }
  today.term_week > 0 or not timetable.has_term_breaks
}

pub fn starts(timetable: Timetable, first: Int, last: Int) -> List<Int> {
  List.filled_by(last - first + 1, i => first + i).filter(number => {
    today = page(number)
    takes_members = match timetable.intake {
      :any_week => true
      :term_weeks(weeks) => weeks.has(today.term_week)
      :week_of_month(week) => (today.date - 1) / 7 + 1 == week
      :holidays => today.term_week == 0 and today.month != 12
    }

    takes_members and today.weekday == Int(timetable.weekdays[0]) and is_open(timetable, today)
  })
}

// The minute at which each session begins.
pub fn sessions(timetable: Timetable, start: Int) -> List<Int> {
  var found = List<Int>(), monday = start - page(start).weekday
  while found.size < timetable.sessions {
    for weekday in timetable.weekdays.map(it => Int(it)).sorted() {
      number = monday + weekday
      if number >= start and is_open(timetable, page(number)) {
        found.push(number * 1440 + timetable.starts)
      }
    }

    monday += 7 * timetable.every_weeks
  }

  found[..timetable.sessions]
}

const last_day = first_day + years / 4 * 1461 - 1

expect (first_day, last_day) == (day("01-01"), day("2054-12-31"))

test "the terms are the almanac's, in every kind of year" {
  for number in first_day..=last_day {
    expect (terms.week_of_term(number) else 0) == page(number).term_week
    expect terms.is_term_time(number) == (page(number).term_week > 0)
  }
}

test "every activity has the almanac's start dates and sessions, in every kind of year" {
  set_time_limit(120s)
  for activity in catalogue.activities {
    timetable = activity.timetable
    expected = starts(timetable, first_day, last_day)
    expect timetable.start_days(first_day, last_day) == expected
    for start in expected {
      expect timetable.sessions_from(start).map(time => (time.start, time.end))
        == sessions(timetable, start).map(begins => (begins, begins + timetable.minutes))
    }
  }
}
