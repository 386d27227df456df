// Days and minutes as plain numbers. Every time is what the clock at home shows, so there are no
// time zones, and a day always has 24 hours.
import time

part proofs/calendar

pub const minutes_in_day = 24 * 60

// Day 0 is 1 January 1970, and minute 0 is the midnight that began it. A Day reaches well past the
// years 0 to 9999, so that a claim about every real date can also speak of the days around it.
pub type Day = Int where -10_000_000 <= it <= 10_000_000
pub type Minute = Int

// A time of day, in minutes after midnight.
pub type ClockTime = Int where 0 <= it < minutes_in_day

pub table Weekday | label: Str {
  monday          | "Monday"
  tuesday         | "Tuesday"
  wednesday       | "Wednesday"
  thursday        | "Thursday"
  friday          | "Friday"
  saturday        | "Saturday"
  sunday          | "Sunday"
}

// A stretch of time that includes `start` and stops just before `end`. So someone who gets home at
// 4:00 can leave again at 4:00.
pub data Span { start: Minute, end: Minute }

pub spec fn takes_any_of(span: Span, from: Int, to: Int) -> Bool {
  max(span.start, from) < min(span.end, to)
}

pub fn Span.overlaps(self, other: Span) -> Bool {
  claim result == takes_any_of(self, other.start, other.end)

  @start < @end and other.start < other.end and @start < other.end and other.start < @end
}

// The day on which it starts.
pub fn Span.day(self) -> Int {
  claim result * 24 * 60 <= @start < (result + 1) * 24 * 60

  day_of(@start)
}

pub fn clock(hour: time.Hour, minute: time.MinuteOrSecond = 0) -> ClockTime { hour * 60 + minute }

pub fn midnight(day: Day) -> Minute { day * minutes_in_day }

pub fn day_of(minute: Minute) -> Int {
  claim result * 24 * 60 <= minute < (result + 1) * 24 * 60

  minute.floor_div(minutes_in_day)
}

pub spec fn is_at(minute: Int, day: Int, time: ClockTime) -> Bool { minute == day * 24 * 60 + time }

// Counts from 0 for a Monday. Day 0 was a Thursday.
pub fn days_since_monday(day: Day) -> Int { (day + 3).floor_mod(7) }

pub fn weekday_of(day: Day) -> Weekday { Weekday.all[days_since_monday(day)] }

pub fn monday_of(day: Day) -> Day { day - days_since_monday(day) }

// Whether the day is in the years 0 to 9999.
pub spec fn has_date(day: Int) -> Bool { -719_528 <= day <= 2_932_896 }

pub fn date_of(day: Day) -> time.Date { time.Date.from_day_number(day) }
