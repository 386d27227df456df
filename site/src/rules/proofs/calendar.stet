// That each day has the right weekday.
part of calendar

// Monday 1 March 2027 is day 20878, and each day's weekday follows the one before.
pub proof fn weekdays_follow_on(day: time.DayNumber) {
  claim weekday_of(20_878) == :monday
  claim Int(weekday_of(day + 1)) == (Int(weekday_of(day)) + 1) % 7
  claim days_since_monday(day) == Int(weekday_of(day))
}
