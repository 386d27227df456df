// How dates, times, money and an activity's terms are put into words. The town is Australian, so
// they're written as they would be there.
import time
import ./rules/activity { Activity, Bill, Price }
import ./rules/calendar { ClockTime, Day, Minute, date_of, minutes_in_day, weekday_of }
import ./rules/roster { Stint }
import ./rules/timetable { Timetable }

pub fn short_month(day: Day) -> Text { time.month_names[date_of(day).month - 1].first_bytes(3) }

pub fn day_and_month(day: Day) -> Text { "{date_of(day).day} {short_month(day)}" }

pub fn date(day: Day) -> Text {
  "{weekday_of(day).label.first_bytes(3)} {day_and_month(day)}"
}

pub fn date_and_year(day: Day) -> Text { "{date(day)} {date_of(day).year}" }

pub fn stint(stint: Stint) -> Text { "{date(stint.out)} – {date(stint.back)}" }

pub fn hour(at: Minute) -> Text {
  of_day: ClockTime = at.floor_mod(minutes_in_day)
  minutes = if of_day % 60 == 0 { "" } else { ":{(of_day % 60).zero_pad(2)}" }
  "{(of_day / 60 + 11) % 12 + 1}{minutes}{if of_day < 12 * 60 { "am" } else { "pm" }}"
}

pub fn hours(start: Minute, end: Minute) -> Text { "{hour(start)}–{hour(end)}" }

pub fn dollars(cents: Int) -> Text {
  whole = "${(cents / 100).with_commas()}"
  if cents % 100 == 0 { whole } else { "{whole}.{(cents % 100).zero_pad(2)}" }
}

pub fn dollars_or_free(cents: Int) -> Text {
  if cents == 0 { "Free" } else { dollars(cents) }
}

// Gives "a", "a and b" or "a, b and c".
pub fn listed(words: [Text]) -> Text {
  if words.size < 2 { return words.join("") }
  "{words[..words.size - 1].join(", ")} and {words[words.size - 1]}"
}

pub fn with_note(words: Str, note: Str) -> Text {
  if note.is_empty() { words } else { "{words} ({note})" }
}

pub fn when(timetable: Timetable) -> Text {
  repeats = timetable.sessions > timetable.weekdays.size
  days = listed(timetable.weekdays.map(day => if repeats { "{day.label}s" } else { "{day.label}" }))
  gap = if timetable.every_weeks > 1 { ", every {timetable.every_weeks} weeks" } else { "" }
  "{days} {hours(timetable.starts, timetable.starts + timetable.minutes)}{gap}"
}

pub fn price(price: Price) -> Text {
  match (price.fee, price.each_visit) {
    (fee, 0) => if fee == 0 { "Free" } else { "{dollars(fee)} up front" }
    (0, visit) => "{dollars(visit)} a visit"
    (fee, visit) => "{dollars(fee)} up front, and {dollars(visit)} a visit"
  }
}

pub fn compulsory(activity: Activity) -> Text? {
  match activity.compulsory {
    0 => none
    count if count == activity.timetable.sessions => "No session can be missed"
    1 => "First session compulsory"
    count => "First {count} sessions compulsory"
  }
}

pub fn policy(activity: Activity) -> Text {
  match activity.policy {
    :no_makeups => "No makeups"
    :makeups(makeups) => {
      limit = makeups.limit.with_noun("makeup", "makeups")
      within = makeups.within_weeks.with_noun("week", "weeks")
      "Up to {limit}, on {makeups.weekday.label}s at {hour(makeups.starts)}, within {within}"
    }
    :refunds(refunds) => "{dollars(refunds.each)} back for each, up to {refunds.limit}"
  }
}

pub fn bill(bill: Bill) -> Text {
  var parts = List<Text>()
  if bill.fee > 0 { parts.push("{dollars(bill.fee)} up front") }
  if bill.visits > 0 { parts.push("{dollars(bill.visits)} for visits") }
  refund = if bill.refund > 0 { ", less {dollars(bill.refund)} refunded" } else { "" }
  if parts.is_empty() { return "Nothing to pay" }
  if parts.size == 1 and bill.refund == 0 { return "{dollars(bill.total())} in all" }
  "{dollars(bill.total())} in all: {listed(parts)}{refund}"
}
