// The roster as a wall calendar.
import icons { Icon }
import time { YearMonth }
import ../rules/calendar { Day, Weekday, date_of, days_since_monday }
import ../rules/days
import ../rules/terms
import ../state/household
import ../state/today
import ../wording

pub view Months(months: [YearMonth]) {
  <div class="months">
    for month in months key (month.year, month.month) { <Month month={month}/> }
  </div>
}

view Month(month: YearMonth) {
  (first, last) = (month.first_day().day_number(), month.last_day().day_number())

  <section class="month panel">
    <h3>"{time.month_names[month.month - 1]} {month.year}"</h3>
    <div class="grid">
      for weekday in Weekday.all {
        <span class="weekday" aria-hidden="true">{weekday.label.first_bytes(2)}</span>
      }
      for _ in 0..days_since_monday(first) { <span></span> }
      for day in first..=last { <DayCell day={day}/> }
    </div>
  </section>
}

view DayCell(day: Day) {
  kind = days.kind_of_day(household.family.roster, day)
  is_holiday = not terms.is_term_time(day)
  label = "{wording.date(day)}: {kind.label}{if is_holiday { ", school holidays" } else { "" }}"

  <span
    class="day"
    class.holiday={is_holiday}
    class.past={day < today.day}
    role="img"
    aria-label={label}
    aria-current={if day == today.day { "date" }}
    data-tip={label}
    data-day={kind}
  >
    "{date_of(day).day}"
    match kind {
      :flies_out => <Icon name={icons.plane_takeoff}/>
      :flies_home => <Icon name={icons.plane_landing}/>
      else => {}
    }
  </span>
}
