// The roster as a wall calendar.
import icons { Icon }
import time { YearMonth }
import ../rules/blocks { Note }
import ../rules/calendar { Day, Weekday, date_of, days_since_monday }
import ../rules/days { DayKind }
import ../rules/outing { Outing }
import ../rules/terms
import ../state/household
import ../state/planning
import ../state/today
import ../wording
import ./activity_icon

pub view Months(months: [YearMonth]) {
  <div class="months">
    for month in months key (month.year, month.month) { <Month month={month}/> }
  </div>
}

view Month(month: YearMonth) {
  (first, last) = (month.first_day().day_number(), month.last_day().day_number())

  <section class="month panel">
    <h3>"{time.month_names[month.month - 1]} {month.year}"</h3>
    <div class="grid">
      for weekday in Weekday.all {
        <span class="weekday" aria-hidden="true">{weekday.label.first_bytes(2)}</span>
      }
      for _ in 0..days_since_monday(first) { <span></span> }
      for day in first..=last { <DayCell day={day}/> }
    </div>
  </section>
}

view DayCell(day: Day) {
  kind = days.kind_at_the_time(planning.drawn_history, day)
  outings = planning.outings.filter(outing => outing.time.day() == day)
  blocked = household.family.blocks.get(day)
  label = describe(day, kind, blocked, outings)

  <span
    class="day"
    class.holiday={not terms.is_term_time(day)}
    class.blocked={blocked is not none}
    class.busy={not outings.is_empty()}
    class.past={day < today.day}
    role="img"
    aria-label={label}
    aria-current={if day == today.day { "date" }}
    data-tip={label}
    data-day={kind}
  >
    "{date_of(day).day}"
    <span class="marks">
      if kind is :flies_home | :turnaround { <Icon name={icons.plane_landing}/> }
      if blocked is not none { <Icon name={icons.ban}/> }
      for outing in outings key (outing.id, outing.time.start) {
        <Icon name={activity_icon.drawing(outing.id)}/>
      }
      if kind is :flies_out | :turnaround { <Icon name={icons.plane_takeoff}/> }
    </span>
  </span>
}

fn describe(day: Day, kind: DayKind, blocked: Note?, outings: [Outing]) -> Text {
  var words = "{wording.date(day)}: {kind.label}"
  if not terms.is_term_time(day) { words += ", school holidays" }
  if blocked is some(note) { words += wording.with_note(", blocked out", note) }
  for outing in outings {
    words += ". {outing.name} at {wording.hour(outing.time.start)}"
  }

  words
}
