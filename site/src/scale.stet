// Where things go along a timeline, in percent of its width.
import ./rules/calendar { Day, Minute, Span, midnight, monday_of }
import ./rules/enrolment { Enrolment }
import ./rules/terms

const fewest_weeks = 4
const most_labels = 6

// It always shows whole weeks, from a Monday.
pub data Scale { monday: Day, weeks: Int } where weeks >= 1

pub fn Scale.covering(first: Day, last: Day) -> Scale {
  monday = monday_of(first)
  Scale { monday, weeks: max((last - monday) / 7 + 1, fewest_weeks) }
}

pub fn Scale.of_course(enrolment: Enrolment) -> Scale {
  var last = enrolment.start
  for session in enrolment.sessions { last = max(last, session.real_time().day()) }

  Scale.covering(enrolment.start, last)
}

pub fn Scale.span(self) -> Span {
  Span { start: midnight(@monday), end: midnight(@monday + 7 * @weeks) }
}

// A time that's off the scale is put at its nearer end.
pub fn Scale.percent(self, minute: Minute) -> F64 {
  whole = @span()
  100.0 * F64(minute.clamp(whole.start, whole.end) - whole.start) / F64(whole.end - whole.start)
}

pub fn Scale.labelled_days(self) -> List<Day> {
  step = @weeks.ceil_div(most_labels)

  // A label is left out if it would be too near the end to fit.
  List.filled_by((@weeks + step / 2) / step, i => @monday + 7 * step * i)
}

pub fn Scale.holidays(self) -> List<Span> {
  var spans = List<Span>()
  for day in @monday..@monday + 7 * @weeks {
    if terms.is_term_time(day) { continue }
    if edit spans.last() is some(span) and span.end == midnight(day) {
      span.end = midnight(day + 1)
    } else {
      spans.push(Span { start: midnight(day), end: midnight(day + 1) })
    }
  }

  spans
}
