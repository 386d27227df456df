// The roster as a strip of time, with a course's sessions laid over it.
import ../rules/calendar { Span, midnight }
import ../rules/enrolment { Enrolment }
import ../rules/history { History, Period }
import ../rules/outing { Outing }
import ../scale { Scale }
import ../state/planning
import ../wording

table Band | label: Str {
  home     | "Home and rested"
  resting  | "Recovering"
  away     | "Away"
  holidays | "School holidays"
}

table Mark | label: Str {
  together | "Together"
  makeup   | "Makeup"
  missed   | "Missed"
}

pub view CourseTimeline(enrolment: Enrolment) {
  scale = Scale.of_course(enrolment)
  shared = enrolment.sessions.filter(session => session.is_shared())
  days = shared.map(session => session.real_time().day()).sorted()
  label = "Days together: {wording.listed(days.map(day => wording.day_and_month(day)))}"

  <Timeline
    scale={scale}
    history={planning.drawn_history}
    label={if days.is_empty() { "No days together" } else { label }}
  >
    for i, session in enrolment.sessions key i {
      <Dot
        scale={scale}
        time={session.time}
        mark={if session.obstacle is none { :together } else { :missed }}
      />
      if session.makeup is some(makeup) { <Dot scale={scale} time={makeup} mark={:makeup}/> }
    }
  </Timeline>
}

pub view Timeline(scale: Scale, history: History, label: Str, children: view()) {
  <div class="timeline" role="img" aria-label={label}>
    <div class="track">
      for i, period in history.periods(scale.span()) key i {
        <Bands scale={scale} period={period}/>
      }
      for i, span in scale.holidays() key i {
        <Stretch scale={scale} span={span} band={:holidays}/>
      }
    </div>
    children()
    for day in scale.labelled_days() {
      <span class="tick" style.left="{scale.percent(midnight(day)).round_to(2)}%">
        {wording.day_and_month(day)}
      </span>
    }
  </div>
}

view Bands(scale: Scale, period: Period) {
  flights = period.roster.flights
  stints = period.roster.stints_during(period.span).sorted_by(stint => stint.out)

  // One stint's recovery may run into the next, so all the time away is painted over it.
  for i, stint in stints key i {
    <Stretch scale={scale} span={cut_to(period, flights.time_busy(stint))} band={:resting}/>
  }
  for i, stint in stints key i {
    <Stretch scale={scale} span={cut_to(period, flights.time_away(stint))} band={:away}/>
  }
}

fn cut_to(period: Period, span: Span) -> Span {
  (start, end) = (period.span.start, period.span.end)
  Span { start: span.start.clamp(start, end), end: span.end.clamp(start, end) }
}

view Stretch(scale: Scale, span: Span, band: Band) {
  (left, right) = (scale.percent(span.start), scale.percent(span.end))

  <span
    class="band"
    data-band={band}
    style.left="{left.round_to(2)}%"
    style.width="{(right - left).round_to(2)}%"
  ></span>
}

// The outings that fall on the scale.
pub view OutingDots(scale: Scale, outings: [Outing]) {
  for outing in outings key (outing.id, outing.time.start) {
    if not outing.time.overlaps(scale.span()) { continue }
    <Dot scale={scale} time={outing.time} mark={mark_for(outing)} name={outing.name}/>
  }
}

fn mark_for(outing: Outing) -> Mark {
  if outing.is_makeup { :makeup } else { :together }
}

view Dot(scale: Scale, time: Span, mark: Mark, name: Str? = none) {
  <span
    class="dot"
    data-mark={mark}
    data-tip="{wording.date(time.day())}: {name else mark.label}"
    style.left="{scale.percent(time.start).round_to(2)}%"
  ></span>
}

pub view Legend() {
  <ul class="legend" aria-label="Key">
    for band in Band.all {
      <li><span class="swatch" data-band={band}></span>{band.label}</li>
    }
    for mark in Mark.all {
      <li><span class="dot" data-mark={mark}></span>{mark.label}</li>
    }
  </ul>
}
