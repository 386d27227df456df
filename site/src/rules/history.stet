// The family's details as they stood at each minute, so that a change never reaches back.
import time { DayNumber }
import ./activity { Activity }
import ./calendar { Minute, Span, day_of }
import ./family { Family }
import ./roster { Roster, Swap }

part proofs/history

// Details that have since been changed. They stood up to just before `until`.
pub data Earlier { until: Minute, family: Family }

// `family` has today's details, and `earlier` is oldest first.
pub data History { family: Family, earlier: List<Earlier> = [] }

pub fn History.at(self, minute: Minute) -> read Family {
  if @earlier.find_where(it => minute < it.until) is some(i) { @earlier[i].family } else { @family }
}

// From leaving the house for a session or a makeup to walking back in, by the details of its time.
pub fn History.trip(self, time: Span, activity: Activity) -> Span {
  claim (result.start, result.end) == door_to_door(time, activity, self)

  @at(time.start).trip(time, activity.minutes_each_way)
}

// The minutes at which they'd leave for it, and get back.
pub spec fn door_to_door(time: Span, activity: Activity, history: History) -> (Int, Int) {
  travel = activity.minutes_each_way + history.at(time.start).extra_minutes
  (time.start - travel, time.end + travel)
}

// The same history from this minute on, with the details of that time standing for all before it.
pub fn History.since(self, first: Minute) -> History {
  claim result.family == @family
  claim every minute: Minute { identical(result.at(minute), @at(max(minute, first))) }

  from = @earlier.find_where(it => first < it.until) else @earlier.size
  History { family: @family, earlier: @earlier[from..] }
}

// A stretch of time in which the details didn't change.
pub data Period { span: Span, roster: Roster }

spec fn stood_for(history: History, period: Period) -> Bool {
  every minute in period.span.start..period.span.end {
    identical(history.at(minute).roster, period.roster)
  }
}

// Cuts the span at each change, earliest first.
pub fn History.periods(self, span: Span) -> List<Period> {
  claim every period in result {
    span.start <= period.span.start < period.span.end <= span.end and stood_for(self, period)
  }

  claim every minute in span.start..span.end {
    result.any(period => period.span.start <= minute < period.span.end)
  }

  var periods = List<Period>(), start = span.start
  while start < span.end {
    next_change = @earlier.first_where(it => start < it.until)?.until
    end = min(next_change else span.end, span.end)
    periods.push(Period { span: Span { start, end }, roster: @at(start).roster })
    start = end
  }

  periods
}

// A session that starts in this very minute has started, and so keeps the old details.
pub spec fn is_changed_at(now: Minute, before: History, after: History) -> Bool {
  every minute: Minute {
    identical(after.at(minute), if minute <= now { before.at(minute) } else { after.family })
  }
}

pub fn History.change(edit self, now: Minute, take family: Family) {
  claim identical(@family, old family) and is_changed_at(now, old self, self)

  // Some details may end later than now, after another change in this minute or if the clock has
  // been put back.
  stood = copy @at(now)
  if @earlier.find_where(it => now < it.until) is some(i) { @earlier.truncate(i) }
  @earlier.push(Earlier { until: now + 1, family: stood })
  @family = family
}

// Each change keeps a copy of the old details, and a year of blocked days in every copy would fill
// the browser's storage. So the latest copy keeps just those that an outing of its time could
// touch.
pub fn History.trim_blocks(edit self) {
  claim identical(@family, old @family)
  claim every minute: Minute { agree_around(minute, (old self).at(minute), @at(minute)) }

  if @earlier.is_empty() { return }
  last = @earlier.size - 1
  began = if last > 0 { some(day_of(@earlier[last - 1].until)) } else { none }
  ended = day_of(@earlier[last].until)
  @earlier[last].family.blocks.retain((day, _) => (began else day) - 1 <= day <= ended + 1)
}

// They differ at most in the blocked days that are more than a day from this minute's.
spec fn agree_around(minute: Minute, one: Family, other: Family) -> Bool {
  identical(Family { ..one, blocks: other.blocks }, other) and every day: DayNumber {
    if day_of(minute) - 1 <= day <= day_of(minute) + 1 {
      one.blocks.get(day) == other.blocks.get(day)
    }
  }
}

// A swap names its own dates, so it's made in the past too. It does nothing while the pattern has
// no such stint.
pub fn History.swap(edit self, usual_out: DayNumber, swap: Swap?) {
  claim is_swapped(old @family, @family, usual_out, swap)
  claim every minute: Minute {
    is_swapped((old self).at(minute), @at(minute), usual_out, swap)
  }

  for edit it in @earlier { it.family.roster.swap(usual_out, swap) }
  @family.roster.swap(usual_out, swap)
}

spec fn is_swapped(was: Family, family: Family, usual_out: DayNumber, swap: Swap?) -> Bool {
  (family.school, family.extra_minutes, family.blocks)
      == (was.school, was.extra_minutes, was.blocks)
    and (family.roster.pattern, family.roster.flights) == (was.roster.pattern, was.roster.flights)
    and family.roster.swaps.get(usual_out) == swap
    and every other: DayNumber {
      if other != usual_out {
        family.roster.stint_for(other) == was.roster.stint_for(other)
      }
    }
}

// Forgets a swap whose stint is no longer in the pattern. Earlier patterns keep it.
pub fn History.forget(edit self, usual_out: DayNumber) {
  claim @family.roster.pattern.flies_out_on(usual_out) or not @family.roster.swaps.has(usual_out)

  // No stint changes, at any time.
  claim every minute: Minute {
    every day: DayNumber {
      @at(minute).roster.stint_for(day) == (old self).at(minute).roster.stint_for(day)
    }
  }

  if not @family.roster.pattern.flies_out_on(usual_out) { @family.roster.swap(usual_out, none) }
}
