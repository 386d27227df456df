// The record of how the plan stood for the sessions and makeups that have started. noting.stet
// brings it up to date.
import time { DayNumber }
import ./calendar { Minute }
import ./enrolment { Losses }

// `kept` has the minute at which each of the course's outings started. What the roster, school or
// a blocked day took isn't here, since the history of the details has that, and a late swap may
// change it. `shown` has the sessions and makeups that they could have gone to while the course
// wasn't counted. Those were never outings, so they keep no time from any other course.
pub data Past {
  id: Text,
  start: DayNumber,
  kept: Set<Minute> = Set(),
  shown: Set<Minute> = Set(),
  losses: Losses = Map(),
}

pub fn Past.is_of(self, id: Str, start: Int) -> Bool { @id == id and @start == start }

pub fn past_of(pasts: [Past], id: Str, start: DayNumber) -> Past {
  pasts.first_where(it => it.is_of(id, start)) else Past { id, start }
}

// A session that starts in this very minute has started.
pub fn Past.up_to(self, now: Minute) -> Past {
  claim result.is_of(@id, @start) and every minute: Minute {
    result.kept.has(minute) == (minute <= now and @kept.has(minute))
      and result.shown.has(minute) == (minute <= now and @shown.has(minute))
      and result.losses.get(minute) == if minute <= now { @losses.get(minute) } else { none }
  }

  Past {
    ..self,
    kept: @kept.filter(minute => minute <= now),
    shown: @shown.filter(minute => minute <= now),
    losses: @losses.filter((minute, _) => minute <= now),
  }
}
