// The record of how the plan stood for the sessions and makeups that have started. noting.stet
// brings it up to date.
import time { DayNumber }
import ./calendar { Minute }
import ./enrolment { Losses, Standing }

// One course's record, by the minute at which each session or makeup started. What the roster,
// school or a blocked day took isn't here, since the history of the details has that, and a late
// swap may change it.
pub data Past {
  id: Text,
  start: DayNumber,
  // The outings that it had. They hold their time against every other course.
  kept: Set<Minute> = Set(),
  // What they could have gone to while it wasn't counted. Those were never outings, so they hold no
  // time from any other course.
  shown: Set<Minute> = Set(),
  losses: Losses = Map(),
}

// A course loses a time either to another's outing, or with all the rest when it's left out.
pub type Threat = clash | being_left_out

// This is the whole rule for what the record spares a course.
pub fn Past.spares(self, minute: Minute, threat: Threat, standing: Standing) -> Bool {
  match threat {
    // A course that's ruled out takes no time, so it goes on showing what it showed, even if
    // another has had that time since. It only loses it when it comes back.
    :clash => standing is :ruled_out(_) and @shown.has(minute)
    // Being left out doesn't reach back.
    :being_left_out => @kept.has(minute) or @shown.has(minute)
  }
}

pub fn Past.is_of(self, id: Str, start: Int) -> Bool { @id == id and @start == start }

pub fn past_of(pasts: [Past], id: Str, start: DayNumber) -> Past {
  pasts.first_where(it => it.is_of(id, start)) else Past { id, start }
}

// A session that starts in this very minute has started.
pub fn Past.up_to(self, now: Minute) -> Past {
  claim result.is_of(@id, @start) and every minute: Minute {
    result.kept.has(minute) == (minute <= now and @kept.has(minute))
      and result.shown.has(minute) == (minute <= now and @shown.has(minute))
      and result.losses.get(minute) == if minute <= now { @losses.get(minute) } else { none }
  }

  Past {
    ..self,
    kept: @kept.filter(minute => minute <= now),
    shown: @shown.filter(minute => minute <= now),
    losses: @losses.filter((minute, _) => minute <= now),
  }
}
