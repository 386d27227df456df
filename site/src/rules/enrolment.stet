// How one activity would go for a family, from one start date. Each session and makeup is judged by
// the details that stood when it started.
import ./activity { Activity, Bill }
import ./calendar { Day, Minute, Span, weekday_of }
import ./family { Loss, Obstacle, can_both_go }
import ./history { History, is_changed_at }
import ./timetable { is_held_at, is_open, keeps_to_timetable }

part proofs/enrolment

// The sessions and makeups that the plan has no room for, by the minute at which each starts.
pub type Losses = Map<Minute, Loss>

pub data Session { time: Span, is_compulsory: Bool, obstacle: Obstacle?, makeup: Span? = none }

pub data Enrolment { start: Day, sessions: List<Session>, bill: Bill }

// Whether a course can be done, and if it can't, why not. Only one that's possible is counted. The
// last two cases hold the compulsory session that's to blame.
pub type Standing =
  | possible
  // It has no compulsory session, and they can't go to any other.
  | nothing_to_share
  // They could go to each compulsory session, but the plan has no room for one.
  | left_out(Session)
  // The roster, school or a blocked day takes a compulsory session, whatever else is in the plan.
  | ruled_out(Session)

pub fn Session.is_shared(self) -> Bool { @obstacle is none or @makeup is not none }

// The name of the activity that it gave way to.
pub fn Session.rival(self) -> Text? {
  if @obstacle is some(:lost(:gave_way(name))) { name } else { none }
}

// When they really go, if the session is shared.
pub fn Session.real_time(self) -> Span {
  claim result == real_time_of(self)

  @makeup else @time
}

// The claims use this one, so that a slip can't change both them and the code.
pub spec fn real_time_of(session: Session) -> Span {
  match session.makeup {
    some(makeup) => makeup
    none => session.time
  }
}

// The sessions that they could both go to or make up, whatever the course's standing.
pub fn Enrolment.shared(self) -> Size {
  claim result == @sessions.count(it => it.obstacle is none or it.makeup is not none)

  @sessions.count(session => session.is_shared())
}

pub fn Enrolment.makeups(self) -> Size { @sessions.count(session => session.makeup is not none) }

pub fn Enrolment.standing(self) -> Standing {
  spec attends_compulsory = @sessions.all(it => not it.is_compulsory or it.obstacle is none)
  spec attends_any = @sessions.any(it => it.obstacle is none or it.makeup is not none)
  claim (result is :possible) == (attends_compulsory and attends_any)
  claim (result is :nothing_to_share) == (attends_compulsory and not attends_any)
  claim (result is :ruled_out(_)) == any session in @sessions {
    session.is_compulsory
      and session.obstacle is some(:away | :recovering | :at_school | :blocked(_))
  }

  missed = @first_compulsory(it => it.obstacle is not none) else {
    return if @shared() > 0 { :possible } else { :nothing_to_share }
  }

  match @first_compulsory(it => it.obstacle is some(reason) and reason is not :lost(_)) {
    some(session) => :ruled_out(session)
    none => :left_out(@first_compulsory(it => it.rival() is not none) else missed)
  }
}

fn Enrolment.first_compulsory(self, is_wanted: pure fn(Session) -> Bool) -> read Session? {
  @sessions.first_where(session => session.is_compulsory and is_wanted(session))
}

pub fn Enrolment.is_possible(self) -> Bool { @standing() is :possible }

pub fn Enrolment.is_ruled_out(self) -> Bool { @standing() is :ruled_out(_) }

pub fn Enrolment.misses_compulsory(self) -> Bool { @standing() is :left_out(_) | :ruled_out(_) }

// Every time that the course could want: its sessions, and the makeups that it holds for them.
pub fn Enrolment.times(self, activity: Activity) -> List<Span> {
  claim every session in @sessions { result.has(session.time) }
  claim every time in result {
    time.end - time.start == activity.timetable.minutes or @sessions.any(it => it.time == time)
  }

  claim every session in @sessions {
    every makeup: Span {
      if activity.policy is :makeups(makeups)
          and is_offered(makeup, activity)
          and @start < makeup.day() <= session.time.day() + 7 * makeups.within_weeks {
        result.has(makeup)
      }
    }
  }

  var times = @sessions.map(session => session.time)
  :makeups(makeups) = activity.policy else return times
  last = times.map(time => time.day()).max() else return times
  for day in @start + 1..=last + 7 * makeups.within_weeks {
    invariant every makeup: Span {
      if is_offered(makeup, activity) and @start < makeup.day() < day { times.has(makeup) }
    }

    if weekday_of(day) == makeups.weekday and activity.timetable.runs_on(day) {
      times.push(activity.timetable.session_at(day, makeups.starts))
    }
  }

  times
}

// It's rounded to the nearest cent, and is none if there's no session to share the cost over.
pub fn Enrolment.cost_per_session(self) -> Int? {
  claim (result is none) == (@shared() == 0)
  claim if result is some(each) and @bill.total() >= 0 {
    2 * (each * @shared() - @bill.total()).abs() <= @shared()
  }

  shared = @shared()
  if shared == 0 { return none }
  (@bill.total() + shared / 2) / shared
}

pub spec fn can_attend(time: Span, activity: Activity, history: History, losses: Losses) -> Bool {
  can_both_go(history.at(time.start), time, activity.minutes_each_way)
    and not losses.has(time.start)
}

// The plan is only blamed if they could otherwise have gone.
pub fn obstacle_to(time: Span, activity: Activity, history: History, losses: Losses) -> Obstacle? {
  claim (result is none) == can_attend(time, activity, history, losses)

  if history.at(time.start).obstacle(time, activity.minutes_each_way) is some(own) { return own }
  some(:lost(try losses.get(time.start)))
}

// Each session is marked as missed exactly when they can't attend it, and the compulsory ones come
// first.
pub spec fn is_marked_truly(
  sessions: [Session],
  activity: Activity,
  history: History,
  losses: Losses,
) -> Bool {
  every i, session in sessions {
    session.is_compulsory == (i < activity.compulsory)
      and (session.obstacle is none) == can_attend(session.time, activity, history, losses)
  }
}

// The activity really holds a makeup then: on the policy's weekday, at its time, and not in a
// break.
pub spec fn is_offered(makeup: Span, activity: Activity) -> Bool {
  activity.policy is :makeups(makeups)
    and is_open(activity.timetable, makeup.day())
    and weekday_of(makeup.day()) == makeups.weekday
    and is_held_at(makeup, makeups.starts, activity.timetable)
}

// It's offered in the weeks that the policy allows after this day, and they can both go to it.
spec fn is_there_for(
  makeup: Span,
  missed: Int,
  activity: Activity,
  history: History,
  losses: Losses,
) -> Bool {
  activity.policy is :makeups(makeups)
    and is_offered(makeup, activity)
    and missed < makeup.day() <= missed + 7 * makeups.within_weeks
    and can_attend(makeup, activity, history, losses)
}

// A makeup is for a session that was missed and needn't have been attended.
spec fn is_fair_makeup(
  makeup: Span,
  missed: Session,
  activity: Activity,
  history: History,
  losses: Losses,
) -> Bool {
  missed.obstacle is not none
    and not missed.is_compulsory
    and is_there_for(makeup, missed.time.day(), activity, history, losses)
}

pub spec fn has_fair_makeups(
  sessions: [Session],
  activity: Activity,
  history: History,
  losses: Losses,
) -> Bool {
  sessions.count(session => session.makeup is not none) <= activity.makeup_limit()
    and every i, session in sessions {
      if session.makeup is some(makeup) {
        is_fair_makeup(makeup, session, activity, history, losses)
          // No makeup is counted twice.
          and every j in 0..i {
            if sessions[j].makeup is some(earlier) { earlier.day() < makeup.day() }
          }
      }
    }
}

// No session does without a makeup, or waits for a later one, while there's one that it could have.
pub spec fn wastes_no_makeup(
  sessions: [Session],
  activity: Activity,
  history: History,
  losses: Losses,
) -> Bool {
  every i, session in sessions {
    every makeup: Span {
      if is_fair_makeup(makeup, session, activity, history, losses) {
        has_makeup_by(session, makeup.day())
          or sessions[..i].any(earlier => earlier.makeup?.day() == makeup.day())
          or sessions[..i].count(earlier => earlier.makeup is not none) == activity.makeup_limit()
      }
    }
  }
}

spec fn has_makeup_by(session: Session, day: Int) -> Bool {
  session.makeup is some(makeup) and makeup.day() <= day
}

// This is how the activity would really go for them, from the enrolment's start.
pub spec fn is_true_course(
  enrolment: Enrolment,
  activity: Activity,
  history: History,
  losses: Losses,
) -> Bool {
  (sessions, shared) = (enrolment.sessions, enrolment.shared())
  sessions.size == activity.timetable.sessions
    and keeps_to_timetable(
      sessions.map(session => session.time),
      activity.timetable,
      enrolment.start,
    )
    and is_marked_truly(sessions, activity, history, losses)
    and has_fair_makeups(sessions, activity, history, losses)
    and wastes_no_makeup(sessions, activity, history, losses)
    and enrolment.bill == activity.bill(shared, sessions.size - shared)
}

// It's all that `enrol` promises, which leaves just one way for the course to go.
pub spec fn is_enrolled(
  enrolment: Enrolment,
  activity: Activity,
  history: History,
  losses: Losses,
) -> Bool {
  is_true_course(enrolment, activity, history, losses)
    and enrolment.sessions.map(it => it.time) == activity.timetable.sessions_from(enrolment.start)
    and every session in enrolment.sessions {
      session.obstacle == obstacle_to(session.time, activity, history, losses)
    }
}

pub fn enrol(
  activity: Activity,
  history: History,
  start: Day,
  losses: Losses = Map(),
) -> Enrolment {
  claim result.start == start and is_enrolled(result, activity, history, losses)

  // Each missed session takes the first makeup that's left, which leaves the most for later ones.
  var sessions = List<Session>(), makeups_left = activity.makeup_limit(), last_makeup = start
  times = activity.timetable.sessions_from(start)
  for i, time in times {
    invariant sessions.map(session => session.time) == times[..i]

    // Makeups are handed out in date order, so each new one differs from all those before it.
    invariant has_fair_makeups(sessions, activity, history, losses)
    invariant wastes_no_makeup(sessions, activity, history, losses)
    invariant makeups_left == activity.makeup_limit() - sessions.count(it => it.makeup is not none)
    invariant sessions.all(it => if it.makeup is some(made) { made.day() <= last_makeup })

    // Any makeup that's still to come, and is before the last one taken, was taken too.
    invariant every makeup: Span {
      from = if i == 0 { start } else { times[i - 1].day() }
      if from < makeup.day() <= last_makeup
          and is_offered(makeup, activity)
          and can_attend(makeup, activity, history, losses) {
        sessions.any(earlier => earlier.makeup?.day() == makeup.day())
      }
    }

    obstacle = obstacle_to(time, activity, history, losses)
    var session = Session { time, is_compulsory: i < activity.compulsory, obstacle }
    if obstacle is not none and not session.is_compulsory and makeups_left > 0 {
      session.makeup = first_makeup(activity, history, losses, time.day(), last_makeup)
    }

    if session.makeup is some(makeup) {
      makeups_left -= 1
      last_makeup = makeup.day()
    }

    sessions.push(session)
  }

  shared = sessions.count(session => session.is_shared())
  bill = activity.bill(shared, sessions.size - shared)
  Enrolment { start, sessions, bill }
}

// None of the losses is of a session or a makeup that they would go to.
pub spec fn are_idle(losses: Losses, enrolment: Enrolment) -> Bool {
  every session in enrolment.sessions {
    if session.is_shared() { not losses.has(real_time_of(session).start) }
  }
}

// The first makeup that they can go to for a session on `missed`, leaving out any up to `taken`.
fn first_makeup(
  activity: Activity,
  history: History,
  losses: Losses,
  missed: Day,
  taken: Day,
) -> Span? {
  claim if result is some(found) {
    is_there_for(found, missed, activity, history, losses) and taken < found.day()
  }

  claim every makeup: Span {
    if is_there_for(makeup, missed, activity, history, losses) and taken < makeup.day() {
      result is some(found) and found.day() <= makeup.day()
    }
  }

  :makeups(makeups) = activity.policy else return none
  for day in max(missed, taken) + 1..=missed + 7 * makeups.within_weeks {
    if weekday_of(day) != makeups.weekday or not activity.timetable.runs_on(day) { continue }
    time = activity.timetable.session_at(day, makeups.starts)
    if obstacle_to(time, activity, history, losses) is none { return time }
  }

  none
}
