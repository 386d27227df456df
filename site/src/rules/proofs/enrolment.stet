// How two enrolments in one course compare: across a change of details, with more losses, and with
// the makeups handed out another way.
part of enrolment

// A change of details leaves each session that had started as it was: its time, and whether they
// could go, or why not. One that's still to come is only shared if the new details allow it.
pub proof fn keeps_the_past(
  activity: Activity,
  start: Day,
  before: History,
  after: History,
  now: Minute,
) {
  require is_changed_at(now, before, after)
  claim if enrol(activity, before, start) returns was
      and enrol(activity, after, start) returns course {
    every i, session in course.sessions {
      time = real_time_of(session)
      session.time == was.sessions[i].time
        and (if session.time.start <= now { session.obstacle == was.sessions[i].obstacle })
        and if session.is_shared() and time.start > now {
          can_both_go(after.family, time, activity.minutes_each_way)
        }
    }
  }
}

// What the plan takes has no bearing on whether a course is ruled out.
pub proof fn is_ruled_out_alike(
  one: Enrolment,
  other: Enrolment,
  activity: Activity,
  history: History,
  losses: Losses,
  other_losses: Losses,
) {
  require is_enrolled(one, activity, history, losses) and one.start == other.start
  require is_enrolled(other, activity, history, other_losses)
  claim one.is_ruled_out() == other.is_ruled_out()

  prove every i, session in one.sessions {
    other.sessions[i].time == session.time
      and other.sessions[i].is_compulsory == session.is_compulsory
  }
}

// Losing times that it had no use for leaves a course just as it was.
pub proof fn ignores_idle_losses(
  was: Enrolment,
  course: Enrolment,
  activity: Activity,
  history: History,
  fewer: Losses,
  more: Losses,
) {
  require is_enrolled(was, activity, history, fewer)
    and is_enrolled(course, activity, history, more)
  require course.start == was.start and are_idle(more, was)
  require every minute, loss in fewer { more.get(minute) == loss }
  claim course == was

  prove every i, session in was.sessions { course.sessions[i].time == session.time }
  prove every i, session in was.sessions { course.sessions[i].obstacle == session.obstacle }

  have_the_same_makeups(
    was.sessions, course.sessions, activity, history, fewer, more, was.sessions.size,
  )
}

// Each session in turn takes the earliest that's left, and that's the same one for both.
proof fn have_the_same_makeups(
  ours: [Session],
  other: [Session],
  activity: Activity,
  history: History,
  fewer: Losses,
  more: Losses,
  size: Int,
) {
  require has_fair_makeups(ours, activity, history, fewer)
    and wastes_no_makeup(ours, activity, history, fewer)
  require has_fair_makeups(other, activity, history, more)
    and wastes_no_makeup(other, activity, history, more)
  require differ_only_in_makeups(ours, other) and 0 <= size <= ours.size
  require every minute, _ in fewer { more.has(minute) }
  require every session in ours {
    if session.makeup is some(makeup) { not more.has(makeup.start) }
  }

  claim other[..size] == ours[..size]
  decreases size

  if size == 0 { return }
  last = size - 1
  have_the_same_makeups(ours, other, activity, history, fewer, more, last)
  is_no_later(ours, other, activity, history, more, fewer, last)
  is_no_later(other, ours, activity, history, fewer, more, last)
}

// After the same sessions, one that wastes no makeup has one as soon as the other, if it could go.
proof fn is_no_later(
  one: [Session],
  thrifty: [Session],
  activity: Activity,
  history: History,
  losses: Losses,
  losses_of_one: Losses,
  at: Int,
) {
  require has_fair_makeups(one, activity, history, losses_of_one)
  require wastes_no_makeup(thrifty, activity, history, losses)
  require differ_only_in_makeups(one, thrifty) and 0 <= at < one.size and thrifty[..at] == one[..at]
  claim if one[at].makeup is some(makeup) and not losses.has(makeup.start) {
    has_makeup_by(thrifty[at], makeup.day())
  }

  if one[at].makeup is some(makeup) and not losses.has(makeup.start) {
    prove one[..at].count(it => it.makeup is not none) < activity.makeup_limit()
  }
}

// `enrol` wastes none, so no other way of handing out makeups in date order would give them more.
pub proof fn makes_up_the_most(
  ours: [Session],
  other: [Session],
  activity: Activity,
  history: History,
  losses: Losses,
) {
  require wastes_no_makeup(ours, activity, history, losses)
  require has_fair_makeups(other, activity, history, losses) and differ_only_in_makeups(ours, other)
  claim other.count(it => it.makeup is not none) <= ours.count(it => it.makeup is not none)

  if ours.count(it => it.makeup is not none) < activity.makeup_limit() {
    stays_ahead(ours, other, activity, history, losses, ours.size, end_of_time)
  }
}

spec fn differ_only_in_makeups(ours: [Session], other: [Session]) -> Bool {
  ours.size == other.size
    and every i, session in ours { other[i] == Session { ..session, makeup: other[i].makeup } }
}

// No makeup is later than this, since the calendar ends sooner.
const end_of_time = 3_000_000

spec fn makeups_by(sessions: [Session], day: Int) -> Int {
  sessions.count(session => has_makeup_by(session, day))
}

// Short of the limit, our first sessions have been made up at least as often by any day.
proof fn stays_ahead(
  ours: [Session],
  other: [Session],
  activity: Activity,
  history: History,
  losses: Losses,
  size: Int,
  day: Int,
) {
  require wastes_no_makeup(ours, activity, history, losses)
  require has_fair_makeups(other, activity, history, losses) and differ_only_in_makeups(ours, other)
  require ours.count(it => it.makeup is not none) < activity.makeup_limit()
  require 0 <= size <= ours.size
  claim makeups_by(other[..size], day) <= makeups_by(ours[..size], day)
  decreases size

  if size == 0 { return }
  last = size - 1
  if other[last].makeup is some(makeup) and makeup.day() <= day {
    stays_ahead(ours, other, activity, history, losses, last, makeup.day() - 1)

    // Their other makeups are all sooner than this one. We either took this one too, or gave this
    // session one that's no later.
    prove makeups_by(other[..last], day) <= makeups_by(other[..last], makeup.day() - 1)
    prove is_fair_makeup(makeup, ours[last], activity, history, losses)
    prove ours[..last].count(it => it.makeup is not none) < activity.makeup_limit()
    prove makeups_by(ours[..last], makeup.day() - 1) < makeups_by(ours[..size], day)
  } else {
    stays_ahead(ours, other, activity, history, losses, last, day)
  }
}
