// Why taking the first makeup that's left gives the most of them.
part of enrolment

// No makeup is later than this, since the calendar ends sooner.
const end_of_time = 3_000_000

spec fn makeups_by(sessions: [Session], day: Int) -> Int {
  sessions.count(session => has_makeup_by(session, day))
}

// Short of the limit, our first sessions have been made up at least as often by any day.
proof fn stays_ahead(
  ours: [Session],
  other: [Session],
  activity: Activity,
  history: History,
  losses: Losses,
  size: Int,
  day: Int,
) {
  require wastes_no_makeup(ours, activity, history, losses)
  require has_fair_makeups(other, activity, history, losses) and differ_only_in_makeups(ours, other)
  require ours.count(it => it.makeup is not none) < activity.makeup_limit()
  require 0 <= size <= ours.size
  claim makeups_by(other[..size], day) <= makeups_by(ours[..size], day)
  decreases size

  if size == 0 { return }
  last = size - 1
  if other[last].makeup is some(makeup) and makeup.day() <= day {
    stays_ahead(ours, other, activity, history, losses, last, makeup.day() - 1)

    // Their other makeups are all sooner than this one. We either took this one too, or gave this
    // session one that's no later.
    prove makeups_by(other[..last], day) <= makeups_by(other[..last], makeup.day() - 1)
    prove is_fair_makeup(makeup, ours[last], activity, history, losses)
    prove ours[..last].count(it => it.makeup is not none) < activity.makeup_limit()
    prove makeups_by(ours[..last], makeup.day() - 1) < makeups_by(ours[..size], day)
  } else {
    stays_ahead(ours, other, activity, history, losses, last, day)
  }
}
