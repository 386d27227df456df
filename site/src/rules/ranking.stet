// Which start date is best for each activity, and which activities are best for the family.
import ./activity { Activity }
import ./calendar { Day }
import ./enrolment { Enrolment, enrol, is_true_course, real_time_of }
import ./family { Family, can_both_go }
import ./history { History }
import ./timetable { is_start_day }

// Each order settles its ties by the other.
pub table Order | label: Str {
  most_sessions | "Most sessions together"
  lowest_cost   | "Lowest cost per session"
}

// The first and last days on which the family would start something.
pub data Window { first: Day, last: Day }

// An activity that they can do, from the start that suits them best.
pub data Match { activity: Activity, best: Enrolment } where best.is_possible()

pub data Directory { matches: List<Match>, dropped: List<Activity> }

// Lower is better.
fn score(enrolment: Enrolment, order: Order) -> (Int, Int) {
  cost = enrolment.cost_per_session() else Int.max_value()
  match order {
    :most_sessions => (-enrolment.shared(), cost)
    :lowest_cost => (cost, -enrolment.shared())
  }
}

// How the activity would go from each of its start dates, earliest first.
pub fn enrolments(activity: Activity, family: Family, window: Window) -> List<Enrolment> {
  claim result.map(it => it.start) == activity.timetable.start_days(window.first, window.last)
  claim every enrolment in result {
    is_true_course(enrolment, activity, History { family }, Map())
  }

  // The plan has no part in them.
  claim every enrolment in result {
    every session in enrolment.sessions { session.obstacle is not some(:lost(_)) }
  }

  // These are all still to come, so only today's details matter.
  history = History { family }
  activity.timetable.start_days(window.first, window.last).map(day => enrol(activity, history, day))
}

pub fn best_of(enrolments: [Enrolment]) -> Enrolment? {
  claim (result is none) == enrolments.all(enrolment => not enrolment.is_possible())
  claim if result is some(best) { enrolments.has(best) and best.is_possible() }
  claim every other in enrolments {
    if result is some(best) and other.is_possible() { is_as_good(best, other, :most_sessions) }
  }

  // Of equally good starts, it's the first.
  claim every i, other in enrolments {
    if result is some(best) and other.is_possible() and is_as_good(other, best, :most_sessions) {
      enrolments[..i + 1].has(best)
    }
  }

  possible = enrolments.filter(enrolment => enrolment.is_possible())
  possible.min_by(enrolment => score(enrolment, :most_sessions))
}

spec fn is_as_good(one: Enrolment, other: Enrolment, order: Order) -> Bool {
  (cost, other_cost) = (one.cost_per_session() else 0, other.cost_per_session() else 0)
  match order {
    :most_sessions =>
      one.shared() > other.shared() or (one.shared() == other.shared() and cost <= other_cost)
    :lowest_cost => cost < other_cost or (cost == other_cost and one.shared() >= other.shared())
  }
}

// They're never sent to a course that would turn them away, or promised a session that they'd miss.
spec fn promises_no_missed_session(found: Match, family: Family) -> Bool {
  travel = found.activity.minutes_each_way
  every i, session in found.best.sessions {
    if i < found.activity.compulsory {
      can_both_go(family, session.time, travel)
    } else {
      if session.is_shared() { can_both_go(family, real_time_of(session), travel) }
    }
  }
}

pub fn directory(activities: [Activity], family: Family, window: Window) -> Directory {
  claim result.matches.size + result.dropped.size == activities.size

  // Each activity is either a match or dropped, and none is lost or listed twice.
  claim is_permutation(result.matches.map(found => found.activity) + result.dropped, activities)
  claim every found in result.matches { not result.dropped.has(found.activity) }

  claim every found in result.matches { promises_no_missed_session(found, family) }
  claim every found in result.matches {
    window.first <= found.best.start <= window.last
      and is_start_day(found.activity.timetable, found.best.start)
      and is_true_course(found.best, found.activity, History { family }, Map())
  }

  claim every found in result.matches {
    best_of(enrolments(found.activity, family, window)) == found.best
  }

  claim every activity in result.dropped { best_of(enrolments(activity, family, window)) is none }

  var matches = List<Match>(), dropped = List<Activity>()
  for done, activity in activities {
    invariant is_permutation(matches.map(found => found.activity) + dropped, activities[..done])
    invariant every found in matches { promises_no_missed_session(found, family) }

    match best_of(enrolments(activity, family, window)) {
      some(best) => {
        prove is_true_course(best, activity, History { family }, Map())
        matches.push(Match { activity, best })
      }
      none => dropped.push(activity)
    }
  }

  Directory { matches, dropped }
}

// The matches that have enough sessions to share, best first.
pub fn ranked(matches: [Match], order: Order, least_shared: Int) -> List<Match> {
  claim is_permutation(result, matches.filter(found => found.best.shared() >= least_shared))
  claim every i in 1..result.size { is_as_good(result[i - 1].best, result[i].best, order) }

  var kept = matches.filter(found => found.best.shared() >= least_shared)
  kept.sort_by(found => score(found.best, order))
  kept
}
