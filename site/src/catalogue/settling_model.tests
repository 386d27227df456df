// A plain model of the three rounds, which shares no code with the settling that it checks. It's
// given what had started as fixed, and takes its dates from the almanac. Whether the roster and
// school allow a session is checked in model.tests.
import ./almanac
import ./catalogue { activity_of }
import ../rules/activity { Activity }
import ../rules/booking { Booking }
import ../rules/history { History }
import ../rules/outing { Outing }

// The minutes at which a course's sessions begin, which of them they go to, and the makeups.
pub type Course {
  activity: Activity,
  sessions: List<Int>,
  goes: List<Bool>,
  makeups: List<Int?>,
  is_in: Bool = true,
}

// `had` has each outing that the plan had once it had started, or had up to this change. `open` has
// the other sessions that they could have gone to as they started, for a course that comes back.
type Model {
  history: History,
  now: Int,
  had: List<Outing>,
  open: List<(Text, Int)> = [],
  taken: List<(Text, Int, Int)> = [],
}

fn Model.trip(self, activity: Activity, begins: Int) -> (Text, Int, Int) {
  travel = activity.minutes_each_way + @history.at(begins).extra_minutes
  (activity.id, begins - travel, begins + activity.timetable.minutes + travel)
}

fn Model.is_free(self, activity: Activity, begins: Int) -> Bool {
  time = activity.timetable.session_at(begins / 1440, begins % 1440)
  (_, leave, back) = @trip(activity, begins)
  is_open = @open.has((activity.id, begins))
    and @had.all(it => it.trip.end <= leave or back <= it.trip.start)
  (begins > @now or is_open)
    and @history.at(begins).obstacle(time, activity.minutes_each_way) is none
    and @taken.all(it => it.2 <= leave or back <= it.1)
}

fn Model.go(edit self, activity: Activity, begins: Int) { @taken.push(@trip(activity, begins)) }

// The course with just what had started, as it was before the change.
fn Model.begin(edit self, activity: Activity, start: Int, before: [Booking]) -> Course {
  sessions = almanac.sessions(activity.timetable, start)
  var course = Course {
    activity,
    sessions,
    goes: sessions.map(_ => false),
    makeups: sessions.map(_ => none),
  }

  for booking in before {
    if booking.activity != activity or booking.enrolment.start != start { continue }
    for i, session in booking.enrolment.sessions {
      begins = (session.makeup else session.time).start
      if begins > @now or not session.is_shared() { continue }
      if not is_among(@had, activity.id, begins) {
        @open.push((activity.id, begins))
        continue
      }

      if session.makeup is none { course.goes[i] = true } else { course.makeups[i] = begins }
      @go(activity, begins)
    }
  }

  course
}

fn Model.take_sessions(edit self, edit course: Course, count: Int) {
  for i in 0..count {
    if course.goes[i] or not @is_free(course.activity, course.sessions[i]) { continue }
    course.goes[i] = true
    @go(course.activity, course.sessions[i])
  }
}

fn Model.take_makeups(edit self, edit course: Course) {
  activity = copy course.activity
  :makeups(policy) = activity.policy else return
  for i in activity.compulsory..course.sessions.size {
    missed = course.sessions[i] / 1440
    for date in missed + 1..=missed + 7 * policy.within_weeks {
      if course.goes[i] or course.makeups[i] is not none { break }
      if course.makeups.count(it => it is not none) == policy.limit { return }
      (page, begins) = (almanac.page(date), date * 1440 + policy.starts)
      is_held = page.weekday == Int(policy.weekday) and almanac.is_open(activity.timetable, page)
      if not is_held or not @is_free(activity, begins) { continue }
      course.makeups[i] = begins
      @go(activity, begins)
    }
  }
}

fn Model.settle(edit self, picks: [(Text, Int)], before: [Booking]) -> List<Course> {
  var courses = List<Course>()
  for (id, start) in picks { courses.push(@begin(activity_of(id), start, before)) }
  for edit course in courses {
    for i in 0..course.activity.compulsory {
      if not course.goes[i] and not @is_free(course.activity, course.sessions[i]) {
        course.is_in = false
      }
    }

    if course.is_in { @take_sessions(edit course, course.activity.compulsory) }
  }

  for edit course in courses {
    if course.is_in { @take_sessions(edit course, course.sessions.size) }
  }

  for edit course in courses {
    if course.is_in { @take_makeups(edit course) }
  }

  courses
}

// The picks are each activity's id and start, favourite first. `before` is the plan as it was
// before the change that's made now.
pub fn settle(
  picks: [(Text, Int)],
  history: History,
  now: Int,
  before: [Booking],
  had: [Outing],
) -> List<Course> {
  var model = Model { history, now, had }
  model.settle(picks, before)
}

pub fn Course.outings(self) -> List<Int> {
  if not @is_in { return [] }
  range(0, @sessions.size).filter_map(i => if @goes[i] { @sessions[i] } else { @makeups[i] })
}

pub fn Course.cost(self) -> Int {
  (shared, price) = (@outings().size, @activity.price)
  if shared == 0 { return 0 }
  cost = price.fee + shared * price.each_visit
  :refunds(refunds) = @activity.policy else return cost
  cost - refunds.each * min(refunds.limit, @sessions.size - shared)
}

pub fn is_among(outings: [Outing], id: Str, begins: Int) -> Bool {
  outings.any(outing => outing.id == id and outing.time.start == begins)
}

fn range(from: Int, to: Int) -> List<Int> { List.filled_by(to - from, i => from + i) }
