// Lives through a few months of changes to a plan, and after each compares it with a plain model of
// the three rounds. The model is given what had started as fixed, and takes its dates from the
// almanac. Whether the roster and school allow a session is checked in model.tests.
import ./almanac
import ./catalogue
import ../rules/activity { Activity }
import ../rules/choices { Choices, Lost }
import ../rules/enrolment { enrol }
import ../rules/forecast
import ../rules/helpers { at, day, example_family }
import ../rules/history { History }
import ../rules/lost_makeups { lost_makeups }
import ../rules/plan { Booking, Outing }
import ../rules/roster { Stint, Swap }

// The minutes at which a course's sessions begin, which of them they go to, and the makeups.
data Course {
  activity: Activity,
  sessions: List<Int>,
  goes: List<Bool>,
  makeups: List<Int?>,
  is_in: Bool = true,
}

// `had` has each outing that the plan had once it had started, or had up to this change. `open` has
// the other sessions that they could have gone to as they started, for a course that comes back.
data Model {
  history: History,
  now: Int,
  had: List<Outing>,
  open: List<(Text, Int)> = [],
  taken: List<(Text, Int, Int)> = [],
}

fn Model.trip(self, activity: Activity, begins: Int) -> (Text, Int, Int) {
  travel = activity.minutes_each_way + @history.at(begins).extra_minutes
  (activity.id, begins - travel, begins + activity.timetable.minutes + travel)
}

fn Model.is_free(self, activity: Activity, begins: Int) -> Bool {
  time = activity.timetable.session_at(begins / 1440, begins % 1440)
  (_, leave, back) = @trip(activity, begins)
  is_open = @open.has((activity.id, begins))
    and @had.all(it => it.trip.end <= leave or back <= it.trip.start)
  (begins > @now or is_open)
    and @history.at(begins).obstacle(time, activity.minutes_each_way) is none
    and @taken.all(it => it.2 <= leave or back <= it.1)
}

fn Model.go(edit self, activity: Activity, begins: Int) { @taken.push(@trip(activity, begins)) }

// The course with just what had started, as it was before the change.
fn Model.begin(edit self, activity: Activity, start: Int, before: [Booking]) -> Course {
  sessions = almanac.sessions(activity.timetable, start)
  var course = Course {
    activity,
    sessions,
    goes: sessions.map(_ => false),
    makeups: sessions.map(_ => none),
  }

  for booking in before {
    if booking.activity != activity or booking.enrolment.start != start { continue }
    for i, session in booking.enrolment.sessions {
      begins = (session.makeup else session.time).start
      if begins > @now or not session.is_shared() { continue }
      if not is_among(@had, activity.id, begins) {
        @open.push((activity.id, begins))
        continue
      }

      if session.makeup is none { course.goes[i] = true } else { course.makeups[i] = begins }
      @go(activity, begins)
    }
  }

  course
}

fn Model.take_sessions(edit self, edit course: Course, count: Int) {
  for i in 0..count {
    if course.goes[i] or not @is_free(course.activity, course.sessions[i]) { continue }
    course.goes[i] = true
    @go(course.activity, course.sessions[i])
  }
}

fn Model.take_makeups(edit self, edit course: Course) {
  activity = copy course.activity
  :makeups(policy) = activity.policy else return
  for i in activity.compulsory..course.sessions.size {
    missed = course.sessions[i] / 1440
    for date in missed + 1..=missed + 7 * policy.within_weeks {
      if course.goes[i] or course.makeups[i] is not none { break }
      if course.makeups.count(it => it is not none) == policy.limit { return }
      (page, begins) = (almanac.page(date), date * 1440 + policy.starts)
      is_held = page.weekday == Int(policy.weekday) and almanac.is_open(activity.timetable, page)
      if not is_held or not @is_free(activity, begins) { continue }
      course.makeups[i] = begins
      @go(activity, begins)
    }
  }
}

fn Model.settle(edit self, picks: [(Text, Int)], before: [Booking]) -> List<Course> {
  var courses = List<Course>()
  for (id, start) in picks { courses.push(@begin(activity_of(id), start, before)) }
  for edit course in courses {
    for i in 0..course.activity.compulsory {
      if not course.goes[i] and not @is_free(course.activity, course.sessions[i]) {
        course.is_in = false
      }
    }

    if course.is_in { @take_sessions(edit course, course.activity.compulsory) }
  }

  for edit course in courses {
    if course.is_in { @take_sessions(edit course, course.sessions.size) }
  }

  for edit course in courses {
    if course.is_in { @take_makeups(edit course) }
  }

  courses
}

fn Course.outings(self) -> List<Int> {
  if not @is_in { return [] }
  range(0, @sessions.size).filter_map(i => if @goes[i] { @sessions[i] } else { @makeups[i] })
}

fn Course.cost(self) -> Int {
  (shared, price) = (@outings().size, @activity.price)
  if shared == 0 { return 0 }
  cost = price.fee + shared * price.each_visit
  :refunds(refunds) = @activity.policy else return cost
  cost - refunds.each * min(refunds.limit, @sessions.size - shared)
}

fn is_among(outings: [Outing], id: Str, begins: Int) -> Bool {
  outings.any(outing => outing.id == id and outing.time.start == begins)
}

fn range(from: Int, to: Int) -> List<Int> { List.filled_by(to - from, i => from + i) }

fn activity_of(id: Str) -> Activity { catalogue.find(id) else panic("it's in the catalogue") }

// These want Friday nights or the weekend, or hold makeups on Mondays.
type Rival =
  | pottery
  | fossils
  | camp
  | garden
  | swimming
  | sailing
  | archery
  | climbing
  | stars
  | robots

type Few = Int where 0 <= it <= 5
type Shift = Int where -9 <= it <= 9

type Change =
  | add(Rival, start: Few)
  | remove(Few)
  | undo
  | put(Few, place: Few)
  | set_days_home(Few)
  | set_recovery(Few)
  | set_travel(Few)
  | swap(turn: Few, out: Shift, back: Shift)
  | block(skipped: Few, has_note: Bool)
  | clear(Few)

// A change is made at about the time that one of the plan's next few sessions or makeups begins.
type Timing = at_once | just_before(Few) | as_it_starts(Few) | hours_after(Few)

data Step { timing: Timing, change: Change }

// `picks` is the model's list of the courses and their starts, favourite first. `ever` has each
// outing that the plan has had after any change, and `gone_to` those that it had once they started.
type Life {
  choices: Choices = Choices(),
  history: History,
  now: Int,
  picks: List<(Text, Int)> = [],
  removed: (Lost, List<(Text, Int)>)? = none,
  ever: List<Outing> = [],
  gone_to: List<Outing> = [],
}

fn Life.bookings(self) -> List<Booking> { @choices.bookings(catalogue.activities, @history) }

fn Life.outings(self) -> List<Outing> { plan.outings(@bookings(), @history) }

// The minutes at which the plan's sessions and makeups begin, earliest first.
fn Life.times(self) -> List<Int> {
  @bookings().flat_map(it => it.enrolment.times(it.activity)).map(time => time.start).sorted()
}

fn Life.wait(edit self, timing: Timing) {
  (skipped, minutes) = match timing {
    :at_once => return
    :just_before(count) => (count, -1)
    :as_it_starts(count) => (count, 0)
    :hours_after(count) => (count, 300)
  }

  @now = (@times().filter(it => it > @now).get(skipped) else return) + minutes
}

fn Life.add(edit self, id: Str, number: Int) {
  starts = almanac.starts(activity_of(id).timetable, @now / 1440 + 1, @now / 1440 + 200)
  start = starts[number % min(starts.size, 3)]
  said = forecast.forecast(@choices, catalogue.activities, @history, id, start, @now / 1440)
  _ = @choices.pick(id, start, @now / 1440)
  expect said.bookings == @bookings()
  match @picks.find_where(it => it.0 == id) {
    some(i) => @picks[i].1 = start
    none => @picks.push((id, start))
  }
}

fn Life.make(edit self, change: Change) {
  var family = copy @history.family
  match change {
    :add(rival, start) => {
      @add(rival.name, start)
      @removed = none
    }
    :remove(i) => if i < @picks.size {
      @removed = @choices.remove(@picks[i].0).map(lost => (lost, copy @picks))
      _ = @picks.remove(i)
    }
    :undo => if @removed.take() is some((lost, picks)) {
      @choices.restore(lost)
      @picks = picks
    }
    :put(i, place) => if max(i, place) < @picks.size {
      moved = @picks.remove(i)
      @choices.put_above(catalogue.activities, moved.0, @picks.get(place).map(it => copy it.0))
      @picks.insert(place, moved)
      @removed = none
    }
    :set_days_home(weeks) => family.roster.pattern.days_home = 7 + 7 * weeks
    :set_recovery(days) => family.roster.flights.recovery_days = days
    :set_travel(amount) => family.extra_minutes = 24 * amount
    // It's the day of a session or a makeup, which may be today and have started.
    :block(skipped, has_note) => {
      days = @times().map(begins => begins / 1440).filter(it => it >= @now / 1440)
      family.blocks[days.get(skipped) else @now / 1440] = if has_note { "Wedding" } else { "" }
    }
    :clear(i) => if family.blocks.keys().get(i / 2) is some(day) {
      _ = family.blocks.swap_remove(day)
    }
    :swap(turn, early, late) => {
      pattern = family.roster.pattern
      usual = pattern.first_flight + (turn % 3) * (pattern.days_away + pattern.days_home)
      stint = Stint { out: usual + early, back: max(usual + 14 + late, usual + early + 1) }
      @history.swap(usual, if early == 0 and late == 0 { none } else { some(:moved(stint)) })
      return
    }
  }

  if family != @history.family { @history.change(@now, family) }
  @history.trim_blocks()
}

fn Life.compare_with_model(self, before: [Booking], had: [Outing]) {
  var model = Model { history: @history, now: @now, had }
  (courses, bookings) = (model.settle(@picks, before), @bookings())
  for i, course in courses {
    expect plan.outings([bookings[i]], @history).map(it => it.time.start)
      == course.outings().sorted()
    expect plan.total_cost([bookings[i]]) == course.cost()
  }
}

// What the ticket says must hold, checked without the model.
fn Life.check(self, before: [Booking], is_swap: Bool) {
  bookings = @bookings()
  expect bookings.map(it => (copy it.activity.id, Int(it.enrolment.start))) == @picks
  outings = plan.outings(bookings, @history)
  for i in 1..outings.size { expect outings[i - 1].trip.end <= outings[i].trip.start }
  for outing in outings.filter(it => it.time.start > @now) {
    for minute in [outing.trip.start, outing.trip.end - 1] {
      expect not @history.family.blocks.has(minute / 1440)
    }
  }

  for booking in bookings {
    (activity, enrolment) = (booking.activity, booking.enrolment)
    own = outings.filter(it => it.id == activity.id)
    expect own.is_empty() or own.count(it => it.is_compulsory) == activity.compulsory
    if booking.losses.is_empty() {
      expect enrolment == enrol(activity, @history, enrolment.start)
    }

    // With no session lost, a course has fewer than it would alone just when makeups are named.
    is_never_left_out = booking.losses.all((_, loss) => loss != :left_out)
    if is_never_left_out and enrolment.sessions.all(it => it.obstacle is not some(:lost(_))) {
      has_fewer = enrolment.shared() < enrol(activity, @history, enrolment.start).shared()
      expect lost_makeups(booking, @history).is_empty()
        == (enrolment.is_ruled_out() or not has_fewer)
    }

    // A session that's still to come names an activity that they'd really be at.
    for session in enrolment.sessions {
      some(:lost(:gave_way(name))) = session.obstacle else continue
      if session.time.start <= @now { continue }
      trip = @history.family.outing(session.time, activity.minutes_each_way)
      expect bookings.any(other => {
        other.activity.name == name and other.outings(@history).any(it => it.trip.overlaps(trip))
      })
    }

    for was in before {
      if was.activity == activity and was.enrolment.start == enrolment.start {
        @compare_past(was, booking, is_swap)
      }
    }
  }
}

// A session or a makeup only ever gives way to an outing that the plan has had.
fn Life.check_rivals(edit self) {
  @ever.append(@outings().filter(outing => not @ever.has(outing)))
  for booking in @bookings() {
    for time in booking.enrolment.times(booking.activity) {
      some(:gave_way(name)) = booking.losses.get(time.start) else continue
      trip = @history.at(time.start).outing(time, booking.activity.minutes_each_way)
      expect @ever.any(outing => outing.name == name and outing.trip.overlaps(trip))
    }
  }
}

fn Life.compare_past(self, was: Booking, booking: Booking, is_swap: Bool) {
  for i, session in booking.enrolment.sessions {
    earlier = was.enrolment.sessions[i]
    if session.time.start > @now { break }

    // They never went, and the course has come back to find that another has had the time.
    has_no_room = earlier.obstacle is none
      and not is_among(@gone_to, booking.activity.id, session.time.start)
      and not booking.enrolment.is_ruled_out()
      and session.obstacle is some(:lost(:gave_way(_)))
    if not is_swap {
      expect session.obstacle == earlier.obstacle or has_no_room
      is_taken = [session.makeup, earlier.makeup].any(it => it is some(time) and time.start <= @now)
      expect not is_taken or session.makeup == earlier.makeup
    } else if earlier.obstacle is some(:lost(_)) {
      expect session.obstacle is not none
    } else if earlier.obstacle is none {
      expect session.obstacle is not some(:lost(_)) or has_no_room
    }
  }
}

fn Life.new(weeks_home: Few) -> Life {
  var family = example_family()
  family.roster.pattern.first_flight = day("03-02")
  family.roster.pattern.days_home = 14 + 14 * weeks_home
  Life { history: History { family }, now: at("03-14 12:00") }
}

fn Life.make_and_check(edit self, change: Change) {
  (before, planned) = (@bookings(), @outings())
  @gone_to.append(planned.filter(it => it.time.start <= @now and not @gone_to.has(it)))
  @choices.note_past(catalogue.activities, @history, @now)
  @make(change)
  @check(before, change is :swap(..))
  @check_rivals()

  // The model has no rule for what a swap reaches back to, or for the past that Undo brings back.
  if change is not :swap(..) | :undo { @compare_with_model(before, @gone_to + planned) }
}

test "through any changes, the plan is as the model has it, and keeps its past" (
  weeks_home: Few,
  first: [(Rival, Few); 6],
  steps: [Step; 12],
) {
  set_time_limit(120s)
  var life = Life(weeks_home)
  additions = first.map(((rival, start)) => Step { timing: :at_once, change: :add(rival, start) })
  for step in additions + steps.map(it => it) {
    life.wait(step.timing)
    life.make_and_check(step.change)
  }
}

fn Life.swap(edit self, usual: Int, swap: Swap?) {
  @choices.note_past(catalogue.activities, @history, @now)
  @history.swap(usual, swap)
  @check_rivals()
}

// Makes the swap, and then puts the stint straight back as it was.
fn Life.try_swap(take self, usual: Int, swap: Swap?) {
  (had, cost) = (@outings(), plan.total_cost(@bookings()))
  was = copy @history.family.roster.swaps.get(usual)
  @swap(usual, swap)
  gone_to = had.filter(it => it.time.start <= @now)
  for outing in @outings() {
    expect gone_to.all(it => it.id == outing.id or not it.trip.overlaps(outing.trip))
      or outing.time.start > @now
  }

  @swap(usual, was)
  expect @outings() == had and plan.total_cost(@bookings()) == cost
}

// Tries giving away each stint so far and the next, and moving it by these many days at each end.
fn Life.try_swaps(self, shifts: [(Shift, Shift)]) {
  pattern = @history.family.roster.pattern
  for usual in day("03-14")..@now / 1440 + 14 {
    if not pattern.flies_out_on(usual) { continue }
    @try_swap(usual, some(:given_away))
    for (early, late) in shifts {
      out = usual + early
      @try_swap(usual, some(:moved(Stint {
        out,
        back: max(usual + pattern.days_away + late, out + 1),
      })))
    }
  }
}

data Rotation { first_flight: Int where 0 <= it < 28, is_long_away: Bool, is_long_home: Bool }

// The Garden and Robot Workshop are always among the courses, as only their makeups clash.
test "a late swap takes no past outing's time, and put straight back, leaves the plan as it was" (
  rotation: Rotation,
  starts: (Few, Few),
  others: [(Rival, Few); 2],
  waits: [Timing; 12],
  steps: [Step; 2],
  shifts: [(Shift, Shift); 6],
) {
  set_time_limit(120s)
  var life = Life(0)
  edit pattern = life.history.family.roster.pattern
  pattern.first_flight += rotation.first_flight
  pattern.days_away = if rotation.is_long_away { 14 } else { 7 }
  pattern.days_home = if rotation.is_long_home { 14 } else { 7 }
  life.make_and_check(:add(:garden, starts.0))
  life.make_and_check(:add(:robots, starts.1))
  for (rival, start) in others { life.make_and_check(:add(rival, start)) }
  for timing in waits { life.wait(timing) }
  for step in steps {
    life.try_swaps(shifts)
    life.make_and_check(step.change)
    life.wait(step.timing)
  }
}

fn Life.goes_to(self, id: Str, time: Str) -> Bool { is_among(@outings(), id, at(time)) }

// Swimming has just begun a makeup on 22 May, and longer trips then put Pottery in its time. The
// swap does away with that makeup.
fn after_losing_a_swim(pottery_start: Few) -> Life {
  var life = Life(2)
  changes: List<Change> = [:add(:swimming, 0), :add(:pottery, pottery_start), :set_recovery(4)]
  for change in changes { life.make_and_check(change) }
  life.now = at("05-22 08:00")
  life.make_and_check(:set_travel(4))
  expect life.goes_to("swimming", "05-22 08:00") and not life.goes_to("pottery", "05-22 10:00")
  life.make_and_check(:swap(1, 3, -3))
  expect not life.goes_to("swimming", "05-22 08:00")
  life
}

test "putting a swap back brings an outing back, but not over one that has started since" {
  var life = after_losing_a_swim(1)
  expect life.goes_to("pottery", "05-22 10:00")
  (time, has_started) = each(("05-22 08:00", false), ("05-22 09:59", false), ("05-22 10:00", true))
  life.now = at(time)
  life.make_and_check(:swap(1, 0, 0))
  expect life.goes_to("pottery", "05-22 10:00") == has_started
  expect life.goes_to("swimming", "05-22 08:00") != has_started
}

test "it does come back over a session of a course that can't be done, which still shows" {
  var life = after_losing_a_swim(0)
  life.now = at("05-22 10:00")
  life.make_and_check(:swap(1, 0, 0))
  pottery = life.bookings()[1]
  expect life.goes_to("swimming", "05-22 08:00") and pottery.enrolment.is_ruled_out()
  expect pottery.outings(life.history).any(outing => outing.time.start == life.now)
}
