// Compares the rules with a slow, plain model, over the real catalogue and generated families. The
// model takes its dates from the almanac, walks the roster stint by stint, looks at every minute,
// and tries every start and every set of makeups.
import ./almanac
import ./catalogue
import ../rules/activity { Activity }
import ../rules/booking { Booking }
import ../rules/calendar { Weekday, clock }
import ../rules/enrolment { Enrolment }
import ../rules/family { Family }
import ../rules/helpers { day, two_and_one }
import ../rules/history { History }
import ../rules/plan
import ../rules/ranking { Window }
import ../rules/roster { Flights, Pattern, Roster, Stint }
import ../rules/school { Hours, School, TripMinutes }

const window_days = 26 * 7

// A course that starts at the end of the window is over well before the diary ends.
const diary_days = window_days + 200

type Few = Int where 0 <= it <= 20
type DaysAhead = Int where 0 <= it <= 120

// The stint with this number is given away if `length` is 0.
data Trade { number: Int where 0 <= it <= 8, shift: Int where -20 <= it <= 20, length: Few }

// Most generated hours are nowhere near an activity, so some are made to end around 3 or 4.
type SchoolDay = day_off | any_hours(Hours) | ends_after_half_past_two(TripMinutes)

data Sample {
  year: Int where 0 <= it < almanac.years,
  day_of_year: Int where 0 <= it < 365,
  offset: Few,
  away: Int where 1 <= it <= 28,
  home: Int where 1 <= it <= 28,
  flights: Flights,
  trades: [Trade; 2],
  school_days: [SchoolDay; 5],
  school_trip: TripMinutes,
  extra_minutes: TripMinutes,
  blocked: List<DaysAhead>,
}

fn Sample.today(self) -> Int { almanac.first_day + 365 * @year + @day_of_year }

fn Sample.window(self) -> Window { Window { first: @today() + 1, last: @today() + window_days } }

fn Sample.usual_out(self, number: Int) -> Int { @today() + @offset + number * (@away + @home) }

// A weekday counts from 0 for Monday.
fn Sample.hours(self, weekday: Int) -> Hours? {
  match try @school_days.get(weekday) {
    :day_off => none
    :any_hours(hours) => hours
    :ends_after_half_past_two(minutes) => Hours {
      starts: clock(8, 45),
      ends: clock(14, 30) + minutes,
    }
  }
}

fn Sample.family(self) -> Family {
  pattern = Pattern { first_flight: @usual_out(12), days_away: @away, days_home: @home }
  var roster = Roster { pattern, flights: @flights }
  for trade in @trades {
    out = @usual_out(trade.number) + trade.shift
    roster.swap(
      @usual_out(trade.number),
      some(
        if trade.length == 0 {
          :given_away
        } else {
          :moved(Stint { out, back: out + trade.length })
        }
      ),
    )
  }

  var week = Map<Weekday, Hours>()
  for i, weekday in Weekday.all {
    if @hours(i) is some(hours) { week[weekday] = hours }
  }

  Family {
    roster,
    school: School { week, minutes_each_way: @school_trip },
    extra_minutes: @extra_minutes,
    blocks: Map.of(@blocked, days => (@today() + days, "")),
  }
}

// Whether each minute from `origin` is taken, for either of them. A change of details begins a new
// diary, and `replaced` has each old one with the minute at which it was put away.
type Diary { origin: Int, taken: List<Bool>, extra_minutes: Int, replaced: List<(Int, Diary)> = [] }

fn Diary.fill(edit self, from: Int, to: Int) {
  for minute in max(from - @origin, 0)..min(to - @origin, @taken.size) { @taken[minute] = true }
}

fn Sample.diary(self) -> Diary {
  taken = List.filled(diary_days * 1440, false)
  var diary = Diary { origin: @today() * 1440, taken, extra_minutes: @extra_minutes }
  for number in -20..diary_days {
    var out = @usual_out(number), back = out + @away
    if @trades.last_where(trade => trade.number == number) is some(trade) {
      if trade.length == 0 { continue }
      out += trade.shift
      back = out + trade.length
    }

    leaves = out * 1440 + @flights.takes_off - @flights.minutes_before
    diary.fill(leaves, back * 1440 + @flights.lands + @flights.minutes_after)
    for rest in 1..=@flights.recovery_days { diary.fill(back * 1440, (back + rest + 1) * 1440) }
  }

  for date in @today()..@today() + diary_days {
    page = almanac.page(date)
    if page.term_week > 0 and @hours(page.weekday) is some(hours) {
      diary.fill(date * 1440 + hours.starts - @school_trip, date * 1440 + hours.ends + @school_trip)
    }
  }

  for days in @blocked {
    diary.fill((@today() + days) * 1440, (@today() + days + 1) * 1440)
  }

  diary
}

// The diary that was in use when a session began.
fn Diary.in_use(self, begins: Int) -> read Diary {
  if @replaced.find_where(it => begins <= it.0) is some(i) { @replaced[i].1 } else { self }
}

// The minutes at which they'd leave for a session that begins then, and get back.
fn Diary.door_to_door(self, begins: Int, activity: Activity) -> (Int, Int) {
  trip = activity.minutes_each_way + @in_use(begins).extra_minutes
  (begins - trip, begins + activity.timetable.minutes + trip)
}

fn Diary.is_free(self, begins: Int, activity: Activity) -> Bool {
  (from, to) = @door_to_door(begins, activity)
  not @in_use(begins).taken[from - @origin..to - @origin].has(true)
}

// The most missed days that can each be given a makeup day of their own.
fn most_made_up(missed: [Int], offered: [Int], within_days: Int, limit: Int) -> Int {
  if missed.is_empty() or limit == 0 { return 0 }
  var most = most_made_up(missed[1..], offered, within_days, limit)
  for makeup in offered {
    if most < limit and missed[0] < makeup <= missed[0] + within_days {
      others = offered.filter(other => other != makeup)
      most = max(most, 1 + most_made_up(missed[1..], others, within_days, limit - 1))
    }
  }

  most
}

// The minutes at which the makeups begin that they could go to, from one day to another.
fn Diary.makeups(self, activity: Activity, first: Int, last: Int) -> List<Int> {
  :makeups(makeups) = activity.policy else return []
  var found = List<Int>()
  for date in first..=last + 7 * makeups.within_weeks {
    (page, begins) = (almanac.page(date), date * 1440 + makeups.starts)
    if page.weekday != Int(makeups.weekday) { continue }
    if almanac.is_open(activity.timetable, page) and @is_free(begins, activity) {
      found.push(begins)
    }
  }

  found
}

data Course {
  start: Int,
  can_go: List<Bool>,
  makeups: List<Int>,
  shared: Int,
  is_possible: Bool,
  cost: Int,
}

fn Diary.course(self, activity: Activity, start: Int) -> Course {
  sessions = almanac.sessions(activity.timetable, start)
  can_go = sessions.map(begins => @is_free(begins, activity))
  var missed = List<Int>()
  for i in activity.compulsory..sessions.size {
    if not can_go[i] { missed.push(sessions[i] / 1440) }
  }

  makeups = @makeups(activity, start, sessions[sessions.size - 1] / 1440)
  var shared = can_go.count(it => it)
  if activity.policy is :makeups(policy) {
    offered = makeups.map(begins => begins / 1440)
    shared += most_made_up(missed, offered, 7 * policy.within_weeks, policy.limit)
  }

  var cost = activity.price.fee + shared * activity.price.each_visit
  if activity.policy is :refunds(refunds) {
    cost -= refunds.each * min(refunds.limit, sessions.size - shared)
  }

  is_possible = shared > 0 and not can_go[..activity.compulsory].has(false)
  Course { start, can_go, makeups, shared, is_possible, cost }
}

fn compare_course(enrolment: Enrolment, course: Course) {
  expect enrolment.sessions.map(session => session.obstacle is none) == course.can_go
  expect enrolment.sessions.filter_map(it => it.makeup?.start).all(it => course.makeups.has(it))
  expect (enrolment.shared(), enrolment.is_possible(), enrolment.bill.total())
    == (course.shared, course.is_possible, course.cost)
}

// Compares every start of the activity, and returns the model's best one.
fn compare_starts(sample: Sample, diary: Diary, activity: Activity) -> Int? {
  window = sample.window()
  starts = almanac.starts(activity.timetable, window.first, window.last)
  enrolments = ranking.enrolments(activity, sample.family(), window)
  expect enrolments.map(enrolment => enrolment.start) == starts

  courses = starts.map(start => diary.course(activity, start))
  for i, course in courses { compare_course(enrolments[i], course) }

  possible = courses.filter(course => course.is_possible)
  possible.sorted_by(course => (-course.shared, course.cost, course.start)).first()?.start
}

fn compare(sample: Sample) {
  (family, diary) = (sample.family(), sample.diary())
  var picks: plan.Picks = Map(), dropped = List<Text>()
  for activity in catalogue.activities {
    match compare_starts(sample, diary, activity) {
      some(best) => picks[activity.id] = best
      none => dropped.push(activity.id)
    }
  }

  directory = ranking.directory(catalogue.activities, family, sample.window())
  expect directory.matches.map(found => found.activity.id) == picks.keys()
  expect directory.matches.all(found => found.best.start == picks[found.activity.id])
  expect directory.dropped.map(activity => activity.id) == dropped

  // With everything in the plan, each outing still finds its time free.
  var filled = copy diary
  history = History { family }
  for outing in plan.outings(plan.bookings(catalogue.activities, picks, history), history) {
    activity = catalogue.activity_of(outing.id)
    expect filled.is_free(outing.time.start, activity)
    expect (outing.trip.start, outing.trip.end) == diary.door_to_door(outing.time.start, activity)
    filled.fill(outing.trip.start, outing.trip.end)
  }
}

test "every start, the directory and the plan are as the model has them" (sample: Sample) {
  set_time_limit(120s)
  compare(sample)
}

test "so they are for an ordinary family, over Christmas and whichever day he flies" {
  set_time_limit(120s)
  compare(Sample {
    year: 0,
    day_of_year: day("10-01") - day("01-01"),
    offset: each(0..21),
    away: 14,
    home: 7,
    flights: two_and_one().flights,
    trades: [Trade { number: 2, shift: -3, length: 12 }, Trade { number: 6, shift: 0, length: 0 }],
    school_days: [
      :ends_after_half_past_two(60), :ends_after_half_past_two(71), :day_off,
      :ends_after_half_past_two(30), :ends_after_half_past_two(0),
    ],
    school_trip: 10,
    extra_minutes: 5,
    blocked: each([], [2, 8, 9, 22, 23, 30, 43, 49, 57]),
  })
}

// New details, which are entered some days after the last, on the hour or the half hour.
data Change {
  sample: Sample,
  days_later: Int where 1 <= it <= 40,
  half_hours: Int where 0 <= it < 48,
}

// Each makeup that had started, beside the session that it was for.
fn makeups_taken(bookings: [Booking], now: Int) -> List<(Int, Int)> {
  bookings.flat_map(booking => booking.enrolment.sessions).filter_map(session => {
    makeup = try session.makeup
    if makeup.start <= now { some((session.time.start, makeup.start)) } else { none }
  })
}

// Each course in a plan of its own, where it has nothing to clash with.
fn each_alone(picks: plan.Picks, history: History) -> List<Booking> {
  catalogue.activities.flat_map(activity => plan.bookings([activity], picks, history))
}

test "as the details change, the plan is as the model has it, and keeps the makeups taken" (
  first: Sample,
  changes: [Change; 2],
) {
  set_time_limit(120s)
  window = first.window()
  picks: plan.Picks = Map.of(catalogue.activities, activity => {
    (copy activity.id, almanac.starts(activity.timetable, window.first, window.last)[0])
  })

  var history = History { family: first.family() }, diary = first.diary(), date = first.today()
  for change in changes {
    sample = Sample { ..change.sample, year: first.year, day_of_year: first.day_of_year }
    date += change.days_later
    now = date * 1440 + 30 * change.half_hours
    taken = makeups_taken(each_alone(picks, history), now)
    history.change(now, sample.family())
    history.trim_blocks()
    diary = Diary { ..sample.diary(), replaced: diary.replaced + [(now, copy diary)] }

    bookings = each_alone(picks, history)
    expect bookings.size == picks.size and makeups_taken(bookings, now) == taken
    for booking in bookings {
      compare_course(booking.enrolment, diary.course(booking.activity, booking.enrolment.start))
      for outing in plan.outings([booking], history) {
        expect (outing.trip.start, outing.trip.end)
          == diary.door_to_door(outing.time.start, booking.activity)
      }
    }
  }
}
