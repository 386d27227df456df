// Lives through a few months of changes to a plan. After each, it checks the rules that always
// hold, and compares the plan with the model of the three rounds.
import ./life { Change, Few, Life, Rival, Shift, Step, Timing, moved }
import ./settling_model { is_among }
import ../rules/booking { Booking }
import ../rules/enrolment { enrol }
import ../rules/fate { fate_of }
import ../rules/helpers { at, day }
import ../rules/outing { Outing, wanted_by }
import ../rules/plan
import ../rules/roster { Swap }

// A life, and what the checks remember of it. `ever` has each outing that the plan has had after
// any change, and `gone_to` those that it had once they started.
type Trial { life: Life, ever: List<Outing> = [], gone_to: List<Outing> = [] }

fn Trial.make_and_check(edit self, change: Change) {
  (before, planned) = (@life.bookings(), @life.outings())
  @gone_to.append(planned.filter(it => it.time.start <= @life.now and not @gone_to.has(it)))
  said = if change is :add(rival, start) { some(@life.preview(rival, start)) } else { none }
  @life.make(change)
  if said is some(bookings) { expect bookings == @life.bookings() }
  @check_rules(before, change is :swap(..))
  @check_rivals()

  // The model has no rule for what a swap reaches back to, or for the past that Undo brings back.
  if change is not :swap(..) | :undo { @compare_with_model(before, @gone_to + planned) }
}

fn Trial.compare_with_model(self, before: [Booking], had: [Outing]) {
  courses = settling_model.settle(@life.picks, @life.history, @life.now, before, had)
  bookings = @life.bookings()
  for i, course in courses {
    expect plan.outings([bookings[i]], @life.history).map(it => it.time.start)
      == course.outings().sorted()
    expect plan.total_cost([bookings[i]]) == course.cost()
  }
}

// The rules that always hold, checked without the model.
fn Trial.check_rules(self, before: [Booking], is_swap: Bool) {
  bookings = @life.bookings()
  expect bookings.map(it => (copy it.activity.id, Int(it.enrolment.start))) == @life.picks
  outings = plan.outings(bookings, @life.history)
  for i in 1..outings.size { expect outings[i - 1].trip.end <= outings[i].trip.start }
  for outing in outings.filter(it => it.time.start > @life.now) {
    for minute in [outing.trip.start, outing.trip.end - 1] {
      expect not @life.history.family.blocks.has(minute / 1440)
    }
  }

  for booking in bookings {
    (activity, enrolment) = (booking.activity, booking.enrolment)
    own = outings.filter(it => it.id == activity.id)
    expect own.is_empty() or own.count(it => it.is_compulsory) == activity.compulsory
    if booking.losses.is_empty() {
      expect enrolment == enrol(activity, @life.history, enrolment.start)
    }

    // With no session lost, a course has fewer than it would alone just when makeups are named.
    is_never_left_out = booking.losses.all((_, loss) => loss != :left_out)
    if is_never_left_out and enrolment.sessions.all(it => it.obstacle is not some(:lost(_))) {
      has_fewer = enrolment.shared() < enrol(activity, @life.history, enrolment.start).shared()
      expect fate_of(booking, @life.history).lost_makeups.is_empty()
        == (enrolment.is_ruled_out() or not has_fewer)
    }

    // A session that's still to come names an activity that they'd really be at.
    for session in enrolment.sessions {
      some(:lost(:gave_way(name))) = session.obstacle else continue
      if session.time.start <= @life.now { continue }
      trip = @life.history.family.trip(session.time, activity.minutes_each_way)
      expect bookings.any(other => {
        other.activity.name == name
          and wanted_by(other, @life.history).any(it => it.trip.overlaps(trip))
      })
    }

    for was in before {
      if was.activity == activity and was.enrolment.start == enrolment.start {
        @compare_past(was, booking, is_swap)
      }
    }
  }
}

// A session or a makeup only ever gives way to an outing that the plan has had.
fn Trial.check_rivals(edit self) {
  @ever.append(@life.outings().filter(outing => not @ever.has(outing)))
  for booking in @life.bookings() {
    for time in booking.times() {
      some(:gave_way(name)) = booking.losses.get(time.start) else continue
      trip = @life.history.trip(time, booking.activity)
      expect @ever.any(outing => outing.name == name and outing.trip.overlaps(trip))
    }
  }
}

fn Trial.compare_past(self, was: Booking, booking: Booking, is_swap: Bool) {
  for i, session in booking.enrolment.sessions {
    earlier = was.enrolment.sessions[i]
    if session.time.start > @life.now { break }

    // They never went, and the course has come back to find that another has had the time.
    has_no_room = earlier.obstacle is none
      and not is_among(@gone_to, booking.activity.id, session.time.start)
      and not booking.enrolment.is_ruled_out()
      and session.obstacle is some(:lost(:gave_way(_)))
    if not is_swap {
      expect session.obstacle == earlier.obstacle or has_no_room
      is_taken =
        [session.makeup, earlier.makeup].any(it => it is some(time) and time.start <= @life.now)
      expect not is_taken or session.makeup == earlier.makeup
    } else if earlier.obstacle is some(:lost(_)) {
      expect session.obstacle is not none
    } else if earlier.obstacle is none {
      expect session.obstacle is not some(:lost(_)) or has_no_room
    }
  }
}

test "through any changes, the plan is as the model has it, and keeps its past" (
  weeks_home: Few,
  first: [(Rival, Few); 6],
  steps: [Step; 12],
) {
  set_time_limit(120s)
  var trial = Trial { life: Life(weeks_home) }
  additions = first.map(((rival, start)) => Step { timing: :at_once, change: :add(rival, start) })
  for step in additions + steps.map(it => it) {
    trial.life.wait(step.timing)
    trial.make_and_check(step.change)
  }
}

// Makes the swap, and then puts the stint straight back as it was.
fn Trial.try_swap(take self, usual: Int, swap: Swap?) {
  (had, cost) = (@life.outings(), plan.total_cost(@life.bookings()))
  was = copy @life.history.family.roster.swaps.get(usual)
  @life.swap(usual, swap)
  @check_rivals()
  gone_to = had.filter(it => it.time.start <= @life.now)
  for outing in @life.outings() {
    expect gone_to.all(it => it.id == outing.id or not it.trip.overlaps(outing.trip))
      or outing.time.start > @life.now
  }

  @life.swap(usual, was)
  @check_rivals()
  expect @life.outings() == had and plan.total_cost(@life.bookings()) == cost
}

// Tries giving away each stint so far and the next, and moving it by these many days at each end.
fn Trial.try_swaps(self, shifts: [(Shift, Shift)]) {
  pattern = @life.history.family.roster.pattern
  for usual in day("03-14")..@life.now / 1440 + 14 {
    if not pattern.flies_out_on(usual) { continue }
    @try_swap(usual, some(:given_away))
    for (early, late) in shifts {
      @try_swap(usual, moved(usual + early, usual + pattern.days_away + late))
    }
  }
}

data Rotation { first_flight: Int where 0 <= it < 28, is_long_away: Bool, is_long_home: Bool }

// The Garden and Robot Workshop are always among the courses, as only their makeups clash.
test "a late swap takes no past outing's time, and put straight back, leaves the plan as it was" (
  rotation: Rotation,
  starts: (Few, Few),
  others: [(Rival, Few); 2],
  waits: [Timing; 12],
  steps: [Step; 2],
  shifts: [(Shift, Shift); 6],
) {
  set_time_limit(120s)
  var trial = Trial { life: Life(0) }
  edit pattern = trial.life.history.family.roster.pattern
  pattern.first_flight += rotation.first_flight
  pattern.days_away = if rotation.is_long_away { 14 } else { 7 }
  pattern.days_home = if rotation.is_long_home { 14 } else { 7 }
  trial.make_and_check(:add(:garden, starts.0))
  trial.make_and_check(:add(:robots, starts.1))
  for (rival, start) in others { trial.make_and_check(:add(rival, start)) }
  for timing in waits { trial.life.wait(timing) }
  for step in steps {
    trial.try_swaps(shifts)
    trial.make_and_check(step.change)
    trial.life.wait(step.timing)
  }
}

fn Trial.goes_to(self, id: Str, time: Str) -> Bool { is_among(@life.outings(), id, at(time)) }

// Swimming has just begun a makeup on 22 May, and longer trips then put Pottery in its time. The
// swap does away with that makeup.
fn after_losing_a_swim(pottery_start: Few) -> Trial {
  var trial = Trial { life: Life(2) }
  changes: List<Change> = [:add(:swimming, 0), :add(:pottery, pottery_start), :set_recovery(4)]
  for change in changes { trial.make_and_check(change) }
  trial.life.now = at("05-22 08:00")
  trial.make_and_check(:set_travel(4))
  expect trial.goes_to("swimming", "05-22 08:00") and not trial.goes_to("pottery", "05-22 10:00")
  trial.make_and_check(:swap(1, 3, -3))
  expect not trial.goes_to("swimming", "05-22 08:00")
  trial
}

test "putting a swap back brings an outing back, but not over one that has started since" {
  var trial = after_losing_a_swim(1)
  expect trial.goes_to("pottery", "05-22 10:00")
  (time, has_started) = each(("05-22 08:00", false), ("05-22 09:59", false), ("05-22 10:00", true))
  trial.life.now = at(time)
  trial.make_and_check(:swap(1, 0, 0))
  expect trial.goes_to("pottery", "05-22 10:00") == has_started
  expect trial.goes_to("swimming", "05-22 08:00") != has_started
}

test "it does come back over a session of a course that can't be done, which still shows" {
  var trial = after_losing_a_swim(0)
  trial.life.now = at("05-22 10:00")
  trial.make_and_check(:swap(1, 0, 0))
  pottery = trial.life.bookings()[1]
  expect trial.goes_to("swimming", "05-22 08:00") and pottery.enrolment.is_ruled_out()
  expect wanted_by(pottery, trial.life.history).any(outing => outing.time.start == trial.life.now)
}
