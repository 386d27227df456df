// A family that lives through months of changes to its plan. It drives the rules as the page does,
// and checks nothing itself.
import ./almanac
import ./catalogue { activity_of }
import ../rules/booking { Booking }
import ../rules/choices { Choices, FormerChoice }
import ../rules/forecast
import ../rules/helpers { at, day, example_family }
import ../rules/history { History }
import ../rules/outing { Outing }
import ../rules/plan
import ../rules/roster { Stint, Swap }

// These want Friday nights or the weekend, or hold makeups on Mondays.
pub type Rival =
  | pottery
  | fossils
  | camp
  | garden
  | swimming
  | sailing
  | archery
  | climbing
  | stars
  | robots

pub type Few = Int where 0 <= it <= 5

pub type Shift = Int where -9 <= it <= 9

pub type Change =
  | add(Rival, start: Few)
  | remove(Few)
  | undo
  | put(Few, place: Few)
  | set_days_home(Few)
  | set_recovery(Few)
  | set_travel(Few)
  | swap(turn: Few, out: Shift, back: Shift)
  | block(skipped: Few, has_note: Bool)
  | clear(Few)

// A change is made at about the time that one of the plan's next few sessions or makeups begins.
pub type Timing = at_once | just_before(Few) | as_it_starts(Few) | hours_after(Few)

pub data Step { timing: Timing, change: Change }

// `picks` has the courses and their starts, favourite first. It's kept by hand, so that the rules'
// own order can be checked against it.
pub type Life {
  pub history: History,
  pub now: Int,
  pub readonly picks: List<(Text, Int)> = [],
  choices: Choices = Choices(),
  removed: (FormerChoice, List<(Text, Int)>)? = none,
}

pub fn Life.new(weeks_home: Few) -> Life {
  var family = example_family()
  family.roster.pattern.first_flight = day("03-02")
  family.roster.pattern.days_home = 14 + 14 * weeks_home
  Life { history: History { family }, now: at("03-14 12:00") }
}

pub fn Life.bookings(self) -> List<Booking> { @choices.bookings(catalogue.activities, @history) }

pub fn Life.outings(self) -> List<Outing> { plan.outings(@bookings(), @history) }

// The minutes at which the plan's sessions and makeups begin, earliest first.
fn Life.times(self) -> List<Int> {
  @bookings().flat_map(it => it.times()).map(time => time.start).sorted()
}

pub fn Life.wait(edit self, timing: Timing) {
  (skipped, minutes) = match timing {
    :at_once => return
    :just_before(count) => (count, -1)
    :as_it_starts(count) => (count, 0)
    :hours_after(count) => (count, 300)
  }

  @now = (@times().filter(it => it > @now).get(skipped) else return) + minutes
}

// One of the activity's next three starts.
fn Life.start_for(self, rival: Rival, number: Few) -> Int {
  starts = almanac.starts(activity_of(rival.name).timetable, @now / 1440 + 1, @now / 1440 + 200)
  starts[number % min(starts.size, 3)]
}

// What the page would say that adding it makes of the plan.
pub fn Life.preview(take self, rival: Rival, number: Few) -> List<Booking> {
  @note_past()
  start = @start_for(rival, number)
  forecast.forecast(
    @choices,
    catalogue.activities,
    @history,
    rival.name,
    start,
    @now / 1440,
  ).bookings
}

pub fn Life.make(edit self, change: Change) {
  // `swap` notes the past for itself.
  if change is not :swap(..) { @note_past() }
  var family = copy @history.family
  match change {
    :add(rival, start) => {
      @add(rival.name, @start_for(rival, start))
      @removed = none
    }
    :remove(i) => if i < @picks.size {
      @removed = @choices.remove(@picks[i].0).map(former => (former, copy @picks))
      _ = @picks.remove(i)
    }
    :undo => if @removed.take() is some((former, picks)) {
      @choices.restore(former)
      @picks = picks
    }
    :put(i, place) => if max(i, place) < @picks.size {
      moved = @picks.remove(i)
      @choices.put_above(catalogue.activities, moved.0, @picks.get(place).map(it => copy it.0))
      @picks.insert(place, moved)
      @removed = none
    }
    :set_days_home(weeks) => family.roster.pattern.days_home = 7 + 7 * weeks
    :set_recovery(days) => family.roster.flights.recovery_days = days
    :set_travel(amount) => family.extra_minutes = 24 * amount
    // It's the day of a session or a makeup, which may be today and have started.
    :block(skipped, has_note) => {
      days = @times().map(begins => begins / 1440).filter(it => it >= @now / 1440)
      family.blocks[days.get(skipped) else @now / 1440] = if has_note { "Wedding" } else { "" }
    }
    :clear(i) => if family.blocks.keys().get(i / 2) is some(day) {
      _ = family.blocks.swap_remove(day)
    }
    :swap(turn, early, late) => {
      pattern = family.roster.pattern
      usual = pattern.first_flight + (turn % 3) * (pattern.days_away + pattern.days_home)
      is_put_back = early == 0 and late == 0
      @swap(usual, if is_put_back { none } else { moved(usual + early, usual + 14 + late) })
      return
    }
  }

  if family != @history.family { @history.change(@now, family) }
  @history.trim_blocks()
}

pub fn Life.swap(edit self, usual: Int, swap: Swap?) {
  @note_past()
  @history.swap(usual, swap)
}

// The flight home is put off, if it wouldn't be after the flight out.
pub fn moved(out: Int, back: Int) -> Swap? { some(:moved(Stint { out, back: max(back, out + 1) })) }

fn Life.add(edit self, id: Str, start: Int) {
  _ = @choices.pick(id, start, @now / 1440)
  match @picks.find_where(it => it.0 == id) {
    some(i) => @picks[i].1 = start
    none => @picks.push((id, start))
  }
}

fn Life.note_past(edit self) { @choices.note_past(catalogue.activities, @history, @now) }
