// The family's plan, which is saved in the browser.
import json
import storage
import widgets/toasts
import ../catalogue/catalogue
import ../rules/booking { Booking }
import ../rules/calendar { Day, Minute, date_of }
import ../rules/choices { Choices, FormerChoice }
import ../rules/forecast { Forecast }
import ../rules/history { History }
import ../rules/plan
import ../wording
import ./household
import ./today

live store = storage.slot("plan", Choices(), from_text: read_saved)

pub live picks = @store.value.picks

pub live bookings = @store.value.bookings(catalogue.activities, household.history)
pub live outings = plan.outings(@bookings, household.history)
pub live is_unreadable = @store.is_unreadable

// For the calendar and the timelines. The plan itself goes by all of `household.history`.
pub live drawn_history = as_drawn(household.history)

// A change from before any planned course began is drawn as if it had always been so, which keeps
// the example off the calendar of a family that has replaced it.
pub fn as_drawn(history: History) -> History {
  match @bookings.map(it => it.enrolment.sessions[0].time.start).min() {
    some(first_session) => history.since(first_session)
    none => History { family: history.family }
  }
}

// What the plan would become with the activity from each of these starts.
pub fn forecasts(id: Str, starts: [Day]) -> List<Forecast> {
  choices = as_of_now()
  starts.map(
    start => forecast.forecast(
      choices, catalogue.activities, household.history, id, start, today.day,
    )
  )
}

// What the plan would become if a swap that's made now left this history.
pub fn bookings_under(history: History) -> List<Booking> {
  as_of_now().bookings(catalogue.activities, history)
}

// The choices as a change that's made now would find them.
fn as_of_now() -> Choices {
  var choices = copy @store.value
  choices.note_past(catalogue.activities, household.history, today.minute)
  choices
}

// The family's details are about to change. A plan that couldn't be read isn't saved over.
pub fn note_past(now: Minute) {
  if not @bookings.is_empty() {
    revise(now, _ => {})
  }
}

fn revise<R: Owned>(now: Minute, make_change: pure fn(edit Choices) -> R) -> R {
  details = household.history
  @store.change(saved => {
    saved.note_past(catalogue.activities, details, now)
    make_change(edit saved)
  })
}

pub fn pick(id: Str, name: Str, start: Day) {
  // The page may be behind if the device has slept, and still be offering a start that has passed.
  today.catch_up()
  day = today.day
  former = revise(today.minute, saved => saved.pick(id, start, day)) else return
  offer_undo("Moved {name} to start on {wording.date(start)}.", former)
}

pub fn remove(id: Str, name: Str) {
  former = revise(today.now(), saved => saved.remove(id)) else return
  offer_undo("Removed {name} from the plan.", former)
}

pub fn put_above(id: Str, below: Text?) {
  revise(today.now(), saved => saved.put_above(catalogue.activities, id, below))
}

action offer_undo(notice: Text, former: FormerChoice) {
  overlap if running

  if await toasts.show_with_button(notice, "Undo") {
    revise(today.now(), saved => saved.restore(former))
  }
}

fn read_saved(text: Str) -> Choices? {
  var saved = try json.try_decode<Choices>(text)

  // A course that started in the calendar's first year or its last could run off the end.
  if not saved.picks.all((_, start) => 0 < date_of(start).year < 9999) { return none }

  // A plan that was saved with no places is given them now, so that a move can't alter its order.
  saved.arrange(saved.in_order(catalogue.activities).map(it => copy it.id))
  saved
}
