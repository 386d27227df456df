// The family's plan, which is saved in the browser.
import json
import storage
import time { DayNumber }
import widgets/toasts
import ../catalogue/catalogue
import ../rules/calendar { Day, Minute, date_of }
import ../rules/choices { Choices, Lost }
import ../rules/forecast { Forecast }
import ../rules/history { History }
import ../rules/plan { Booking }
import ../rules/roster { Swap }
import ../wording
import ./household
import ./today

live store = storage.slot("plan", Choices(), from_text: read_saved)

pub live picks = @store.value.picks

pub live bookings = @store.value.bookings(catalogue.activities, household.history)
pub live outings = plan.outings(@bookings, household.history)
pub live is_unreadable = @store.is_unreadable

// The history as it's drawn. A change from before any planned course began is drawn as if it had
// always been so, which keeps the example off the calendar of a family that has replaced it.
pub live history = match @bookings.map(it => it.enrolment.sessions[0].time.start).min() {
  some(first_session) => household.history.since(first_session)
  none => History { family: household.family }
}

// What the plan would become with the activity from each of these starts.
pub fn forecasts(id: Str, starts: [Day]) -> List<Forecast> {
  choices = as_of_now()
  starts.map(
    start => forecast.forecast(
      choices, catalogue.activities, household.history, id, start, today.day,
    )
  )
}

// What the plan would become with this swap.
pub fn after_swap(usual_out: DayNumber, swap: Swap?) -> List<Booking> {
  var swapped = copy household.history
  swapped.swap(usual_out, swap)
  as_of_now().bookings(catalogue.activities, swapped)
}

// The choices as a change that's made now would find them.
fn as_of_now() -> Choices {
  var choices = copy @store.value
  choices.note_past(catalogue.activities, household.history, today.minute)
  choices
}

// The family's details are about to change. A plan that couldn't be read isn't saved over.
pub fn note_past(now: Minute) {
  if not @bookings.is_empty() {
    revise(now, _ => {})
  }
}

fn revise<R: Owned>(now: Minute, make_change: pure fn(edit Choices) -> R) -> R {
  details = household.history
  @store.change(saved => {
    saved.note_past(catalogue.activities, details, now)
    make_change(edit saved)
  })
}

pub fn pick(id: Str, name: Str, start: Day) {
  // The page may be behind if the device has slept, and still be offering a start that has passed.
  today.catch_up()
  day = today.day
  lost = revise(today.minute, saved => saved.pick(id, start, day)) else return
  offer_undo("Moved {name} to start on {wording.date(start)}.", lost)
}

pub fn remove(id: Str, name: Str) {
  lost = revise(today.now(), saved => saved.remove(id)) else return
  offer_undo("Removed {name} from the plan.", lost)
}

pub fn put_above(id: Str, below: Text?) {
  revise(today.now(), saved => saved.put_above(catalogue.activities, id, below))
}

action offer_undo(notice: Text, lost: Lost) {
  overlap if running

  if await toasts.show_with_button(notice, "Undo") {
    revise(today.now(), saved => saved.restore(lost))
  }
}

fn read_saved(text: Str) -> Choices? {
  var saved = try json.try_decode<Choices>(text)

  // A course that started in the calendar's first year or its last could run off the end.
  if not saved.picks.all((_, start) => 0 < date_of(start).year < 9999) { return none }

  // A plan that was saved with no places is given them now, so that a move can't alter its order.
  saved.arrange(saved.in_order(catalogue.activities).map(it => copy it.id))
  saved
}
