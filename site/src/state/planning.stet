// The family's plan, which is saved in the browser.
import json { Json }
import storage
import widgets/toasts
import ../catalogue/catalogue
import ../rules/calendar { Day, date_of }
import ../rules/history { History }
import ../rules/plan { Picks }
import ./household

data Saved { picks: Picks = Map() }
Saved is Json

live store = storage.slot("plan", Saved {}, from_text: read_saved)

pub live picks = @store.value.picks
pub live bookings = plan.bookings(catalogue.activities, @picks, household.history)
pub live outings = plan.outings(@bookings, household.history)
pub live entries = plan.entries(@outings)
pub live is_unreadable = @store.is_unreadable

// The history as it's drawn. A change from before any planned course began is drawn as if it had
// always been so, which keeps the example off the calendar of a family that has replaced it.
pub live history = match @bookings.map(it => it.enrolment.sessions[0].time.start).min() {
  some(first_session) => household.history.since(first_session)
  none => History { family: household.family }
}

// An activity is in the plan once at most, so picking it again moves its start.
pub fn pick(id: Str, start: Day) { @store.change(saved => saved.picks[id] = start) }

pub action remove(id: Text, name: Text) {
  overlap if running

  start = @store.change(saved => saved.picks.swap_remove(id)) else return
  wants_undo = await toasts.show_with_button("Removed {name} from the plan.", "Undo")

  // If it has been picked again meanwhile, the newer choice stands.
  if wants_undo and not @picks.has(id) { pick(id, start) }
}

// A course that started in the calendar's first year or its last could run off the end.
fn read_saved(text: Str) -> Saved? {
  saved = try json.try_decode<Saved>(text)
  if saved.picks.all((_, start) => 0 < date_of(start).year < 9999) { saved } else { none }
}
