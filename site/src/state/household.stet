// What the family has told the page, which is saved in the browser.
import json { Json }
import storage
import time
import unicode
import ../rules/calendar { Weekday, clock }
import ../rules/family { Family }
import ../rules/history { Earlier, History }
import ../rules/roster { Flights, Pattern, Roster, Swap }
import ../rules/school { Hours, School }
import ../rules/swaps
import ./planning
import ./today

pub data Names { worker: Text = "Dad", child: Text = "Mia" }

data Saved { names: Names, family: Family, earlier: List<Earlier> = [] }
Saved is Json

live store =
  storage.slot("household", Saved { names: Names {}, family: example() }, from_text: read_saved)

pub live family = @store.value.family
pub live history = @store.value.history()
pub live names = @store.value.names
pub live worker = name_or(@names.worker, "Parent")
pub live child = name_or(@names.child, "Child")
pub live is_example = Family { ..@family, blocks: Map() } == example()
pub live is_unreadable = @store.is_unreadable

// Earlier details are kept whatever is in the plan, since Undo may bring back a course that needs
// them.
pub fn change(make_change: pure fn(edit Family)) {
  now = today.now()
  planning.note_past(now)
  revise(it => {
    var changed = copy it.family
    make_change(edit changed)
    it.change(now, changed)
    it.trim_blocks()
  })
}

pub fn swap(usual_out: time.DayNumber, swap: Swap?) {
  planning.note_past(today.now())
  revise(it => it.swap(usual_out, swap))
}

// The history as `swap` would leave it.
pub fn history_after_swap(usual_out: time.DayNumber, swap: Swap?) -> History {
  var swapped = copy @history
  swapped.swap(usual_out, swap)
  swapped
}

pub fn forget_swap(usual_out: time.DayNumber) { revise(it => it.forget(usual_out)) }

pub fn rename(make_change: pure fn(edit Names)) {
  @store.change(saved => make_change(edit saved.names))
}

fn revise(make_change: pure fn(edit History)) {
  @store.change(saved => {
    var revised = saved.history()
    make_change(edit revised)
    (saved.family, saved.earlier) = (revised.family, revised.earlier)
  })
}

fn Saved.history(self) -> History { History { family: @family, earlier: @earlier } }

fn read_saved(text: Str) -> Saved? {
  saved = try json.try_decode<Saved>(text)
  families = saved.earlier.map(it => it.family) + [saved.family]
  if families.all(it => swaps.are_within_limits(it.roster)) { saved } else { none }
}

fn name_or(typed: Str, fallback: Str) -> Text {
  name = unicode.trim(typed)
  if name.is_empty() { fallback } else { name }
}

// Two weeks away and one at home, flying on Tuesdays.
fn example() -> Family {
  first_flight = time.Date { year: 2027, month: 1, day: 5 }.day_number()
  pattern = Pattern { first_flight, days_away: 14, days_home: 7 }
  flights = Flights {
    takes_off: clock(6),
    minutes_before: 90,
    lands: clock(18, 30),
    minutes_after: 45,
    recovery_days: 1,
  }

  hours = Hours { starts: clock(8, 45), ends: clock(15) }
  week = Map.of(Weekday.all[..5], weekday => (weekday, hours))
  Family { roster: Roster { pattern, flights }, school: School { week, minutes_each_way: 10 } }
}
