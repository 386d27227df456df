// The days that are spoken for, and a form to block out another.
import icons { Icon }
import time
import widgets/toasts
import ../rules/blocks { BadBlock, Block, Blocks }
import ../rules/calendar { date_of, day_of }
import ../rules/plan
import ../state/household
import ../state/planning
import ../state/today
import ../wording

pub view BlockedDays() {
  live blocked = blocks.listed(household.family.blocks)

  <section class="blocked-days panel">
    <h2>"Blocked days"</h2>
    <p class="muted">
      "Block out a day that's spoken for, and nothing is counted on it. Blocking or clearing a day doesn't change a session that has already started."
    </p>
    <BlockForm/>
    if @blocked.is_empty() { <p class="none muted">"No days are blocked out."</p> }
    <ul class="list" tabindex="-1" aria-label="Blocked days">
      for block in @blocked { <BlockRow block={block}/> }
    </ul>
  </section>
}

view BlockForm() {
  var date: time.Date? = none
  var note = ""
  var problem: BadBlock? = none

  fn save() {
    block = blocks.block_of(@date?.day_number(), @note, day_of(today.now())) catch refused {
      @problem = refused
      return
    }

    change_blocks("Blocked out {wording.date(block.day)}.", it => it[block.day] = copy block.note)
    (@date, @note, @problem) = (none, "", none)
  }

  // The limits guide the date picker, and the page gives its own reasons for refusing.
  <form novalidate on.submit={save()}>
    <label>
      "Day to block out"
      <input
        type="date"
        min={date_of(today.day)}
        max={date_of(today.day + blocks.max_days_ahead)}
        value={edit @date}
      />
    </label>
    <label class="note">"Note (optional)" <input value={edit @note}/></label>
    <button><Icon name={icons.ban}/>"Block out"</button>
  </form>
  if @problem is some(problem) {
    <p class="alert danger" role="alert">{explain(problem)}</p>
  }
}

table explain(problem: BadBlock) -> Str {
  :no_date   => "Fill in the day to block out."
  :passed    => "That day has passed. Choose today or a later day."
  :too_far   => "That's more than 365 days ahead. Check the year."
  :long_note => "A note can't be longer than 40 characters."
}

view BlockRow(block: Block) {
  date = wording.date_and_year(block.day)

  <li>
    <div class="words">
      <strong>{date}</strong>
      if not block.note.is_empty() { <small>{block.note}</small> }
    </div>
    <button
      aria-label="Clear {date}"
      on.click={change_blocks(
        "Cleared {wording.date(block.day)}.",
        it => _ = it.swap_remove(block.day),
      )}
    >
      "Clear"
    </button>
  </li>
}

// The plan is on another tab, so they're told if the change alters it.
fn change_blocks(done: Str, make_change: pure fn(edit Blocks)) {
  (outings, figures) = (copy planning.outings, plan_figures())
  household.change(it => make_change(edit it.blocks))
  if plan_figures() != figures {
    toasts.show("{done} Our plan now has {plan_figures()}.", duration: 10s)
  } else if planning.outings != outings {
    toasts.show("{done} Our plan still has {figures}, but its outings have changed.", duration: 10s)
  }
}

fn plan_figures() -> Text {
  sessions = plan.total_sessions(planning.bookings).with_noun("session", "sessions")
  "{sessions} for {wording.dollars(plan.total_cost(planning.bookings))}"
}
