// Swapping one stint, with a look at what that would change before it's saved.
import time
import widgets/dialog
import ../catalogue/catalogue
import ../fate_wording
import ../rules/booking { Booking }
import ../rules/calendar { date_of }
import ../rules/directory_changes
import ../rules/fate
import ../rules/history { History }
import ../rules/plan
import ../rules/ranking
import ../rules/roster { Stint, Swap }
import ../rules/swaps { BadDates }
import ../rules/turns { Turn }
import ../scale { Scale }
import ../state/browsing
import ../state/household
import ../state/planning
import ../wording
import ./timeline { Timeline }

type Proposal = ready(Swap?) | not_ready(Text)

pub view SwapDialog(turn: Turn, on.close) {
  var is_given_away = turn.swap is some(:given_away)
  var out: time.Date? = date_of(dates_of(turn).out)
  var back: time.Date? = date_of(dates_of(turn).back)
  live proposal: Proposal = if @is_given_away {
    :ready(some(:given_away))
  } else {
    propose(turn.usual, @out, @back)
  }

  fn save() {
    :ready(swap) = @proposal else return
    household.swap(turn.usual.out, swap)
    on.close()
  }

  <dialog.AlertDialog class="swap" aria-label="Swap a stint" on.close={on.close()}>
    <form on.submit={save()}>
      <h2>"Swap {wording.stint(turn.usual)}"</h2>
      <div class="dates">
        <label>"Fly out" <input type="date" disabled={@is_given_away} value={edit @out}/></label>
        <label>"Fly home" <input type="date" disabled={@is_given_away} value={edit @back}/></label>
      </div>
      <label>
        <input type="checkbox" checked={edit @is_given_away}/>"Give this stint away, and stay home"
      </label>
      match @proposal {
        :ready(swap) => <Preview turn={turn} swap={swap}/>
        :not_ready(problem) => <p class="alert danger" role="alert">{problem}</p>
      }
      <footer>
        <button type="button" on.click={on.close()}>"Cancel"</button>
        <button class="primary" disabled={@proposal is :not_ready(_)}>"Save swap"</button>
      </footer>
    </form>
  </dialog.AlertDialog>
}

fn dates_of(turn: Turn) -> Stint {
  if turn.swap is some(:moved(stint)) { stint } else { turn.usual }
}

fn propose(usual: Stint, out: time.Date?, back: time.Date?) -> Proposal {
  (some(leaves), some(returns)) = (out, back) else return :not_ready("Fill in both dates.")
  swap = swaps.swap_to(usual, leaves.day_number(), returns.day_number()) catch problem {
    return :not_ready(explain(problem))
  }

  :ready(swap)
}

table explain(problem: BadDates) -> Str {
  :backwards => "The flight home has to be on a later day than the flight out."
  :too_long  => "A stint can't be longer than 90 days."
  :too_far   => "That's more than six months from the usual date. Check the year."
}

view Preview(turn: Turn, swap: Swap?) {
  live after = household.history_after_swap(turn.usual.out, swap)
  live drawn_after = planning.as_drawn(@after)
  live bookings = planning.bookings_under(@after)
  live directory = ranking.directory(catalogue.activities, @after.family, browsing.window)
  live changes = directory_changes.changes(catalogue.activities, browsing.directory, @directory)

  // There's room on each side to see that the neighbouring stints stay where they are.
  (was, will_be) = (dates_of(turn), dates_of(Turn { ..turn, swap }))
  margin = household.family.roster.pattern.days_home + 10
  scale = Scale.covering(min(was.out, will_be.out) - margin, max(was.back, will_be.back) + margin)

  <div class="before-and-after">
    <span>"Now"</span>
    <Timeline scale={scale} history={planning.drawn_history} label="The roster now"/>
    <span>"After"</span>
    <Timeline scale={scale} history={@drawn_after} label="The roster after the swap"/>
  </div>
  <PlanEffects after={@bookings} history={@after}/>
  <PlanTotal after={@bookings} history={@after}/>
  <section class="effects">
    <h3>"Sessions together, from each best start"</h3>
    if @changes.is_empty() { <p class="muted">"No activity gains or loses any."</p> }
    <ul>
      for change in @changes key change.activity.id {
        <li>
          "{change.activity.name} "
          <span class={if change.after > change.before { "badge success" } else { "badge danger" }}>
            "{sessions(change.before)} → {sessions(change.after)}"
          </span>
        </li>
      }
    </ul>
  </section>
}

// A planned activity keeps its start date, so a swap can cost it more than the directory shows.
view PlanEffects(after: [Booking], history: History) {
  for effect in fate.effects(planning.bookings, after, history) {
    is_worse = effect.is_for_the_worse()

    <p class="alert" class.success={not is_worse} class.danger={is_worse}>
      <span class="plan-effect">{fate_wording.effect_of_swap(effect)}</span>
      if fate_wording.makeups_at_stake(effect) is some(words) {
        " " <span class="plan-makeups">{words}</span>
      }
    </p>
  }
}

// A swap can move a makeup, and leave each activity's own count as it was.
view PlanTotal(after: [Booking], history: History) {
  if plan.outings(after, history) == planning.outings { return }

  (was, will_be) = (plan.total_sessions(planning.bookings), plan.total_sessions(after))

  <p class="alert" class.success={will_be > was} class.danger={will_be < was}>
    <span class="plan-total">
      "In all, your plan would "
      if was == will_be {
        "still have {was.with_noun("session", "sessions")} together, but its outings would change."
      } else {
        "go from {was.with_noun("session", "sessions")} together to {will_be}."
      }
    </span>
    " "
    <span class="plan-cost">"It would cost {wording.dollars(plan.total_cost(after))}."</span>
  </p>
}

fn sessions(count: Size) -> Text {
  if count == 0 { "dropped" } else { "{count}" }
}
