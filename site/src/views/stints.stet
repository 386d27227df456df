// The stints on the calendar, each of which can be swapped.
import icons { Icon }
import ../rules/calendar { Day }
import ../rules/swaps
import ../rules/turns { Turn }
import ../state/household
import ../state/planning
import ../wording
import ./swap_dialog { SwapDialog }

pub view Stints(first: Day, last: Day) {
  var swapping: Turn? = none
  live listed = turns.listing(planning.drawn_history, first, last)

  <section class="stints panel">
    <h2>"Stints"</h2>
    <p class="muted">
      "A swap changes that stint's dates alone. The rest of the roster stays where it is."
    </p>
    <ul class="list" tabindex="-1">
      for turn in @listed.current key turn.usual.out {
        <StintRow turn={turn} on.swap={@swapping = turn}/>
      }
    </ul>
    if not @listed.earlier.is_empty() {
      <h3>"Before the roster changed"</h3>
      <p class="muted">
        "Up to the change, the calendar and the plan go by these stints, and not by today's pattern."
      </p>
      <ul class="earlier list" tabindex="-1">
        for turn in @listed.earlier key turn {
          <StintRow turn={turn} on.swap={@swapping = turn}/>
        }
      </ul>
    }
    if @swapping is some(turn) { <SwapDialog turn={turn} on.close={@swapping = none}/> }
  </section>
}

view StintRow(turn: Turn, on.swap) {
  usual = wording.stint(turn.usual)

  <li>
    <div class="dates">
      match turn.swap {
        none => <strong>{usual}</strong>
        some(:moved(stint)) => {
          <strong>{wording.stint(stint)}</strong>
          <small>"Swapped from {usual}"</small>
        }
        some(:given_away) => {
          <strong>"Staying home"</strong>
          <small>"Gave away {usual}"</small>
        }
      }
    </div>
    if turn.swap is not none {
      <button
        class="ghost"
        aria-label="Put back {usual}"
        on.click={household.swap(turn.usual.out, none)}
      >
        "Put back"
      </button>
    }
    <button aria-label="Swap {usual}" on.click={on.swap()}>
      <Icon name={icons.arrow_left_right}/>"Swap"
    </button>
  </li>
}

// This shows on every tab, since a swap that isn't counted changes every figure.
pub view StraySwaps() {
  for day in swaps.stray_swaps(household.family.roster) {
    rosters = planning.drawn_history.earlier.map(it => it.family.roster)
    counted_once = rosters.any(it => it.pattern.flies_out_on(day) and it.swaps.has(day))

    <div class="stray alert warning" role="alert">
      <p>
        "You swapped a stint from {wording.date_and_year(day)}, but the roster no longer has one then. "
        if counted_once {
          "That swap only counts up to the change of roster, and forgetting it won't alter that."
        } else {
          "That swap isn't being counted."
        }
      </p>
      <button
        class="small"
        aria-label="Forget the swap from {wording.date(day)}"
        on.click={household.forget_swap(day)}
      >
        "Forget it"
      </button>
    </div>
  }
}
