// The activities that the family could do, best first.
import ../catalogue/catalogue
import ../rules/activity { Kind }
import ../rules/ranking { Order }
import ../state/browsing { Filters, Horizon }
import ./dropped { Dropped }
import ./match_card { MatchCard }

const most_to_ask_for = 12

pub view Directory() {
  (shown, fitting) = (browsing.shown.size, browsing.directory.matches.size)

  <div class="stack">
    <Toolbar/>
    <div class="row count">
      <p role="status">
        "{fitting} of {catalogue.activities.size} activities can work with this roster."
        if shown < fitting { " Your filters leave {shown}." }
      </p>
      if browsing.filters != Filters {} {
        <button class="link" on.click={browsing.set_filters(Filters {})}>"Clear filters"</button>
      }
    </div>
    if fitting == 0 {
      <p class="empty">
        "Nothing fits. Try a later start, or check the roster and the school hours."
      </p>
    } else if shown == 0 {
      <p class="empty">
        "Nothing gets past these filters. Try asking for fewer sessions, or clear them."
      </p>
    }
    <ol class="cards" aria-label="Ranked activities">
      for i, found in browsing.shown key found.activity.id {
        <MatchCard rank={i + 1} found={found}/>
      }
    </ol>
    <Dropped/>
  </div>
}

view Toolbar() {
  filters = browsing.filters

  <div class="toolbar">
    <label class="least">
      <span>
        "At least " <strong>{filters.least_shared.with_noun("session", "sessions")}</strong>
      </span>
      <input
        type="range"
        aria-label="Fewest sessions together"
        min="1"
        max={most_to_ask_for}
        value={filters.least_shared}
        on.input={browsing.set_filters(Filters { ..browsing.filters, least_shared: value })}
      />
    </label>
    <label>
      "Search"
      <input
        type="search"
        placeholder="Name or day"
        value={filters.search}
        on.input={browsing.set_filters(Filters { ..browsing.filters, search: value })}
      />
    </label>
    <label>
      "Kind"
      <select
        value={filters.kind}
        on.change={browsing.set_filters(Filters { ..browsing.filters, kind: value })}
      >
        <option value="">"Anything"</option>
        for kind in Kind.all { <option value={kind.name}>{kind.plural}</option> }
      </select>
    </label>
    <label>
      "Start within"
      <select value={browsing.horizon} on.change={browsing.set_horizon(value)}>
        for horizon in Horizon.all { <option value={horizon.name}>{horizon.label}</option> }
      </select>
    </label>
    <label class="order">
      "Rank by"
      <select value={browsing.order} on.change={browsing.set_order(value)}>
        for order in Order.all { <option value={order.name}>{order.label}</option> }
      </select>
    </label>
  </div>
}
