// Three months of the roster at a time.
import icons { Icon }
import time { YearMonth }
import ../rules/calendar { date_of }
import ../state/today
import ./blocked_days { BlockedDays }
import ./months { Months }
import ./stints { Stints }

const months_shown = 3

pub view RosterCalendar() {
  var months_ahead = 0
  live months = List.filled_by(months_shown, i => month_from_now(@months_ahead + i))

  <div class="stack">
    <div class="row">
      <button on.click={@months_ahead -= months_shown}>
        <Icon name={icons.chevron_left}/>"Earlier"
      </button>
      <button class="end" on.click={@months_ahead += months_shown}>
        "Later" <Icon name={icons.chevron_right}/>
      </button>
    </div>
    <Months months={@months}/>
    <BlockedDays/>
    <Stints
      first={@months[0].first_day().day_number()}
      last={@months[months_shown - 1].last_day().day_number()}
    />
  </div>
}

fn month_from_now(months: Int) -> YearMonth {
  date_of(today.day).year_month().plus_months(months) else panic("that's outside the calendar")
}
