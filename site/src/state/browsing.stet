// The directory as it stands for this family, and the part of it that they've asked to see.
import text_search
import ../catalogue/catalogue
import ../rules/activity { Activity, Kind }
import ../rules/ranking { Order, Window }
import ./household
import ./today

pub table Horizon | label: Str | weeks: Int {
  six_weeks       | "6 weeks"  | 6
  three_months    | "3 months" | 13
  six_months      | "6 months" | 26
}

pub data Filters { search: Text = "", kind: Kind? = none, least_shared: Int = 1 }

pub var filters = Filters {}
pub var order = Order.most_sessions
pub var horizon = Horizon.three_months

// Today's sessions may be over already, so the soonest start is tomorrow.
pub live window = Window { first: today.day + 1, last: today.day + 7 * @horizon.weeks }

pub live directory = ranking.directory(catalogue.activities, household.family, @window)

pub live shown = ranking.ranked(
  @directory.matches.filter(found => @filters.allow(found.activity)),
  @order,
  @filters.least_shared,
)

pub live dropped = @directory.dropped.filter(activity => @filters.allow(activity))

pub fn set_filters(take chosen: Filters) { @filters = chosen }

pub fn set_order(chosen: Order) { @order = chosen }

pub fn set_horizon(chosen: Horizon) { @horizon = chosen }

fn Filters.allow(self, activity: Activity) -> Bool {
  days = activity.timetable.weekdays.map(day => "{day.label}s").join(" ")
  words = "{activity.name} {activity.venue} {activity.about} {days}"
  (@kind is none or @kind == activity.kind) and text_search.contains(words, @search.trim())
}
