// Undoing a move or a removal, with Climbing under way and the roster changed since it began.
import test_tabs { BrowserTab, css, open_tab, wait }
import ./helpers { choose_roster, come_back, days_together, open_course, set, totals }

with test_tabs

const six_dates = "5 Mar, 26 Mar, 9 Apr, 23 Apr, 7 May and 21 May"

fn under_way() -> BrowserTab {
  var tab = open_course("climbing", "03-05")
  come_back(edit tab, "03-29 12:00")
  choose_roster(tab, "8 away, 6 home")
  tab
}

// Adds it from a start such as "9 Apr", or moves it there.
fn choose(tab: BrowserTab, start: Str) {
  tab.click("Activities")
  tab.click("Climbing Buddies")
  tab.click(css(".start[aria-label^='Fri {start}:']"))
  tab.click(css("dialog .plan"))
  tab.click("Close")
  tab.click("Our plan")
}

test "a move can be undone, as a removal can, and the course comes back with its past" {
  tab = under_way()
  tab.click("Dates for Climbing Buddies")
  tab.click("Fri 9 Apr: 6 together, the best")
  tab.click("Move our plan to this start")
  expect tab.has_text(css(".booking"), "From Fri 9 Apr")
  tab.click("Undo")
  tab.click("Close")
  expect tab.has_text(css(".booking"), "From Fri 5 Mar") and days_together(tab) == six_dates

  tab.click("Remove Climbing Buddies")
  tab.click("Undo")
  expect tab.has_text(css(".booking"), "From Fri 5 Mar") and days_together(tab) == six_dates
}

test "its past is kept even if the details change while it's out of the plan" {
  tab = under_way()
  if each(true, false) { choose(tab, "9 Apr") } else { tab.click("Remove Climbing Buddies") }
  set(tab, "Roster", "Recovery days", "3")
  tab.click("Undo")
  expect totals(tab) == ["2 sessions", "$73"] and days_together(tab) == "5 Mar and 26 Mar"
}
