// Swaps that are entered after their sessions have gone by. On Mondays, the Garden's makeups are at
// 4pm and Robot Workshop's at 5:30, so they can't go to both.
import test_tabs { BrowserTab, css, open_tab }
import ./helpers {
  agenda, begin_swap, block, choose_roster, come_back, confirm_swap, day_label, notice, plan_from,
  put_back, reload_plan, sessions, set, swap, swap_preview, totals,
}

with test_tabs

fn garden_and_robots(roster: Str, flying_out: Str, robots_from: Str) -> BrowserTab {
  tab = open_tab("/")
  choose_roster(tab, roster)
  set(tab, "Roster", "A day of flying out", "2027-{flying_out}")
  plan_from(tab, "Community Garden Plot", "3 Apr")
  plan_from(tab, "Robot Workshop", robots_from)
  tab
}

fn show_may(tab: BrowserTab) {
  tab.click("Calendar and swaps")
  if not tab.is_visible("May 2027") { tab.click("Earlier") }
}

// What the calendar says of a day such as "Mon 17 May", after its name for the day.
fn outings_on(tab: BrowserTab, date: Str) -> Text {
  show_may(tab)
  label = day_label(tab, date)
  tab.click("Our plan")
  label.cut_text(". ").1 else ""
}

fn garden_on(tab: BrowserTab, date: Str) -> Text {
  tab.click("Dates for Community Garden Plot")
  (dates, outcomes) = (sessions(tab, :date), sessions(tab, :outcome))
  tab.click("Close")
  outcomes[dates.find(date) else panic("it has a session then")]
}

test "a late swap gives no course the time of a makeup that they went to, and Put back restores it" {
  var tab = garden_and_robots("7 away, 7 home", "03-12", "6 May")
  come_back(edit tab, "05-27 12:00")
  expect totals(tab) == ["9 sessions", "$220"]

  begin_swap(tab, "Fri 7 May – Fri 14 May", out: "05-03", back: "05-10")
  expect swap_preview(tab)
    == ["In all, your plan would go from 9 sessions together to 4.", "It would cost $60."]
  confirm_swap(tab)
  if each(true, false) { reload_plan(tab) }
  expect totals(tab) == ["4 sessions", "$60"]
  expect notice(tab, "robots").starts_with("This start can't be done")
  expect tab.name_of(css(".booking[data-id=garden] .timeline"))
    == "Days together: 5 Apr, 19 Apr, 15 May and 31 May"
  expect outings_on(tab, "Mon 17 May") == ""

  put_back(tab, "Fri 7 May – Fri 14 May")
  tab.click("Our plan")
  for _ in 0..2 {
    expect totals(tab) == ["9 sessions", "$220"]
    expect outings_on(tab, "Mon 17 May") == "Robot Workshop at 5:30pm"
    expect agenda(tab, :date) == ["Mon 31 May", "Thu 3 Jun", "Thu 17 Jun"]
    reload_plan(tab)
  }
}

test "a course that never had an outing takes no time from a makeup that a late swap opens up" {
  var tab = garden_and_robots("14 away, 14 home", "03-09", "29 Apr")
  block(tab, "04-29")
  come_back(edit tab, "06-15 12:00")
  expect notice(tab, "robots").starts_with("This start can't be done")

  show_may(tab)
  begin_swap(tab, "Tue 4 May – Tue 18 May", out: "05-09", back: "05-23")
  expect swap_preview(tab) == [
    "In all, your plan would still have 10 sessions together, but its outings would change.",
    "It would cost $60.",
  ]
  confirm_swap(tab)
  expect totals(tab) == ["10 sessions", "$60"]
  expect garden_on(tab, "Sat 22 May").starts_with("Made up on Mon 31 May at 4pm")

  show_may(tab)
  put_back(tab, "Tue 4 May – Tue 18 May")
  tab.click("Our plan")
  expect totals(tab) == ["10 sessions", "$60"] and garden_on(tab, "Sat 22 May") == "Together"
  expect garden_on(tab, "Sat 15 May").starts_with("Made up on Mon 24 May")
  expect outings_on(tab, "Mon 31 May") == ""
}

test "a course that comes back doesn't get a time that the plan has since given to another" {
  // Robot Workshop's makeups would be on 24 and 31 May, but he's late home for its first session.
  var tab = garden_and_robots("14 away, 14 home", "03-09", "29 Apr")
  tab.click("Put Robot Workshop up")
  swap(tab, "Tue 6 Apr – Tue 20 Apr", out: "04-06", back: "04-29")
  come_back(edit tab, "06-15 12:00")
  show_may(tab)
  swap(tab, "Tue 4 May – Tue 18 May", out: "05-09", back: "05-23")
  expect outings_on(tab, "Mon 31 May") == "Community Garden Plot at 4pm"

  show_may(tab)
  put_back(tab, "Tue 6 Apr – Tue 20 Apr")
  tab.click("Our plan")
  expect not notice(tab, "robots").starts_with("This start can't be done")
  expect outings_on(tab, "Mon 31 May") == "Community Garden Plot at 4pm"
}
