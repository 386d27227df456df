// Swaps that are entered after their sessions have gone by. On Mondays, the Garden's makeups are at
// 4pm and Robot Workshop's at 5:30, so they can't go to both.
import test_tabs { BrowserTab, css, open_tab }
import ./helpers {
  agenda, block, choose_roster, come_back, day_label, notice, plan_from, reload_plan, sessions, set,
  totals,
}

with test_tabs

fn garden_and_robots(roster: Str, flying_out: Str, robots_from: Str) -> BrowserTab {
  tab = open_tab("/")
  choose_roster(tab, roster)
  set(tab, "Roster", "A day of flying out", "2027-{flying_out}")
  plan_from(tab, "Community Garden Plot", "3 Apr")
  plan_from(tab, "Robot Workshop", robots_from)
  tab
}

fn show_may(tab: BrowserTab) {
  tab.click("Calendar and swaps")
  if not tab.is_visible("May 2027") { tab.click("Earlier") }
}

// Returns what the preview said of the whole plan.
fn swap(tab: BrowserTab, stint: Str, out: Str, back: Str) -> List<Text> {
  show_may(tab)
  tab.click("Swap {stint}")
  tab.type("Fly out", "2027-{out}")
  tab.type("Fly home", "2027-{back}")
  said = tab.texts(css(".plan-total, .plan-cost"))
  tab.click("Save swap")
  tab.click("Our plan")
  said
}

fn put_back(tab: BrowserTab, stint: Str) {
  show_may(tab)
  tab.click("Put back {stint}")
  tab.click("Our plan")
}

// What the calendar says of a day such as "Mon 17 May", after its name for the day.
fn outings_on(tab: BrowserTab, date: Str) -> Text {
  show_may(tab)
  label = day_label(tab, date)
  tab.click("Our plan")
  label.cut_text(". ").1 else ""
}

fn garden_on(tab: BrowserTab, date: Str) -> Text {
  tab.click("Dates for Community Garden Plot")
  (dates, outcomes) = (sessions(tab, :date), sessions(tab, :outcome))
  tab.click("Close")
  outcomes[dates.find(date) else panic("it has a session then")]
}

test "a late swap gives no course the time of a makeup that they went to, and Put back restores it" {
  var tab = garden_and_robots("7 away, 7 home", "03-12", "6 May")
  come_back(edit tab, "05-27 12:00")
  expect totals(tab) == ["9 sessions", "$220"]

  expect swap(tab, "Fri 7 May – Fri 14 May", "05-03", "05-10")
    == ["In all, your plan would go from 9 sessions together to 4.", "It would cost $60."]
  if each(true, false) { reload_plan(tab) }
  expect totals(tab) == ["4 sessions", "$60"]
  expect notice(tab, "robots").starts_with("This start can't be done")
  expect tab.name_of(css(".booking[data-id=garden] .timeline"))
    == "Days together: 5 Apr, 19 Apr, 15 May and 31 May"
  expect outings_on(tab, "Mon 17 May") == ""

  put_back(tab, "Fri 7 May – Fri 14 May")
  for _ in 0..2 {
    expect totals(tab) == ["9 sessions", "$220"]
    expect outings_on(tab, "Mon 17 May") == "Robot Workshop at 5:30pm"
    expect agenda(tab, :date) == ["Mon 31 May", "Thu 3 Jun", "Thu 17 Jun"]
    reload_plan(tab)
  }
}

test "a course that never had an outing takes no time from a makeup that a late swap opens up" {
  var tab = garden_and_robots("14 away, 14 home", "03-09", "29 Apr")
  block(tab, "04-29")
  come_back(edit tab, "06-15 12:00")
  expect notice(tab, "robots").starts_with("This start can't be done")

  expect swap(tab, "Tue 4 May – Tue 18 May", "05-09", "05-23") == [
    "In all, your plan would still have 10 sessions together, but its outings would change.",
    "It would cost $60.",
  ]

  expect totals(tab) == ["10 sessions", "$60"]
  expect garden_on(tab, "Sat 22 May").starts_with("Made up on Mon 31 May at 4pm")

  put_back(tab, "Tue 4 May – Tue 18 May")
  expect totals(tab) == ["10 sessions", "$60"] and garden_on(tab, "Sat 22 May") == "Together"
  expect garden_on(tab, "Sat 15 May").starts_with("Made up on Mon 24 May")
  expect outings_on(tab, "Mon 31 May") == ""
}

test "a course that comes back doesn't get a time that the plan has since given to another" {
  // Robot Workshop's makeups would be on 24 and 31 May, but he's late home for its first session.
  var tab = garden_and_robots("14 away, 14 home", "03-09", "29 Apr")
  tab.click("Put Robot Workshop up")
  _ = swap(tab, "Tue 6 Apr – Tue 20 Apr", "04-06", "04-29")
  come_back(edit tab, "06-15 12:00")
  _ = swap(tab, "Tue 4 May – Tue 18 May", "05-09", "05-23")
  expect outings_on(tab, "Mon 31 May") == "Community Garden Plot at 4pm"

  put_back(tab, "Tue 6 Apr – Tue 20 Apr")
  expect not notice(tab, "robots").starts_with("This start can't be done")
  expect outings_on(tab, "Mon 31 May") == "Community Garden Plot at 4pm"
}
