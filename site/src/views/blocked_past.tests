// Blocking a day, clearing it or changing its note leaves each session that has started as it was.
import test_tabs { BrowserTab, css, open_tab }
import ./helpers {
  block, clear, come_back, give_away, open_course, outcomes, plan_from, reload_plan, set, totals,
}

with test_tabs

// Climbing is on Fridays at 6:30pm, and this counts from 0 for 5 March.
fn climb(tab: BrowserTab, week: Int) -> Text {
  reload_plan(tab)
  outcomes(tab, "Climbing Buddies")[week]
}

test "blocking today takes a session only until the minute that it starts" {
  (time, outcome) = each(
    ("03-26 18:29", "Missed: the day is blocked out"),
    ("03-26 18:30", "Together"),
    ("03-26 23:59", "Together"),
  )

  var tab = open_course("climbing", "03-05")
  come_back(edit tab, time)
  block(tab, "03-26")
  expect tab.texts(css(".day.blocked")) == ["26"] and climb(tab, 3) == outcome
}

test "clearing a day gives back a session only until the minute that it starts" {
  (time, outcome) = each(
    ("03-26 18:29", "Together"),
    ("03-26 18:30", "Missed: the day is blocked out (Party)"),
    ("04-20 12:00", "Missed: the day is blocked out (Party)"),
  )

  var tab = open_course("climbing", "03-05")
  block(tab, "03-26", note: "Party")
  come_back(edit tab, time)
  clear(tab, "03-26")
  expect tab.count(css(".day.blocked, .blocked-days li")) == 0 and climb(tab, 3) == outcome
}

test "a new note is only for the sessions that haven't started" {
  var tab = open_tab("/")
  plan_from(tab, "Climbing Buddies", "5 Mar")
  plan_from(tab, "Stargazing Nights", "5 Mar")
  block(tab, "03-26", note: "Party")
  come_back(edit tab, "03-26 19:00")
  block(tab, "03-26", note: "Wedding")
  expect climb(tab, 3) == "Missed: the day is blocked out (Party)"
  expect outcomes(tab, "Stargazing Nights")[1] == "Missed: the day is blocked out (Wedding)"

  // The rest of the evening is free once the day is cleared.
  clear(tab, "03-26")
  expect climb(tab, 3) == "Missed: the day is blocked out (Party)"
  expect outcomes(tab, "Stargazing Nights")[1] == "Together"
}

test "a course whose compulsory session went by on a blocked day doesn't come back" {
  var tab = open_tab("/")
  plan_from(tab, "Climbing Buddies", "5 Mar")
  plan_from(tab, "Stargazing Nights", "5 Mar")
  block(tab, "03-05")
  come_back(edit tab, "03-06 12:00")
  clear(tab, "03-05")
  tab.click("Our plan")
  expect totals(tab) == ["2 sessions", "$48"] and tab.count(css(".toast")) == 0
}

test "a late swap opens up no session that was blocked when it started, even once it's cleared" {
  var tab = open_course("climbing", "03-05")
  block(tab, "03-12", note: "Party")
  come_back(edit tab, "03-29 12:00")
  if each(true, false) { clear(tab, "03-12") }
  give_away(tab, "Tue 9 Mar – Tue 23 Mar")
  expect climb(tab, 1) == "Missed: the day is blocked out (Party)"
  expect totals(tab) == ["5 sessions", "$115"]
}

test "Undo brings a course back under the days that have been blocked since" {
  tab = open_course("climbing", "03-05")
  tab.click("Remove Climbing Buddies")
  block(tab, "03-26")
  tab.click("Undo")
  expect climb(tab, 3) == "Missed: the day is blocked out" and totals(tab) == ["3 sessions", "$87"]
}

test "of two courses that can't be done, neither takes the other's time, and one can come back" {
  // Sailing's compulsory Sundays are 16 and 23 May, and the weekend begins on the 15th.
  var tab = open_tab("/")
  set(tab, "Roster", "Days home", "60")
  plan_from(tab, "Bushcraft Weekend", "15 May")
  plan_from(tab, "Learn to Sail a Dinghy", "16 May")
  block(tab, "05-15")
  block(tab, "05-23")
  come_back(edit tab, "05-17 12:00")
  expect outcomes(tab, "Learn to Sail a Dinghy")[0] == "Together"
  clear(tab, "05-23")
  for _ in 0..2 {
    tab.click("Our plan")
    expect totals(tab)[1] == "$380" and outcomes(tab, "Bushcraft Weekend")[1] == "Together"
    block(tab, "12-25")
  }
}

test "a course that comes back with no room keeps what it showed, and counts it once there's room" {
  // Sailing's compulsory Sundays are 9 and 16 May, and the weekend wants the second.
  var tab = open_tab("/")
  set(tab, "Roster", "Days home", "60")
  plan_from(tab, "Bushcraft Weekend", "15 May")
  plan_from(tab, "Learn to Sail a Dinghy", "9 May")
  block(tab, "05-16")
  come_back(edit tab, "05-10 12:00")
  clear(tab, "05-16")
  tab.click("Our plan")
  expect totals(tab)[1] == "$110" and outcomes(tab, "Learn to Sail a Dinghy")[0] == "Together"
  tab.click("Remove Bushcraft Weekend")
  expect totals(tab)[1] == "$380"
}
