// What blocked days do to the directory and the plan.
import test_tabs { BrowserTab, css, open_tab }
import ./helpers {
  agenda, begin_swap, block, clear, downloaded, figures, notice, outcomes, plan_from, set,
  swap_preview, totals, why_dropped,
}

with test_tabs

// The toasts without their buttons, newest first.
fn said(tab: BrowserTab) -> List<Text> { tab.texts(css(".toast")).map(it => it.replace(" ×", "")) }

fn plan_totals(tab: BrowserTab) -> List<Text> {
  tab.click("Our plan")
  totals(tab)
}

test "a session on a blocked day is missed, with the note, until the day is cleared" {
  tab = open_tab("/")
  plan_from(tab, "Climbing Buddies", "5 Mar")
  expect totals(tab) == ["4 sessions", "$101"]
  block(tab, "03-26", note: "Nan's 70th")
  expect said(tab) == ["Blocked out Fri 26 Mar. Our plan now has 3 sessions for $87."]
  for _ in 0..2 {
    expect plan_totals(tab) == ["3 sessions", "$87"]
    expect outcomes(tab, "Climbing Buddies")[3] == "Missed: the day is blocked out (Nan's 70th)"
    expect agenda(tab, :date) == ["Fri 5 Mar", "Fri 16 Apr", "Fri 7 May"]
    expect downloaded(tab, "DTSTART")
      == ["DTSTART:20270305T183000", "DTSTART:20270416T183000", "DTSTART:20270507T183000"]
    tab.click("Calendar and swaps")
    expect tab.name_of(css(".day.blocked"))
      == "Fri 26 Mar: Home and rested, blocked out (Nan's 70th)"
    tab.reload()
  }

  clear(tab, "03-26")
  expect said(tab) == ["Cleared Fri 26 Mar. Our plan now has 4 sessions for $101."]
  expect plan_totals(tab) == ["4 sessions", "$101"]
}

test "it's made up if the policy allows, but not on another blocked day" {
  tab = open_tab("/")
  tab.click("14 away, 14 home")
  plan_from(tab, "Pottery for Two", "20 Mar")
  expect totals(tab) == ["6 sessions", "$240"]
  block(tab, "03-27")
  expect said(tab) == [
    "Blocked out Sat 27 Mar. Our plan still has 6 sessions for $240, but its outings have changed.",
  ]

  expect plan_totals(tab) == ["6 sessions", "$240"]
  expect outcomes(tab, "Pottery for Two")[1]
    == "Made up on Sun 28 Mar at 2pm, as the day is blocked out"
  block(tab, "03-28")
  expect said(tab)[0] == "Blocked out Sun 28 Mar. Our plan now has 5 sessions for $240."
  expect plan_totals(tab) == ["5 sessions", "$240"]
  expect outcomes(tab, "Pottery for Two")[1] == "Missed: the day is blocked out"
}

test "it's refunded if the policy allows" {
  // He's home for all nine Sundays, so nothing was refunded before.
  tab = open_tab("/")
  set(tab, "Roster", "Days home", "90")
  plan_from(tab, "Archery Pairs", "9 May")
  expect totals(tab) == ["9 sessions", "$198"]
  block(tab, "05-16")
  expect said(tab) == ["Blocked out Sun 16 May. Our plan now has 8 sessions for $183."]
}

test "the directory goes by blocked days, and the overview doesn't" {
  tab = open_tab("/")
  block(tab, "03-27", note: "Wedding")
  expect said(tab) == []
  expect why_dropped(tab, "fossils").starts_with(
    "Every start in the next 3 months misses the compulsory session: Dad is away, or the day is blocked out."
  )

  expect figures(tab, "pottery") == "5 of 8, $48, Sat 8 May"
  expect tab.texts(css(".overview em")) == ["25 whole days", "5 weekends"]

  // Sailing would be dropped even with its first Sunday.
  block(tab, "05-09")
  expect why_dropped(tab, "sailing")
    == "Every start in the next 3 months misses a compulsory session: Dad is away."
}

test "a course whose compulsory session is blocked takes no time, until the day is cleared" {
  tab = open_tab("/")
  plan_from(tab, "Climbing Buddies", "5 Mar")
  plan_from(tab, "Stargazing Nights", "5 Mar")
  block(tab, "03-05")
  expect plan_totals(tab) == ["2 sessions", "$48"]
    and agenda(tab, :date) == ["Fri 26 Mar", "Fri 16 Apr"]
  expect notice(tab, "climbing")
    == "This start can't be done: the compulsory session on Fri 5 Mar would be missed."

  // It's shown as it would be if the roster had taken that session.
  expect outcomes(tab, "Climbing Buddies").filter(it => it != "Missed: Dad is away") == [
    "Missed: the day is blocked out", "Missed: you're at Stargazing Nights",
    "Missed: you're at Stargazing Nights", "Together",
  ]

  clear(tab, "03-05")
  expect plan_totals(tab) == ["4 sessions", "$101"]
}

test "the roster stays the reason until a swap frees the day" {
  tab = open_tab("/")
  plan_from(tab, "Climbing Buddies", "5 Mar")
  block(tab, "03-12")
  expect said(tab) == [] and plan_totals(tab) == ["4 sessions", "$101"]
  expect outcomes(tab, "Climbing Buddies")[1] == "Missed: Dad is away"

  begin_swap(tab, "Tue 9 Mar – Tue 23 Mar")
  tab.click("Give this stint away, and stay home")
  expect swap_preview(tab)
    == ["In all, your plan would go from 4 sessions together to 5.", "It would cost $115."]
  tab.click("Save swap")
  expect plan_totals(tab) == ["5 sessions", "$115"]
  expect outcomes(tab, "Climbing Buddies")[1..3] == ["Missed: the day is blocked out", "Together"]
}

test "an outing that would get home after midnight is missed if the next day is blocked" {
  // Stargazing ends at 9:30pm, and is 35 minutes away.
  (extra, outcome) = each(("115", "Together"), ("116", "Missed: the day is blocked out (Wedding)"))
  tab = open_tab("/")
  set(tab, "Names and travel", "Extra minutes on each trip", extra)
  plan_from(tab, "Stargazing Nights", "5 Mar")
  block(tab, "03-27", note: "Wedding")
  tab.click("Our plan")
  expect outcomes(tab, "Stargazing Nights")[1] == outcome
}
