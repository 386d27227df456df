// Which stints are listed once the roster has changed. On 8/6 he flies out on 2, 16 and 30 March.
import test_tabs { BrowserTab, css, open_tab }
import ./helpers {
  begin_swap, choose_roster, come_back, day_label, give_away, notice, open_course, plan_from,
  put_back, stints, totals,
}

with test_tabs

const from_30_march: List<Text> = [
  "Tue 30 Mar – Wed 7 Apr", "Tue 13 Apr – Wed 21 Apr", "Tue 27 Apr – Wed 5 May",
  "Tue 11 May – Wed 19 May", "Tue 25 May – Wed 2 Jun",
]

const on_14_and_7: List<Text> = ["Tue 16 Feb – Tue 2 Mar", "Tue 9 Mar – Tue 23 Mar"]

// The stint of 9 March is given away, and that's forgotten while the roster is 8/6.
fn forgotten_at(time: Str) -> BrowserTab {
  var tab = open_tab("/")
  give_away(tab, "Tue 9 Mar – Tue 23 Mar")
  plan_from(tab, "Climbing Buddies", "12 Mar")
  come_back(edit tab, time)
  choose_roster(tab, "8 away, 6 home")
  tab.click("Forget the swap from Tue 9 Mar")
  choose_roster(tab, "14 away, 7 home")
  tab.reload()
  tab
}

test "a forgotten swap that still counts is listed with its stint, and can be put back" {
  tab = forgotten_at("03-29 12:00")
  tab.click("Calendar and swaps")
  expect not stints(tab).has("Tue 9 Mar – Tue 23 Mar")
  expect tab.texts(css(".stints small")) == ["Gave away Tue 9 Mar – Tue 23 Mar"]
  if each(true, false) {
    begin_swap(tab, "Tue 9 Mar – Tue 23 Mar")
    expect tab.is_checked("Give this stint away, and stay home")
    tab.click("Save swap")
  }

  tab.click("Our plan")
  expect totals(tab) == ["6 sessions", "$129"]
  put_back(tab, "Tue 9 Mar – Tue 23 Mar")
  expect day_label(tab, "Fri 12 Mar") == "Fri 12 Mar: Away"
  tab.click("Our plan")
  expect notice(tab, "climbing").starts_with("This start can't be done")
}

test "a new pattern's stints are listed from the one that's under way at the change" {
  // He'd land on the 24th, and recover on the 25th.
  (time, is_under_way) = each(
    ("03-20 12:00", true),
    ("03-25 12:00", true),
    ("03-26 12:00", false),
    ("03-29 12:00", false),
  )

  var tab = open_course("climbing", "03-05")
  come_back(edit tab, time)
  choose_roster(tab, "8 away, 6 home")
  under_way: List<Text> = if is_under_way { ["Tue 16 Mar – Wed 24 Mar"] } else { [] }
  tab.click("Calendar and swaps")
  expect stints(tab) == under_way + from_30_march + on_14_and_7
}

test "with nothing planned, just the new pattern's stints are listed" {
  var tab = open_tab("/")
  come_back(edit tab, "03-29 12:00")
  choose_roster(tab, "8 away, 6 home")
  in_march: List<Text> = ["Tue 2 Mar – Wed 10 Mar", "Tue 16 Mar – Wed 24 Mar"]
  tab.click("Calendar and swaps")
  expect stints(tab) == in_march + from_30_march
}

test "a stint is listed both ways if a forgotten swap counts for only part of it" {
  tab = forgotten_at("03-15 12:00")
  tab.click("Calendar and swaps")
  expect stints(tab).count(it => it == "Tue 9 Mar – Tue 23 Mar") == 1
  expect tab.texts(css(".earlier small")) == ["Gave away Tue 9 Mar – Tue 23 Mar"]
  expect ["Fri 12 Mar", "Fri 19 Mar"].map(
    date => tab.attribute(css(".day[aria-label^='{date}:']"), "data-day") else ""
  ) == ["home", "away"]
}
