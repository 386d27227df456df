import test_tabs { css, open_tab, role }
import ./helpers { enter, figures, is_listed, unfold }

with test_tabs

const example_note = "This is an example. Change it to yours, and it's kept in this browser."

test "with no recovery day, Wednesdays open up, and that's kept after a reload" {
  tab = open_tab("/")
  expect not is_listed(tab, "woodwork") and tab.is_visible(example_note)
  enter(tab, "Recovery days", "0")
  tab.reload()
  expect figures(tab, "woodwork") == "3 of 6, $50, Wed 3 Mar"
  expect tab.is_visible("14 away, 7 home, 0 to recover") and not tab.is_visible(example_note)
}

test "the roster can be picked or typed" {
  tab = open_tab("/")

  // From 5 January, a week on and a week off has him home on the Sundays of 14 and 28 March.
  tab.click("7 away, 7 home")
  expect figures(tab, "birds") == "6 of 6, Free, Sun 14 Mar"

  // The count's other starts are 11 April and 9 May, so a week later he misses all of them.
  enter(tab, "A day of flying out", "2027-01-12")
  expect not is_listed(tab, "birds")
  enter(tab, "Days away", "1")
  enter(tab, "Days home", "6")
  expect figures(tab, "running") == "12 of 12, $0.83, Sun 7 Mar"
}

test "a number that makes no sense isn't saved" {
  tab = open_tab("/")
  for typed in ["0", "91", "-3", "2.5", ""] { enter(tab, "Days away", typed) }
  enter(tab, "A day of flying out", "")
  tab.reload()
  expect tab.value("Days away") == "14" and tab.is_visible(example_note)
}

test "chess on a Tuesday fits before a late flight out, to the minute" {
  tab = open_tab("/")
  unfold(tab, "Flights")
  enter(tab, "Flight out leaves", "20:00")
  enter(tab, "Minutes before", "160")
  expect figures(tab, "chess") == "3 of 10, $9, Tue 2 Mar"
  expect tab.is_visible("Out at 8pm, back at 6:30pm")
  expect tab.has_text(css(".door-to-door"), "house at 5:20pm and is back in at 7:15pm.")
  enter(tab, "Minutes before", "161")
  expect not is_listed(tab, "chess")
}

test "it also fits after an early flight home" {
  tab = open_tab("/")
  enter(tab, "Recovery days", "0")
  unfold(tab, "Flights")
  enter(tab, "Flight home lands", "14:00")
  enter(tab, "Minutes after", "115")
  expect is_listed(tab, "chess")
  enter(tab, "Minutes after", "116")
  expect not is_listed(tab, "chess")
}

test "each school day has its own hours" {
  tab = open_tab("/")
  unfold(tab, "School")
  expect is_listed(tab, "robots") and not is_listed(tab, "riding")
  enter(tab, "Thursday finishes", "15:06")
  enter(tab, "Friday finishes", "14:55")
  expect not is_listed(tab, "robots") and is_listed(tab, "riding")

  tab.click("Use Monday's hours all week")
  expect tab.value("Friday finishes") == "15:00" and not is_listed(tab, "riding")
  tab.click("School on Friday")
  expect is_listed(tab, "riding") and tab.is_visible("4 days a week in term")
  enter(tab, "Minutes between home and school", "16")
  expect not is_listed(tab, "robots")
}

test "school hours that are the wrong way round wait until they're mended" {
  tab = open_tab("/")
  unfold(tab, "School")
  enter(tab, "Thursday starts", "16:00")
  expect tab.has_text(role(:alert), "isn't saved yet") and is_listed(tab, "robots")
  enter(tab, "Thursday finishes", "18:00")
  expect tab.count(css(".day [role=alert]")) == 0 and not is_listed(tab, "robots")
}

test "a day off stays off until it's ticked again, and then has sensible hours" {
  tab = open_tab("/")
  unfold(tab, "School")
  enter(tab, "Friday starts", "16:00")
  tab.click("School on Friday")
  enter(tab, "Monday finishes", "14:00")
  tab.click("Use Monday's hours all week")
  expect tab.is_visible("4 days a week in term") and is_listed(tab, "riding")

  tab.click("School on Friday")
  expect (tab.value("Friday starts"), tab.value("Friday finishes")) == ("08:45", "15:00")
  expect tab.is_visible("5 days a week in term") and not is_listed(tab, "riding")
}

test "names can be changed or left blank, and living further out costs sessions" {
  tab = open_tab("/")
  unfold(tab, "Names and travel")
  tab.type("Who flies", "Mum ")
  tab.type("Who's at school", " ")
  expect tab.is_visible("Mum and Child")
  enter(tab, "Extra minutes on each trip", "6")
  expect not is_listed(tab, "robots")
}

test "changes made in two tabs both last" {
  (one, other) = (open_tab("/"), open_tab("/"))
  enter(one, "Days away", "10")
  enter(other, "Recovery days", "2")
  expect one.is_visible("10 away, 7 home, 2 to recover")
}

test "saved text that breaks the rules gives the example, and says so" {
  tab = open_tab("/")
  enter(tab, "Days away", "10")
  saved = tab.stored(:local, "household") else panic("nothing was saved")
  tab.store(:local, "household", saved.replace(`"days_away":10`, `"days_away":0`))
  tab.reload()
  expect tab.value("Days away") == "14" and tab.has_text(css(".family"), "couldn't be read")
}
