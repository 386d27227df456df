import test_tabs { BrowserTab, css, open_tab }
import ./helpers {
  come_back, confirm, figures, heading, look_at, plan_from, preview, ranked_names, totals,
}

with test_tabs

fn open_from_directory(tab: BrowserTab, name: Str) {
  tab.click("Activities")
  tab.click(name)
}

fn with_climbing() -> BrowserTab {
  tab = open_tab("/")
  plan_from(tab, "Climbing Buddies", "5 Mar")
  tab
}

test "the details give the plan's sessions for each start, and open on the best with the plan" {
  tab = with_climbing()
  open_from_directory(tab, "Stargazing Nights")
  expect tab.texts(css(".start .count")).map(it => it.replace("Plan: ", "")).join(" ")
    == "4 4 4 4 4 4 5 4 4 6 4 4 7"
  expect tab.texts(css(".start:has(.suits) .date")) == ["28 May"]
  expect tab.is_visible("Best with our plan") and tab.texts(css(".start.best .date")) == ["5 Mar"]
  expect tab.is_visible("Fri 28 May: 3 together. The plan would have 7. Best with our plan")
  expect heading(tab) == "Starting Fri 28 May"
  expect preview(tab) == "Our plan would have 7 sessions for $173."

  tab.click("Add to our plan")
  expect heading(tab) == "Starting Fri 28 May" and tab.is_visible("In our plan")
  expect preview(tab) == ""
  tab.click("Close")
  tab.click("Our plan")
  expect totals(tab) == ["7 sessions", "$173"]

  // Now that it's planned, it opens on its own best start, as a move.
  open_from_directory(tab, "Stargazing Nights")
  expect heading(tab) == "Starting Fri 5 Mar" and tab.is_visible("Best with our plan")
  expect preview(tab)
    == "Our plan would have 4 sessions for $101. This course would have nothing to share, as it gives way to Climbing Buddies."
}

test "no start is compared with the plan until that holds another activity" {
  tab = with_climbing()
  look_at(tab, "Climbing Buddies", "26 Mar")
  expect tab.count(css(".in-plan")) == 0
  expect preview(tab) == "Our plan would have 4 sessions for $101."
}

test "a course that would be left out says so, has no best with the plan, and can still be added" {
  tab = open_tab("/")
  plan_from(tab, "Pottery for Two", "27 Mar")
  open_from_directory(tab, "Fossil Dig")
  expect heading(tab) == "Starting Sat 27 Mar" and not tab.is_visible("Best with our plan")
  expect preview(tab)
    == "Our plan would have 5 sessions for $240. This course would be left out, as it gives way to Pottery for Two."
  confirm(tab)
  expect totals(tab) == ["5 sessions", "$240"] and tab.count(css(".booking")) == 2
}

test "the preview names a course that would lose a session" {
  tab = open_tab("/")
  plan_from(tab, "Holiday Circus School", "15 Apr")
  look_at(tab, "Bushcraft Weekend", "17 Apr")
  expect preview(tab)
    == "Our plan would have 4 sessions for $242. Holiday Circus School would lose 1 session."
}

test "the preview of a move names a course that would be left out" {
  tab = open_tab("/")
  plan_from(tab, "Pottery for Two", "8 May")
  plan_from(tab, "Fossil Dig", "27 Mar")
  look_at(tab, "Pottery for Two", "27 Mar")
  expect preview(tab) == "Our plan would have 5 sessions for $240. Fossil Dig would be left out."
}

test "the preview says what both sides of a clash would lose" {
  tab = open_tab("/")
  plan_from(tab, "Stargazing Nights", "5 Mar")
  look_at(tab, "Climbing Buddies", "5 Mar")
  expect preview(tab)
    == [
      "Our plan would have 4 sessions for $121.",
      "Stargazing Nights would lose 1 session.",
      "This course would keep 2 of its 4 sessions together, as it gives way to Stargazing Nights.",
    ].join(" ")
}

test "the preview of a move leaves the past as it was settled" {
  var tab = with_climbing()
  plan_from(tab, "Stargazing Nights", "5 Mar")
  come_back(edit tab, "03-29 12:00")
  look_at(tab, "Climbing Buddies", "7 May")
  expect preview(tab) == "Our plan would have 5 sessions for $125."
  confirm(tab)
  expect totals(tab) == ["5 sessions", "$125"]
}

fn clash_on_card(tab: BrowserTab, id: Str) -> Text {
  tab.click("Activities")
  tab.texts(css(".match[data-id={id}] .clash")).join("")
}

test "a card keeps its rank and its figures, and says what its best start would clash with" {
  tab = open_tab("/")
  ranking = ranked_names(tab)
  plan_from(tab, "Climbing Buddies", "5 Mar")
  expect clash_on_card(tab, "stars") == "Clashes with Climbing Buddies"
  expect figures(tab, "stars") == "3 of 3, $24, Fri 5 Mar" and ranked_names(tab) == ranking
  expect clash_on_card(tab, "climbing") == "" and clash_on_card(tab, "pottery") == ""
}

test "a card names each activity that it would clash with, by a makeup too, but not one that's left out" {
  tab = open_tab("/")
  plan_from(tab, "Fossil Dig", "27 Mar")
  plan_from(tab, "Pottery for Two", "27 Mar")
  expect clash_on_card(tab, "swimming") == "Clashes with Fossil Dig"
  expect clash_on_card(tab, "garden") == "Clashes with Fossil Dig"
  plan_from(tab, "Pottery for Two", "8 May")
  expect clash_on_card(tab, "garden") == "Clashes with Fossil Dig and Pottery for Two"
}
