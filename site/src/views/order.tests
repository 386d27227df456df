// The plan's order of preference.
import test_tabs { BrowserTab, css, open_blank_tab, open_tab }
import ../rules/helpers as rules { day }
import ./helpers { order, plan_from, reload_plan }

with test_tabs

// They're added in an order that's neither the dates' nor the catalogue's.
fn add_three(tab: BrowserTab) -> BrowserTab {
  plan_from(tab, "Pottery for Two", "8 May")
  plan_from(tab, "Stargazing Nights", "5 Mar")
  plan_from(tab, "Climbing Buddies", "26 Mar")
  tab
}

test "a new course goes last, and each can be put up or down a place, which is saved" {
  tab = add_three(open_tab("/"))
  expect order(tab) == "Pottery Stargazing Climbing"
  expect tab.has_text(css(".sections"), "Your favourite comes first. When two activities clash")
  tab.click("Put Climbing Buddies up")
  expect order(tab) == "Pottery Climbing Stargazing"
  tab.click("Put Pottery for Two down")
  reload_plan(tab)
  expect order(tab) == "Climbing Pottery Stargazing"
}

test "the keys take a course to either end and no further, and the focus goes with it" {
  tab = add_three(open_tab("/"))
  for (button, reached) in [
    ("Put Pottery for Two down", "Stargazing Climbing Pottery"),
    ("Put Pottery for Two up", "Pottery Stargazing Climbing"),
  ] {
    tab.focus(button)
    for _ in 0..3 { tab.press("enter") }
    expect order(tab) == reached and tab.is_focused(button)
  }
}

test "a course can be put up by a finger, or dragged by its handle" {
  tab = open_blank_tab()
  tab.add_touch_screen()
  tab.resize(1200, 1600)
  tab.visit("/")
  _ = add_three(tab)
  tab.tap("Put Stargazing Nights up")
  expect order(tab) == "Stargazing Pottery Climbing"
  tab.drag(css(".cards > li:last-child > button"), css(".booking[data-id=stars] h3"))
  expect order(tab) == "Climbing Stargazing Pottery"
}

test "a move keeps its place, and Undo of it leaves a later order alone" {
  tab = add_three(open_tab("/"))
  plan_from(tab, "Stargazing Nights", "28 May")
  expect order(tab) == "Pottery Stargazing Climbing"
  tab.click("Put Stargazing Nights up")
  tab.click("Undo")
  expect order(tab) == "Stargazing Pottery Climbing"
  expect tab.has_text(css(".booking[data-id=stars]"), "From Fri 5 Mar")
}

test "Undo brings each place back, whichever removal is undone first, and a newcomer stays last" {
  tab = add_three(open_tab("/"))
  tab.click("Remove Pottery for Two")
  tab.click("Remove Stargazing Nights")
  plan_from(tab, "Fossil Dig", "27 Mar")
  toast = each(".toast:first-of-type button", ".toast:last-of-type button")
  for _ in 0..2 { tab.click(css(toast, text: "Undo")) }
  expect order(tab) == "Pottery Stargazing Climbing Fossil"
}

test "a course that's removed and added again goes last" {
  tab = add_three(open_tab("/"))
  tab.click("Remove Pottery for Two")
  plan_from(tab, "Pottery for Two", "8 May")
  expect order(tab) == "Stargazing Climbing Pottery"
}

test "changes of order in two tabs both last" {
  (one, other) = (add_three(open_tab("/")), open_tab("/"))
  other.click("Our plan")
  one.click("Put Climbing Buddies up")
  other.click("Put Pottery for Two down")
  expect order(one) == "Climbing Pottery Stargazing" and order(other) == order(one)
}

test "a plan that was saved with no order opens as it was listed, and keeps that after a move" {
  tab = open_blank_tab()
  picks = "\"pottery\":{day("03-27")},\"stars\":{day("03-05")},\"climbing\":{day("03-05")}"
  numbers = `"pottery":1,"stars":2,"climbing":3`
  tab.store(:local, "plan", "\{\"picks\":\{{picks}\},\"numbers\":\{{numbers}\},\"made\":3\}")
  tab.visit("/")
  tab.click("Our plan")
  expect order(tab) == "Climbing Stargazing Pottery"
  plan_from(tab, "Climbing Buddies", "7 May")
  plan_from(tab, "Foreshore Fun Run", "7 Mar")
  expect order(tab) == "Climbing Stargazing Pottery Foreshore"
}
