// Clashes that were settled before their sessions started stay settled.
import test_tabs { BrowserTab, css, open_tab, wait }
import ./helpers {
  begin_swap, come_back, confirm_swap, notice, order, outcomes, plan_from, put_back, set, swap,
  swap_preview, totals,
}

with test_tabs

const at_climbing = "Missed: you're at Climbing Buddies"

// On Fridays, Climbing is at 6:30pm and Stargazing at 7:30.
fn fridays_at(time: Str) -> BrowserTab {
  var tab = open_tab("/")
  plan_from(tab, "Climbing Buddies", "5 Mar")
  plan_from(tab, "Stargazing Nights", "5 Mar")
  come_back(edit tab, time)
  tab
}

fn stargazing(tab: BrowserTab) -> List<Text> { outcomes(tab, "Stargazing Nights") }

test "a new order or a removal settles only what's still to come, after a reload too" {
  var tab = fridays_at("03-29 12:00")
  tab.click("Put Stargazing Nights up")
  come_back(edit tab, "03-29 12:05")
  expect totals(tab) == ["4 sessions", "$111"]
  expect stargazing(tab) == [at_climbing, at_climbing, "Together"]

  tab.click("Remove Climbing Buddies")
  expect totals(tab) == ["1 session", "$24"]
  tab.click("Undo")
  expect totals(tab) == ["4 sessions", "$111"]
  tab.click("Remove Climbing Buddies")
  come_back(edit tab, "03-30 12:00")
  expect totals(tab) == ["1 session", "$24"]
  expect stargazing(tab) == [at_climbing, at_climbing, "Together"]
}

test "moving a course doesn't give its past to another" {
  tab = fridays_at("03-29 12:00")
  plan_from(tab, "Climbing Buddies", "7 May")
  expect stargazing(tab) == [at_climbing, at_climbing, "Together"]
}

test "a compulsory session that gave way stays missed" {
  var tab = open_tab("/")
  plan_from(tab, "Pottery for Two", "27 Mar")
  plan_from(tab, "Fossil Dig", "27 Mar")

  // The dig begins at 8:30, before the pottery does.
  come_back(edit tab, each("03-27 08:30", "03-29 12:00"))
  tab.click("Put Fossil Dig up")
  expect order(tab) == "Fossil Pottery" and totals(tab) == ["5 sessions", "$240"]
  tab.click("Remove Pottery for Two")
  expect totals(tab) == ["0 sessions", "$0"] and notice(tab, "fossils").contains("Pottery for Two")
}

test "an outing keeps its time from the minute that it starts" {
  (time, outcome) = each(("03-26 18:29", "Together"), ("03-26 18:30", at_climbing))
  tab = fridays_at(time)
  tab.click("Put Stargazing Nights up")
  expect stargazing(tab)[1] == outcome
}

test "a course that's removed frees the rest of the evening, and Undo can't take what has begun" {
  tab = fridays_at("03-26 19:29")
  wait(57s)
  tab.click("Remove Climbing Buddies")
  wait(4s)
  tab.click("Undo")
  expect order(tab) == "Climbing Stargazing" and stargazing(tab)[1] == "Together"
  expect outcomes(tab, "Climbing Buddies")[3] == "Missed: you're at Stargazing Nights"
}

test "a session stays missed for a course that has since left the totals, and is made up" {
  var tab = open_tab("/")
  tab.click("14 away, 14 home")
  plan_from(tab, "Community Garden Plot", "6 Mar")
  plan_from(tab, "Bushcraft Weekend", "20 Mar")
  expect totals(tab) == ["10 sessions", "$170"]
  come_back(edit tab, "03-20 21:00")
  set(tab, "Roster", "Recovery days", "7")
  come_back(edit tab, "03-20 21:05")
  expect totals(tab) == ["6 sessions", "$60"]
  expect outcomes(tab, "Bushcraft Weekend") == ["Together", "Missed: Dad is recovering"]
  expect outcomes(tab, "Community Garden Plot")[2]
    == "Made up on Mon 29 Mar at 4pm, as you're at Bushcraft Weekend"
}

test "a makeup that went by can't be had once there's room for it" {
  var tab = open_tab("/")
  tab.click("14 away, 14 home")
  plan_from(tab, "Side-by-Side Swimming", "11 Mar")
  plan_from(tab, "Bushcraft Weekend", "20 Mar")
  (time, date) =
    each(("03-20 07:59", "20 Mar"), ("03-20 08:00", "27 Mar"), ("03-28 12:00", "27 Mar"))
  come_back(edit tab, time)
  tab.click("Remove Bushcraft Weekend")
  expect outcomes(tab, "Side-by-Side Swimming")[0].starts_with("Made up on Sat {date}")
}

test "a course that was left out as its first session went by doesn't come back" {
  // Sailing's compulsory Sundays are 9 and 16 May, and the weekend takes the second.
  var tab = open_tab("/")
  set(tab, "Roster", "Days home", "60")
  plan_from(tab, "Bushcraft Weekend", "15 May")
  plan_from(tab, "Learn to Sail a Dinghy", "9 May")
  (time, is_back) = each(("05-08 12:00", true), ("05-10 12:00", false))
  come_back(edit tab, time)
  tab.click("Remove Bushcraft Weekend")
  expect totals(tab)[1] == if is_back { "$380" } else { "$0" }
  expect notice(tab, "sailing").contains("Sun 9 May went by while there was no room") != is_back
}

test "a late swap leaves other clashes as they were settled, and so does putting it back" {
  tab = fridays_at("03-29 12:00")
  tab.click("Put Stargazing Nights up")

  // He's home for Climbing on 19 March after all.
  begin_swap(tab, "Tue 9 Mar – Tue 23 Mar", back: "03-17")
  expect swap_preview(tab)
    == ["In all, your plan would go from 4 sessions together to 5.", "It would cost $125."]
  confirm_swap(tab)
  expect totals(tab) == ["5 sessions", "$125"] and stargazing(tab)[1] == at_climbing

  swap(tab, "Tue 9 Mar – Tue 23 Mar", back: "03-27")
  tab.click("Our plan")
  expect totals(tab) == ["3 sessions", "$97"] and stargazing(tab)[1] == "Missed: Dad is away"
  put_back(tab, "Tue 9 Mar – Tue 23 Mar")
  tab.click("Our plan")
  expect totals(tab) == ["4 sessions", "$111"] and stargazing(tab)[1] == at_climbing
}

test "a past clash that a late swap makes goes by today's order" {
  var tab = open_tab("/")
  plan_from(tab, "Climbing Buddies", "5 Mar")
  set(tab, "Roster", "Days home", "60")
  plan_from(tab, "Stargazing Nights", "19 Mar")
  set(tab, "Roster", "Days home", "7")
  come_back(edit tab, "03-29 12:00")
  is_first = each(true, false)
  if is_first { tab.click("Put Stargazing Nights up") }
  swap(tab, "Tue 9 Mar – Tue 23 Mar", back: "03-17")
  tab.click("Our plan")
  expect stargazing(tab)[0] == if is_first { "Together" } else { at_climbing }
}

test "a session stays missed if a swap clears its clash too late, and an open preview keeps up" {
  var tab = open_tab("/")
  plan_from(tab, "Holiday Circus School", "15 Apr")
  plan_from(tab, "Bushcraft Weekend", "17 Apr")

  // The weekend begins at 9.
  come_back(edit tab, "04-17 08:59")
  wait(30s)
  tab.reload()
  begin_swap(tab, "Tue 20 Apr – Tue 4 May", out: "04-18")
  expect tab.has_text(css(".plan-total"), "from 4 sessions together to 3.")
  wait(31s)
  expect tab.has_text(css(".plan-total"), "from 4 sessions together to 2.")
  confirm_swap(tab)
  expect totals(tab) == ["2 sessions", "$132"]
}

test "changes that are made in two tabs both keep what was settled" {
  (one, other) = (fridays_at("03-29 12:00"), open_tab("/"))
  one.click("Put Stargazing Nights up")
  set(other, "Names and travel", "Extra minutes on each trip", "5")
  other.click("Our plan")
  other.click("Remove Climbing Buddies")
  expect totals(one) == ["1 session", "$24"] and totals(other) == totals(one)
}

test "a change of details doesn't save over a plan that couldn't be read" {
  tab = open_tab("/")
  tab.store(:local, "plan", "\{")
  tab.click("14 away, 14 home")
  expect tab.stored(:local, "plan") == "\{"
}

test "a course that has begun leaves the totals if it loses a compulsory session, and can come back" {
  var tab = open_tab("/")
  set(tab, "Roster", "Days home", "60")
  plan_from(tab, "Learn to Sail a Dinghy", "9 May")
  plan_from(tab, "Bushcraft Weekend", "15 May")
  come_back(edit tab, "05-10 12:00")
  tab.click("Put Bushcraft Weekend up")
  expect totals(tab) == ["2 sessions", "$110"]
  expect outcomes(tab, "Learn to Sail a Dinghy")[..2]
    == ["Together", "Missed: you're at Bushcraft Weekend"]
  tab.click("Put Bushcraft Weekend down")
  expect totals(tab)[1] == "$380"
}

// The page wrote this before it noted what a course only showed. Stargazing was put up on 29 March.
const saved_with_nothing_shown = [
  `{"picks":{"climbing":20882,"stars":20882},"numbers":{"climbing":1,"stars":2},"made":2,`,
  `"places":{"climbing":2,"stars":1},"pasts":[{"id":"climbing","start":20882,`,
  `"kept":[30071190,30101430],"losses":[]},{"id":"stars","start":20882,"kept":[],"losses":[`,
  `[30071250,{"gave_way":"Climbing Buddies"}],[30101490,{"gave_way":"Climbing Buddies"}]]}]}`,
].join("")

test "a past that was saved by an earlier page opens as it was settled" {
  var tab = open_tab("/")
  tab.store(:local, "plan", saved_with_nothing_shown)
  come_back(edit tab, "03-29 12:05")
  expect totals(tab) == ["4 sessions", "$111"]
  expect stargazing(tab) == [at_climbing, at_climbing, "Together"]
}
