// Undoing a move or a removal, with Climbing under way and the roster changed since it began.
import test_tabs { BrowserTab, css, open_tab }
import ./helpers { choose_roster, come_back, days_together, open_course, plan_from, set, totals }

with test_tabs

const six_dates = "5 Mar, 26 Mar, 9 Apr, 23 Apr, 7 May and 21 May"

fn under_way() -> BrowserTab {
  var tab = open_course("climbing", "03-05")
  come_back(edit tab, "03-29 12:00")
  choose_roster(tab, "8 away, 6 home")
  tab
}

// Adds it from a start such as "9 Apr", or moves it there.
fn choose(tab: BrowserTab, start: Str) { plan_from(tab, "Climbing Buddies", start) }

test "a move can be undone, as a removal can, and the course comes back with its past" {
  tab = under_way()
  tab.click("Dates for Climbing Buddies")
  tab.click("Fri 9 Apr: 6 together, the best")
  tab.click("Move our plan to this start")
  expect tab.has_text(css(".booking"), "From Fri 9 Apr")
  tab.click("Undo")
  tab.click("Close")
  expect tab.has_text(css(".booking"), "From Fri 5 Mar") and days_together(tab) == six_dates

  tab.click("Remove Climbing Buddies")
  tab.click("Undo")
  expect tab.has_text(css(".booking"), "From Fri 5 Mar") and days_together(tab) == six_dates
}

test "its past is kept even if the details change while it's out of the plan" {
  tab = under_way()
  if each(true, false) { choose(tab, "9 Apr") } else { tab.click("Remove Climbing Buddies") }
  set(tab, "Roster", "Recovery days", "3")
  tab.click("Undo")
  expect totals(tab) == ["2 sessions", "$73"] and days_together(tab) == "5 Mar and 26 Mar"
}

test "choosing a start twice is one move, and a choice in another tab stands over its Undo" {
  (tab, other) = (under_way(), open_tab("/"))
  choose(tab, "9 Apr")
  choose(tab, "9 Apr")
  expect tab.count(css(".toast")) == 1
  expect tab.has_text(css(".toast"), "Moved Climbing Buddies to start on Fri 9 Apr.")
  choose(other, "23 Apr")
  tab.click("Undo")
  expect tab.has_text(css(".booking"), "From Fri 23 Apr")
}

type Step = early_april | late_april | remove

fn read_plan(tab: BrowserTab) -> List<Text> { tab.texts(css(".totals, .booking hgroup p")) }

// Takes every three steps in which each changes the plan, and returns the plan before each.
fn take_steps(tab: BrowserTab) -> List<List<Text>> {
  var plans = List<List<Text>>(), last: Step? = none
  for _ in 0..3 {
    choices = Step.all.filter(it => last != some(it))
    step = choices[each(0..choices.size)]
    plans.push(read_plan(tab))
    match step {
      :early_april => choose(tab, "9 Apr")
      :late_april => choose(tab, "23 Apr")
      :remove => tab.click("Remove Climbing Buddies")
    }

    last = step
  }

  plans
}

test "each start that was lost comes back, if the steps are undone from the last" {
  set_time_limit(120s)
  tab = under_way()
  for plan in reverse take_steps(tab) {
    // The newest toast comes first. Adding loses nothing, so it has none.
    tab.click(
      if plan.is_empty() {
        css("[aria-label='Remove Climbing Buddies']")
      } else {
        css(".toast:first-of-type button", text: "Undo")
      }
    )

    expect read_plan(tab) == plan
    if plan.is_empty() { tab.click(css(".toast:first-of-type [aria-label=Dismiss]")) }
  }
}

test "Undo never overrides a later choice, even of the same start" {
  set_time_limit(120s)
  tab = under_way()
  (first, latest) = (take_steps(tab)[0], read_plan(tab))
  tab.click(css(".toast:last-of-type button", text: "Undo"))
  expect read_plan(tab) == if latest.is_empty() { first } else { latest }
}
