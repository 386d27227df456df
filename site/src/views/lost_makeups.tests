// What's said when a course's makeups give way. Swimming's are on Saturdays at 8am, when the Garden
// meets.
import test_tabs { BrowserTab, css, open_tab }
import ../catalogue/catalogue
import ../rules/enrolment { enrol }
import ../rules/helpers as rules { example_history }
import ../rules/plan
import ../wording
import ./helpers {
  Choice, confirm, look_at, notice, open_at, open_with_plan, order, picks_of, plan_from, preview,
  set, totals,
}

with test_tabs

test "a course whose only sessions are makeups that give way has nothing to share" {
  tab = open_tab("/")
  set(tab, "Roster", "Recovery days", "2")
  plan_from(tab, "Community Garden Plot", "6 Mar")
  look_at(tab, "Side-by-Side Swimming", "4 Mar")
  expect preview(tab)
    == "Our plan would have 8 sessions for $60. This course would have nothing to share, as it gives way to Community Garden Plot."

  confirm(tab)
  reason = "Nothing to share: each session that you could both go to gives way to Community Garden Plot. It costs nothing."
  expect notice(tab, "swimming") == reason
  tab.click("Dates for Side-by-Side Swimming")
  expect tab.texts(css(".course .alert")) == [reason]
  tab.click("Close")

  tab.click("Remove Community Garden Plot")
  expect totals(tab) == ["4 sessions", "$180"] and notice(tab, "swimming") == ""
}

test "the preview and the card name the activity that takes a course's makeups" {
  tab = open_tab("/")
  plan_from(tab, "Community Garden Plot", "6 Mar")
  look_at(tab, "Side-by-Side Swimming", "18 Mar")
  expect preview(tab)
    == "Our plan would have 12 sessions for $240. This course would keep 4 of its 7 sessions together, as it gives way to Community Garden Plot."

  confirm(tab)
  expect tab.texts(css(".booking[data-id=swimming] .shared")) == ["4 of 10"]
  expect notice(tab, "swimming")
    == "Its makeups give way to Community Garden Plot on 27 Mar, 8 May and 29 May."
  expect notice(tab, "garden") == ""
}

test "the preview says so too when it's a planned course whose makeups would give way" {
  tab = open_tab("/")
  plan_from(tab, "Side-by-Side Swimming", "18 Mar")
  look_at(tab, "Community Garden Plot", "6 Mar")
  expect preview(tab)
    == "Our plan would have 12 sessions for $240. Side-by-Side Swimming would lose 3 sessions. Its makeups would give way to Community Garden Plot."
}

test "a course whose sessions give way to one activity, and its makeups to another, names both" {
  tab = open_at("03-01 12:00")
  plan_from(tab, "Community Garden Plot", "6 Mar")
  plan_from(tab, "Archery Pairs", "7 Mar")
  look_at(tab, "Pottery for Two", "27 Mar")
  expect preview(tab)
    == [
      "Our plan would have 12 sessions for $453.",
      "Community Garden Plot would lose 1 session.",
      "This course would keep 2 of its 5 sessions together, as it gives way to Community Garden Plot and Archery Pairs.",
    ].join(" ")

  confirm(tab)
  expect order(tab) == "Community Archery Pottery"
  expect tab.texts(css(".booking .shared")) == ["7 of 14", "3 of 9", "2 of 8"]
  expect notice(tab, "pottery")
    == "Gives way to Community Garden Plot on 8 May and 29 May. Its makeups give way to Archery Pairs on 9 May."
  expect notice(tab, "garden") == "Gives way to Pottery for Two on 27 Mar."
  expect notice(tab, "archery") == ""
}

test "the preview says when a planned course would be left with nothing to share" {
  tab = open_at("03-01 12:00")
  set(tab, "Roster", "Recovery days", "2")
  plan_from(tab, "Side-by-Side Swimming", "4 Mar")
  look_at(tab, "Community Garden Plot", "6 Mar")
  expect preview(tab)
    == [
      "Our plan would have 8 sessions for $60.",
      "Side-by-Side Swimming would lose 4 sessions, and have nothing to share.",
      "Its makeups would give way to Community Garden Plot.",
    ].join(" ")
}

// These all meet, or hold makeups, on Saturday mornings.
const saturdays: List<helpers.Rival> = [:swimming, :garden, :fossils]

test "whenever a course has fewer sessions than it would alone, the page names the other" {
  set_time_limit(120s)
  first = Choice { activity: saturdays[each(0..3)], start: 0 }
  others = saturdays.filter(it => it != first.activity)
  second = Choice { activity: others[each(0..2)], start: each(0, 1, 2) }
  activities = [first, second].map(it => catalogue.activity_of(it.activity.name))
  bookings = plan.bookings(activities, picks_of([first, second]), example_history())

  tab = open_with_plan(picks_of([first]))
  look_at(tab, activities[1].name, wording.day_and_month(bookings[1].enrolment.start))
  said = preview(tab)
  confirm(tab)
  for i, booking in bookings {
    alone = enrol(booking.activity, example_history(), booking.enrolment.start)
    card = notice(tab, booking.activity.id)
    if booking.enrolment == alone { expect card == "" }
    if booking.counted_sessions() == alone.shared() { continue }
    rival = activities[1 - i].name
    expect card.contains(rival) and not card.contains("can't be done")
    if booking.enrolment.makeups() < alone.makeups() { expect said.contains(rival) }
  }
}

test "a makeup that only moves to another day isn't spoken of" {
  tab = open_tab("/")
  tab.click("14 away, 14 home")
  plan_from(tab, "Side-by-Side Swimming", "11 Mar")
  look_at(tab, "Bushcraft Weekend", "20 Mar")
  expect preview(tab) == "Our plan would have 10 sessions for $290."
  confirm(tab)
  expect notice(tab, "swimming") == ""
}
