// What becomes of a course that's under way when the family's details change. On 8/6 he's home and
// rested from Friday to Monday on 26–29 March, 9–12 April, 23–26 April, 7–10 May and 21–24 May.
import test_tabs { BrowserTab, css, open_blank_tab, open_tab, wait }
import ../rules/helpers as rules { day }
import ./helpers {
  agenda, begin_swap, choose_roster, come_back, confirm_swap, days_together, give_away, open_course,
  plan_from, put_back, reload_plan, sessions, set, totals,
}

with test_tabs

fn halfway_through(id: Text, start: Str) -> BrowserTab {
  var tab = open_course(id, start)
  come_back(edit tab, "03-29 12:00")
  choose_roster(tab, "8 away, 6 home")
  tab
}

test "a new roster keeps the sessions that they've been to, after a reload too" {
  tab = halfway_through("climbing", "03-05")
  for _ in 0..2 {
    expect totals(tab) == ["6 sessions", "$129"]
    expect days_together(tab) == "5 Mar, 26 Mar, 9 Apr, 23 Apr, 7 May and 21 May"
    expect agenda(tab, :date) == ["Fri 9 Apr", "Fri 23 Apr", "Fri 7 May", "Fri 21 May"]
    tab.click("Dates for Climbing Buddies")
    expect sessions(tab, :outcome)[..4]
      == ["Together", "Missed: Dad is away", "Missed: Dad is away", "Together"]
    reload_plan(tab)
  }
}

test "each of several rosters has its own stretch of the course" {
  var tab = halfway_through("climbing", "03-05")
  come_back(edit tab, "04-12 12:00")
  choose_roster(tab, "14 away, 7 home")
  expect totals(tab) == ["5 sessions", "$115"]
  expect days_together(tab) == "5 Mar, 26 Mar, 9 Apr, 16 Apr and 7 May"
}

test "a makeup that's owed goes by the new roster, and one that was taken counts to the limit" {
  tab = halfway_through("swimming", "03-04")
  expect totals(tab) == ["6 sessions", "$180"]
  expect agenda(tab, :date) == ["Sat 10 Apr", "Sat 8 May", "Sat 22 May"]
  tab.click("Dates for Side-by-Side Swimming")
  expect sessions(tab, :outcome).map(words => words.cut_text(" at ").0) == [
    "Together", "Made up on Sat 27 Mar", "Made up on Sat 10 Apr", "Together", "Missed: Dad is away",
    "Missed: Dad is recovering", "Made up on Sat 8 May", "Made up on Sat 22 May",
    "Missed: Dad is away", "Missed: Dad is recovering",
  ]
}

test "a session is kept from the minute that it starts" {
  var tab = open_course("climbing", "03-05")
  come_back(edit tab, each("03-05 18:30", "03-05 21:00"))
  set(tab, "Roster", "Recovery days", "3")
  expect totals(tab) == ["1 session", "$59"]
}

test "a compulsory session that was missed stays missed" {
  var tab = open_course("climbing", "03-05")
  come_back(edit tab, each("03-05 12:00", "03-05 18:29"))
  set(tab, "Roster", "Recovery days", "3")
  expect totals(tab) == ["0 sessions", "$0"]
  come_back(edit tab, "03-08 12:00")
  set(tab, "Roster", "Recovery days", "1")
  expect totals(tab) == ["0 sessions", "$0"]
}

test "a late swap reaches back past a change of travel, and door-to-door times stay" {
  var tab = open_course("climbing", "03-05")
  come_back(edit tab, "03-28 12:00")
  set(tab, "Names and travel", "Extra minutes on each trip", "5")
  begin_swap(tab, "Tue 9 Mar – Tue 23 Mar", back: "03-27")
  expect tab.texts(css(".plan-effect, .plan-total")) == [
    "In your plan, Climbing Buddies would go from 4 sessions together to 3.",
    "In all, your plan would go from 4 sessions together to 3.",
  ]

  confirm_swap(tab)
  expect totals(tab) == ["3 sessions", "$87"] and days_together(tab) == "5 Mar, 16 Apr and 7 May"
  tab.click("Dates for Climbing Buddies")
  expect sessions(tab, :trip)[3..5] == ["6:10pm–8:20pm", "6:05pm–8:25pm"]
}

test "a swap still counts for the time when its stint was in the pattern, even once it's forgotten" {
  var tab = open_tab("/")
  give_away(tab, "Tue 9 Mar – Tue 23 Mar")
  plan_from(tab, "Climbing Buddies", "12 Mar")

  come_back(edit tab, "03-29 12:00")
  choose_roster(tab, "8 away, 6 home")
  days = "12 Mar, 19 Mar, 26 Mar, 9 Apr, 23 Apr, 7 May and 21 May"
  expect totals(tab) == ["7 sessions", "$143"] and days_together(tab) == days
  expect tab.has_text(css(".stray"), "only counts up to the change of roster")
  tab.click("Forget the swap from Tue 9 Mar")
  expect totals(tab) == ["7 sessions", "$143"] and days_together(tab) == days
  expect tab.count(css(".stray")) == 0
}

test "a stint of an earlier roster can still be swapped, and put back" {
  tab = halfway_through("climbing", "03-05")
  tab.click("Calendar and swaps")
  expect tab.texts(css(".earlier strong")) == ["Tue 16 Feb – Tue 2 Mar", "Tue 9 Mar – Tue 23 Mar"]
  begin_swap(tab, "Tue 9 Mar – Tue 23 Mar", back: "03-27")
  expect tab.has_text(css(".plan-total"), "from 6 sessions together to 5.")
  confirm_swap(tab)
  expect days_together(tab) == "5 Mar, 9 Apr, 23 Apr, 7 May and 21 May"

  put_back(tab, "Tue 9 Mar – Tue 23 Mar")
  tab.click("Our plan")
  expect totals(tab) == ["6 sessions", "$129"] and tab.count(css(".stray")) == 0
}

test "a swap leaves the past alone where the pattern of the time had no such stint" {
  var tab = open_course("climbing", "03-05")
  come_back(edit tab, "03-20 12:00")
  choose_roster(tab, "8 away, 6 home")
  begin_swap(tab, "Tue 16 Mar – Wed 24 Mar", out: "03-04")
  expect tab.count(css(".plan-effect, .plan-total")) == 0
  confirm_swap(tab)
  expect totals(tab) == ["6 sessions", "$129"]
}

test "a session starts by the clock where the family is" {
  // It's 6:30pm in Perth, and the morning in Greenwich.
  var tab = open_course("climbing", "03-05")
  come_back(edit tab, "03-05 10:30")
  in_perth = open_blank_tab()
  in_perth.set_time_zone("Australia/Perth")
  in_perth.visit("/")
  set(in_perth, "Roster", "Recovery days", "3")
  expect totals(tab) == ["1 session", "$59"]
}

test "changes that are made in two tabs both keep the past" {
  var one = open_course("climbing", "03-05")
  come_back(edit one, "03-29 12:00")
  other = open_tab("/")
  choose_roster(one, "8 away, 6 home")
  wait(2m)
  set(other, "Roster", "Recovery days", "3")
  expect totals(one) == ["2 sessions", "$73"] and days_together(one) == "5 Mar and 26 Mar"
}

// The page wrote this before it kept earlier details. Her stint of 9 March ends on the 17th.
const saved_with_no_history = [
  `{"names":{"worker":"Mum","child":"Mia"},"family":{"roster":{`,
  `"pattern":{"first_flight":20823,"days_away":14,"days_home":7},"flights":{"takes_off":360,`,
  `"minutes_before":90,"lands":1110,"minutes_after":45,"recovery_days":1},`,
  `"swaps":[[20886,{"moved":{"out":20886,"back":20894}}]]},"school":{"week":[`,
  `["monday",{"starts":525,"ends":900}],["tuesday",{"starts":525,"ends":900}],`,
  `["wednesday",{"starts":525,"ends":900}],["thursday",{"starts":525,"ends":900}],`,
  `["friday",{"starts":525,"ends":900}]],"minutes_each_way":10},"extra_minutes":0}}`,
].join("")

test "a family that was saved with no earlier details opens with the same figures" {
  var tab = open_course("climbing", "03-05")
  come_back(edit tab, "03-29 12:00")
  tab.store(:local, "household", saved_with_no_history)
  reload_plan(tab)
  expect totals(tab) == ["5 sessions", "$115"] and tab.is_visible("Mum and Mia")
  choose_roster(tab, "8 away, 6 home")
  expect days_together(tab) == "5 Mar, 19 Mar, 26 Mar, 9 Apr, 23 Apr, 7 May and 21 May"
}

// Each session's door-to-door times, and whether they could go or why not, whatever is made up.
fn read_swims(tab: BrowserTab) -> List<Text> {
  tab.click("Our plan")
  tab.click("Dates for Side-by-Side Swimming")
  (trips, outcomes) = (sessions(tab, :trip), sessions(tab, :outcome))
  tab.click("Close")
  List.filled_by(trips.size, i => {
    "{trips[i]} {outcomes[i].cut_text(", as ").1 else outcomes[i].replace("Missed: ", "")}"
  })
}

// What the calendar says of these days in March, with their outings.
fn read_days(tab: BrowserTab, first: Int, last: Int) -> List<Text> {
  tab.click("Calendar and swaps")
  List.filled_by(last - first + 1, i => {
    tab.name_of(css(".day[aria-label*=' {first + i} Mar:']"))
  })
}

// There's one of these for each kind of detail, and each would alter a swim or a day in March.
const edits: List<(Text, Text, Text)> = [
  ("Roster", "Days away", "3"),
  ("Roster", "Days home", "20"),
  ("Roster", "A day of flying out", "2027-03-02"),
  ("Roster", "Recovery days", "2"),
  ("Flights", "Flight out leaves", "00:30"),
  ("Flights", "Minutes before", "400"),
  ("Flights", "Flight home lands", "23:45"),
  ("Flights", "Minutes after", "400"),
  ("School", "Thursday finishes", "16:30"),
  ("School", "Minutes between home and school", "90"),
  ("Names and travel", "Extra minutes on each trip", "75"),
]

test "whatever is changed, what had started stays, and the rest is as if it had always been so" {
  set_time_limit(120s)
  (part, label, text) = edits[each(0..edits.size)]
  (time, date, started) = each(("03-04 16:30", 4, 1), ("03-27 12:00", 27, 4))

  // Another family, in a browser of their own, makes the same change before their course begins.
  other = open_tab("/", browser: "phone")
  other.store(:local, "plan", "\{\"picks\":\{\"swimming\":{day("03-04")}\}\}")
  set(other, part, label, text)
  always_so = read_swims(other)
  other.close()

  var tab = open_course("swimming", "03-04")
  come_back(edit tab, time)
  (swims, days) = (read_swims(tab), read_days(tab, 1, date))
  set(tab, part, label, text)
  tab.reload()
  expect read_swims(tab) == swims[..started] + always_so[started..]
  expect read_days(tab, 1, date - 1) == days[..date - 1]

  // They've already been out today, to a swim or to a makeup.
  today = read_days(tab, date, date)[0]
  expect today.contains("Swimming") and not today.contains("Away")
  expect not today.contains("Recovering")
}
