import test_tabs { BrowserTab, css, open_tab, wait }
import ./helpers {
  agenda, come_back, confirm, enter, heading, look_at, open_at, open_course, sessions, totals,
  unfold, wait_until,
}

with test_tabs

fn course_figures(tab: BrowserTab) -> List<Text> { tab.texts(css(".course :is(h3, .bill, dd)")) }

test "the details open at the best start, with what happens at each session" {
  tab = open_tab("/")
  tab.click("Pottery for Two")
  expect course_figures(tab) == ["Starting Sat 27 Mar", "$240 in all", "5 of 8", "$48"]
  expect tab.texts(css("dialog tbody tr:first-child td"))
    == ["Sat 27 Mar (compulsory)", "9:45am–11:45am", "Together"]
  expect sessions(tab, :outcome) == [
    "Together",
    "Missed: Dad is away",
    "Missed: Dad is away",
    "Made up on Sun 9 May at 2pm, as Dad is away",
    "Together",
    "Made up on Sun 30 May at 2pm, as Dad is away",
    "Missed: Dad is away",
    "Together",
  ]

  tab.press("escape")
  expect tab.count(css("dialog[open]")) == 0
}

test "each start date can be looked at, including one that can't be done" {
  tab = open_tab("/")
  tab.click("Pottery for Two")
  expect tab.texts(css(".start .date"))
    == ["13 Mar", "20 Mar", "27 Mar", "1 May", "8 May", "15 May"]
  expect tab.texts(css(".start .column")) == ["✕", "✕", "5", "✕", "5", "✕"]
  expect tab.texts(css(".start.best .date")) == ["27 Mar"]

  tab.click("Sat 13 Mar: can't be done")
  expect course_figures(tab) == ["Starting Sat 13 Mar"]
  expect tab.has_text(css(".course .alert"), "the compulsory session on Sat 13 Mar would be missed")

  // The next activity starts from its own best date.
  tab.click("Close")
  tab.click("Climbing Buddies")
  expect course_figures(tab)[..2]
    == ["Starting Fri 5 Mar", "$101 in all: $45 up front and $56 for visits"]
}

test "the bars are as tall as their sessions" {
  tab = open_tab("/")
  tab.click("Moonlight Movies")
  expect tab.texts(css(".start .column")) == ["1", "2"]
  heights = tab.bounding_boxes(css(".start .bar")).map(bar => bar.height)
  expect heights[1] == 2.0 * heights[0] and heights[0] > 0.0
}

test "an activity's terms and its refunds are spelled out" {
  tab = open_tab("/")
  tab.click("Archery Pairs")
  expect tab.texts(css(".terms dd")) == [
    "Sundays 1:30pm–3pm", "Quarry Road Range, 25 minutes each way", "$198 up front",
    "Stops for school holidays", "First session compulsory", "$15 back for each, up to 3",
  ]
  expect tab.texts(css(".bill")) == ["$153 in all: $198 up front, less $45 refunded"]
}

test "a dropped activity opens too, even with no start to show" {
  tab = open_tab("/")
  tab.click("Trail Riding")
  expect sessions(tab, :outcome)[..2]
    == ["Missed: it cuts into Mia's school day", "Missed: Dad is away"]
  tab.click("Close")
  tab.type("Start within", "6 weeks")
  tab.click("Robot Workshop")
  expect tab.is_visible("It has no start date in the next 6 weeks.")
    and sessions(tab, :outcome) == []
}

test "a start with no session to share says so, and has no button and no preview" {
  tab = open_at("03-01 12:00")
  look_at(tab, "Chess and Toasties", "2 Mar")
  expect tab.texts(css(".course .alert"))
    == ["This start can't be done: there's no session that you could both go to."]
  expect tab.count(css("dialog .plan, .preview")) == 0
}

test "a free course has nothing to pay, and still counts in the plan" {
  tab = open_at("03-01 12:00")
  look_at(tab, "Wetland Bird Count", "14 Mar")
  expect course_figures(tab) == ["Starting Sun 14 Mar", "Nothing to pay", "2 of 6", "Free"]
  confirm(tab)
  expect totals(tab) == ["2 sessions", "$0"]
  expect agenda(tab, :date) == ["Sun 28 Mar", "Sun 9 May"]
  expect agenda(tab, :trip) == ["6:10am–8:50am", "6:10am–8:50am"]
}

test "the longest course has all its sessions listed, and opens from anywhere on its card" {
  tab = open_tab("/")
  tab.click(css("[data-id=karate] .reason"))
  expect sessions(tab, :outcome).size == 16
}

test "a dropped activity leads to its first start that works, which can be planned" {
  tab = open_tab("/")
  tab.click("Family Karate")
  expect not tab.is_visible("Add to our plan")
  tab.click("See the first start that works, Mon 2 Aug 2027")
  expect course_figures(tab)[0] == "Starting Mon 2 Aug" and tab.is_visible("Add to our plan")
}

test "living out of town shows in the travel and in each outing" {
  tab = open_tab("/")
  unfold(tab, "Names and travel")
  enter(tab, "Extra minutes on each trip", "20")
  tab.click("Pottery for Two")
  expect tab.is_visible("The Old Butter Factory, 35 minutes each way")
  expect sessions(tab, :trip)[0] == "9:25am–12:05pm"
}

test "starts are offered up to the last day of 13 or 26 weeks, and not the day after" {
  // Chess is on Tuesdays, and both stretches end on a Monday until tomorrow.
  tab = open_tab("/")
  expect last_starts(tab) == ["25 May", "24 Aug"]
  wait(24h)
  expect last_starts(tab) == ["1 Jun", "31 Aug"]
}

fn last_starts(tab: BrowserTab) -> List<Text> {
  var found = List<Text>()
  for horizon in ["3 months", "6 months"] {
    tab.type("Start within", horizon)
    tab.click("Chess and Toasties")
    found.append(tab.texts(css(".start:last-child .date")))
    tab.click("Close")
  }

  found
}

test "details that were left open move on from a start that has passed" {
  set_time_limit(120s)
  var tab = open_tab("/")
  come_back(edit tab, "03-04 23:00")
  look_at(tab, "Climbing Buddies", "5 Mar")
  wait_until("03-04 23:59")
  expect heading(tab) == "Starting Fri 5 Mar"
  wait_until(each("03-05 00:00", "03-07 12:00"))
  expect heading(tab) == "Starting Fri 26 Mar"
  confirm(tab)
  expect totals(tab) == ["4 sessions", "$101"] and tab.has_text(css(".booking"), "From Fri 26 Mar")
}

test "a planned start that has passed is still shown, and Undo brings it back" {
  var tab = open_course("climbing", "03-05")
  come_back(edit tab, "03-07 12:00")
  tab.click("Dates for Climbing Buddies")
  expect heading(tab) == "Starting Fri 5 Mar" and tab.is_visible("In our plan")
  tab.click(css(".start[aria-label*=' 26 Mar:']"))
  tab.click("Move our plan to this start")
  tab.click("Undo")
  tab.click("Close")
  expect totals(tab) == ["4 sessions", "$101"] and tab.has_text(css(".booking"), "From Fri 5 Mar")
}

test "details move on from a start that has passed once another tab takes it out of the plan" {
  var tab = open_course("climbing", "03-05")
  come_back(edit tab, "03-07 12:00")
  tab.click("Dates for Climbing Buddies")
  other = open_tab("/")
  other.click("Our plan")
  other.click("Remove Climbing Buddies")
  expect heading(tab) == "Starting Fri 26 Mar"
}
