import test_tabs { BrowserTab, css, open_tab, wait }
import ../rules/helpers as rules { day }
import ./helpers { agenda, downloaded, enter, plan, plan_from, reload_plan, swap, totals, unfold }

with test_tabs

test "an empty plan leads back to the activities" {
  tab = open_tab("/")
  tab.click("Our plan")
  tab.click("Look through the activities")
  expect tab.is_visible("Pottery for Two")
}

test "the plan adds up its activities and lists their outings in order, after a reload too" {
  tab = open_tab("/")
  plan(tab, "Pottery for Two")
  plan(tab, "Stargazing Nights")
  tab.reload()
  expect tab.is_visible("In our plan from 27 Mar")
  tab.click("Our plan")
  expect totals(tab) == ["8 sessions", "$312"]
  expect agenda(tab, :date).join(", ")
    == "Fri 5 Mar, Fri 26 Mar, Sat 27 Mar, Fri 16 Apr, Sat 8 May, Sun 9 May, Sat 29 May, Sun 30 May"
  expect tab.texts(css(".agenda tbody tr:nth-child(6) td"))
    == ["Sun 9 May", "Pottery for Two", "1:45pm–3:45pm", "Makeup"]

  // An outing stays on the list for the whole of its day, and in the totals for good.
  wait(96h)
  expect agenda(tab, :date)[0] == "Fri 5 Mar"
  wait(24h)
  expect agenda(tab, :date)[0] == "Fri 26 Mar" and totals(tab) == ["8 sessions", "$312"]
  expect downloaded(tab, "DTSTART").size == 7
}

test "adding twice adds once, and another start moves it" {
  tab = open_tab("/")
  tab.click("Pottery for Two")
  tab.double_click("Add to our plan")
  tab.click("Sat 1 May: can't be done")
  expect tab.count(css("dialog .plan")) == 0
  tab.click("Sat 8 May: 5 together")
  tab.click("Move our plan to this start")
  tab.click("Close")
  tab.click("Our plan")
  expect tab.texts(css(".booking hgroup p")) == ["From Sat 8 May · The Old Butter Factory"]
  tab.click("Dates for Pottery for Two")
  expect tab.is_visible("Starting Sat 8 May") and tab.is_visible("In our plan")
}

test "a change of roster that costs a compulsory session takes the course out of the totals" {
  tab = open_tab("/")
  plan(tab, "Pottery for Two")
  tab.click("Our plan")
  enter(tab, "Recovery days", "4")
  expect tab.has_text(css(".booking .alert"), "the compulsory session on Sat 27 Mar")
  expect totals(tab) == ["0 sessions", "$0"] and tab.is_visible("There are no outings to come.")
}

test "a removal can be undone, but not over a newer choice" {
  tab = open_tab("/")
  plan(tab, "Pottery for Two")
  tab.click("Our plan")
  tab.click("Remove Pottery for Two")
  expect totals(tab) == []
  tab.click("Undo")
  expect totals(tab) == ["5 sessions", "$240"]

  tab.click("Remove Pottery for Two")
  other = open_tab("/")
  other.click("Pottery for Two")
  other.click("Sat 8 May: 5 together")
  other.click("Add to our plan")
  tab.click("Undo")
  expect tab.has_text(css(".booking"), "From Sat 8 May")
}

test "the outings can be downloaded as a calendar file" {
  tab = open_tab("/")
  plan(tab, "Fossil Dig")
  tab.click("Our plan")
  tab.click("Download for your calendar")
  file = tab.downloads()[0]
  expect file.name == "our-plan.ics"
  expect file.text().split_text("\r\n").list().join("|")
    == [
      "BEGIN:VCALENDAR",
      "VERSION:2.0",
      "PRODID:-//Activities Around the Roster//EN",
      "BEGIN:VEVENT",
      "UID:fossils-20270327T083000@activities-around-the-roster",
      "DTSTAMP:20270301T090000Z",
      "DTSTART:20270327T083000",
      "DTEND:20270327T120000",
      "STATUS:CONFIRMED",
      "SUMMARY:Fossil Dig",
      "LOCATION:Limestone Cliffs",
      "DESCRIPTION:Leave home at 7:40am.",
      "END:VEVENT",
      "END:VCALENDAR",
      "",
    ].join("|")
}

test "beside the download, the plan says that old outings stay on the phone" {
  tab = open_tab("/")
  plan(tab, "Fossil Dig")
  tab.click("Our plan")
  expect tab.has_text(css(".agenda"), "doesn't remove outings imported earlier")
  expect tab.has_text(css(".agenda"), "a calendar of its own that you replace each time")
}

test "extra travel shows in the agenda and the calendar file, for a makeup too" {
  tab = open_tab("/")
  plan(tab, "Pottery for Two")
  unfold(tab, "Names and travel")
  enter(tab, "Extra minutes on each trip", "20")
  tab.click("Our plan")

  // It's 15 minutes from town, at 10 on Saturdays, with makeups at 2 on Sundays.
  expect agenda(tab, :trip)[..3] == ["9:25am–12:05pm", "9:25am–12:05pm", "1:25pm–4:05pm"]
  expect downloaded(tab, "DESCRIPTION")[1..3]
    == ["DESCRIPTION:Leave home at 9:25am.", "DESCRIPTION:Leave home at 1:25pm."]
  expect downloaded(tab, "SUMMARY")[1..3]
    == ["SUMMARY:Pottery for Two", "SUMMARY:Pottery for Two (makeup)"]
}

test "a swap takes the outings that it covers out of the plan and the calendar file" {
  tab = open_tab("/")
  plan(tab, "Stargazing Nights")
  swap(tab, "Tue 9 Mar – Tue 23 Mar", back: "03-27")
  tab.click("Our plan")
  expect totals(tab) == ["2 sessions", "$48"]
  expect downloaded(tab, "DTSTART") == ["DTSTART:20270305T193000", "DTSTART:20270416T193000"]
}

test "a long plan runs to a second page, and every outing is downloaded" {
  tab = open_tab("/")
  for (name, start) in [
    ("Community Garden Plot", "6 Mar"), ("Side-by-Side Swimming", "11 Mar"),
    ("Robot Workshop", "6 May"), ("Pottery for Two", "27 Mar"), ("Foreshore Fun Run", "7 Mar"),
    ("Climbing Buddies", "5 Mar"), ("Moonlight Movies", "1 May"),
  ] {
    plan_from(tab, name, start)
  }

  // The first four clash on Thursday afternoons and Saturday mornings.
  expect tab.texts(css(".booking .shared")).map(it => it.cut(' ').0)
    == ["7", "3", "4", "3", "4", "4", "2"]
  expect agenda(tab, :date).size == 25
  tab.click(css(".agenda button", text: "2"))
  expect agenda(tab, :date).size == 2
  ids = downloaded(tab, "UID")
  expect ids.size == 27 and Set.of(ids).size == 27
}

test "a saved plan that can't be read says so, and a new one can be made" {
  tab = open_tab("/")
  tab.store(:local, "plan", each(`{"picks":{"pottery":20`, `{"picks":{"pottery":2932896}}`))
  reload_plan(tab)
  expect tab.has_text(css(".sections"), "couldn't be read")

  tab.click("Activities")
  plan(tab, "Fossil Dig")
  tab.click("Our plan")
  expect totals(tab) == ["1 session", "$48"]
    and not tab.has_text(css(".sections"), "couldn't be read")
}

test "a saved start that the activity doesn't offer is pointed out, and has no outings" {
  // The dig is on the fourth Saturday of each month, and this is the first.
  tab = open_tab("/")
  tab.store(:local, "plan", "\{\"picks\":\{\"fossils\":{day("03-06")}\}\}")
  reload_plan(tab)
  expect agenda(tab, :date) == []
  expect tab.has_text(css(".stray"), "Fossil Dig no longer starts on Sat 6 Mar 2027")
  tab.click("Remove Fossil Dig")
  expect tab.count(css(".stray")) == 0
}
