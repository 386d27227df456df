import test_tabs { css, open_blank_tab, open_tab }
import ./rules/helpers as rules { day, example_history }
import ./rules/plan as plan_rules { bookings, outings }
import ./views/helpers {
  Choice, agenda, block, come_back, day_label, enter, heading, open_course, open_with_plan,
  picks_of, plan, set, swap, totals,
}
import ./wording

with test_tabs

test "the example in README.md runs as it's shown" {
  tab = open_tab("/")
  for (name, start, shared, bill) in [
    ("Pottery for Two", "Starting Sat 27 Mar", "5 of 8", "$240 in all"),
    ("Stargazing Nights", "Starting Fri 5 Mar", "3 of 3", "$72 in all"),
  ] {
    tab.click(name)
    expect heading(tab) == start
      and tab.texts(css(".course :is(.bill, dd.shared)")) == [bill, shared]
    tab.click("Add to our plan")
    tab.click("Close")
  }

  tab.click("Our plan")
  expect tab.texts(css(".totals")) == ["8 sessions together, for $312 in all"]
  expect ["pottery", "stars"].map(id => tab.name_of(css(".booking[data-id={id}] .timeline"))) == [
    "Days together: 27 Mar, 8 May, 9 May, 29 May and 30 May",
    "Days together: 5 Mar, 26 Mar and 16 Apr",
  ]
}

test "every screen fits a small phone" {
  tab = open_tab("/")
  tab.resize(360, 740)
  for name in ["Pottery for Two", "Fossil Dig", "Bushcraft Weekend"] { plan(tab, name) }
  block(tab, "03-28", note: "W".repeat(40))
  for section in ["Our plan", "Calendar and swaps", "Activities"] {
    tab.click(section)
    expect not tab.overflows_horizontally(css("html"))
  }

  tab.click("Side-by-Side Swimming")
  expect not tab.overflows_horizontally(css("dialog[open]"))
}

test "today is the date where the family is" {
  // It's still the evening of 28 February in Honolulu.
  tab = open_blank_tab()
  tab.set_time_zone("Pacific/Honolulu")
  tab.visit("/")
  tab.click("Calendar and swaps")
  expect tab.texts(css("[aria-current=date]")) == ["28"]
}

test "wherever outings are shown, they're just those of the settled plan" (choices: [Choice; 3]) {
  set_time_limit(120s)
  (picks, history) = (picks_of(choices), example_history())
  in_order = catalogue.activities.sorted_by(it => picks.get(it.id) else 0)
  planned = outings(bookings(in_order, picks, history), history)
  dates = planned.map(outing => wording.date(outing.time.day()))
  tab = open_with_plan(picks)

  tab.click("Our plan")
  expect totals(tab)[0] == planned.size.with_noun("session", "sessions")
  expect agenda(tab, :date) == dates
  expect agenda(tab, :activity) == planned.map(outing => outing.name)

  tab.click("Download for your calendar")
  events = tab.downloads()[0].text().split_text("BEGIN:VEVENT").list()
  expect events.size == planned.size + 1
  for i, outing in planned {
    expect events[i + 1].contains("STATUS:CONFIRMED\r\nSUMMARY:{outing.name}")
  }

  // The overview and the calendar both reach to the end of May, and the overview to its Sunday.
  tab.click("Calendar and swaps")
  expect tab.count(css(".overview .timeline .dot"))
    == planned.count(outing => outing.time.day() <= day("06-06"))
  in_months = planned.filter(outing => outing.time.day() <= day("05-31"))
  expect tab.count(css(".day.busy")) == Set.of(in_months.map(outing => outing.time.day())).size
  for i, outing in in_months {
    expect tab.count(css(".overview [data-tip='{dates[i]}: {outing.name}']")) == 1
    label = day_label(tab, dates[i])
    expect label.contains("{outing.name} at {wording.hour(outing.time.start)}")
    expect label.split_text(" at ").list().size == 1 + dates.count(date => date == dates[i])
  }
}

test "the most extreme rosters can be drawn" {
  set_time_limit(120s)
  tab = open_tab("/")
  tab.type("Start within", "6 months")
  for (away, home, flying_out) in [
    ("90", "1", "9999-12-31"), ("1", "90", "1900-01-01"), ("1", "1", "2027-03-01"),
  ] {
    enter(tab, "Days away", away)
    enter(tab, "Days home", home)
    enter(tab, "A day of flying out", flying_out)
    tab.click("Calendar and swaps")
    expect tab.count(css(".day[data-day]")) == 92
    tab.click("Activities")
    expect tab.count(css(".cards > li")) == 21
  }
}

// Where each number in the text starts and ends.
fn numbers_in(text: Str) -> List<(Int, Int)> {
  starts = List
    .filled_by(text.size - 1, i => i + 1)
    .filter(at => text[at].is_digit() and not text[at - 1].is_digit())
  starts.map(at => (at, text.bytes.skip(at, ascii_set("0123456789"))))
}

test "with any number in it damaged, what was saved is either shown or said to be unreadable" {
  set_time_limit(120s)
  tab = open_with_plan(picks_of([Choice { activity: :swimming, start: 0 }]))
  swap(tab, "Tue 9 Mar – Tue 23 Mar", back: "03-24")

  slot = each("household", "plan")
  saved = tab.stored(:local, slot) else panic("nothing was saved")
  numbers = numbers_in(saved)
  (start, end) = numbers[each(0..numbers.size)]
  damage = each(-10_000_000, day("0000-01-01"), day("9999-12-02"), 10_000_000)
  tab.store(:local, slot, "{saved[..start]}{damage}{saved[end..]}")
  tab.reload()

  tab.click("Calendar and swaps")
  tab.click(css(".stints li:first-child button:last-child"))
  tab.click("Cancel")
  has_swap = tab.is_visible(css(".stray, .stints small"))
  expect has_swap != tab.has_text(css(".family"), "couldn't be read")

  tab.click("Our plan")
  expect tab.has_text(css(".sections"), "Swimming")
    != tab.has_text(css(".sections"), "couldn't be read")
}

test "with a date damaged in the earlier details, they're either shown or said to be unreadable" {
  set_time_limit(120s)
  var tab = open_course("swimming", "03-04")
  swap(tab, "Tue 9 Mar – Tue 23 Mar", back: "03-24")
  come_back(edit tab, "03-29 12:00")
  set(tab, "Roster", "Days away", "8")

  // They're the minute of the change, the day of flying out, and the swap's three days.
  saved = tab.stored(:local, "household") else panic("nothing was saved")
  dates = numbers_in(saved).filter(it => it.1 - it.0 >= 5 and saved[..it.0].contains("earlier"))
  expect dates.size == 5
  (start, end) = dates[each(0..5)]
  damage = each(-10_000_000, day("0000-01-01"), day("9999-12-02"), Int.max_value())
  tab.store(:local, "household", "{saved[..start]}{damage}{saved[end..]}")
  tab.reload()

  tab.click("Calendar and swaps")
  tab.click(css(".stints ul:last-of-type li:last-child button:last-child"))
  tab.click("Cancel")
  expect tab.is_visible(css(".stray")) != tab.has_text(css(".family"), "couldn't be read")
}

test "nothing breaks when someone clicks and types at random" {
  set_time_limit(120s)
  tab = open_tab("/")
  plan(tab, "Pottery for Two")
  tab.click(each("Activities", "Calendar and swaps", "Our plan"))
  tab.run_random_steps(60)
}
