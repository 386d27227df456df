import test_tabs { css, open_blank_tab, open_tab }
import ./views/helpers { enter, plan }

with test_tabs

test "every screen fits a small phone" {
  tab = open_tab("/")
  tab.resize(360, 740)
  plan(tab, "Pottery for Two")
  for section in ["Our plan", "Calendar and swaps", "Activities"] {
    tab.click(section)
    expect not tab.overflows_horizontally(css("html"))
  }

  tab.click("Side-by-Side Swimming")
  expect not tab.overflows_horizontally(css("dialog[open]"))
}

test "today is the date where the family is" {
  // It's still the evening of 28 February in Honolulu.
  tab = open_blank_tab()
  tab.set_time_zone("Pacific/Honolulu")
  tab.visit("/")
  tab.click("Calendar and swaps")
  expect tab.texts(css("[aria-current=date]")) == ["28"]
}

test "the most extreme rosters can be drawn" {
  set_time_limit(120s)
  tab = open_tab("/")
  tab.type("Start within", "6 months")
  for (away, home, flying_out) in [
    ("90", "1", "9999-12-31"), ("1", "90", "1900-01-01"), ("1", "1", "2027-03-01"),
  ] {
    enter(tab, "Days away", away)
    enter(tab, "Days home", home)
    enter(tab, "A day of flying out", flying_out)
    tab.click("Calendar and swaps")
    expect tab.count(css(".day[data-day]")) == 92
    tab.click("Activities")
    expect tab.count(css(".cards > li")) == 21
  }
}

test "nothing breaks when someone clicks and types at random" {
  set_time_limit(120s)
  tab = open_tab("/")
  plan(tab, "Pottery for Two")
  tab.click(each("Activities", "Calendar and swaps", "Our plan"))
  tab.run_random_steps(60)
}
