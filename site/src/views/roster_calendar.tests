import test_tabs { BrowserTab, css, open_tab }
import ../rules/helpers as rules { day }
import ../wording
import ./helpers {
  block, choose_roster, clear, come_back, day_label, enter, open_at, open_course, plan, set, stints,
  swap, unfold,
}

with test_tabs

fn days_in_march(tab: BrowserTab, selector: Str) -> Text {
  tab.texts(css(".month:first-child {selector}")).join(" ")
}

test "the calendar shows the flights, the recovery days and the days at home" {
  tab = open_tab("/")
  tab.click("Calendar and swaps")
  expect days_in_march(tab, "[data-day=flies_out]") == "9 30"
  expect days_in_march(tab, "[data-day=flies_home]") == "2 23"
  expect days_in_march(tab, "[data-day=recovering]") == "3 24"
  expect days_in_march(tab, "[data-day=home]") == "4 5 6 7 8 25 26 27 28 29"
  expect tab.texts(css("[aria-current=date]")) == ["1"]
  expect tab.texts(css(".day.holiday")).join(" ") == "12 13 14 15 16 17 18 19 20 21 22 23 24 25"

  // April begins on a Thursday, after seven headings and three blanks.
  expect tab.texts(css(".month:nth-child(2) .grid > :nth-child(11)")) == ["1"]
}

test "it turns three months at a time, either way" {
  tab = open_tab("/")
  tab.click("Calendar and swaps")
  tab.click("Earlier")
  expect tab.texts(css(".month h3")) == ["December 2026", "January 2027", "February 2027"]
  for _ in 0..4 { tab.click("Later") }
  expect tab.texts(css(".month h3")) == ["December 2027", "January 2028", "February 2028"]
  tab.click("Earlier")
  expect tab.texts(css(".month h3"))[0] == "September 2027"
}

test "the plan's outings are on the calendar and in the overview" {
  tab = open_tab("/")
  plan(tab, "Side-by-Side Swimming")
  tab.click("Calendar and swaps")
  expect tab.texts(css(".day.busy")).join(" ") == "25 27 6 8 27 29"
  expect tab.attribute(css(".day.busy", text: "25"), "aria-label")
    == "Thu 25 Mar: Home and rested. Side-by-Side Swimming at 4:30pm"

  // The last makeup, on 19 June, is past the end of the overview.
  expect tab.count(css(".overview .timeline [data-mark=together]")) == 3
  expect tab.count(css(".overview .timeline [data-mark=makeup]")) == 3
}

test "a compulsory outing is on the calendar like any other" {
  tab = open_tab("/")
  plan(tab, "Fossil Dig")
  tab.click("Calendar and swaps")
  expect days_in_march(tab, ".day.busy") == "27"
}

test "the stints include one that ends on the first day shown, and one that begins on the last" {
  tab = open_tab("/")
  enter(tab, "A day of flying out", "2027-05-31")
  tab.click("Calendar and swaps")
  listed = stints(tab)
  expect listed.size == 6
  expect (listed[0], listed[5]) == ("Mon 15 Feb – Mon 1 Mar", "Mon 31 May – Mon 14 Jun")
}

test "a day at home between a morning landing and an evening flight isn't shown as away" {
  tab = open_tab("/")
  enter(tab, "Recovery days", "0")
  unfold(tab, "Flights")
  enter(tab, "Flight home lands", "09:00")
  enter(tab, "Flight out leaves", "21:00")
  plan(tab, "Chess and Toasties")
  swap(tab, "Tue 9 Mar – Tue 23 Mar", back: "03-30")
  expect tab.name_of(css(".month:first-child .day", text: "30"))
    == "Tue 30 Mar: Flies home and out again. Chess and Toasties at 4pm"
}

test "a flight just after midnight makes the day before it one of travelling" {
  tab = open_at("03-01 12:00")
  expect tab.texts(css(".overview em")) == ["25 whole days", "5 weekends"]
  set(tab, "Flights", "Flight out leaves", "01:00")
  expect tab.has_text(css(".door-to-door"), "Dad leaves the house at 11:30pm")
  expect tab.texts(css(".overview em")) == ["20 whole days", "5 weekends"]
  tab.click("Calendar and swaps")
  expect day_label(tab, "Sun 7 Mar") == "Sun 7 Mar: Home and rested"
  expect day_label(tab, "Mon 8 Mar") == "Mon 8 Mar: Travelling"
  expect day_label(tab, "Tue 9 Mar") == "Tue 9 Mar: Flies out"
}

test "every stint that a swap could move to today can be reached, whichever day he flies" {
  flies = day("03-01") + each(0..21)
  tab = open_tab("/")
  enter(tab, "A day of flying out", "{date_of(flies)}")
  tab.click("Calendar and swaps")
  var listed = List<Text>()
  for button in List.filled(3, "Later") + List.filled(6, "Earlier") {
    tab.click(button)
    listed.append(stints(tab))
  }

  for out in day("03-01") - 183..=day("03-01") + 183 {
    if (out - flies) % 21 != 0 { continue }
    expect listed.has("{wording.date(out)} – {wording.date(out + 14)}")
  }
}

test "days before a change go by the roster of their time, and the rest by the new one" {
  var tab = open_course("climbing", "03-05")
  come_back(edit tab, "03-29 12:00")
  choose_roster(tab, "8 away, 6 home")
  tab.click("Calendar and swaps")
  expect days_in_march(tab, "[data-day=home]") == "4 5 6 7 8 25 26 27 28 29"
  expect days_in_march(tab, ".day.busy") == "5 26"
  expect tab.texts(css("[data-day=flies_home]")).join(" ") == "2 23 7 21 5 19"
}

test "a day isn't called recovering for a change that came after its outing" {
  var tab = open_course("climbing", "03-05")
  come_back(edit tab, "03-05 21:00")
  set(tab, "Roster", "Recovery days", "3")
  tab.click("Calendar and swaps")
  expect tab.name_of(css(".day.busy")) == "Fri 5 Mar: Roster changed. Climbing Buddies at 6:30pm"
  expect days_in_march(tab, "[data-day=recovering]") == "3 24 25 26"
}

test "until a planned course has begun, a change redraws the whole calendar" {
  var tab = open_course("climbing", "03-05")
  come_back(edit tab, "03-05 12:00")
  set(tab, "Roster", "Recovery days", "3")
  tab.click("Calendar and swaps")
  expect days_in_march(tab, "[data-day=recovering]") == "3 4 5 24 25 26"

  // The next change leaves the day on which they missed the first night as it was.
  come_back(edit tab, "03-08 12:00")
  set(tab, "Roster", "Recovery days", "1")
  tab.click("Calendar and swaps")
  expect days_in_march(tab, "[data-day=recovering]") == "3 4 5 24"
}

test "a blocked day has a sign and its note, until it's cleared" {
  tab = open_tab("/")
  block(tab, "03-12")
  block(tab, "03-26", note: "Nan's 70th")
  block(tab, "04-17", note: "Wedding")
  expect tab.texts(css(".day.blocked")) == ["12", "26", "17"]
  expect tab.count(css(".day.blocked svg")) == 3
  expect ["12", "26", "17"].map(date => tab.name_of(css(".day.blocked", text: date))) == [
    "Fri 12 Mar: Away, blocked out",
    "Fri 26 Mar: Home and rested, blocked out (Nan's 70th)",
    "Sat 17 Apr: Home and rested, school holidays, blocked out (Wedding)",
  ]

  clear(tab, "03-26")
  expect tab.texts(css(".day.blocked")) == ["12", "17"]
  expect day_label(tab, "Fri 26 Mar") == "Fri 26 Mar: Home and rested"
}
