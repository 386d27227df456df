import test_tabs { BrowserTab, css, open_blank_tab, open_tab, wait }
import ../rules/calendar { date_of }
import ../rules/helpers as rules { day }
import ./helpers { block, clear, give_away }

with test_tabs

// Each day's date, and then its note if it has one.
fn listed(tab: BrowserTab) -> List<Text> { tab.texts(css(".blocked-days li :is(strong, small)")) }

fn refusal(tab: BrowserTab) -> Text { tab.texts(css(".blocked-days [role=alert]")).join("") }

test "a day outside the year ahead, no day or a long note is refused, and nothing is saved" {
  (date, note, message) = each(
    ("02-28", "", "That day has passed. Choose today or a later day."),
    ("2028-03-01", "", "That's more than 365 days ahead. Check the year."),
    ("", "Party", "Fill in the day to block out."),
    ("03-26", "x".repeat(41), "A note can't be longer than 40 characters."),
  )

  tab = open_tab("/")
  block(tab, date, note: note)
  expect refusal(tab) == message and tab.value("Note (optional)") == note
  expect listed(tab) == [] and tab.stored(:local, "household") is none

  block(tab, "03-01")
  expect refusal(tab) == "" and listed(tab) == ["Mon 1 Mar 2027"]
}

test "a note's 40 characters are counted as they're seen, without the spaces round them" {
  note = each("x", "e\u{301}", "🎂", "👩‍👧").repeat(40)
  tab = open_tab("/")
  block(tab, "03-26", note: " {note} ")
  block(tab, "03-27", note: "  ")
  tab.reload()
  tab.click("Calendar and swaps")
  expect listed(tab) == ["Fri 26 Mar 2027", note, "Sat 27 Mar 2027"]
}

test "the days are listed earliest first with their latest notes, until they're cleared" {
  tab = open_tab("/")
  block(tab, "2028-02-29")
  block(tab, "03-26", note: "Party")
  block(tab, "03-26", note: "Wedding")
  both: List<Text> = ["Fri 26 Mar 2027", "Wedding", "Tue 29 Feb 2028"]
  expect listed(tab) == both and tab.value("Day to block out") == ""
  expect tab.has_text(css(".family"), "This is an example.")

  tab.click("8 away, 6 home")
  expect listed(tab) == both
  give_away(tab, "Tue 16 Mar – Wed 24 Mar")
  tab.reload()
  tab.click("Calendar and swaps")
  expect listed(tab) == both

  block(tab, "03-26")
  expect listed(tab) == ["Fri 26 Mar 2027", "Tue 29 Feb 2028"]
  clear(tab, "03-26")
  expect listed(tab) == ["Tue 29 Feb 2028"]
  clear(tab, "2028-02-29")
  expect listed(tab) == [] and tab.is_visible("No days are blocked out.")
}

test "today can be blocked by the date where the family is" {
  // It's still the evening of 28 February in Honolulu.
  tab = open_blank_tab()
  tab.set_time_zone("Pacific/Honolulu")
  tab.visit("/")
  block(tab, "02-28")
  block(tab, "2028-02-29")
  expect listed(tab) == ["Sun 28 Feb 2027"] and refusal(tab).contains("365 days")
}

test "days that are blocked and cleared in two tabs are all kept" {
  (one, other) = (open_tab("/"), open_tab("/"))
  block(one, "03-26")
  block(other, "03-27")
  block(one, "03-28")
  clear(other, "03-26")
  expect listed(one) == ["Sat 27 Mar 2027", "Sun 28 Mar 2027"] and listed(other) == listed(one)
}

test "what's saved grows no faster than the list, when days are blocked one by one" {
  tab = open_tab("/")
  var sizes = List<Int>()
  for days_ahead in 10..16 {
    block(tab, "{date_of(day("03-01") + days_ahead)}", note: "x".repeat(40))
    sizes.push(tab.stored(:local, "household")?.size else panic("it was saved"))
    wait(1m)
  }

  expect sizes[5] - sizes[4] == sizes[2] - sizes[1]
}

test "with its day or its note damaged, a blocked day is either shown or said to be unreadable" {
  tab = open_tab("/")
  block(tab, "03-26", note: "Party")
  saved = tab.stored(:local, "household") else panic("nothing was saved")
  (was, damage, is_readable) = each(
    ("{day("03-26")}", "{day("0000-01-01")}", true),
    ("{day("03-26")}", "{day("9999-12-31")}", true),
    ("{day("03-26")}", "10000000", false),
    ("Party", "x".repeat(41), false),
  )

  tab.store(:local, "household", saved.replace(was, damage))
  tab.reload()
  tab.click("Calendar and swaps")
  expect tab.count(css(".blocked-days li")) == Int(is_readable)
  expect tab.has_text(css(".family"), "couldn't be read") != is_readable
}
