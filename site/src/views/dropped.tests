import test_tabs { BrowserTab, css, open_tab }
import ./helpers { enter, is_listed, why_dropped }

with test_tabs

test "each dropped activity says what's in the way" {
  tab = open_tab("/")
  expect tab.texts(css(".dropped h3")) == [
    "Family Karate",
    "Learn to Sail a Dinghy",
    "Build a Billycart",
    "Trail Riding",
    "Chess and Toasties",
  ]

  expect why_dropped(tab, "sailing")
    == "Every start in the next 3 months misses a compulsory session: Dad is away."
  expect why_dropped(tab, "riding")
    == "No session fits: Dad is away, or it cuts into Mia's school day."
  expect why_dropped(tab, "woodwork")
    == "Every start in the next 3 months misses the compulsory session: Dad is away or recovering."
}

test "an activity that would work later says when" {
  tab = open_tab("/")

  // Karate starts on a month's first Monday in term, and 3 May, 7 June and 6 September are all
  // away.
  expect why_dropped(tab, "karate").ends_with("Dad is away. A start on Mon 2 Aug 2027 would work.")
  tab.type("Start within", "6 weeks")
  expect why_dropped(tab, "robots")
    == "It has no start date in the next 6 weeks. A start on Thu 6 May 2027 would work."
}

test "sailing comes back when he's home two Sundays running" {
  tab = open_tab("/")
  enter(tab, "Days home", "14")
  expect is_listed(tab, "sailing") and why_dropped(tab, "sailing") == ""
}

test "a search looks through the dropped activities too" {
  tab = open_tab("/")
  tab.type("Search", "chess")
  expect tab.texts(css(".dropped h3")) == ["Chess and Toasties"]
}
