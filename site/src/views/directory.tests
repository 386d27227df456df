import test_tabs { css, open_tab, wait }
import ./helpers { enter, figures, is_listed, ranked_names }

with test_tabs

test "each card has its sessions, its cost per session and its best start" {
  tab = open_tab("/")

  // That's 25 March, 6 May and 27 May, with makeups on 27 March, 8 May, 29 May and 19 June.
  expect figures(tab, "swimming") == "7 of 10, $25.71, Thu 18 Mar"
  expect tab.texts(css("[data-id=swimming] .badge")) == ["Counts 4 makeups"]

  // $45 to join and four visits at $14.
  expect figures(tab, "climbing") == "4 of 12, $25.25, Fri 5 Mar"

  // $90, less four refunds of $6.
  expect figures(tab, "choir") == "3 of 10, $22, Mon 26 Apr"
  expect tab.texts(css("[data-id=choir] .badge")) == ["$24 refunded"]
  expect figures(tab, "birds") == "2 of 6, Free, Sun 14 Mar"
}

test "the most sessions come first, and the cheaper of two that tie" {
  expect ranked_names(open_tab("/"))[..6] == [
    "Community Garden Plot", "Side-by-Side Swimming", "Robot Workshop", "Pottery for Two",
    "Foreshore Fun Run", "Climbing Buddies",
  ]
}

test "a start date that has come is no longer offered, without a reload" {
  tab = open_tab("/")
  wait(72h)
  expect figures(tab, "stars") == "3 of 3, $24, Fri 5 Mar"
  wait(24h)
  expect figures(tab, "stars") == "3 of 3, $24, Fri 26 Mar"
}

test "the cheapest sessions can come first instead" {
  tab = open_tab("/")
  tab.type("Rank by", "Lowest cost per session")
  expect tab.texts(css(".match .cost"))[..5] == ["Free", "$2.50", "$7.50", "$22", "$24"]
}

test "the filters combine, and can be cleared" {
  tab = open_tab("/")
  tab.type("Fewest sessions together", "5")
  expect tab.texts(css(".match .shared")) == ["8 of 14", "7 of 10", "5 of 8", "5 of 8"]
  tab.type("Kind", "Classes")
  expect ranked_names(tab) == ["Side-by-Side Swimming", "Pottery for Two"]
  tab.type("Search", " SATURDAY")
  expect ranked_names(tab) == ["Pottery for Two"] and tab.texts(css(".rank")) == ["1"]
  expect tab.is_visible("16 of 21 activities can work with this roster. Your filters leave 1.")

  tab.type("Search", "knitting")
  expect tab.has_text(css(".empty"), "Nothing gets past these filters")
  tab.click("Clear filters")
  expect ranked_names(tab).size == 16 and tab.value("Search") == ""
}

test "a sooner start can mean fewer sessions, or none" {
  tab = open_tab("/")
  tab.type("Start within", "6 weeks")

  // The robot club's next start is in May, and the last film season to begin by 12 April is 13
  // March's.
  expect not is_listed(tab, "robots")
  expect figures(tab, "films") == "1 of 5, $75, Sat 13 Mar"
}

test "a roster with no time at home says that nothing fits" {
  tab = open_tab("/")
  enter(tab, "Recovery days", "7")
  expect ranked_names(tab) == [] and tab.has_text(css(".empty"), "Nothing fits")
}

test "the overview counts the days and the weekends at home" {
  tab = open_tab("/")
  expect tab.texts(css(".overview em")) == ["25 whole days", "5 weekends"]
  tab.type("Start within", "6 weeks")
  expect tab.texts(css(".overview em")) == ["10 whole days", "2 weekends"]
}
