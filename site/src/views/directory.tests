import test_tabs { css, open_tab, wait }
import ./helpers { figures, ranked_names }

with test_tabs

test "each card has its sessions, its cost per session and its best start" {
  tab = open_tab("/")

  // That's 25 March, 6 May and 27 May, with makeups on 27 March, 8 May, 29 May and 19 June.
  expect figures(tab, "swimming") == "7 of 10, $25.71, Thu 18 Mar"
  expect tab.texts(css("[data-id=swimming] .badge")) == ["Counts 4 makeups"]

  // $45 to join and four visits at $14.
  expect figures(tab, "climbing") == "4 of 12, $25.25, Fri 5 Mar"

  // $90, less four refunds of $6.
  expect figures(tab, "choir") == "3 of 10, $22, Mon 26 Apr"
  expect figures(tab, "birds") == "2 of 6, Free, Sun 14 Mar"
}

test "the most sessions come first, and the cheaper of two that tie" {
  expect ranked_names(open_tab("/"))[..6] == [
    "Community Garden Plot", "Side-by-Side Swimming", "Robot Workshop", "Pottery for Two",
    "Foreshore Fun Run", "Climbing Buddies",
  ]
}

test "a start date that has come is no longer offered, without a reload" {
  tab = open_tab("/")
  wait(72h)
  expect figures(tab, "stars") == "3 of 3, $24, Fri 5 Mar"
  wait(24h)
  expect figures(tab, "stars") == "3 of 3, $24, Fri 26 Mar"
}
