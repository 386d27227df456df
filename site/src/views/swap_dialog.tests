import test_tabs { BrowserTab, css, open_tab }
import ../rules/helpers as rules { day }
import ./helpers {
  Choice, begin_swap, enter, figures, give_away, is_listed, open_with_plan, picks_of, plan,
  plan_from, put_back, stints, swap, totals,
}

with test_tabs

const usual_stints: List<Text> = [
  "Tue 16 Feb – Tue 2 Mar", "Tue 9 Mar – Tue 23 Mar", "Tue 30 Mar – Tue 13 Apr",
  "Tue 20 Apr – Tue 4 May", "Tue 11 May – Tue 25 May",
]

test "a swap moves its own stint and no other, lasts, and can be put back" {
  tab = open_tab("/")
  swap(tab, "Tue 20 Apr – Tue 4 May", out: "04-18", back: "04-30")
  tab.reload()
  tab.click("Calendar and swaps")

  var expected = copy usual_stints
  expected[3] = "Sun 18 Apr – Fri 30 Apr"
  expect stints(tab) == expected
  expect tab.texts(css("[data-day=flies_out]")) == ["9", "30", "18", "11"]

  put_back(tab, "Tue 20 Apr – Tue 4 May")
  expect stints(tab) == usual_stints
}

test "the preview says what a swap would do, and the directory then agrees" {
  tab = open_tab("/")
  begin_swap(tab, "Tue 20 Apr – Tue 4 May")
  expect tab.is_visible("No activity gains or loses any.")

  // He'd be rested for sailing's two compulsory Sundays, 2 and 9 May, and home on 30 May and 20
  // June. But he'd be flying out on the second day of the bushcraft weekend.
  tab.type("Fly out", "2027-04-18")
  tab.type("Fly home", "2027-04-30")
  expect tab.texts(css(".effects li")) == [
    "Family Karate dropped → 7", "Learn to Sail a Dinghy dropped → 4", "Ukulele from Scratch 3 → 4",
    "Foreshore Fun Run 4 → 5", "Chess and Toasties dropped → 1", "All-Ages Choir 3 → 4",
    "Archery Pairs 3 → 4", "Bushcraft Weekend 2 → dropped",
  ]

  tab.click("Save swap")
  tab.click("Activities")
  expect figures(tab, "sailing") == "4 of 8, $95, Sun 2 May" and not is_listed(tab, "camp")
}

test "a stint can be given away, even with its dates half filled" {
  tab = open_tab("/")
  begin_swap(tab, "Tue 20 Apr – Tue 4 May")
  tab.type("Fly out", "")
  tab.click("Give this stint away, and stay home")
  tab.click("Save swap")
  expect stints(tab)[3] == "Staying home"
  expect tab.texts(css("[data-day=flies_out]")) == ["9", "30", "11"]
}

test "dates that make no sense can't be saved, and cancelling changes nothing" {
  tab = open_tab("/")
  begin_swap(tab, "Tue 20 Apr – Tue 4 May")

  // A date field takes the year 0027 to be still half typed.
  for (typed, problem) in [
    ("", "Fill in both"), ("2027-05-04", "a later day"), ("0027-04-20", "Fill in both"),
    ("2026-04-20", "Check the year"), ("2027-02-02", "longer than 90 days"),
  ] {
    tab.type("Fly out", typed)
    expect tab.has_text(css("dialog .alert"), problem) and tab.is_disabled("Save swap")
  }

  tab.type("Fly out", "2027-04-22")
  tab.press("escape")
  expect stints(tab) == usual_stints
  begin_swap(tab, "Tue 20 Apr – Tue 4 May")
  expect tab.value("Fly out") == "2027-04-20"
}

test "a swap whose stint has gone from the roster is pointed out, and comes back with it" {
  tab = open_tab("/")
  give_away(tab, "Tue 20 Apr – Tue 4 May")
  enter(tab, "Days home", "8")
  expect tab.has_text(css(".stray"), "from Tue 20 Apr 2027") and not stints(tab).has("Staying home")
  expect tab.has_text(css(".stray"), "That swap isn't being counted.")
  enter(tab, "Days home", "7")
  expect tab.count(css(".stray")) == 0 and stints(tab)[3] == "Staying home"

  tab.click("8 away, 6 home")
  tab.click("14 away, 7 home")
  expect stints(tab)[3] == "Staying home"

  enter(tab, "Days home", "8")
  tab.click("Forget the swap from Tue 20 Apr")
  enter(tab, "Days home", "7")
  expect stints(tab) == usual_stints
}

test "the preview warns about what's already in the plan" {
  tab = open_tab("/")
  plan(tab, "Pottery for Two")
  plan(tab, "Foreshore Fun Run")
  begin_swap(tab, "Tue 9 Mar – Tue 23 Mar")
  expect tab.count(css(".plan-effect")) == 0
  tab.type("Fly home", "2027-03-27")
  expect tab.texts(css(".plan-effect")) == [
    "In your plan, Pottery for Two would miss a compulsory session.",
    "In your plan, Foreshore Fun Run would go from 4 sessions together to 3.",
  ]
}

test "the preview draws the swapped stint sooner, and its neighbours where they were" {
  tab = open_tab("/")
  begin_swap(tab, "Tue 20 Apr – Tue 4 May", out: "04-18")
  stretches = tab.bounding_boxes(css(".before-and-after [data-band=away]")).map(box => box.x)
  [first, usual, last, first_after, swapped, last_after] =
    stretches else panic("there are three stints on each")
  expect first == first_after and last == last_after

  // The first stint begins 21 days before the usual one.
  expect ((usual - swapped) / (usual - first) * 21.0).round() == 2.0
}

test "a swapped stint opens again at its new dates" {
  tab = open_tab("/")
  swap(tab, "Tue 20 Apr – Tue 4 May", out: "04-18", back: "04-30")
  begin_swap(tab, "Tue 20 Apr – Tue 4 May")
  expect (tab.value("Fly out"), tab.value("Fly home")) == ("2027-04-18", "2027-04-30")
}

test "a stint that was moved onto another's day can be swapped again, and the other stays" {
  tab = open_tab("/")
  swap(tab, "Tue 20 Apr – Tue 4 May", out: "05-11", back: "05-13")
  begin_swap(tab, "Tue 20 Apr – Tue 4 May", out: "04-18", back: "04-30")

  // He's away from 11 May either way, so this frees no time.
  expect tab.count(css(".effects .success")) == 0 and tab.count(css(".effects .danger")) > 0
  tab.click("Save swap")
  var expected = copy usual_stints
  expected[3] = "Sun 18 Apr – Fri 30 Apr"
  expect stints(tab) == expected
}

test "a stint that was given away opens that way, and can be taken on again" {
  tab = open_tab("/")
  give_away(tab, "Tue 20 Apr – Tue 4 May")
  begin_swap(tab, "Tue 20 Apr – Tue 4 May")
  expect tab.is_checked("Give this stint away, and stay home")
  tab.click("Give this stint away, and stay home")
  tab.click("Save swap")
  expect stints(tab) == usual_stints and not tab.is_visible("Put back Tue 20 Apr – Tue 4 May")
}

test "swaps that are open in two tabs at once both last" {
  (one, other) = (open_tab("/"), open_tab("/"))
  begin_swap(one, "Tue 20 Apr – Tue 4 May")
  begin_swap(other, "Tue 9 Mar – Tue 23 Mar")
  one.type("Fly out", "2027-04-18")
  other.type("Fly home", "2027-03-21")
  one.click("Save swap")
  other.click("Save swap")
  var expected = copy usual_stints
  expected[1] = "Tue 9 Mar – Sun 21 Mar"
  expected[3] = "Sun 18 Apr – Tue 4 May"
  expect stints(one) == expected and stints(other) == expected
}

test "the preview says when a swap would give back a compulsory session" {
  tab = open_tab("/")
  plan(tab, "Pottery for Two")
  swap(tab, "Tue 9 Mar – Tue 23 Mar", back: "03-27")
  begin_swap(tab, "Tue 9 Mar – Tue 23 Mar")
  expect tab.count(css(".plan-effect")) == 0
  tab.type("Fly home", "2027-03-25")
  expect tab.texts(css(".plan-effect"))
    == ["In your plan, Pottery for Two would go from 0 sessions together to 5."]
}

test "the preview allows for another planned activity, which a makeup has to go round" {
  tab = open_tab("/")
  plan(tab, "Fossil Dig")
  plan_from(tab, "Side-by-Side Swimming", "25 Mar")
  begin_swap(tab, "Tue 9 Mar – Tue 23 Mar")

  // The swim on the 25th could only be made up on the 27th, while they're at the dig.
  tab.type("Fly home", "2027-03-24")
  expect tab.texts(css(".plan-effect, .plan-total")) == [
    "In your plan, Side-by-Side Swimming would go from 6 sessions together to 5.",
    "In all, your plan would go from 7 sessions together to 6.",
  ]

  expect tab.texts(css(".plan-makeups")) == ["Its makeups would give way to Fossil Dig."]
}

// The plan's count of sessions, and the rows of its agenda.
fn read_plan(tab: BrowserTab) -> (Text, List<Text>) {
  tab.click("Our plan")
  (totals(tab)[0], tab.texts(css(".agenda tbody tr")))
}

type TurnNumber = Int where 0 <= it <= 3
type Shift = Int where -6 <= it <= 6

test "the preview speaks up just when saving would change the plan, and has its count right" (
  choices: [Choice; 3],
  turn: TurnNumber,
  days_early: Shift,
  days_late: Shift,
) {
  set_time_limit(120s)
  tab = open_with_plan(picks_of(choices))
  (was, old_agenda) = read_plan(tab)

  usual_out = day("03-09") + 21 * turn
  begin_swap(
    tab,
    usual_stints[turn + 1],
    out: "{date_of(usual_out - days_early)}",
    back: "{date_of(usual_out + 14 + days_late)}",
  )
  (said, cost) = (tab.texts(css(".plan-effect, .plan-total")), tab.texts(css(".plan-cost")))
  tab.click("Save swap")

  (now, agenda) = read_plan(tab)
  expect said.is_empty() == (agenda == old_agenda)
  count = if was == now { "still have {was}" } else { "from {was} together to {now.cut(' ').0}." }
  if said.last() is some(last_word) {
    expect last_word.contains(count) and cost == ["It would cost {totals(tab)[1]}."]
  }
}

test "a stint that should have ended yesterday, in last month, can be made longer" {
  tab = open_tab("/")
  enter(tab, "A day of flying out", "2027-02-14")
  tab.click("Calendar and swaps")
  tab.click("Earlier")
  swap(tab, "Sun 14 Feb – Sun 28 Feb", back: "03-04")
  tab.click("Later")
  expect tab.texts(css(".month:first-child [data-day=flies_home]")) == ["4", "21"]
}

test "the furthest and longest swap is read back, even once the pattern has changed" {
  tab = open_tab("/")
  out = day("04-20") + each(-183, 183)
  swap(tab, "Tue 20 Apr – Tue 4 May", out: "{date_of(out)}", back: "{date_of(out + 90)}")
  enter(tab, "Days away", "15")
  tab.reload()
  expect tab.has_text(css(".stray"), "from Tue 20 Apr 2027")
}
