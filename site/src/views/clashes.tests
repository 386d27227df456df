// How the plan settles its clashes. On 14/14 he's home and rested from 18 to 29 March, from 15 to
// 26 April and from 13 to 24 May.
import test_tabs { BrowserTab, css, open_tab }
import ../rules/helpers as rules { day }
import ./helpers {
  agenda, begin_swap, confirm_swap, downloaded, notice, open_with_plan, order, outcomes, plan_from,
  reload_plan, totals,
}

with test_tabs

fn bill(tab: BrowserTab, name: Str) -> List<Text> {
  tab.click("Dates for {name}")
  found = tab.texts(css(".course :is(.bill, .shared)"))
  tab.click("Close")
  found
}

test "a course with nothing to share says why and costs nothing, until it's put first" {
  tab = open_tab("/")
  plan_from(tab, "Climbing Buddies", "5 Mar")
  plan_from(tab, "Stargazing Nights", "5 Mar")
  expect totals(tab) == ["4 sessions", "$101"] and notice(tab, "climbing") == ""
  expect notice(tab, "stars")
    == "Nothing to share: each session that you could both go to gives way to Climbing Buddies. It costs nothing."
  expect tab.name_of(css("[data-id=stars] .timeline")) == "No days together"
  expect bill(tab, "Stargazing Nights") == []

  tab.click("Put Stargazing Nights up")
  for _ in 0..2 {
    expect totals(tab) == ["4 sessions", "$121"] and order(tab) == "Stargazing Climbing"
    expect tab.texts(css(".booking .shared")) == ["2 of 3", "2 of 12"]
    expect notice(tab, "climbing") == "Gives way to Stargazing Nights on 26 Mar and 16 Apr."
    expect bill(tab, "Climbing Buddies")[0] == "$73 in all: $45 up front and $28 for visits"
    expect bill(tab, "Stargazing Nights")[0] == "$48 in all"
    expect outcomes(tab, "Stargazing Nights")
      == ["Missed: you're at Climbing Buddies", "Together", "Together"]
    expect tab.name_of(css("[data-id=climbing] .timeline")) == "Days together: 5 Mar and 7 May"
    expect agenda(tab, :date) == ["Fri 5 Mar", "Fri 26 Mar", "Fri 16 Apr", "Fri 7 May"]
    expect agenda(tab, :activity)
      == ["Climbing Buddies", "Stargazing Nights", "Stargazing Nights", "Climbing Buddies"]
    expect downloaded(tab, "UID").map(it => it.cut('T').0) == [
      "UID:climbing-20270305", "UID:stars-20270326", "UID:stars-20270416", "UID:climbing-20270507",
    ]

    reload_plan(tab)
  }
}

test "of two courses with compulsory sessions at once, the lower is left out until there's room" {
  tab = open_tab("/")
  plan_from(tab, "Pottery for Two", "27 Mar")
  plan_from(tab, "Fossil Dig", "27 Mar")
  expect totals(tab) == ["5 sessions", "$240"]
  expect notice(tab, "fossils")
    == "Left out: its compulsory session on Sat 27 Mar gives way to Pottery for Two. It costs nothing."

  tab.click("Put Fossil Dig up")
  expect totals(tab) == ["1 session", "$48"]
  expect agenda(tab, :date) == ["Sat 27 Mar"] and agenda(tab, :activity) == ["Fossil Dig"]
  expect notice(tab, "pottery").starts_with("Left out") and notice(tab, "fossils") == ""
  expect outcomes(tab, "Pottery for Two")[..5] == [
    "Missed: you're at Fossil Dig", "Missed: Dad is away", "Missed: Dad is away",
    "Missed: Dad is away", "Missed: the course is left out",
  ]

  tab.click("Remove Fossil Dig")
  expect totals(tab) == ["5 sessions", "$240"]
  tab.click("Undo")
  expect totals(tab) == ["1 session", "$48"] and order(tab) == "Fossil Pottery"
  plan_from(tab, "Pottery for Two", "8 May")
  expect totals(tab) == ["6 sessions", "$288"] and tab.count(css(".booking .alert")) == 0
}

test "a favourite's session gives way to a compulsory one, and is made up" {
  tab = open_tab("/")
  tab.click("14 away, 14 home")
  plan_from(tab, "Pottery for Two", "20 Mar")
  plan_from(tab, "Fossil Dig", "27 Mar")
  expect totals(tab) == ["7 sessions", "$288"]
  expect outcomes(tab, "Pottery for Two")[1]
    == "Made up on Sun 28 Mar at 2pm, as you're at Fossil Dig"
}

test "a makeup moves to the next one that's free" {
  tab = open_tab("/")
  tab.click("14 away, 14 home")
  plan_from(tab, "Side-by-Side Swimming", "11 Mar")
  expect outcomes(tab, "Side-by-Side Swimming")[0].starts_with("Made up on Sat 20 Mar")
  plan_from(tab, "Bushcraft Weekend", "20 Mar")
  expect outcomes(tab, "Side-by-Side Swimming")[0].starts_with("Made up on Sat 27 Mar")
  expect totals(tab) == ["10 sessions", "$290"]
}

test "a swap that loses one course gives its time back to another, as the preview says" {
  tab = open_tab("/")
  plan_from(tab, "Holiday Circus School", "15 Apr")
  plan_from(tab, "Bushcraft Weekend", "17 Apr")
  expect totals(tab) == ["4 sessions", "$242"]
  begin_swap(tab, "Tue 20 Apr – Tue 4 May", out: "04-18")
  expect tab.texts(css("dialog .alert")) == [
    "In your plan, Holiday Circus School would go from 2 sessions together to 3.",
    "In your plan, Bushcraft Weekend would miss a compulsory session.",
    "In all, your plan would go from 4 sessions together to 3. It would cost $132.",
  ]

  confirm_swap(tab)
  expect totals(tab) == ["3 sessions", "$132"]
  expect outcomes(tab, "Holiday Circus School") == ["Together", "Together", "Together"]
  expect outcomes(tab, "Bushcraft Weekend")
    == ["Missed: you're at Holiday Circus School", "Missed: Dad is away"]
}

test "a plan that was saved with a clash opens settled" {
  tab = open_with_plan(Map.of(["stars", "climbing"], id => ("{id}", day("03-05"))))
  tab.click("Our plan")
  expect order(tab) == "Climbing Stargazing" and totals(tab) == ["4 sessions", "$101"]
}
