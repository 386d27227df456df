// A page test's clock starts on Monday 1 March 2027. The example family has him home and rested
// from Thursday to Monday on 4–8 March, 25–29 March, 15–19 April, 6–10 May, 27–31 May and 17–21
// June. The holidays are 12–25 April. The tests' answers were worked out by hand from those dates.
import json
import test_tabs { BrowserTab, css, open_blank_tab }
import ../catalogue/catalogue
import ../rules/helpers { day, example_family }
import ../rules/plan as plan_rules { Picks }
import ../rules/ranking { Window }

// An activity's sessions, cost per session and best start, as its card shows them.
pub fn figures(tab: BrowserTab, id: Str) -> Text {
  tab.texts(css(".match[data-id={id}] :is(.shared, .cost, .best-start strong)")).join(", ")
}

pub fn ranked_names(tab: BrowserTab) -> List<Text> { tab.texts(css(".match h3")) }

pub fn is_listed(tab: BrowserTab, id: Str) -> Bool { tab.count(css(".match[data-id={id}]")) == 1 }

// Types in a field and finishes with it.
pub fn enter(tab: BrowserTab, label: Str, text: Str) {
  tab.type(label, text)
  tab.press("enter")
}

// Opens a part of the family's form.
pub fn unfold(tab: BrowserTab, title: Str) { tab.click(css("summary strong", text: title)) }

// Adds an activity to the plan, from its best start.
pub fn plan(tab: BrowserTab, name: Str) {
  tab.click(name)
  tab.click("Add to our plan")
  tab.click("Close")
}

// These meet or hold makeups at much the same times, so a few of them often clash.
pub type Rival = pottery | fossils | swimming | garden | climbing | cooking | stars

pub data Choice { activity: Rival, start: Int where 0 <= it <= 2 }

// Each is picked from one of its first starts that work for the example family.
pub fn picks_of(choices: [Choice]) -> Picks {
  window = Window { first: day("03-02"), last: day("05-31") }
  Map.of(choices, choice => {
    activity = catalogue.find(choice.activity.name) else panic("it's in the catalogue")
    starts = ranking.enrolments(activity, example_family(), window).filter(it => it.is_possible())
    (copy activity.id, starts[choice.start % starts.size].start)
  })
}

pub fn open_with_plan(picks: Picks) -> BrowserTab {
  tab = open_blank_tab()
  tab.store(:local, "plan", "\{\"picks\":{json.encode(picks)}\}")
  tab.visit("/")
  tab
}
