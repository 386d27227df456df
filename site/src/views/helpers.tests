// A page test's clock starts on Monday 1 March 2027. The example family has him home and rested
// from Thursday to Monday on 4–8 March, 25–29 March, 15–19 April, 6–10 May, 27–31 May and 17–21
// June. The holidays are 12–25 April. The tests' answers were worked out by hand from those dates.
import json
import test_tabs { BrowserTab, css, open_blank_tab, open_tab, wait }
import ../catalogue/catalogue
import ../rules/helpers { at, day, example_family }
import ../rules/plan as plan_rules { Picks }
import ../rules/ranking { Window }
import ../wording

// An activity's sessions, cost per session and best start, as its card shows them.
pub fn figures(tab: BrowserTab, id: Str) -> Text {
  tab.texts(css(".match[data-id={id}] :is(.shared, .cost, .best-start strong)")).join(", ")
}

pub fn ranked_names(tab: BrowserTab) -> List<Text> { tab.texts(css(".match h3")) }

pub fn is_listed(tab: BrowserTab, id: Str) -> Bool { tab.count(css(".match[data-id={id}]")) == 1 }

// Types in a field and finishes with it.
pub fn enter(tab: BrowserTab, label: Str, text: Str) {
  tab.type(label, text)
  tab.press("enter")
}

// Opens a part of the family's form.
pub fn unfold(tab: BrowserTab, title: Str) { tab.click(css("summary strong", text: title)) }

pub fn why_dropped(tab: BrowserTab, id: Str) -> Text {
  tab.click("Activities")
  tab.texts(css(".dropped [data-id={id}] .reason")).join("")
}

// Adds an activity to the plan, from the start that its details open on.
pub fn plan(tab: BrowserTab, name: Str) {
  tab.click(name)
  tab.click("Add to our plan")
  tab.click("Close")
}

// Opens an activity from the directory, and chooses a start such as "5 Mar".
pub fn look_at(tab: BrowserTab, name: Str, start: Str) {
  tab.click("Activities")
  tab.click(name)
  tab.click(css(".start[aria-label*=' {start}:']"))
}

// Adds the start that's being looked at, or moves the plan to it, and then shows the plan.
pub fn confirm(tab: BrowserTab) {
  tab.click(css("dialog .plan"))
  tab.click("Close")
  tab.click("Our plan")
}

pub fn plan_from(tab: BrowserTab, name: Str, start: Str) {
  look_at(tab, name, start)
  confirm(tab)
}

// The first word of each course's name, favourite first.
pub fn order(tab: BrowserTab) -> Text {
  tab.texts(css(".booking h3")).map(name => "{name.cut(' ').0}").join(" ")
}

// The plan's sessions together, and its cost.
pub fn totals(tab: BrowserTab) -> List<Text> { tab.texts(css(".totals em")) }

// What a course's card says of its clashes, or of why it isn't counted.
pub fn notice(tab: BrowserTab, id: Str) -> Text {
  tab.texts(css(".booking[data-id={id}] :is(.alert, .gives-way)")).join(" ")
}

// The line that names the start which the details are showing.
pub fn heading(tab: BrowserTab) -> Text { tab.texts(css(".course h3")).join("") }

// What the details say that the plan would become.
pub fn preview(tab: BrowserTab) -> Text { tab.texts(css(".preview")).join("") }

pub type SessionColumn = date | trip | outcome

// A column of the table of sessions, in the details that are open.
pub fn sessions(tab: BrowserTab, column: SessionColumn) -> List<Text> {
  tab.texts(css("dialog tbody td:nth-child({Int(column) + 1})"))
}

// What happens at each session of a planned course, by its details.
pub fn outcomes(tab: BrowserTab, name: Str) -> List<Text> {
  tab.click("Dates for {name}")
  found = sessions(tab, :outcome)
  tab.click("Close")
  found
}

pub type AgendaColumn = date | activity | trip

// A column of the plan's outings that are coming up.
pub fn agenda(tab: BrowserTab, column: AgendaColumn) -> List<Text> {
  tab.texts(css(".agenda tbody td:nth-child({Int(column) + 1})"))
}

// Downloads the plan's calendar file, and returns the lines that have a field such as "DTSTART".
pub fn downloaded(tab: BrowserTab, field: Str) -> List<Text> {
  tab.click("Download for your calendar")
  file = tab.downloads().last() else panic("it was downloaded")
  file.text().lines().filter(line => line.starts_with(field)).map(line => copy line)
}

// The dates of each stint on the calendar, or "Staying home".
pub fn stints(tab: BrowserTab) -> List<Text> { tab.texts(css(".stints strong")) }

// What the calendar says of a day such as "Fri 12 Mar".
pub fn day_label(tab: BrowserTab, date: Str) -> Text {
  tab.name_of(css(".day[aria-label^='{date}:']"))
}

// The days on which the plan's timeline has them together.
pub fn days_together(tab: BrowserTab) -> Text {
  label = tab.attribute(css(".booking .timeline"), "aria-label") else panic("it has a label")
  label.replace("Days together: ", "")
}

// Lets the clock run to a time such as "03-07 12:00".
pub fn wait_until(time: Str) { wait(Duration.from_ms(at(time) * 60_000 - Clock.now().ms())) }

pub fn open_at(time: Str) -> BrowserTab {
  wait_until(time)
  open_tab("/")
}

pub fn reload_plan(tab: BrowserTab) {
  tab.reload()
  tab.click("Our plan")
}

// Opens the plan again at a time such as "03-29 12:00". The page is closed meanwhile, since it
// looks at the clock every minute, and weeks of that are slow.
pub fn come_back(edit tab: BrowserTab, time: Str) {
  tab.close()
  tab = open_at(time)
  tab.click("Our plan")
}

// Types in a field of the family's form, whether or not its part is folded away.
pub fn set(tab: BrowserTab, part: Str, label: Str, text: Str) {
  if not tab.is_visible(label) { unfold(tab, part) }
  enter(tab, label, text)
}

// Takes "8 away, 6 home".
pub fn choose_roster(tab: BrowserTab, label: Str) {
  if not tab.is_visible(label) { unfold(tab, "Roster") }
  tab.click(label)
}

// A date field's text for a day such as "03-26" or "2028-02-29".
fn typed_date(date: Str) -> Text {
  if date.size == 5 { "2027-{date}" } else { "{date}" }
}

// Opens the dialog for a stint such as "Tue 9 Mar – Tue 23 Mar", and types any dates that are
// given.
pub fn begin_swap(tab: BrowserTab, stint: Str, out: Str? = none, back: Str? = none) {
  tab.click("Calendar and swaps")
  tab.click("Swap {stint}")
  if out is some(date) { tab.type("Fly out", typed_date(date)) }
  if back is some(date) { tab.type("Fly home", typed_date(date)) }
}

// What the swap's dialog says that the whole plan would become.
pub fn swap_preview(tab: BrowserTab) -> List<Text> { tab.texts(css(".plan-total, .plan-cost")) }

// Saves the swap that has been begun, and then shows the plan.
pub fn confirm_swap(tab: BrowserTab) {
  tab.click("Save swap")
  tab.click("Our plan")
}

// This and the helpers below, down to `clear`, leave the calendar showing.
pub fn swap(tab: BrowserTab, stint: Str, out: Str? = none, back: Str? = none) {
  begin_swap(tab, stint, out: out, back: back)
  tab.click("Save swap")
}

pub fn give_away(tab: BrowserTab, stint: Str) {
  begin_swap(tab, stint)
  tab.click("Give this stint away, and stay home")
  tab.click("Save swap")
}

pub fn put_back(tab: BrowserTab, stint: Str) {
  tab.click("Calendar and swaps")
  tab.click("Put back {stint}")
}

// Tries to block out a day such as "03-26" or "2028-02-29".
pub fn block(tab: BrowserTab, date: Str, note: Str = "") {
  tab.click("Calendar and swaps")
  tab.type("Day to block out", typed_date(date))
  tab.type("Note (optional)", note)
  tab.click("Block out")
}

pub fn clear(tab: BrowserTab, date: Str) {
  tab.click("Calendar and swaps")
  tab.click("Clear {wording.date_and_year(day(date))}")
}

// Opens the plan, with one course in it from a day such as "03-05".
pub fn open_course(id: Text, start: Str) -> BrowserTab {
  tab = open_with_plan(Map.of([id], it => (copy it, day(start))))
  tab.click("Our plan")
  tab
}

// These meet or hold makeups at much the same times, so a few of them often clash.
pub type Rival = pottery | fossils | swimming | garden | climbing | cooking | stars

pub data Choice { activity: Rival, start: Int where 0 <= it <= 2 }

// Each is picked from one of its first starts that work for the example family.
pub fn picks_of(choices: [Choice]) -> Picks {
  window = Window { first: day("03-02"), last: day("05-31") }
  Map.of(choices, choice => {
    activity = catalogue.activity_of(choice.activity.name)
    starts = ranking.enrolments(activity, example_family(), window).filter(it => it.is_possible())
    (copy activity.id, starts[choice.start % starts.size].start)
  })
}

pub fn open_with_plan(picks: Picks) -> BrowserTab {
  tab = open_blank_tab()
  tab.store(:local, "plan", "\{\"picks\":{json.encode(picks)}\}")
  tab.visit("/")
  tab
}
