import test_tabs { BrowserTab, css, open_tab }
import ./helpers { choose_roster, come_back, open_course }

with test_tabs

// Where each of a card's marks begins and ends, in days from the left of a timeline of `weeks`.
fn days_along(tab: BrowserTab, id: Str, marks: Str, weeks: Int) -> List<(F64, F64)> {
  track = tab.bounding_box(css("[data-id={id}] .track"))
  day_width = track.width / F64(7 * weeks)
  tab.bounding_boxes(css("[data-id={id}] {marks}")).map(box => {
    ((box.x - track.x) / day_width, (box.x + box.width - track.x) / day_width)
  })
}

fn middles(marks: [(F64, F64)]) -> Text {
  marks.map(((from, to)) => ((from + to) / 2.0).to_fixed(1)).join(" ")
}

fn ends(marks: [(F64, F64)]) -> Text {
  marks.map(((from, to)) => "{from.abs().to_fixed(1)}-{to.to_fixed(1)}").join(" ")
}

test "a timeline names the days that are shared, with the makeups among them" {
  tab = open_tab("/")
  expect tab.attribute(css("[data-id=swimming] .timeline"), "aria-label")
    == "Days together: 25 Mar, 27 Mar, 6 May, 8 May, 27 May, 29 May and 19 Jun"
}

test "the roster and the sessions are drawn at their times" {
  tab = open_tab("/")
  tab.resize(1400, 900)

  // Pottery is on Saturdays at 10 from 27 March, so its ten weeks run from Monday 22 March.
  expect tab.texts(css("[data-id=pottery] .tick"))
    == ["22 Mar", "5 Apr", "19 Apr", "3 May", "17 May"]
  expect middles(days_along(tab, "pottery", "[data-mark=together]", 10)) == "5.4 47.4 68.4"
  expect middles(days_along(tab, "pottery", "[data-mark=missed]", 10)) == "12.4 19.4 40.4 54.4 61.4"
  expect middles(days_along(tab, "pottery", "[data-mark=makeup]", 10)) == "48.6 69.6"
  expect ends(days_along(tab, "pottery", "[data-band=away]", 10))
    == "0.0-1.8 8.2-22.8 29.2-43.8 50.2-64.8"
  expect ends(days_along(tab, "pottery", "[data-band=resting]", 10))
    == "0.0-3.0 8.2-24.0 29.2-45.0 50.2-66.0"
  expect ends(days_along(tab, "pottery", "[data-band=holidays]", 10)) == "21.0-35.0"
}

test "a planned course's timeline has each roster for its own time" {
  var tab = open_course("climbing", "03-05")
  come_back(edit tab, "03-19 12:00")
  tab.resize(1400, 900)
  choose_roster(tab, "8 away, 6 home")

  // The twelve weeks run from 1 March. He left on the 9th, and on 8/6 is back on the 24th.
  away = days_along(tab, "climbing", "[data-band=away]", 12)
  expect ends(away[..4]) == "0.0-1.8 8.2-18.5 18.5-23.8 29.2-37.8"
}
