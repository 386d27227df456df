import ./helpers { day }

fn usual() -> Stint { Stint { out: day("03-30"), back: day("04-13") } }

test "new dates have to make sense" {
  expect swap_to(usual(), day("04-02"), day("04-02")) fails BadDates.backwards
  expect swap_to(usual(), day("04-02"), day("07-02")) fails BadDates.too_long
  expect swap_to(usual(), day("04-02"), day("07-01")) is some(:moved(_))
  expect swap_to(usual(), day("2026-04-02"), day("2026-04-09")) fails BadDates.too_far
  expect swap_to(usual(), day("03-30"), day("04-13")) is none
}
