import ./activity { Makeups }
import ./calendar { clock }
import ./helpers { day, days, example_family, saturday_class }

// The window has just the one start. He's home on 6 and 28 March, and away from the 9th to the
// 23rd.
fn setback_with(activity: Activity, blocked: Str, start: Str = "03-06") -> Setback {
  family = Family { ..example_family(), blocks: Map.of(days(blocked), it => (it, "Wedding")) }
  window = Window { first: day(start), last: day(start) }
  expect ranking.best_of(ranking.enrolments(activity, family, window)) is none
  setback(activity, family, window)
}

test "blocked days are blamed if the activity would fit without them" {
  expect setback_with(saturday_class(2), "03-06") == :misses_everything([:away, :blocked("")])
  expect setback_with(Activity { ..saturday_class(2), compulsory: 1 }, "03-06")
    == :misses_compulsory([:blocked("")])
}

test "they aren't blamed if it would be dropped anyway" {
  expect setback_with(Activity { ..saturday_class(2), compulsory: 2 }, "03-06")
    == :misses_compulsory([:away])
}

test "they're blamed if all that they take is its makeups" {
  makeups = Makeups { limit: 1, within_weeks: 3, weekday: :sunday, starts: clock(14) }
  class = Activity { ..saturday_class(1), policy: :makeups(makeups) }
  expect setback_with(class, "03-28", start: "03-13") == :misses_everything([:away, :blocked("")])
}
