import ./activity { Price }
import ./helpers { day, example_family, saturday_class }
import ./roster { Stint }

// He's home on the Saturdays of 6 and 27 March, 17 April, and 8 and 29 May.
fn march() -> Window { Window { first: day("03-07"), last: day("03-31") } }

fn best_start(activity: Activity, family: Family) -> Day? {
  best_of(enrolments(activity, family, march()))?.start
}

fn priced(id: Str, sessions: Int, dollars: Int) -> Activity {
  Activity { ..saturday_class(sessions), id, price: Price { fee: dollars * 100 } }
}

fn ids(order: Order, least_shared: Int) -> Text {
  // These have 1, 2, 2 and 3 sessions to share, at $10, $30, $20 and $20 each.
  activities = [priced("a", 2, 10), priced("b", 5, 60), priced("c", 5, 40), priced("d", 8, 60)]
  matches = directory(activities, example_family(), march()).matches
  ranked(matches, order, least_shared).map(found => found.activity.id).join("")
}

test "the best start shares the most sessions, and of equals it's the first" {
  expect best_start(saturday_class(5), example_family()) == day("03-27")
  expect best_start(saturday_class(3), example_family()) == day("03-13")
}

test "a start that misses a compulsory session is passed over" {
  expect best_start(Activity { ..saturday_class(3), compulsory: 1 }, example_family())
    == day("03-27")
}

test "an activity is dropped if no start has its compulsory sessions, until a swap frees one" {
  class = Activity { ..saturday_class(8), compulsory: 2 }
  var family = example_family()
  expect directory([class], family, march()) == Directory { matches: [], dropped: [class] }

  family.roster.swap(day("03-30"), some(:moved(Stint { out: day("04-05"), back: day("04-13") })))
  expect best_start(class, family) == day("03-27")
}

test "an activity with no start in the window is dropped" {
  window = Window { first: day("04-12"), last: day("04-25") }
  expect directory([saturday_class(8)], example_family(), window).matches.is_empty()
}

test "each order settles its ties by the other" {
  expect ids(:most_sessions, 1) == "dcba"
  expect ids(:lowest_cost, 1) == "adcb"
}

test "activities with too few sessions to share are left out" {
  expect ids(:lowest_cost, 2) == "dcb"
  expect ids(:lowest_cost, 4) == ""
}
