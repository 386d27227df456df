// Each has the day, the plan's sessions, its cost, and the activity's own sessions.
fn best(starts: [(Int, Int, Int, Int)]) -> Int? {
  best_with_plan(starts.map(((start, sessions, cost, own)) => Forecast {
    start,
    sessions,
    cost,
    own,
    bookings: [],
  }))
}

test "the best with the plan has the most sessions, then the lowest total, then the earliest start" {
  expect best([(1, 4, 100, 1), (2, 5, 900, 1)]) == 2
  expect best([(1, 5, 900, 3), (2, 5, 100, 1)]) == 2
  expect best([(2, 5, 100, 3), (1, 5, 100, 1)]) == 1
}

test "a start with nothing to share is never the best with the plan" {
  expect best([(1, 5, 100, 0), (2, 4, 900, 1)]) == 2
  expect best([(1, 5, 100, 0)]) is none and best([]) is none
}
