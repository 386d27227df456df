// Which activities would gain or lose sessions in the directory, for a swap's preview.
import ./activity { Activity }
import ./ranking { Directory }

// The sessions that an activity's best start would share, which is 0 if it's dropped.
pub data Change { activity: Activity, before: Size, after: Size }

// The biggest gains come first, and the biggest losses last.
pub fn changes(activities: [Activity], before: Directory, after: Directory) -> List<Change> {
  claim every activity in activities {
    result.any(change => change.activity == activity)
      == (shared_in(before, activity) != shared_in(after, activity))
  }

  claim every change in result {
    activities.has(change.activity)
      and change.before == shared_in(before, change.activity)
      and change.after == shared_in(after, change.activity)
  }

  claim every i in 1..result.size {
    result[i - 1].after - result[i - 1].before >= result[i].after - result[i].before
  }

  all = activities.map(activity => Change {
    activity,
    before: shared_in(before, activity),
    after: shared_in(after, activity),
  })

  all
    .filter(change => change.before != change.after)
    .sorted_by(change => change.before - change.after)
}

fn shared_in(directory: Directory, activity: Activity) -> Size {
  spec own = directory.matches.filter(found => found.activity.id == activity.id)
  claim if own.is_empty() { result == 0 } else { own.any(found => found.best.shared() == result) }

  found = directory.matches.first_where(found => found.activity.id == activity.id) else return 0
  found.best.shared()
}
