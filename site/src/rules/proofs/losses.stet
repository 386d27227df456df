// Why a course takes the same makeups when it loses only others.
part of enrolment

// Each session in turn takes the earliest that's left, and that's the same one for both.
proof fn have_the_same_makeups(
  ours: [Session],
  other: [Session],
  activity: Activity,
  history: History,
  fewer: Losses,
  more: Losses,
  size: Int,
) {
  require has_fair_makeups(ours, activity, history, fewer)
    and wastes_no_makeup(ours, activity, history, fewer)
  require has_fair_makeups(other, activity, history, more)
    and wastes_no_makeup(other, activity, history, more)
  require differ_only_in_makeups(ours, other) and 0 <= size <= ours.size
  require every minute, _ in fewer { more.has(minute) }
  require every session in ours {
    if session.makeup is some(makeup) { not more.has(makeup.start) }
  }

  claim other[..size] == ours[..size]
  decreases size

  if size == 0 { return }
  last = size - 1
  have_the_same_makeups(ours, other, activity, history, fewer, more, last)
  is_no_later(ours, other, activity, history, more, fewer, last)
  is_no_later(other, ours, activity, history, fewer, more, last)
}

// After the same sessions, one that wastes no makeup has one as soon as the other, if it could go.
proof fn is_no_later(
  one: [Session],
  thrifty: [Session],
  activity: Activity,
  history: History,
  losses: Losses,
  losses_of_one: Losses,
  at: Int,
) {
  require has_fair_makeups(one, activity, history, losses_of_one)
  require wastes_no_makeup(thrifty, activity, history, losses)
  require differ_only_in_makeups(one, thrifty) and 0 <= at < one.size and thrifty[..at] == one[..at]
  claim if one[at].makeup is some(makeup) and not losses.has(makeup.start) {
    has_makeup_by(thrifty[at], makeup.day())
  }

  if one[at].makeup is some(makeup) and not losses.has(makeup.start) {
    prove one[..at].count(it => it.makeup is not none) < activity.makeup_limit()
  }
}
