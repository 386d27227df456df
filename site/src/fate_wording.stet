// How a course's fate is put into words: on its card, in its details, and in the previews.
import ./rules/fate { Clash, Effect, Fate }
import ./wording { date, day_and_month, listed }

pub fn why_not_counted(fate: Fate) -> Text? {
  match fate.standing {
    :possible => none
    :nothing_to_share if fate.clashes().is_empty() =>
      "This start can't be done: there's no session that you could both go to."
    :nothing_to_share => "Nothing to share: each session that you could both go to gives way to {rivals(fate.clashes())}. It costs nothing."
    :left_out(session) => {
      reason = match session.rival() {
        some(name) => "gives way to {name}"
        none => "went by while there was no room for the course"
      }

      "Left out: its compulsory session on {date(session.time.day())} {reason}. It costs nothing."
    }
    :ruled_out(session) => "This start can't be done: the compulsory session on {date(session.time.day())} would be missed."
  }
}

pub fn giving_way(fate: Fate) -> Text? {
  (sessions, makeups) = (fate.lost_sessions, fate.lost_makeups)
  var sentences = List<Text>()
  if not sessions.is_empty() {
    sentences.push("Gives way to {rivals(sessions)} on {dates(sessions)}.")
  }

  if not makeups.is_empty() {
    sentences.push("Its makeups give way to {rivals(makeups)} on {dates(makeups)}.")
  }

  if sentences.is_empty() { none } else { sentences.join(" ") }
}

// How much worse the course that they're looking at would do in the plan than alone.
pub fn harm_to_this_course(effect: Effect) -> Text {
  outcome = match effect.fate.standing {
    :possible => "keep {effect.fate.counted_sessions} of its {effect.had} sessions together"
    :nothing_to_share => "have nothing to share"
    :left_out(_) | :ruled_out(_) => "be left out"
  }

  clashes = effect.fate.clashes()
  reason = if clashes.is_empty() { "" } else { ", as it gives way to {rivals(clashes)}" }
  "This course would {outcome}{reason}."
}

// What another course would lose to the one that they're looking at.
pub fn harm_to_another(effect: Effect) -> Text {
  lost = (effect.had - effect.fate.counted_sessions).with_noun("session", "sessions")
  match effect.fate.standing {
    :possible => "{effect.name} would lose {lost}."
    :nothing_to_share => "{effect.name} would lose {lost}, and have nothing to share."
    :left_out(_) | :ruled_out(_) => "{effect.name} would be left out."
  }
}

pub fn effect_of_swap(effect: Effect) -> Text {
  had = effect.had.with_noun("session", "sessions")
  outcome = match effect.fate.standing {
    :possible | :nothing_to_share => "go from {had} together to {effect.fate.counted_sessions}"
    :left_out(_) | :ruled_out(_) => "miss a compulsory session"
  }

  "In your plan, {effect.name} would {outcome}."
}

// This follows the sentence that says what the course would lose.
pub fn makeups_at_stake(effect: Effect) -> Text? {
  if not effect.is_for_the_worse() or effect.fate.lost_makeups.is_empty() { return none }
  "Its makeups would give way to {rivals(effect.fate.lost_makeups)}."
}

// Each is named once.
fn rivals(clashes: [Clash]) -> Text {
  var names = List<Text>()
  for clash in clashes {
    if not names.has(clash.rival) { names.push(clash.rival) }
  }

  listed(names)
}

fn dates(clashes: [Clash]) -> Text {
  listed(clashes.map(clash => day_and_month(clash.time.day())))
}
