// Why a session or an activity doesn't work, in the family's own names.
import ../rules/activity { Activity }
import ../rules/family { Obstacle }
import ../rules/setbacks { Setback }
import ../state/browsing
import ../state/household
import ../wording

const blocked_out = "the day is blocked out"

pub fn obstacle(obstacle: Obstacle) -> Text {
  match obstacle {
    :lost(:gave_way(name)) => "you're at {name}"
    :lost(:left_out) => "the course is left out"
    :blocked(note) => wording.with_note(blocked_out, note)
    :away | :recovering | :at_school => obstacles([obstacle])
  }
}

pub fn setback(setback: Setback, activity: Activity) -> Text {
  match setback {
    :no_start => "It has no start date in the next {browsing.horizon.label}."
    :misses_everything(found) => "No session fits: {obstacles(found)}."
    :misses_compulsory(found) => {
      sessions = if activity.compulsory == 1 {
        "the compulsory session"
      } else {
        "a compulsory session"
      }

      "Every start in the next {browsing.horizon.label} misses {sessions}: {obstacles(found)}."
    }
  }
}

fn obstacles(found: [Obstacle]) -> Text {
  var states = List<Text>(), clauses = List<Text>()
  if found.has(:away) { states.push("away") }
  if found.has(:recovering) { states.push("recovering") }
  if not states.is_empty() { clauses.push("{household.worker} is {states.join(" or ")}") }
  if found.has(:at_school) { clauses.push("it cuts into {household.child}'s school day") }
  if found.any(it => it is :blocked(_)) { clauses.push(blocked_out) }
  clauses.join(", or ")
}
