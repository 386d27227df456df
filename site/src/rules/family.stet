// Whether the two of them can both be somewhere.
import time { DayNumber }
import ./blocks { Blocks, Note, is_unblocked, note_during }
import ./calendar { Span }
import ./roster { Roster, is_home }
import ./school { School, TripMinutes, is_out_of_school }

// `extra_minutes` is added to each trip, for a family that lives out of town.
pub data Family {
  roster: Roster,
  school: School,
  extra_minutes: TripMinutes = 0,
  blocks: Blocks = Map(),
}

// Why the plan keeps them from a session: they're at the activity with this name, or a clash has
// left the whole course out.
pub type Loss = gave_way(Text) | left_out

pub type Obstacle = away | recovering | at_school | blocked(Note) | lost(Loss)

// The rule for a session: both are free for all of it, and for the trips there and back.
pub spec fn can_both_go(family: Family, session: Span, minutes_each_way: TripMinutes) -> Bool {
  travel = minutes_each_way + family.extra_minutes
  (leave, get_back) = (session.start - travel, session.end + travel)
  is_home(family.roster, leave, get_back)
    and is_out_of_school(family.school, leave, get_back)
    and is_unblocked(family.blocks, leave, get_back)
}

// From leaving the house for a session to walking back in.
pub fn Family.trip(self, session: Span, minutes_each_way: TripMinutes) -> Span {
  travel = minutes_each_way + @extra_minutes
  Span { start: session.start - travel, end: session.end + travel }
}

// What keeps them from a session, or none if they can go. Of several, it's the hardest to change.
pub fn Family.obstacle(self, session: Span, minutes_each_way: TripMinutes) -> Obstacle? {
  claim (result is none) == can_both_go(self, session, minutes_each_way)
  claim result is not some(:lost(_))

  // School is only blamed if it's in the way, and recovery only if neither that nor work is.
  spec trip = @trip(session, minutes_each_way)
  spec is_away = any usual_out: DayNumber {
    @roster.stint_for(usual_out) is some(stint) and @roster.flights.time_away(stint).overlaps(trip)
  }

  claim (result is some(:away)) == is_away
  claim (result is some(:at_school))
    == (not is_away and not is_out_of_school(@school, trip.start, trip.end))

  // A blocked day is only blamed if the roster and school would have let them go.
  claim if is_home(@roster, trip.start, trip.end)
      and is_out_of_school(@school, trip.start, trip.end) {
    result == note_during(@blocks, trip).map(note => Obstacle.blocked(note))
  } else {
    result is some(:away | :recovering | :at_school)
  }

  time_out = @trip(session, minutes_each_way)
  stints = @roster.stints_during(time_out)
  if stints.any(stint => @roster.flights.time_away(stint).overlaps(time_out)) { return :away }
  if @school.takes_up(time_out) { return :at_school }
  if not stints.is_empty() { return :recovering }
  some(:blocked(try note_during(@blocks, time_out)))
}
