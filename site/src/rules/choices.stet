// Choosing a start for an activity, taking it out of the plan, undoing either, and putting the plan
// in order of preference.
import json { Json }
import time { DayNumber }
import ./activity { Activity }
import ./booking { Booking }
import ./calendar { Day, Minute }
import ./history { History }
import ./noting
import ./past { Past }
import ./plan { Picks }

// Each choice has a number, so that Undo can tell it from a later choice of the same start. One
// that was saved without a number counts as 0.
pub type Choices {
  pub readonly picks: Picks = Map(),
  numbers: Map<Text, Size> = Map(),
  made: Size = 0,
  // The favourite has the lowest. A removal leaves a gap, which is where Undo puts the course back.
  places: Map<Text, Size> = Map(),
  pasts: List<Past> = [],
}
  claim every method { old @made <= @made }

pub Choices is Json

pub fn Choices.new() -> Choices { Choices {} }

// What Undo needs: a choice that a move or a removal took out of the plan, and the move's number.
pub type FormerChoice { id: Text, start: DayNumber, number: Size, place: Size, moved_by: Size? }

// An activity is in the plan once at most, so picking it again moves its start.
pub fn Choices.pick(edit self, id: Str, start: DayNumber, today: Day) -> FormerChoice? {
  // A start that's today or earlier changes nothing, and any later one is taken.
  claim if start <= today { identical(self, old self) } else { @picks.get(id) == start }
  claim keeps_others(old @picks, @picks, id)
  claim (result is not none) == ((old @picks).has(id) and (old @picks).get(id) != @picks.get(id))
  claim if result is some(former) { can_restore(old self, self, id, former) }

  // A move keeps its place, and a new course goes after every other.
  claim keeps_other_places(old self, self, id)
  claim if (old @picks).has(id) {
    @place(id) == (old self).place(id)
  } else {
    start <= today or every other: Text { (old self).place(other) < @place(id) }
  }

  // No Undo from before a new choice can override it.
  claim every former: FormerChoice {
    if former.id == id
        and (former.moved_by else 0) <= old @made
        and (old @picks).get(id) != @picks.get(id) {
      @has_newer_choice(former)
    }
  }

  if start <= today or @picks.get(id) == start { return none }
  @made += 1
  former = @picks.get(id).map(was => @former_choice(id, was, @made))
  if former is none { @places[id] = (@places.values().max() else 0) + 1 }
  @picks[id] = start
  @numbers[id] = @made
  former
}

pub fn Choices.remove(edit self, id: Str) -> FormerChoice? {
  claim not @picks.has(id) and keeps_others(old @picks, @picks, id)
  claim (result is not none) == (old @picks).has(id) and keeps_other_places(old self, self, id)
  claim if result is some(former) { can_restore(old self, self, id, former) }

  start = try @picks.swap_remove(id)
  @former_choice(id, start, none)
}

fn Choices.former_choice(self, id: Str, start: DayNumber, moved_by: Size?) -> FormerChoice {
  FormerChoice { id, start, number: @number(id), place: @place(id), moved_by }
}

pub fn Choices.restore(edit self, former: FormerChoice) {
  claim keeps_others(old @picks, @picks, former.id)
    and keeps_other_places(old self, self, former.id)
  claim @place(former.id)
    == if (old @picks).has(former.id) { (old self).place(former.id) } else { former.place }
  claim if (old self).has_newer_choice(former) {
    identical(self, old self)
  } else {
    @picks.get(former.id) == former.start and @number(former.id) == former.number
  }

  if @has_newer_choice(former) { return }
  if not @picks.has(former.id) { @places[former.id] = former.place }
  @picks[former.id] = former.start
  @numbers[former.id] = former.number
}

// The activities that are in the plan, favourite first. A plan that was saved with no places goes
// by its starts.
pub fn Choices.in_order(self, activities: [Activity]) -> List<Activity> {
  claim is_permutation(result, activities.filter(it => @picks.has(it.id)))
  claim every i in 1..result.size { @place(result[i - 1].id) <= @place(result[i].id) }

  picked = activities.filter(it => @picks.has(it.id))
  picked.sorted_by(it => (@place(it.id), @picks.get(it.id) else 0))
}

pub fn Choices.bookings(self, activities: [Activity], history: History) -> List<Booking> {
  plan.bookings(@in_order(activities), @picks, history, pasts: @pasts)
}

// This comes before any change to the plan or to the details, and is given the details as they
// were.
pub fn Choices.note_past(edit self, activities: [Activity], history: History, now: Minute) {
  @pasts = noting.noted(@pasts, @bookings(activities, history), history, now)
}

// Puts these courses in this order, in the places that they have between them.
pub fn Choices.arrange(edit self, ids: [Text]) {
  claim identical(self, Choices { ..old self, places: @places })

  places = ids.map(id => @place(id)).sorted()
  var place: Size = 0
  for i, id in ids {
    place = max(places[i], place + 1)
    @places[id] = place
  }
}

// Puts a course just above another, or with none, last.
pub fn Choices.put_above(edit self, activities: [Activity], id: Str, below: Text?) {
  var ids = @in_order(activities).map(it => copy it.id)
  moved = ids.remove(ids.find(id) else return)
  ids.insert(ids.find_where(it => below == it) else ids.size, moved)
  @arrange(ids)
}

fn Choices.place(self, id: Str) -> Size { @places.get(id) else 0 }

fn Choices.number(self, id: Str) -> Size { @numbers.get(id) else 0 }

fn Choices.has_newer_choice(self, former: FormerChoice) -> Bool {
  @picks.has(former.id) and former.moved_by != @number(former.id)
}

spec fn keeps_others(before: Picks, after: Picks, id: Str) -> Bool {
  every other: Text { other == id or after.get(other) == before.get(other) }
}

spec fn keeps_other_places(before: Choices, after: Choices, id: Str) -> Bool {
  every other: Text { other == id or after.place(other) == before.place(other) }
}

// It's the choice that they had, and nothing yet stands in the way of bringing it back.
spec fn can_restore(before: Choices, after: Choices, id: Str, former: FormerChoice) -> Bool {
  former.id == id
    and before.picks.get(id) == former.start
    and before.number(id) == former.number
    and before.place(id) == former.place
    and (former.moved_by else 0) <= after.made
    and not after.has_newer_choice(former)
}
