// That the pattern repeats as it should.
part of roster

// The flights out are the one that was entered, and one each whole turn before and after it.
pub proof fn repeats_every_turn(pattern: Pattern, day: DayNumber) {
  spec turn = pattern.days_away + pattern.days_home
  claim pattern.flies_out_on(pattern.first_flight)
  claim pattern.flies_out_on(day + turn) == pattern.flies_out_on(day)
  claim every later in day + 1..day + turn {
    not (pattern.flies_out_on(day) and pattern.flies_out_on(later))
  }
}
