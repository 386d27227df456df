// The days that the family has blocked out, on which both are busy from midnight to midnight.
import time { DayNumber }
import unicode
import ./calendar { Span, day_of }

pub const max_note_characters = 40

// It's empty if the day has no note.
pub type Note = Text where unicode.grapheme_count(it) <= max_note_characters
pub type Blocks = Map<DayNumber, Note>

pub spec fn is_partly_on(day: Int, from: Int, to: Int) -> Bool {
  max(day * 24 * 60, from) < min((day + 1) * 24 * 60, to)
}

// No blocked day takes up any of the time.
pub spec fn is_unblocked(blocks: Blocks, from: Int, to: Int) -> Bool {
  every day, _ in blocks { not is_partly_on(day, from, to) }
}

// The note of the first blocked day that takes up any of this time.
pub fn note_during(blocks: Blocks, span: Span) -> Note? {
  claim (result is none) == is_unblocked(blocks, span.start, span.end)
  claim if result is some(found) {
    any day, note in blocks { note == found and is_partly_on(day, span.start, span.end) }
  }

  if span.end <= span.start { return none }
  for day in span.day()..=day_of(span.end - 1) {
    if blocks.get(day) is some(note) { return note }
  }

  none
}
