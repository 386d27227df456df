// The days that the family has blocked out, on which both are busy from midnight to midnight.
import time { DayNumber }
import unicode
import ./calendar { Day, Span, day_of }

pub const max_days_ahead = 365
pub const max_note_characters = 40

// It's empty if the day has no note.
pub type Note = Text where unicode.grapheme_count(it) <= max_note_characters
pub type Blocks = Map<DayNumber, Note>

pub data Block { key day: DayNumber, note: Note }

pub type BadBlock = no_date | passed | too_far | long_note

// Checks what was typed.
pub fn block_of(date: DayNumber?, typed: Str, today: Day) -> Block {
  claim succeeds
    == (date is some(day)
      and today <= day <= today + 365
      and unicode.grapheme_count(unicode.trim(typed)) <= 40)
  claim if succeeds { date == result.day and result.note == unicode.trim(typed) }

  day = date else fail BadBlock.no_date
  if day < today { fail BadBlock.passed }
  if day > today + max_days_ahead { fail BadBlock.too_far }
  note = Note.of(unicode.trim(typed)) else fail BadBlock.long_note
  Block { day, note }
}

// Earliest first.
pub fn listed(blocks: Blocks) -> List<Block> {
  claim result.size == blocks.size
  claim every block in result { blocks.get(block.day) == block.note }
  claim every i in 1..result.size { result[i - 1].day < result[i].day }

  blocks.keys().sorted().map(day => Block { day, note: blocks[day] })
}

pub spec fn is_partly_on(day: Int, from: Int, to: Int) -> Bool {
  max(day * 24 * 60, from) < min((day + 1) * 24 * 60, to)
}

// No blocked day takes up any of the time.
pub spec fn is_unblocked(blocks: Blocks, from: Int, to: Int) -> Bool {
  every day, _ in blocks { not is_partly_on(day, from, to) }
}

// The note of the first blocked day that takes up any of this time.
pub fn note_during(blocks: Blocks, span: Span) -> Note? {
  claim (result is none) == is_unblocked(blocks, span.start, span.end)
  claim if result is some(found) {
    any day, note in blocks {
      note == found
        and is_partly_on(day, span.start, span.end)
        and is_unblocked(blocks, span.start, day * 24 * 60)
    }
  }

  if span.end <= span.start { return none }
  for day in span.day()..=day_of(span.end - 1) {
    invariant every blocked, _ in blocks { not (span.day() <= blocked < day) }

    if blocks.get(day) is some(note) { return note }
  }

  none
}
