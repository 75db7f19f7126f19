// Reads a span of days, such as `last month` or `in the next 3 days`, as the range that it is.

import ./calendar { Count, Direction, Distance, MovingDate, Unit }
import ./condition { Comparison }
import ./cursor { Cursor }
import ./fields { Vocabulary }
import ./grammar
import ./moving
import ./names { Match }
import ./values

// Says whether a span starts here, other than one that starts as any range does.
pub fn starts_at(cursor: Cursor, at: Size) -> Bool {
  moving.period_at(cursor, at) is not none or window_at(cursor, at) is not none
}

// Says whether a moving date or a span starts here, even if it's one that will be refused.
pub fn starts_date_or_span(cursor: Cursor, at: Size) -> Bool {
  moving.end_of_one(cursor, at) is not none
    or starts_at(cursor, at)
    or moving.delay_at(cursor, at) is not none
}

// Reads one of the spans that `starts_at` finds, if one is next. The subject is a date.
pub fn read(edit cursor: Cursor, vocabulary: Vocabulary, subject: Size) -> Comparison? {
  if moving.period_at(cursor, cursor.at) is some(found) {
    // `this month or later`
    if values.ending_at(cursor, vocabulary, subject, found.end) is not none {
      moving.check_no_period(cursor, cursor.at)
    }

    cursor.move_to(found.end)
    return :between(:moving(:start_of(found.meaning)), :moving(:end_of(found.meaning)))
  }

  (window, unit) = try window_at(cursor, cursor.at)
  count: Count = if moving.has_count(cursor, window.end) {
    moving.count_at(cursor, window.end)
  } else {
    1
  }

  cursor.move_to(unit.end)
  range(:today, Distance { count, unit: unit.meaning, direction: window.meaning })
}

// Returns the range that leads away from today, from a nearer date out to a distance.
fn range(near: MovingDate, far: Distance) -> Comparison {
  match far.direction {
    :past => :between(:moving(far.date()), :moving(near))
    :future => :between(:moving(near), :moving(far.date()))
  }
}

// Finds the start and the unit of `in the last 30 days`, which may have no count between them.
fn window_at(cursor: Cursor, at: Size) -> (Match<Direction>, Match<Unit>)? {
  window = try cursor.calendar_phrase(at, grammar.windows)
  unit_at = if moving.has_count(cursor, window.end) { window.end + 1 } else { window.end }
  (window, try cursor.calendar_phrase(unit_at, grammar.units))
}

// Reads `30 and 60 days ago`, if that's next. `link` is the word between the ends of the range.
pub fn read_with_shared_unit(edit cursor: Cursor, link: Str) -> Comparison? {
  start = cursor.at
  found = try moving.counted_at(cursor, start + 2)
  if not (moving.has_count(cursor, start) and cursor.has(start + 1, link)) { return none }
  (unit, direction) = found.meaning
  near = Distance { count: moving.count_at(cursor, start), unit, direction }
  far = Distance { ..near, count: moving.count_at(cursor, start + 2) }
  cursor.move_to(found.end)
  if far.count < near.count { fail cursor.refusal_since(start, :reversed_range) }
  range(near.date(), far)
}
