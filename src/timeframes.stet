// Reads a timeframe, such as `last month` or `in the next 3 days`, as the range that it is. It's
// a period of the calendar, a window that reaches from today, or a range whose ends share a unit.

import ./calendar { Count, Direction, Distance, MovingDate, Unit }
import ./condition { Comparison }
import ./cursor { Cursor }
import ./fields { Vocabulary }
import ./grammar { Relation }
import ./moving
import ./names { Match }
import ./values

// Says whether a timeframe starts here, other than one that starts as any range does.
pub fn starts_at(cursor: Cursor, at: Size) -> Bool {
  moving.period_at(cursor, at) is not none or window_at(cursor, at) is not none
}

// Says whether a moving date or a timeframe starts here, even if it's one that will be refused.
pub fn starts_date_or_timeframe(cursor: Cursor, at: Size) -> Bool {
  moving.end_of_one(cursor, at) is not none
    or starts_at(cursor, at)
    or moving.delay_at(cursor, at) is not none
}

// Reads a timeframe, if one is next. The subject is a date, and `relation` is the one that's next.
pub fn read(
  edit cursor: Cursor,
  vocabulary: Vocabulary,
  subject: Size,
  relation: Match<Relation>?,
) -> Comparison? {
  if relation is some(found) { return read_with_shared_unit(edit cursor, found) }
  read_period(edit cursor, vocabulary, subject) else read_window(edit cursor)
}

fn read_period(edit cursor: Cursor, vocabulary: Vocabulary, subject: Size) -> Comparison? {
  found = try moving.period_at(cursor, cursor.at)

  // `this month or later`
  if values.ending_at(cursor, vocabulary, subject, found.end) is not none {
    moving.check_no_period(cursor, cursor.at)
  }

  cursor.move_to(found.end)
  :between(:moving(:start_of(found.meaning)), :moving(:end_of(found.meaning)))
}

fn read_window(edit cursor: Cursor) -> Comparison? {
  (window, unit) = try window_at(cursor, cursor.at)
  count: Count = if moving.has_count(cursor, window.end) {
    moving.count_at(cursor, window.end)
  } else {
    1
  }

  cursor.move_to(unit.end)
  range(:today, Distance { count, unit: unit.meaning, direction: window.meaning })
}

// Returns the range that leads away from today, from a nearer date out to a distance.
fn range(near: MovingDate, far: Distance) -> Comparison {
  match far.direction {
    :past => :between(:moving(far.date()), :moving(near))
    :future => :between(:moving(near), :moving(far.date()))
  }
}

// Finds the start and the unit of `in the last 30 days`, which may have no count between them.
fn window_at(cursor: Cursor, at: Size) -> (Match<Direction>, Match<Unit>)? {
  window = try cursor.calendar_phrase(at, grammar.windows)
  unit_at = if moving.has_count(cursor, window.end) { window.end + 1 } else { window.end }
  (window, try cursor.calendar_phrase(unit_at, grammar.time_units))
}

// Reads `between 30 and 60 days ago` or `from 30 to 60 days ago`.
fn read_with_shared_unit(edit cursor: Cursor, relation: Match<Relation>) -> Comparison? {
  link = match relation.meaning {
    :between => "and"
    :from => "to"
    else => return none
  }

  start = relation.end
  found = try moving.counted_at(cursor, start + 2)
  if not (moving.has_count(cursor, start) and cursor.has(start + 1, link)) { return none }
  near_count = moving.count_at(cursor, start)
  far = moving.distance_of(cursor, start + 2, found)
  near = Distance { ..far, count: near_count }
  cursor.move_to(found.end)
  if far.count < near.count { fail cursor.refusal_since(start, :reversed_range) }
  _ = cursor.eat("inclusive")
  range(near.date(), far)
}
