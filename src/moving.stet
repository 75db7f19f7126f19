// Reads a date that moves with the calendar.

import ./calendar { Count, Direction, Distance, MovingDate, Period, Unit }
import ./cursor { Cursor }
import ./grammar
import ./names { Match }
import ./numbers
import ./tokens { Token }

// Says whether a sentence has one of the words that no moving date is without.
pub fn might_be_among(tokens: [Token]) -> Bool {
  tokens.any(token => grammar.days.has(token) or grammar.time_units.has(token))
}

// Returns where a moving date ends, if one starts at this position. Its count may be one that isn't
// allowed, which `read` then explains.
pub fn end_of_one(cursor: Cursor, at: Size) -> Size? {
  uncounted_at(cursor, at)?.end else counted_at(cursor, at)?.end
}

// Reads a moving date, if one is next.
pub fn read(edit cursor: Cursor) -> MovingDate? {
  if uncounted_at(cursor, cursor.at) is some(found) {
    cursor.move_to(found.end)
    return found.meaning
  }

  check_no_period(cursor, cursor.at)
  found = try counted_at(cursor, cursor.at)
  distance = distance_of(cursor, cursor.at, found)
  cursor.move_to(found.end)
  distance.date()
}

// Finds a date such as `today` or `the end of this month`.
fn uncounted_at(cursor: Cursor, at: Size) -> Match<MovingDate>? {
  if cursor.calendar_phrase(at, grammar.days) is some(found) { return found }
  edge = try cursor.calendar_phrase(at, grammar.edges)
  period = try cursor.calendar_phrase(edge.end, grammar.periods)
  date: MovingDate = match edge.meaning {
    :start => :start_of(period.meaning)
    :end => :end_of(period.meaning)
  }

  Match { meaning: date, end: period.end }
}

// Finds a period, with or without its "in".
pub fn period_at(cursor: Cursor, at: Size) -> Match<Period>? {
  cursor.calendar_phrase(if cursor.has(at, "in") { at + 1 } else { at }, grammar.periods)
}

// Checks a position where one day is needed.
pub fn check_no_period(cursor: Cursor, at: Size) {
  if period_at(cursor, at) is some(found) {
    fail cursor.refusal_at(cursor.span(at, found.end), :needs_one_day(found.meaning))
  }
}

// Finds a date such as `30 days ago`, whatever its count is.
pub fn counted_at(cursor: Cursor, at: Size) -> Match<(Unit, Direction)>? {
  unit = try length_at(cursor, at)
  direction = try cursor.calendar_phrase(unit.end, grammar.directions)
  Match { meaning: (unit.meaning, direction.meaning), end: direction.end }
}

// Returns the distance that `counted_at` has found at this position, if its count is allowed.
pub fn distance_of(cursor: Cursor, at: Size, found: Match<(Unit, Direction)>) -> Distance {
  (unit, direction) = found.meaning
  Distance { count: count_at(cursor, at), unit, direction }
}

// Finds `in 3 days` or `within 3 days`.
pub fn delay_at(cursor: Cursor, at: Size) -> Match<Unit>? {
  if cursor.has(at, "in") or cursor.has(at, "within") { length_at(cursor, at + 1) } else { none }
}

// Finds a count and its unit, such as `30 days`.
fn length_at(cursor: Cursor, at: Size) -> Match<Unit>? {
  unit = try cursor.calendar_phrase(at + 1, grammar.time_units)
  if has_count(cursor, at) { unit } else { none }
}

pub fn has_count(cursor: Cursor, at: Size) -> Bool {
  token = cursor.tokens.get(at) else return false
  token.shape == :word and (token.text == "a" or numbers.read(token.text) is not none)
}

// Returns the count that `has_count` has found, if it's allowed.
pub fn count_at(cursor: Cursor, at: Size) -> Count {
  word = cursor.tokens[at].text
  if word == "a" { return 1 }
  count_of(word) else fail cursor.refusal_at(cursor.span(at, at + 1), :unsuitable_count)
}

fn count_of(word: Str) -> Count? {
  number = try numbers.read(word)
  Count.of(try number.int())
}
