// Says what a distance from today means, as in `more than 30 days ago`, or refuses one that might
// mean two things.

import ./calendar { Direction, Distance }
import ./condition { Comparison, Order }
import ./cursor { Cursor }
import ./fields { Vocabulary }
import ./grammar { Relation, Scale }
import ./moving
import ./names { Match }
import ./restate { order_text }
import ./values

// Reads a distance with a limit before or after it, if one is next. The subject is a date, but the
// limit may be a number's. `relation` is the one that's next.
pub fn read_limit(
  edit cursor: Cursor,
  vocabulary: Vocabulary,
  subject: Size,
  relation: Match<Relation>?,
) -> Comparison? {
  start = cursor.at
  (order, scale, distance) = try match relation {
    some(found) => read_after_relation(edit cursor, found)
    none => read_before_ending(edit cursor, vocabulary, subject)
  }

  :ordered(order_of(cursor, start, order, scale, distance), :moving(distance.date()))
}

// `more than 30 days ago`
fn read_after_relation(
  edit cursor: Cursor,
  relation: Match<Relation>,
) -> (Order, Scale, Distance)? {
  :ordered(order, scale) = relation.meaning else return none
  counted = try moving.counted_at(cursor, relation.end)
  distance = moving.distance_of(cursor, relation.end, counted)
  cursor.move_to(counted.end)
  (order, scale, distance)
}

// `30 days ago or more`
fn read_before_ending(
  edit cursor: Cursor,
  vocabulary: Vocabulary,
  subject: Size,
) -> (Order, Scale, Distance)? {
  counted = try moving.counted_at(cursor, cursor.at)
  ending = try values.ending_at(cursor, vocabulary, subject, counted.end)
  (order, scale) = ending.meaning
  distance = moving.distance_of(cursor, cursor.at, counted)
  cursor.move_to(ending.end)
  (order, scale, distance)
}

// Returns how a field has to compare with the distance's date. The distance and its limit have been
// passed since `start`, and `order` and `scale` are the limit's.
fn order_of(cursor: Cursor, start: Size, order: Order, scale: Scale, distance: Distance) -> Order {
  meant = date_order(order, scale, distance.direction)
  if scale == :numbers_or_dates and distance.direction == :past {
    fail cursor.refusal_since(
      start,
      :unclear_sign(limit_text(order, distance), limit_text(opposite(order), distance)),
    )
  }

  if scale == :numbers and order is :less | :at_most {
    fail cursor.refusal_since(
      start,
      :unclear_side(limit_text(meant, distance), window_text(distance)),
    )
  }

  meant
}

// A number's limit is about the distance, and the longer ago a date is, the earlier it is.
pub fn date_order(order: Order, scale: Scale, direction: Direction) -> Order {
  if scale == :numbers and direction == :past { opposite(order) } else { order }
}

table opposite(order: Order) -> Order {
  :less     => :greater
  :at_most  => :at_least
  :at_least => :at_most
  :greater  => :less
}

pub fn limit_text(order: Order, distance: Distance) -> Text {
  "{order_text(order, is_date: true)} {distance}"
}

pub fn window_text(distance: Distance) -> Text {
  "in the {if distance.direction == :past { "last" } else { "next" }} {distance.length_text()}"
}
