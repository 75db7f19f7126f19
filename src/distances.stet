// Says what a distance from today means, as in `more than 30 days ago`, or refuses one that might
// mean two things.

import ./calendar { Direction, Distance }
import ./condition { Order, Value }
import ./cursor { Cursor }
import ./grammar { Scale }
import ./restate { order_text }

// Returns how a field has to compare with a counted date, such as `30 days ago`. That date and its
// limit have just been passed, and `order` and `scale` are the limit's.
pub fn order_of(cursor: Cursor, start: Size, order: Order, scale: Scale, value: Value) -> Order {
  distance = match value {
    :moving(:ago(count, unit)) => Distance { count, unit, direction: :past }
    :moving(:from_now(count, unit)) => Distance { count, unit, direction: :future }
    else => panic("the date was counted")
  }

  meant = date_order(order, scale, distance.direction)
  if scale == :numbers_or_dates and distance.direction == :past {
    fail cursor.refusal_since(
      start,
      :unclear_sign(limit_text(order, distance), limit_text(opposite(order), distance)),
    )
  }

  if scale == :numbers and order is :less | :at_most {
    fail cursor.refusal_since(
      start,
      :unclear_side(limit_text(meant, distance), window_text(distance)),
    )
  }

  meant
}

// A number's limit is about the distance, and the longer ago a date is, the earlier it is.
pub fn date_order(order: Order, scale: Scale, direction: Direction) -> Order {
  if scale == :numbers and direction == :past { opposite(order) } else { order }
}

table opposite(order: Order) -> Order {
  :less     => :greater
  :at_most  => :at_least
  :at_least => :at_most
  :greater  => :less
}

pub fn limit_text(order: Order, distance: Distance) -> Text {
  "{order_text(order, is_date: true)} {distance}"
}

pub fn window_text(distance: Distance) -> Text {
  "in the {if distance.direction == :past { "last" } else { "next" }} {distance.length_text()}"
}
