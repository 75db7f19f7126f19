// Says what a distance from today means, as in `more than 30 days ago`, or refuses one that might
// mean two things.

import ./calendar { MovingDate, length_text }
import ./condition { Order, Value }
import ./cursor { Cursor }
import ./fields { Vocabulary }
import ./grammar { Direction, Scale }
import ./lists
import ./moving
import ./restate { order_text }
import ./values

// Returns how a field has to compare with a counted date, such as `30 days ago`. That date and its
// limit have just been passed, and `order` and `scale` are the limit's.
pub fn order_of(cursor: Cursor, start: Size, order: Order, scale: Scale, value: Value) -> Order {
  if scale == :dates { return order }
  (direction, length) = match value {
    :moving(:ago(count, unit)) => (Direction.past, length_text(count, unit))
    :moving(:from_now(count, unit)) => (Direction.future, length_text(count, unit))
    else => panic("the date was counted")
  }

  date = date_text(length, direction)
  if scale == :numbers_or_dates {
    if direction == :future { return order }
    fail cursor.refusal_since(
      start,
      :unclear_sign(limit_text(order, date), limit_text(opposite(order), date)),
    )
  }

  // The longer ago a date is, the earlier it is.
  meant = if direction == :past { opposite(order) } else { order }
  if order is :less | :at_most {
    fail cursor.refusal_since(
      start,
      :unclear_side(limit_text(meant, date), window_text(length, direction)),
    )
  }

  meant
}

// Refuses `in 3 days` and `within 3 days`, if one is next. The subject is a date.
pub fn check_no_delay(cursor: Cursor, vocabulary: Vocabulary, subject: Size) {
  unit = moving.delay_at(cursor, cursor.at) else return
  counted = moving.counted_at(cursor, cursor.at + 1)
  has_in = cursor.has(cursor.at, "in")

  // `in 3 days ago, today or tomorrow` is a list.
  if has_in and counted is some(first) and lists.goes_on(cursor, vocabulary, subject, first.end) {
    return
  }

  length = length_text(moving.count_at(cursor, cursor.at + 1), unit.meaning)
  direction = counted?.meaning.1 else :future
  date = date_text(length, direction)
  end = counted?.end else unit.end

  // Neither phrase can have an ending after it, so that of `in 3 days or more` is replaced too.
  ending = values.ending_at(cursor, vocabulary, subject, end)
  other = match ending?.meaning {
    some((order, :numbers)) if direction == :past => limit_text(opposite(order), date)
    some((order, _)) => limit_text(order, date)
    none if has_in or counted is not none => "exactly {date}"
    none => window_text(length, :past)
  }

  span = cursor.span(cursor.at, ending?.end else end)
  fail cursor.refusal_at(span, :unclear_days(window_text(length, direction), other))
}

table opposite(order: Order) -> Order {
  :less     => :greater
  :at_most  => :at_least
  :at_least => :at_most
  :greater  => :less
}

fn date_text(length: Str, direction: Direction) -> Text {
  if direction == :past { "{length} ago" } else { "{length} from now" }
}

fn limit_text(order: Order, date: Str) -> Text { "{order_text(order, is_date: true)} {date}" }

fn window_text(length: Str, direction: Direction) -> Text {
  if direction == :past { "in the last {length}" } else { "in the next {length}" }
}
