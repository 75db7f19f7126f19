// Says what a distance from today means, as in `more than 30 days ago`, or refuses one that might
// mean two things.

import ./calendar { MovingDate, length_text }
import ./condition { Order, Value }
import ./cursor { Cursor }
import ./fields { Vocabulary }
import ./grammar { Direction, Scale }
import ./lists
import ./moving
import ./refusal { Problem }
import ./restate { order_text }
import ./values

// Returns how a field has to compare with a counted date, such as `30 days ago`. That date and its
// limit have just been passed, and `order` and `scale` are the limit's.
pub fn order_of(cursor: Cursor, start: Size, order: Order, scale: Scale, value: Value) -> Order {
  if scale == :dates { return order }
  (direction, length) = match value {
    :moving(:ago(count, unit)) => (Direction.past, length_text(count, unit))
    :moving(:from_now(count, unit)) => (Direction.future, length_text(count, unit))
    else => panic("the date was counted")
  }

  date = date_text(length, direction)
  if scale == :numbers_or_dates {
    if direction == :future { return order }
    fail cursor.refusal_since(
      start,
      :unclear_sign(limit_text(order, date), limit_text(opposite(order), date)),
    )
  }

  // The longer ago a date is, the earlier it is.
  meant = if direction == :past { opposite(order) } else { order }
  if order is :less | :at_most {
    fail cursor.refusal_since(
      start,
      :unclear_side(limit_text(meant, date), window_text(length, direction)),
    )
  }

  meant
}

// Refuses `in 3 days` and `within 3 days`, if one is next. The subject is a date.
pub fn check_no_delay(cursor: Cursor, vocabulary: Vocabulary, subject: Size) {
  unit = moving.delay_at(cursor, cursor.at) else return
  counted = moving.counted_at(cursor, cursor.at + 1)
  has_in = cursor.has(cursor.at, "in")

  // `in 3 days ago, today or tomorrow` is a list.
  if has_in and counted is some(first) and lists.goes_on(cursor, vocabulary, subject, first.end) {
    return
  }

  length = length_text(moving.count_at(cursor, cursor.at + 1), unit.meaning)
  direction = counted?.meaning.1 else :future
  end = counted?.end else unit.end

  // No phrase can have an ending after it, so that of `in 3 days or more` is replaced too.
  ending = values.ending_at(cursor, vocabulary, subject, end)
  span = cursor.span(cursor.at, ending?.end else end)
  (date, window) = (date_text(length, direction), window_text(length, direction))
  if has_in and ending is none {
    fail cursor.refusal_at(span, :unclear_days(window, "exactly {date}"))
  }

  // By itself, "within" means at most.
  (order, scale) = ending?.meaning else (Order.at_most, Scale.numbers)
  meant = if scale == :numbers and direction == :past { opposite(order) } else { order }
  limit = limit_text(meant, date)
  is_either_side = not has_in and counted is none and scale == :numbers

  // A window stops at the date, so it can't be meant by a limit that leads away from today.
  leads_away = (meant == :at_least) == (direction == :future)
  problem: Problem = if leads_away {
    past_limit = limit_text(:at_most, date_text(length, :past))
    :unclear_days(limit, if is_either_side { past_limit } else { none })
  } else {
    :unclear_days(window, if is_either_side { window_text(length, :past) } else { limit })
  }

  fail cursor.refusal_at(span, problem)
}

table opposite(order: Order) -> Order {
  :less     => :greater
  :at_most  => :at_least
  :at_least => :at_most
  :greater  => :less
}

fn date_text(length: Str, direction: Direction) -> Text {
  if direction == :past { "{length} ago" } else { "{length} from now" }
}

fn limit_text(order: Order, date: Str) -> Text { "{order_text(order, is_date: true)} {date}" }

fn window_text(length: Str, direction: Direction) -> Text {
  if direction == :past { "in the last {length}" } else { "in the next {length}" }
}
