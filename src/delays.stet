// Refuses `in 3 days` and `within 3 days`, and offers the phrases that they could mean.

import ./calendar { Distance }
import ./condition { Order }
import ./cursor { Cursor }
import ./distances { date_order, limit_text, window_text }
import ./fields { Vocabulary }
import ./grammar { Scale }
import ./lists
import ./moving
import ./values

data Delay {
  // It starts with "in", and not "within".
  has_in: Bool,
  // With no "ago" or "from now" of its own, it looks ahead.
  distance: Distance,
  has_direction: Bool,
  // No phrase can have an ending after it, so that of `in 3 days or more` is replaced too.
  ending: (Order, Scale)?,
}

// Fails if a delay is next. The subject is a date.
pub fn check_none(cursor: Cursor, vocabulary: Vocabulary, subject: Size) {
  unit = moving.delay_at(cursor, cursor.at) else return
  counted = moving.counted_at(cursor, cursor.at + 1)
  has_in = cursor.has(cursor.at, "in")
  end = counted?.end else unit.end

  // `in 3 days ago, today or tomorrow` is a list.
  if has_in and counted is not none and lists.goes_on(cursor, vocabulary, subject, end) { return }

  count = moving.count_at(cursor, cursor.at + 1)
  distance = Distance { count, unit: unit.meaning, direction: counted?.meaning.1 else :future }
  ending = values.ending_at(cursor, vocabulary, subject, end)
  delay = Delay { has_in, distance, has_direction: counted is not none, ending: ending?.meaning }
  (first, second) = delay.phrases()
  fail cursor.refusal_at(cursor.span(cursor.at, ending?.end else end), :unclear_days(first, second))
}

fn Delay.phrases(self) -> (Text, Text?) {
  if @has_in and @ending is none { return (window_text(@distance), "exactly {@distance}") }

  // By itself, "within" means at most.
  (order, scale) = @ending else (Order.at_most, Scale.numbers)
  meant = date_order(order, scale, @distance.direction)
  limit = limit_text(meant, @distance)
  is_either_side = not (@has_in or @has_direction) and scale == :numbers
  past = Distance { ..@distance, direction: :past }

  // A window stops at the date, so it can't be meant by a limit that leads away from today.
  leads_away = (meant == :at_least) == (@distance.direction == :future)
  if leads_away {
    (limit, if is_either_side { limit_text(:at_most, past) } else { none })
  } else {
    (window_text(@distance), if is_either_side { window_text(past) } else { limit })
  }
}
