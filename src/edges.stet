// Finds a period that might share the edge before it, as in `the end of this month or next month`,
// and the phrases that could say what was meant.

import ./calendar { MovingDate }
import ./condition { Comparison }
import ./cursor { Cursor }
import ./fields { Vocabulary }
import ./grammar
import ./mentions
import ./refusal { Refusal, Span }
import ./restate { order_text }

// `span` has the periods in doubt, and each phrase could take its place. None has a verb or a
// "not", since that would also settle what a comma means, or how far an earlier "not" reaches.
pub data SharedEdge {
  span: Span,
  // The edge was a value in a list, and had no relation such as "on" or "before".
  is_in_list: Bool,
  as_values: Text,
  as_tests: Text,
  as_periods: Text,
}

// The positions of a period's first token, and of the token after it.
data Place { start: Size, end: Size }

// Checks what follows a comparison, whose last value has just been passed.
pub fn check_not_shared(
  cursor: Cursor,
  vocabulary: Vocabulary,
  comparison: Comparison,
  is_in_list: Bool,
) {
  (relation, date): (Text, MovingDate) = match comparison {
    :equals(:moving(day)) => ("on", day)
    :ordered(order, :moving(day)) => (order_text(order, is_date: true), day)
    :between(:date(low), :moving(day)) => ("between {low} and", day)
    :between(:moving(low), :moving(day)) => ("between {low} and", day)
    else => return
  }

  edge = match date {
    :start_of(_) => "the start of"
    :end_of(_) => "the end of"
    else => return
  }

  // Once the first has an edge, the next would be in doubt, so they're all mended together.
  var periods = List<Place>(), end = cursor.at
  while period_after(cursor, vocabulary, end) is some(period) {
    decreases cursor.tokens.size - end

    periods.push(period)
    end = period.end
  }

  first = periods.first() else return
  fail SharedEdge {
    span: cursor.span(first.start, end),
    is_in_list,
    as_values: before_each(cursor, periods, edge),
    as_tests: before_each(cursor, periods, "{relation} {edge}"),
    as_periods: before_each(cursor, periods, "in"),
  }
}

// Finds a period that has only "or", "nor" or a comma before it.
fn period_after(cursor: Cursor, vocabulary: Vocabulary, at: Size) -> Place? {
  var start = at
  if cursor.has(start, ",") { start += 1 }
  if cursor.has(start, "or") or cursor.has(start, "nor") { start += 1 }
  period = try cursor.calendar_phrase(start, grammar.periods)
  if start == at or mentions.field_at(cursor, vocabulary, start) is not none { return none }
  Place { start, end: period.end }
}

// Writes out a run of periods, with these words before each.
fn before_each(cursor: Cursor, periods: [Place], words: Str) -> Text {
  var text = "", from = periods[0].start
  for period in periods {
    for at in from..period.end {
      if not (text.is_empty() or cursor.has(at, ",")) { text.add(" ") }
      if at == period.start { text.add("{words} ") }
      text.add(cursor.tokens[at].text)
    }

    from = period.end
  }

  text
}

// How a mended sentence fares, from best to worst. A doubt about grouping, a "not", a comma or a
// later period is one that the writer can go on to settle.
pub type Outcome = accepted | in_doubt | refused

// Offers the phrase that fares best for each meaning. In a tie, a day is put as the edge was.
pub fn SharedEdge.refusal(self, sentence: Str, outcome_of: fn(Str) -> Outcome) -> Refusal {
  as_days: List<Text> = if @is_in_list { [@as_values, @as_tests] } else { [@as_tests, @as_values] }
  var offers = List<Text>()
  for phrases in [as_days, [@as_periods]] {
    outcomes =
      phrases.map(phrase => outcome_of("{sentence[..@span.start]}{phrase}{sentence[@span.end..]}"))

    if (outcomes.find(:accepted) else outcomes.find(:in_doubt)) is some(best) {
      offers.push(phrases[best])
    }
  }

  // The sentence has another fault too. These two are whole tests, as the period was.
  if offers.is_empty() { offers = [@as_tests, @as_periods] }
  Refusal.at(sentence, @span, :unclear_period(offers))
}
