// Refuses a period that might share the edge before it, as in `the end of this month or next
// month`, and offers the phrases that could say what was meant.
//
// That takes two steps. The checks fail with a SharedEdge, which has every phrase that might do.
// Once reading has stopped, `SharedEdge.refusal` tries each in the sentence. A try may meet another
// SharedEdge, but doesn't follow it up, so a sentence is only read a few times.

import ./clauses
import ./condition { Comparison, Value }
import ./cursor { Cursor }
import ./fields { Vocabulary }
import ./grammar
import ./grouping
import ./mentions
import ./refusal { Refusal, Span }
import ./restate { order_text }

// `span` has the periods in doubt, and each phrase could take its place. None has a verb or a
// "not", since that would also settle what a comma means, or how far an earlier "not" reaches.
pub type SharedEdge {
  span: Span,
  // The edge was a value in a list, and had no relation such as "on" or "before".
  is_in_list: Bool,
  as_values: Text,
  as_tests: Text,
  as_periods: Text,
}

// The positions of a period's first token, and of the token after it.
data Place { start: Size, end: Size }

// Checks what follows a list of one or more values, the last of which has just been passed.
pub fn check_after_list(cursor: Cursor, vocabulary: Vocabulary, last: Value) {
  edge = edge_of(last) else return
  check_after_edge(cursor, vocabulary, edge, relation: "on", is_in_list: true)
}

// Checks what follows a comparison with a relation, such as "before", that has just been passed.
pub fn check_after_comparison(cursor: Cursor, vocabulary: Vocabulary, comparison: Comparison) {
  (:equals(last) | :ordered(_, last) | :between(_, last)) = comparison else return
  edge = edge_of(last) else return

  // This ends a range as a bracket would, so the period doesn't directly follow the edge.
  if cursor.has(cursor.at - 1, "inclusive") { return }
  relation: Text = match comparison {
    :ordered(order, _) => order_text(order, is_date: true)
    :between(:date(low), _) => "between {low} and"
    :between(:moving(low), _) => "between {low} and"
    else => "on"
  }

  check_after_edge(cursor, vocabulary, edge, relation, is_in_list: false)
}

table edge_of(value: Value) -> Str? {
  :moving(:start_of(_)) => "the start of"
  :moving(:end_of(_))   => "the end of"
  else                  => none
}

// `relation` is what would have to stand before the edge, to make a whole test of it.
fn check_after_edge(
  cursor: Cursor,
  vocabulary: Vocabulary,
  edge: Str,
  relation: Str,
  is_in_list: Bool,
) {
  // Once the first has an edge, the next would be in doubt, so they're all mended together.
  var periods = List<Place>(), end = cursor.at
  while period_after(cursor, vocabulary, end) is some(period) {
    decreases cursor.tokens.size - end

    periods.push(period)
    end = period.end
  }

  first = periods.first() else return
  fail SharedEdge {
    span: cursor.span(first.start, end),
    is_in_list,
    as_values: before_each(cursor, periods, edge),
    as_tests: before_each(cursor, periods, "{relation} {edge}"),
    as_periods: before_each(cursor, periods, "in"),
  }
}

// Finds a period that has only "or", "nor" or a comma before it.
fn period_after(cursor: Cursor, vocabulary: Vocabulary, at: Size) -> Place? {
  var start = at
  if cursor.has(start, ",") { start += 1 }
  if cursor.has(start, "or") or cursor.has(start, "nor") { start += 1 }
  period = try cursor.calendar_phrase(start, grammar.periods)
  if start == at or mentions.field_at(cursor, vocabulary, start) is not none { return none }
  Place { start, end: period.end }
}

// Writes out a run of periods, with these words before each.
fn before_each(cursor: Cursor, periods: [Place], words: Str) -> Text {
  var text = "", from = periods[0].start
  for period in periods {
    for at in from..period.end {
      if not (text.is_empty() or cursor.has(at, ",")) { text.add(" ") }
      if at == period.start { text.add("{words} ") }
      text.add(cursor.tokens[at].text)
    }

    from = period.end
  }

  text
}

// Offers the phrase that fares best for each meaning. In a tie, a day is put as the edge was.
pub fn SharedEdge.refusal(self, vocabulary: Vocabulary, sentence: Str) -> Refusal {
  as_days: List<Text> = if @is_in_list { [@as_values, @as_tests] } else { [@as_tests, @as_values] }
  (before, after) = (sentence[..@span.start], sentence[@span.end..])
  var offers = List<Text>()
  for phrases in [as_days, [@as_periods]] {
    outcomes = phrases.map(phrase => outcome_of(vocabulary, before + phrase + after))

    if (outcomes.find(:accepted) else outcomes.find(:in_doubt)) is some(best) {
      offers.push(phrases[best])
    }
  }

  // The sentence has another fault too. These two are whole tests, as the period was.
  if offers.is_empty() { offers = [@as_tests, @as_periods] }
  Refusal.at(sentence, @span, :unclear_period(offers))
}

// How a mended sentence fares, from best to worst. A doubt about grouping, a "not", a comma or a
// later period is one that the writer can go on to settle.
type Outcome = accepted | in_doubt | refused

fn outcome_of(vocabulary: Vocabulary, mended: Str) -> Outcome {
  grouped = grouping.group(
    mended,
    clauses.read_preferring_names(vocabulary, mended),
  ) catch problem {
    return match problem {
      Refusal(refusal) => if is_doubt(refusal) { :in_doubt } else { :refused }
      SharedEdge(_) => :in_doubt
    }
  }

  if grouped is :one(_) { :accepted } else { :in_doubt }
}

// Says whether a refusal only asks what a "not", a comma or an "and" means.
fn is_doubt(refusal: Refusal) -> Bool {
  match refusal.problem {
    :unclear_not | :unclear_comma | :joined_periods => true
    // A comma might end the list, so the phrase can stand once the writer has said that it does.
    // After the list's own "and" or "nor", only a value can.
    :limit_in_list | :limit_in_negated_list => refusal.found == ","
    else => false
  }
}
