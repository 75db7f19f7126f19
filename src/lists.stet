// Reads a list of values, such as `France, Spain or Italy`. A value can't be a test by itself, so
// the words between them belong to the list, and aren't joiners.

import ./accounts { has_read }
import ./amounts { Amount }
import ./choices
import ./condition { Value }
import ./cursor { Cursor }
import ./edges
import ./fields { Vocabulary }
import ./grammar { Lead }
import ./mentions
import ./moving
import ./numbers
import ./refusal { Refusal, Span }
import ./rules { allows }
import ./timeframes
import ./values

// Says whether a lead is next, with at least two values after it. That's how `either 5 or 6` is
// told from `either 5 or over 65`, which is a pair of tests. So is a "neither" whose values stop
// before its "nor".
pub fn is_next(cursor: Cursor, vocabulary: Vocabulary, subject: Size) -> Bool {
  lead = grammar.leads.longest_at(cursor.tokens, cursor.at) else return false
  var start = lead.end
  loop {
    decreases cursor.tokens.size - start

    end = values.end_of_one(cursor, vocabulary, subject, start) else return false
    start = next_item(cursor, vocabulary, subject, end, lead.meaning) else return false
    if lead.meaning != :neither or cursor.has(start - 1, "nor") { return true }
  }
}

// Reads the list that follows a phrase such as "one of". It may be in brackets.
pub fn read_led(
  edit cursor: Cursor,
  vocabulary: Vocabulary,
  subject: Size,
  lead: Lead,
) -> List<Value> {
  claim never fails Refusal { problem: :ambiguous(_, _), .. }
  claim if succeeds { has_read(vocabulary, old cursor, cursor) }

  claim if succeeds {
    result.size >= 1 and every value in result { allows(vocabulary.fields[subject].kind, value) }
  }

  has_brackets = cursor.eat("(")
  start = cursor.at
  check_spaced(cursor, vocabulary, subject)
  first = values.read(edit cursor, vocabulary, subject)
  check_no_thousands(cursor, vocabulary, subject, start)
  list = read_rest(edit cursor, vocabulary, subject, first, start, lead, has_brackets)
  if has_brackets and not cursor.eat(")") {
    if vocabulary.fields[subject].kind is :date
        and past_separator(cursor, cursor.at, lead) is some(next) {
      moving.check_no_period(cursor, next)
    }

    fail cursor.refusal(:expected(:closing_bracket))
  }

  list
}

// Returns `first`, which began at `first_at` and has just been passed, and any values after it.
pub fn read_rest(
  edit cursor: Cursor,
  vocabulary: Vocabulary,
  subject: Size,
  take first: Value,
  first_at: Size,
  lead: Lead,
  has_brackets: Bool = false,
) -> List<Value> {
  require subject < vocabulary.fields.size

  claim never fails Refusal { problem: :ambiguous(_, _), .. }
  claim if succeeds { has_read(vocabulary, old cursor, cursor) }
  claim if succeeds and allows(vocabulary.fields[subject].kind, old first) {
    result.size >= 1 and every value in result { allows(vocabulary.fields[subject].kind, value) }
  }

  var list: List<Value> = [first], conjunction: Text? = none
  while next_item(cursor, vocabulary, subject, cursor.at, lead, has_brackets) is some(start) {
    decreases cursor.tokens.size - cursor.at

    separator = cursor.tokens[start - 1].text
    if not can_follow(conjunction, separator) { break }
    if separator != "," { conjunction = separator }
    if list.size == 1 { check_no_thousands(cursor, vocabulary, subject, first_at) }
    cursor.move_to(start)
    check_spaced(cursor, vocabulary, subject)
    value = values.read(edit cursor, vocabulary, subject)
    check_no_thousands(cursor, vocabulary, subject, start)
    list.push(value)
  }

  edges.check_after_list(cursor, vocabulary, list[list.size - 1])
  check_no_limit(cursor, vocabulary, subject, lead, conjunction)
  list
}

// A list has one conjunction, so another one is a joiner.
fn can_follow(conjunction: Text?, separator: Str) -> Bool {
  earlier = conjunction else return true
  separator == "," or separator == earlier
}

// A limit can't be in a list. In `one of 1, 2 and over 65` it's meant to be, and so the "and" isn't
// a joiner. An "or" means the same either way, and so may a comma, which series checks.
fn check_no_limit(
  cursor: Cursor,
  vocabulary: Vocabulary,
  subject: Size,
  lead: Lead,
  conjunction: Text?,
) {
  start = past_separator(cursor, cursor.at, lead) else return
  separator = cursor.tokens[start - 1].text
  if separator == "or" or (separator == "," and lead != :neither) { return }
  if can_follow(conjunction, separator) and starts_limit(cursor, vocabulary, subject, start) {
    fail LimitInList { separator: cursor.span(start - 1, start), lead }
  }
}

// This isn't a Refusal yet, since the advice depends on any "not" before the list.
pub type LimitInList { separator: Span, lead: Lead }

// `is_negated` says whether the words before the list's lead negate it.
pub fn LimitInList.refusal(self, cursor: Cursor, is_negated: Bool) -> Refusal {
  keeps_out = is_negated != (@lead is :none_of | :neither)
  cursor.refusal_at(@separator, if keeps_out { :limit_in_negated_list } else { :limit_in_list })
}

// Says whether a test such as `over 65` or `65 and over` starts here.
fn starts_limit(cursor: Cursor, vocabulary: Vocabulary, subject: Size, at: Size) -> Bool {
  if values.end_of_one(cursor, vocabulary, subject, at) is some(end) {
    return values.ending_at(cursor, vocabulary, subject, end) is not none
  }

  is_timeframe = vocabulary.fields[subject].kind is :date and timeframes.starts_at(cursor, at)
  (is_timeframe or cursor.has_phrase(at, grammar.relations))
    and not mentions.starts_clause(cursor, vocabulary, at)
}

// Says whether the list that has just been read ended only because its conjunction changed.
pub fn was_cut_short(cursor: Cursor, vocabulary: Vocabulary, subject: Size, lead: Lead) -> Bool {
  not cursor.has(cursor.at - 1, ")")
    and next_item(cursor, vocabulary, subject, cursor.at, lead) is not none
}

// Says whether a list that starts with "in" has another value after this position.
pub fn goes_on(cursor: Cursor, vocabulary: Vocabulary, subject: Size, at: Size) -> Bool {
  next_item(cursor, vocabulary, subject, at, :one_of) is not none
}

// Returns where the next value starts, if the list goes on at this position.
fn next_item(
  cursor: Cursor,
  vocabulary: Vocabulary,
  subject: Size,
  at: Size,
  lead: Lead,
  has_brackets: Bool = false,
) -> Size? {
  if cursor.has(at, ",") and choices.only_looks_like_joiner(cursor, vocabulary, subject, at + 1) {
    return at + 1
  }

  start = try past_separator(cursor, at, lead)

  // A moving date can't be quoted. So in the two kinds of list that a restatement has, it's taken
  // for a date whatever the fields are called.
  if (has_brackets or lead == :neither)
      and values.end_of_moving(cursor, vocabulary, subject, start) is some(after)
      and cursor.is_boundary(after)
      and values.ending_at(cursor, vocabulary, subject, after) is none {
    return start
  }

  end = try values.end_of_one(cursor, vocabulary, subject, start)

  // In `5 or 65 and over`, the second value starts a test of its own.
  if values.ending_at(cursor, vocabulary, subject, end) is not none { return none }
  start
}

// Returns the position after a comma, a conjunction or both, if they're here.
fn past_separator(cursor: Cursor, at: Size, lead: Lead) -> Size? {
  var start = at
  if cursor.has(start, ",") { start += 1 }
  if cursor.tokens.get(start) is some(token)
      and token.shape == :word
      and separates(lead, token.text) {
    start += 1
  }

  if start == at { none } else { start }
}

table separates(lead: Lead, word: Str) -> Bool {
  :one_of or :none_of             | "and"                 => true
  :one_of or :none_of or :either or :is or :is_not | "or" => true
  :none_of or :neither or :is_not | "nor"                 => true
  _                               | _                     => false
}

// Checks the next word, where it may start a list that has no lead. With no more values after it,
// 1,000 is taken for one number, and so is 1,5 before "or more".
pub fn check_first(cursor: Cursor, vocabulary: Vocabulary, subject: Size, lead: Lead) {
  Amount { digits, end } = values.amount_at(cursor, vocabulary, subject, cursor.at) else return
  if not digits.has(',') { return }
  is_one = numbers.read(digits) is not none
    or values.ending_at(cursor, vocabulary, subject, end) is not none
  if not is_one or next_item(cursor, vocabulary, subject, end, lead) is not none {
    check_spaced(cursor, vocabulary, subject)
  }
}

fn check_spaced(cursor: Cursor, vocabulary: Vocabulary, subject: Size) {
  field = vocabulary.fields[subject]
  amount = values.amount_at(cursor, vocabulary, subject, cursor.at) else return
  if values.needs_spaces(field, amount) {
    fail cursor.refusal_at(cursor.span(cursor.at, amount.end), :unspaced_numbers(field))
  }
}

// In a list, 100,200 might be one number or two.
fn check_no_thousands(cursor: Cursor, vocabulary: Vocabulary, subject: Size, at: Size) {
  amount = values.amount_at(cursor, vocabulary, subject, at) else return
  if amount.digits.has(',') {
    fail cursor.refusal_at(cursor.span(at, amount.end), :comma_in_listed_number)
  }
}
