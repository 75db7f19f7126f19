// Reads one value for a field.

import decimal { Unbounded }
import time { Date }
import ./accounts { are_known, has_read }
import ./amounts { Amount }
import ./choices
import ./condition { Order, Value }
import ./cursor { Cursor }
import ./fields { Field, Limits, Vocabulary }
import ./grammar { Scale }
import ./mentions
import ./moving
import ./names { Match }
import ./numbers
import ./rules { allows }
import ./tokens { Token }

// `subject` is the position of a field in the vocabulary.
pub fn read(edit cursor: Cursor, vocabulary: Vocabulary, subject: Size) -> Value {
  claim if succeeds {
    has_read(vocabulary, old cursor, cursor) and old cursor.at < cursor.at <= cursor.tokens.size
  }

  claim if succeeds { allows(vocabulary.fields[subject].kind, result) }

  field = vocabulary.fields[subject]
  if field.kind is :choice(allowed) {
    found = choices.find(cursor, vocabulary, subject, cursor.at)
      else fail cursor.refusal(:unsuitable_value(field))
    if choices.has_second_reading(cursor, vocabulary, subject) {
      fail cursor.refusal_at(cursor.span(cursor.at, found.end), :needs_quotes(field))
    }

    cursor.move_to(found.end)
    return :choice(allowed[found.meaning].key)
  }

  if field.kind is :number(limits) {
    amount = amount_at(cursor, vocabulary, subject, cursor.at)
      else fail cursor.refusal(:unsuitable_value(field))

    // Any words that are left over may be another unit, so the refusal has to show the field's.
    end = if limits.unit is none { amount.end } else { past_strays(cursor, vocabulary, amount.end) }
    if end == amount.end and allowed_number(limits, amount.digits) is some(number) {
      cursor.move_to(end)
      return :number(number)
    }

    fail cursor.refusal_at(cursor.span(cursor.at, end), :unsuitable_value(field))
  }

  if field.kind is :date and moving.read(edit cursor) is some(date) { return :moving(date) }
  token = cursor.peek() else fail cursor.refusal(:unsuitable_value(field))
  value = literal(field, token) else fail cursor.refusal(:unsuitable_value(field))
  cursor.move_to(cursor.at + 1)
  value
}

// Returns where a value ends, if something of the right type starts at this position. It may be one
// that the field doesn't allow, which `read` then explains.
pub fn end_of_one(cursor: Cursor, vocabulary: Vocabulary, subject: Size, at: Size) -> Size? {
  token = try cursor.tokens.get(at)

  // After a verb, `today` can't be a field of that name.
  if end_of_moving(cursor, vocabulary, subject, at) is some(end)
      and not cursor.could_start_term(at) {
    return end
  }

  // A field whose name is only the start of it mustn't break up a restatement's list.
  with_unit = with_unit_at(cursor, vocabulary, subject, at)
  if with_unit is some(amount) and cursor.is_boundary(amount.end) { return amount.end }

  is_value = match (vocabulary.fields[subject].kind, token.shape) {
    (_, :quotation) => true
    (:choice(_), _) => return choices.find(cursor, vocabulary, subject, at)?.end
    _ if mentions.field_at(cursor, vocabulary, at) is not none => false
    (:flag, _) => cursor.has_phrase(at, grammar.truths)
    (:number(_), _) if with_unit is some(amount) => return amount.end
    (:number(limits), _) => numbers.are_all_numbers(token.text)
      or (limits.unit is not none and might_have_other_unit(cursor, vocabulary, at))
    (:date, _) if Date.parse(token.text) is not none => true
    (:date, _) => return moving.end_of_one(cursor, at)
    (:text, _) => false
  }

  if is_value { at + 1 } else { none }
}

// Returns where a moving date ends, if one starts here and the subject is a date. It may be the
// name of a field too.
pub fn end_of_moving(cursor: Cursor, vocabulary: Vocabulary, subject: Size, at: Size) -> Size? {
  if vocabulary.fields[subject].kind is :date { moving.end_of_one(cursor, at) } else { none }
}

// Finds a number with the subject's unit, if it has one.
pub fn with_unit_at(cursor: Cursor, vocabulary: Vocabulary, subject: Size, at: Size) -> Amount? {
  unit = try vocabulary.number_units[subject]
  unit.amount_at(cursor.tokens, at)
}

// Returns what stands where a number of the subject should: one with its unit, or else one word.
pub fn amount_at(cursor: Cursor, vocabulary: Vocabulary, subject: Size, at: Size) -> Amount? {
  claim if result is some(amount) {
    at < amount.end <= cursor.tokens.size
      and if numbers.read(amount.digits) is not none {
        are_known(vocabulary, cursor.tokens, at, amount.end)
      }
  }

  if vocabulary.fields[subject].kind is not :number(_) { return none }
  if with_unit_at(cursor, vocabulary, subject, at) is some(amount) { return amount }
  token = try cursor.tokens.get(at)
  if token.shape == :word { Amount { digits: token.text, end: at + 1 } } else { none }
}

// Returns the first position from `start` on that holds something which can follow a number, or a
// clause that has lost its joiner.
fn past_strays(cursor: Cursor, vocabulary: Vocabulary, start: Size) -> Size {
  var at = start
  while at < cursor.tokens.size
      and not (cursor.is_boundary(at) or cursor.has(at, "to") or cursor.has(at, "inclusive"))
      and mentions.field_at(cursor, vocabulary, at) is none {
    at += 1
  }

  at
}

// Says whether words such as `€5` or `EUR 5` start here, which can't start any test.
fn might_have_other_unit(cursor: Cursor, vocabulary: Vocabulary, start: Size) -> Bool {
  if cursor.has_phrase(start, vocabulary.field_names) { return false }
  for at in start..cursor.tokens.size {
    if cursor.is_boundary(at) or cursor.starts_comparison(at) { break }
    if cursor.has_phrase(at, grammar.openers) or cursor.has_phrase(at, grammar.verbs) { break }
    if cursor.tokens[at].text.bytes.any(b => b.is_digit()) { return true }

    // `5 or more lb`
    if at > 0 and grammar.endings.longest_at(cursor.tokens, at - 1) is some(ending) {
      return not cursor.is_boundary(ending.end)
    }
  }

  false
}

// Says whether an amount isn't a value of this field, but has such values between its commas.
pub fn needs_spaces(field: Field, amount: Amount) -> Bool {
  :number(limits) = field.kind else return false
  allowed_number(limits, amount.digits) is none
    and amount.digits.split(',').all(part => allowed_number(limits, part) is not none)
}

pub fn is_literal(word: Token) -> Bool {
  numbers.read(word.text) is not none
    or Date.parse(word.text) is not none
    or grammar.truths.get(word.text) is not none
}

// Returns the ending, such as "or over", that follows a value.
pub fn ending_at(
  cursor: Cursor,
  vocabulary: Vocabulary,
  subject: Size,
  at: Size,
) -> Match<(Order, Scale)>? {
  // In `status is new or over`, the last word may be a choice.
  if vocabulary.fields[subject].kind is :choice(_) { return none }
  found = try grammar.endings.longest_at(cursor.tokens, at)

  // In `18 or over 65`, the same words are a joiner and a relation.
  if not cursor.is_boundary(found.end) { return none }
  if mentions.field_at(cursor, vocabulary, at + 1) is not none { return none }
  found
}

// Text has to be quoted, or `name is empty` and any misspelled word would be taken for text.
fn literal(field: Field, token: Token) -> Value? {
  match (field.kind, token.shape) {
    (:text, :quotation) => :text(token.text)
    (:date, :word) => :date(try Date.parse(token.text))
    (:flag, :word) => :flag(try grammar.truths.get(token.text))
    else => none
  }
}

fn allowed_number(limits: Limits, digits: Str) -> Unbounded? {
  number = try numbers.read(digits)
  if is_within(limits, number) { number } else { none }
}

fn is_within(limits: Limits, number: Unbounded) -> Bool {
  if limits.places is some(places) and number.size().1 > places { return false }
  if limits.min is some(low) and number.compare(Unbounded.of_int(low)) < 0 { return false }
  if limits.max is some(high) and number.compare(Unbounded.of_int(high)) > 0 { return false }
  true
}
