// Finds a field's name in a sentence, even if it shares words with the grammar or with other names.

import ./amounts { Pattern }
import ./cursor { Cursor }
import ./fields { Kind, Vocabulary }
import ./grammar
import ./names { Match }
import ./symbols { Start }
import ./timeframes
import ./tokens { Token }
import ./values

// Returns the field that's the subject of a clause starting here. A name with a verb after it comes
// first, and then the longest name that's a lone flag or has a comparison after it.
pub fn field_at(cursor: Cursor, vocabulary: Vocabulary, at: Size) -> Match<Size>? {
  if field_with_verb_at(cursor, vocabulary, at) is some(found) { return found }
  try vocabulary.field_names.all_at(cursor.tokens, at).last_where(found => {
    kind = vocabulary.fields[found.meaning].kind
    can_omit_is(cursor, kind, found.end) or (kind is :flag and cursor.is_boundary(found.end))
  })
}

// "is" may be left out of `age over 18`, `age not over 18` and `due date tomorrow`.
pub fn can_omit_is(cursor: Cursor, kind: Kind, at: Size) -> Bool {
  cursor.starts_comparison(at)
    or cursor.has(at, "not")
    or (kind is :date and timeframes.starts_date_or_timeframe(cursor, at))
}

// A restatement always has the verb, and no name holds one, so at most one field fits.
pub fn field_with_verb_at(cursor: Cursor, vocabulary: Vocabulary, at: Size) -> Match<Size>? {
  names = vocabulary.field_names.all_at(cursor.tokens, at)
  try names.last_where(found => cursor.has_phrase(found.end, grammar.verbs))
}

pub fn start_at(cursor: Cursor, vocabulary: Vocabulary, at: Size) -> Start {
  if field_at(cursor, vocabulary, at) is not none { return :subject }
  if cursor.has(at, "it") or cursor.has_phrase(at, grammar.verbs) { :verb } else { :predicate }
}

// Says whether a term with a subject or a verb of its own starts here.
pub fn starts_clause(cursor: Cursor, vocabulary: Vocabulary, at: Size) -> Bool {
  start_at(cursor, vocabulary, at) != :predicate
}

// A field's name is never quoted, so it has to be words that can't be read as part of a test.
pub fn can_name_field(words: [Token]) -> Bool {
  if words.is_empty() or words.any(token => token.shape is :quotation | :mark) { return false }
  if words is [only] and only.text == "it" { return false }
  if grammar.openers.starts_at(words, 0) or grammar.joiners.starts_at(words, 0) { return false }
  for at in 0..words.size {
    if grammar.verbs.starts_at(words, at) { return false }
  }

  // `18` or `over 18` would capture the end of `age is under 65 and over 18`.
  at = grammar.relations.longest_at(words, 0)?.end else 0
  value = words.get(at) else return true
  not (values.is_literal(value)
    and (at + 1 == words.size or grammar.joiners.starts_at(words, at + 1)))
}

// Says whether a name, such as `over $100` or `5 kg or heavy`, would capture a number that's typed
// with one of these units. Only a flag's name can be a whole test.
pub fn reads_as_amount(name: Str, kind: Kind, units: [Pattern]) -> Bool {
  if not name.bytes.any(b => b.is_digit()) { return false }
  var cursor = Cursor.new(name) catch _ { panic("a usable name can be split") }
  _ = cursor.eat_phrase(grammar.relations)
  units.any(unit => {
    amount = unit.amount_at(cursor.tokens, cursor.at) else return false
    cursor.is_boundary(amount.end) and (kind is :flag or amount.end < cursor.tokens.size)
  })
}
