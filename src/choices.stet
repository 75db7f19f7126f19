// Finds a choice in a sentence. Real names, such as "not started", "on hold" and "Trinidad and
// Tobago", are full of the grammar's words. They're taken as names, unless the same words have a
// second reading, and then they need quotes.

import ./cursor { Cursor }
import ./fields { Vocabulary }
import ./grammar
import ./mentions
import ./names { Match }

// Returns the choice that's named here, whatever follows it.
pub fn find(cursor: Cursor, vocabulary: Vocabulary, subject: Size, at: Size) -> Match<Size>? {
  names = vocabulary.choice_names[subject]
  token = try cursor.tokens.get(at)
  if token.shape == :quotation {
    return Match { meaning: try names.get(token.text), end: at + 1 }
  }

  if whole_names(cursor, vocabulary, subject, at).last() is some(found) { return found }

  // A name with stray words after it is still found, so that it's those words that are refused.
  is_grammar = cursor.starts_comparison(at)
    or cursor.has_phrase(at, grammar.openers)
    or (at > 0 and cursor.has(at - 1, ",") and cursor.has_phrase(at, grammar.joiners))
  if is_grammar or mentions.starts_clause(cursor, vocabulary, at) { return none }
  names.longest_at(cursor.tokens, at)
}

// Says whether the rest of the test is a choice's name without quotes. If so, it isn't grammar.
pub fn is_next(cursor: Cursor, vocabulary: Vocabulary, subject: Size) -> Bool {
  not whole_names(cursor, vocabulary, subject, cursor.at).is_empty()
}

// Says whether a choice starts here with a word that looks like a joiner but can't be one, as the
// OR of `CA, OR, WA` does. A joiner needs something after it, which may be such a choice too.
pub fn only_looks_like_joiner(
  cursor: Cursor,
  vocabulary: Vocabulary,
  subject: Size,
  start: Size,
) -> Bool {
  if whole_names(cursor, vocabulary, subject, start).is_empty() { return false }
  var at = start
  while grammar.joiners.longest_at(cursor.tokens, at) is some(joiner) {
    decreases cursor.tokens.size - at

    if not cursor.is_boundary(joiner.end) {
      return not might_start_term(cursor, vocabulary, subject, joiner.end)
    }

    at = whole_names(cursor, vocabulary, subject, joiner.end).last()?.end else return true
  }

  false
}

fn might_start_term(cursor: Cursor, vocabulary: Vocabulary, subject: Size, at: Size) -> Bool {
  find(cursor, vocabulary, subject, at) is not none
    or cursor.has_phrase(at, vocabulary.field_names)
    or mentions.starts_clause(cursor, vocabulary, at)
    or cursor.has_phrase(at, grammar.openers)
    or cursor.has_phrase(at, grammar.leads)
    or grammar.relations.longest_at(cursor.tokens, at)?.meaning == :equal
}

// Says whether the choice that's next could be read as something else.
pub fn has_second_reading(cursor: Cursor, vocabulary: Vocabulary, subject: Size) -> Bool {
  start = cursor.at
  readings = whole_names(cursor, vocabulary, subject, start).size

  // `research and development`, where research is a choice too
  if readings != 1 { return readings > 1 }

  // `not started` or `in progress`, where started or progress is a choice too
  past_openers = cursor.past_openers(start)
  past_phrase = grammar.leads.longest_at(cursor.tokens, past_openers)?.end
    else grammar.relations.longest_at(cursor.tokens, past_openers)?.end
    else past_openers
  for at in start + 1..=past_phrase {
    if not whole_names(cursor, vocabulary, subject, at).is_empty() { return true }
  }

  // `role is admin or manager`, where manager is a flag too
  cursor.could_start_term(start) and mentions.field_at(cursor, vocabulary, past_openers) is not none
}

// Returns the names that start here and run to where a test can end, shortest first.
fn whole_names(
  cursor: Cursor,
  vocabulary: Vocabulary,
  subject: Size,
  at: Size,
) -> List<Match<Size>> {
  found = vocabulary.choice_names[subject].all_at(cursor.tokens, at)

  // A restatement relies on a field with a verb being read as one, whatever the choices are called.
  if found.is_empty() or mentions.field_with_verb_at(cursor, vocabulary, at) is not none {
    return []
  }

  found.filter(name => cursor.is_boundary(name.end))
}
