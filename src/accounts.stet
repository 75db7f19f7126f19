// Says what it is for a word or a subject to be accounted for, for the claims that no word is
// skipped and no subject is guessed. None of this is run.

import time { Date }
import ./cursor { Cursor }
import ./fields { Vocabulary }
import ./grammar
import ./numbers
import ./rules { has_same_tests, tests_among }
import ./symbols { Symbol }
import ./tokens { Token }

// Says whether a token is a value, or is part of a whole name, unit or phrase.
pub spec fn is_known(vocabulary: Vocabulary, tokens: [Token], at: Int) -> Bool {
  opaque

  0 <= at < tokens.size
    and (is_value(tokens[at])
      or is_small_word(tokens[at].text)
      or vocabulary.field_names.covers(tokens, at)
      or (any names in vocabulary.choice_names { names.covers(tokens, at) })
      or (any unit in vocabulary.number_units {
        unit is some(pattern) and pattern.covers(tokens, at)
      })
      or grammar.joiners.covers(tokens, at)
      or grammar.verbs.covers(tokens, at)
      or grammar.openers.covers(tokens, at)
      or grammar.relations.covers(tokens, at)
      or grammar.leads.covers(tokens, at)
      or grammar.endings.covers(tokens, at)
      or grammar.days.covers(tokens, at)
      or grammar.time_units.covers(tokens, at)
      or grammar.directions.covers(tokens, at)
      or grammar.edges.covers(tokens, at)
      or grammar.periods.covers(tokens, at)
      or grammar.windows.covers(tokens, at))
}

spec fn is_value(token: Token) -> Bool {
  token.shape == :quotation
    or numbers.read(token.text) is not none
    or Date.parse(token.text) is not none
    or grammar.truths.get(token.text) is not none
}

// These are the only words that are read without being in one of the grammar's tables.
spec fn is_small_word(text: Str) -> Bool {
  text is "(" | ")" | "," | "." | "and" | "or" | "nor" | "to" | "inclusive" | "it" | "a" | "in"
}

pub spec fn are_known(vocabulary: Vocabulary, tokens: [Token], start: Int, end: Int) -> Bool {
  every at in start..end { is_known(vocabulary, tokens, at) }
}

// Says whether a cursor has only moved forward, and only over known words.
pub spec fn has_read(vocabulary: Vocabulary, earlier: Cursor, cursor: Cursor) -> Bool {
  cursor.follows(earlier) and are_known(vocabulary, cursor.tokens, earlier.at, cursor.at)
}

// Says whether each test's field is named where the test starts, or is that of the test before it.
pub spec fn have_subjects(vocabulary: Vocabulary, tokens: [Token], symbols: [Symbol]) -> Bool {
  every at in 0..symbols.size {
    if symbols[at].piece is :test(test) {
      is_named_at(vocabulary, tokens, symbols[at].span.start, test.field)
        or is_last_field(symbols[..at], test.field)
    }
  }
}

// Says whether a name of the field with this key starts at this byte of the sentence.
pub spec fn is_named_at(vocabulary: Vocabulary, tokens: [Token], byte: Int, key: Str) -> Bool {
  opaque

  any at in 0..tokens.size {
    tokens[at].span.start == byte and any name in vocabulary.field_names.all_at(tokens, at) {
      name.meaning < vocabulary.fields.size and vocabulary.fields[name.meaning].key == key
    }
  }
}

pub spec fn is_last_field(symbols: [Symbol], key: Str) -> Bool {
  tests_among(symbols).last() is some(test) and test.field == key
}

pub proof fn same_tests_have_subjects(
  vocabulary: Vocabulary,
  tokens: [Token],
  before: [Symbol],
  after: [Symbol],
) {
  require has_same_tests(before, after), have_subjects(vocabulary, tokens, before)

  claim have_subjects(vocabulary, tokens, after)

  prove every at in 0..=after.size { tests_among(after[..at]) == tests_among(before[..at]) }
}
