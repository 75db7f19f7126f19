// Says what it is for a word to be accounted for, for the claims that none is skipped. None of this
// is run.

import time { Date }
import ./cursor { Cursor }
import ./fields { Vocabulary }
import ./grammar
import ./numbers
import ./tokens { Token }

// Says whether a token is a value, or is part of a whole name or phrase.
pub spec fn is_known(vocabulary: Vocabulary, tokens: [Token], at: Int) -> Bool {
  opaque

  0 <= at < tokens.size
    and (is_value(tokens[at])
      or is_small_word(tokens[at].text)
      or vocabulary.field_names.covers(tokens, at)
      or (any names in vocabulary.choice_names { names.covers(tokens, at) })
      or grammar.joiners.covers(tokens, at)
      or grammar.verbs.covers(tokens, at)
      or grammar.openers.covers(tokens, at)
      or grammar.relations.covers(tokens, at)
      or grammar.leads.covers(tokens, at)
      or grammar.endings.covers(tokens, at))
}

spec fn is_value(token: Token) -> Bool {
  token.shape == :quotation
    or numbers.read(token.text) is not none
    or Date.parse(token.text) is not none
    or grammar.truths.get(token.text) is not none
}

// These are the only words that are read without being in one of the grammar's tables.
spec fn is_small_word(text: Str) -> Bool {
  text is "(" | ")" | "," | "." | "and" | "or" | "nor" | "to" | "inclusive" | "it"
}

pub spec fn are_known(vocabulary: Vocabulary, tokens: [Token], start: Int, end: Int) -> Bool {
  every at in start..end { is_known(vocabulary, tokens, at) }
}

// Says whether a cursor has only moved forward, and only over known words.
pub spec fn has_read(vocabulary: Vocabulary, earlier: Cursor, cursor: Cursor) -> Bool {
  cursor.follows(earlier) and are_known(vocabulary, cursor.tokens, earlier.at, cursor.at)
}
