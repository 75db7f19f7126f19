// Reads a sentence from left to right, into its tests and what stands between them.

import ./condition { Test }
import ./cursor { Cursor }
import ./fields { Vocabulary }
import ./grammar
import ./predicates
import ./symbols { Piece, Symbol }

type Reader { cursor: Cursor, symbols: List<Symbol> = [] }

pub fn read(vocabulary: Vocabulary, sentence: Str) -> List<Symbol> {
  var reader = Reader { cursor: Cursor.new(sentence) }
  loop {
    reader.read_term(vocabulary)
    if not reader.read_joiner() { break }
  }

  _ = reader.cursor.eat(".")
  if not reader.cursor.is_done() { fail reader.cursor.refusal(:expected(:joiner)) }
  reader.symbols
}

// Adds a piece for the tokens that have been passed since `start`.
fn Reader.add(edit self, start: Size, take piece: Piece) {
  @symbols.push(Symbol { piece, span: @cursor.span(start, @cursor.at) })
}

fn Reader.read_joiner(edit self) -> Bool {
  start = @cursor.at
  joiner = @cursor.eat_phrase(grammar.joiners) else return false
  @add(start, :joiner(joiner))
  true
}

// A term is all that stands between two joiners.
fn Reader.read_term(edit self, vocabulary: Vocabulary) {
  while @cursor.eat("(") { @add(@cursor.at - 1, :open) }
  @read_test(vocabulary)
  while @cursor.eat(")") { @add(@cursor.at - 1, :close) }
}

fn Reader.read_test(edit self, vocabulary: Vocabulary) {
  subject = @cursor.eat_phrase(vocabulary.field_names) else fail @cursor.refusal(:expected(:field))
  field = vocabulary.fields[subject]

  // "is" may be left out before a relation, as in `age over 18`.
  start = @cursor.at
  verb = @cursor.eat_phrase(grammar.verbs) else {
    if grammar.relations.longest_at(@cursor.tokens, start) is none {
      fail @cursor.refusal(:expected(:comparison))
    }

    :equals
  }

  if verb is :search(_) and field.kind is not :text {
    fail @cursor.refusal_since(start, :unsuitable_comparison(field))
  }

  comparison = predicates.read(edit @cursor, vocabulary, subject, verb)
  @add(start, :test(Test { field: field.key, comparison }))
}
