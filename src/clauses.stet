// Reads a sentence from left to right.

import ./condition { Test }
import ./cursor { Cursor }
import ./fields { Vocabulary }
import ./grammar
import ./predicates

pub fn read(vocabulary: Vocabulary, sentence: Str) -> Test {
  var cursor = Cursor.new(sentence)
  subject = cursor.eat_phrase(vocabulary.field_names) else fail cursor.refusal(:expected(:field))
  field = vocabulary.fields[subject]

  // "is" may be left out before a relation, as in `age over 18`.
  start = cursor.at
  verb = cursor.eat_phrase(grammar.verbs) else {
    if grammar.relations.longest_at(cursor.tokens, start) is none {
      fail cursor.refusal(:expected(:comparison))
    }

    :equals
  }

  if verb is :search(_) and field.kind is not :text {
    fail cursor.refusal_since(start, :unsuitable_comparison(field))
  }

  comparison = predicates.read(edit cursor, vocabulary, subject, verb)
  _ = cursor.eat(".")
  if not cursor.is_done() { fail cursor.refusal(:expected(:end)) }
  Test { field: field.key, comparison }
}
