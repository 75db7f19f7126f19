// Reads a sentence from left to right, into its tests and what stands between them.

import ./condition { Comparison, Test }
import ./cursor { Cursor }
import ./fields { Vocabulary }
import ./grammar { Opener, Verb }
import ./predicates
import ./refusal { Span }
import ./symbols { Piece, Symbol }

type Reader {
  cursor: Cursor,
  symbols: List<Symbol> = [],
  // How many brackets are open.
  depth: Int = 0,
  // The last term, if the next one could change how it's read.
  previous: Term? = none,
}

// A term is all that stands between two joiners. This is how one was worded.
data Term {
  form: Form,
  // Where its field is named.
  subject: Span,
  // A "not" directly before its subject, and how many brackets were open there.
  leading_not: Span?,
  depth: Int,
}

// `verified` is a lone flag, `verified is true` is a flag's clause, and `age is 5` is a clause.
type Form = lone_flag | flag_clause | clause

pub fn read(vocabulary: Vocabulary, sentence: Str) -> List<Symbol> {
  var reader = Reader { cursor: Cursor.new(sentence) }
  loop {
    reader.read_term(vocabulary)
    if not reader.read_joiner() { break }
  }

  _ = reader.cursor.eat(".")
  if not reader.cursor.is_done() { fail reader.cursor.refusal(:expected(:joiner)) }
  reader.symbols
}

// Adds a piece for the tokens that have been passed since `start`.
fn Reader.add(edit self, start: Size, take piece: Piece) {
  @symbols.push(Symbol { piece, span: @cursor.span(start, @cursor.at) })
}

fn Reader.read_joiner(edit self) -> Bool {
  start = @cursor.at
  joiner = @cursor.eat_phrase(grammar.joiners) else return false
  @add(start, :joiner(joiner))

  // Neither a "not" nor a verb is shared across these.
  if joiner == :unless or @cursor.has(start, "but") { @previous = none }
  true
}

fn Reader.read_term(edit self, vocabulary: Vocabulary) {
  @read_openers()
  term = @read_test(vocabulary)
  if @previous is some(previous) { @check_sequence(previous, term) }

  while @cursor.eat(")") {
    @add(@cursor.at - 1, :close)
    @depth -= 1
  }

  @previous = if @depth < term.depth { none } else { term }
}

// Refuses a term that a reader could take to share a word with the one before it.
fn Reader.check_sequence(self, previous: Term, next: Term) {
  // `verified and banned is false`
  if previous.form == :lone_flag and next.form == :flag_clause {
    fail @cursor.refusal_at(previous.subject, :unclear_flag)
  }

  // `not verified or banned`, and `not age is 5 or total is 6`
  if previous.leading_not is some(span) and next.leading_not is none {
    if previous.form != :lone_flag or next.form == :lone_flag {
      fail @cursor.refusal_at(span, :unclear_not)
    }
  }
}

fn Reader.read_openers(edit self) {
  while @cursor.eat_phrase(grammar.openers) is some(opener) {
    @add(@cursor.at - 1, :opener(opener))
    if opener == :bracket { @depth += 1 }
  }
}

// Returns where the last piece came from, if it's a "not".
fn Reader.last_not(self) -> Span? {
  last = try @symbols.last()
  if last.piece == :opener(:not) { last.span } else { none }
}

fn Reader.read_test(edit self, vocabulary: Vocabulary) -> Term {
  start = @cursor.at
  subject = @cursor.eat_phrase(vocabulary.field_names) else fail @cursor.refusal(:expected(:field))
  field = vocabulary.fields[subject]
  var term = Term {
    form: if field.kind is :flag { :flag_clause } else { :clause },
    subject: @cursor.span(start, @cursor.at),
    leading_not: @last_not(),
    depth: @depth,
  }

  if field.kind is :flag and @cursor.is_boundary(@cursor.at) {
    @add(start, :test(Test { field: field.key, comparison: :equals(:flag(true)) }))
    term.form = :lone_flag
    return term
  }

  verb = @read_verb(vocabulary, subject)
  @read_openers()
  comparison = predicates.read(edit @cursor, vocabulary, subject, verb.action)
  @add(start, :test(Test { field: field.key, comparison }))
  term
}

fn Reader.read_verb(edit self, vocabulary: Vocabulary, subject: Size) -> Verb {
  start = @cursor.at
  verb = @cursor.eat_phrase(grammar.verbs) else {
    // "is" may be left out before a relation, as in `age over 18` or `age not over 18`.
    if not (@cursor.has_phrase(start, grammar.relations) or @cursor.has(start, "not")) {
      fail @cursor.refusal(:expected(:comparison))
    }

    return Verb { action: :equals, is_negated: false }
  }

  field = vocabulary.fields[subject]
  if verb.action is :search(_) and field.kind is not :text {
    fail @cursor.refusal_since(start, :unsuitable_comparison(field))
  }

  if verb.is_negated { @add(start, :opener(:not)) }
  verb
}
