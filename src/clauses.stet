// Reads a sentence from left to right, into its tests and what stands between them.
//
// There are two reasons that it may be read more than once. `read_preferring_names` tries it with
// no moving dates before it allows them. And if a period might share an edge, `read` has edges.stet
// try the sentence with each phrase that could be offered.

import ./accounts { are_known, has_read, have_subjects, is_last_field, is_named_at }
import ./choices
import ./condition { Test }
import ./cursor { Cursor }
import ./edges { SharedEdge }
import ./fields { Vocabulary }
import ./grammar { Lead, Verb }
import ./grouping
import ./lists { LimitInList }
import ./mentions
import ./moving
import ./neighbors { Form, Neighbors, Wording }
import ./predicates { Predicate, Setting }
import ./refusal { Refusal, Span }
import ./rules { are_well_typed, is_well_typed, suits, tests_among }
import ./series
import ./symbols { Piece, Start, Symbol }
import ./timeframes
import ./tokens
import ./values

type Reader {
  vocabulary: read Vocabulary,
  cursor: Cursor,
  symbols: List<Symbol> = [],
  // Those that are open, outermost first.
  brackets: List<Bracket> = [],
  topic: Topic? = none,
  neighbors: Neighbors = Neighbors.new(),
}
  claim are_well_typed(@vocabulary.fields, @symbols)
  claim have_subjects(@vocabulary, @cursor.tokens, @symbols)

// A pair that starts after a verb, as in `age is either under 5 or over 65`, can't reach into the
// next clause. So a bracket is implied around it.
data Bracket { is_implied: Bool, follows_not: Bool }

// The subject and the verb that a term gets if it leaves them out, and the depth at which they were
// said. They're forgotten when that bracket closes, since an earlier subject might be meant then.
data Topic { subject: Size, verb: Verb, depth: Int }

// Returns a sentence's symbols, or fails with the Refusal that its writer is shown.
pub fn read(vocabulary: Vocabulary, sentence: Str) -> List<Symbol> {
  claim if succeeds { are_well_typed(vocabulary.fields, result) }
  claim if succeeds {
    are_known(vocabulary, tokens.split(sentence), 0, tokens.split(sentence).size)
  }

  claim if succeeds { have_subjects(vocabulary, tokens.split(sentence), result) }
  claim never fails Refusal { problem: :ambiguous(_, _), .. }

  read_preferring_names(vocabulary, sentence) catch SharedEdge(edge) {
    fail edge.refusal(vocabulary, sentence)
  }
}

// A word such as "today" may be a declared name. It is if the sentence is good with no moving date,
// so that's tried first. Unlike `read`, this can fail with a SharedEdge.
pub fn read_preferring_names(vocabulary: Vocabulary, sentence: Str) -> List<Symbol> {
  claim if succeeds { are_well_typed(vocabulary.fields, result) }
  claim if succeeds {
    are_known(vocabulary, tokens.split(sentence), 0, tokens.split(sentence).size)
  }

  claim if succeeds { have_subjects(vocabulary, tokens.split(sentence), result) }
  claim never fails Refusal { problem: :ambiguous(_, _), .. }

  var cursor = Cursor.new(sentence)
  if moving.might_be_among(cursor.tokens) {
    {
      symbols = read_once(vocabulary, sentence, cursor)
      _ = grouping.group(sentence, symbols)
      return symbols
    } catch _ {
      cursor.allow_moving_dates()
    }
  }

  read_once(vocabulary, sentence, cursor)
}

// Makes one pass over the sentence. The cursor says whether it may have moving dates.
fn read_once(vocabulary: Vocabulary, sentence: Str, take cursor: Cursor) -> List<Symbol> {
  proved require cursor.at == 0

  claim if succeeds { are_well_typed(vocabulary.fields, result) }
  claim if succeeds {
    are_known(vocabulary, old cursor.tokens, 0, old cursor.tokens.size)
  }

  claim if succeeds { have_subjects(vocabulary, old cursor.tokens, result) }
  claim never fails Refusal { problem: :ambiguous(_, _), .. }

  var reader = Reader { vocabulary, cursor }
  loop {
    decreases reader.cursor.tokens.size - reader.cursor.at
    invariant reader.is_on_topic()
    invariant are_known(vocabulary, reader.cursor.tokens, 0, reader.cursor.at)

    reader.read_term()
    if not reader.read_joiner() { break }
  }

  reader.close_implied(reader.cursor.at)
  _ = reader.cursor.eat(".")
  if not reader.cursor.is_done() { fail reader.cursor.refusal(:expected(:joiner)) }
  spec unresolved = reader.symbols
  series.resolve(sentence, edit reader.symbols)
  proof accounts.same_tests_have_subjects(
    vocabulary, reader.cursor.tokens, unresolved, reader.symbols,
  )
  reader.neighbors.check_commas(reader.cursor, reader.symbols)
  reader.symbols
}

// Between terms, any topic is the field of the last test.
spec fn Reader.is_on_topic(self) -> Bool {
  topic = @topic else return true
  topic.subject < @vocabulary.fields.size
    and is_last_field(@symbols, @vocabulary.fields[topic.subject].key)
}

// Says whether a test that starts at this token may have the field with this key.
spec fn Reader.can_be_about(self, start: Int, key: Str) -> Bool {
  is_last_field(@symbols, key)
    or (0 <= start < @cursor.tokens.size
      and is_named_at(@vocabulary, @cursor.tokens, @cursor.tokens[start].span.start, key))
}

// Adds a piece for the tokens that have been passed since `start`.
fn Reader.add(edit self, start: Size, take piece: Piece, next: Start = :predicate) {
  proved require if piece is :test(test) {
    is_well_typed(@vocabulary.fields, test) and @can_be_about(start, test.field)
  }

  @symbols.push(Symbol { piece, span: @cursor.span(start, @cursor.at), next })
}

// Reads a joiner, a comma, or both. A comma before a joiner doesn't group anything.
fn Reader.read_joiner(edit self) -> Bool {
  claim if (old self).is_on_topic() { @is_on_topic() }
  claim has_read(@vocabulary, old @cursor, @cursor)
  claim if result { old @cursor.at < @cursor.at <= @cursor.tokens.size }

  start = @cursor.at
  has_comma = @cursor.eat(",")
  is_but = @cursor.has(@cursor.at, "but")
  joiner = @cursor.eat_phrase(grammar.joiners)
  if joiner is none and not has_comma { return false }
  next = mentions.start_at(@cursor, @vocabulary, @cursor.past_openers(@cursor.at))
  if next != :predicate { @close_implied(start) }
  @add(start, if joiner is some(word) { :joiner(word) } else { :comma }, next)
  @neighbors.pass_joiner(joiner, is_but, next)
  true
}

// A term is all that stands between two joiners.
fn Reader.read_term(edit self) {
  proved require @is_on_topic()

  claim if succeeds { @is_on_topic() }
  claim never fails Refusal { problem: :ambiguous(_, _), .. }
  claim if succeeds { has_read(@vocabulary, old @cursor, @cursor) }

  @read_openers(is_after_verb: false)
  @read_test()
  while @cursor.has(@cursor.at, ")") {
    @close_implied(@cursor.at)
    if @brackets.is_empty() { break }
    @close(@cursor.at)
    @cursor.move_to(@cursor.at + 1)
    @neighbors.pass_closing_bracket(@brackets.size)
  }
}

fn Reader.read_openers(edit self, is_after_verb: Bool) {
  claim tests_among(@symbols) == tests_among(old @symbols) and @topic == old @topic
  claim has_read(@vocabulary, old @cursor, @cursor)

  while grammar.openers.longest_at(@cursor.tokens, @cursor.at) is some(found)
      and not @is_at_values() {
    decreases @cursor.tokens.size - @cursor.at

    opener = found.meaning
    @cursor.move_to(found.end)
    start = @cursor.at - 1
    if opener is :pair(_) and is_after_verb and not @is_in_implied() {
      @open(start, is_implied: true)
    }

    if opener == :pair(:and) { @neighbors.pass_both(@brackets.size) }
    if opener == :bracket { @open(start, is_implied: false) } else { @add(start, :opener(opener)) }
  }
}

// Says whether what looks like an opener belongs to the topic's values.
fn Reader.is_at_values(self) -> Bool {
  topic = @topic else return false
  can_be_list = topic.verb.action == :equals or @adjacent_not() is not none
  choices.is_next(@cursor, @vocabulary, topic.subject)
    or (can_be_list and lists.is_next(@cursor, @vocabulary, topic.subject))
}

fn Reader.open(edit self, start: Size, is_implied: Bool) {
  @brackets.push(Bracket { is_implied, follows_not: @adjacent_not() is not none })

  // An implied one mustn't settle how far the "not" reaches in `is not both A and B and C`.
  var at = @symbols.size
  while is_implied and at > 0 and @symbols[at - 1].piece == :opener(:not) { at -= 1 }
  @symbols.insert(at, Symbol { piece: :opener(:bracket), span: @cursor.span(start, @cursor.at) })
}

// Closes the innermost bracket, because of the token at this position.
fn Reader.close(edit self, at: Size) {
  @symbols.push(Symbol { piece: :close, span: @cursor.span(at, at + 1) })
  _ = @brackets.pop()
  if @topic is some(topic) and topic.depth > @brackets.size { @topic = none }
}

fn Reader.close_implied(edit self, at: Size) {
  if @is_in_implied() { @close(at) }
}

fn Reader.is_in_implied(self) -> Bool { @brackets.last()?.is_implied == true }

fn Reader.read_test(edit self) {
  proved require @is_on_topic()

  claim if succeeds { @is_on_topic() }
  claim never fails Refusal { problem: :ambiguous(_, _), .. }
  claim if succeeds { has_read(@vocabulary, old @cursor, @cursor) }

  (start, depth, leading_not) = (@cursor.at, @brackets.size, @adjacent_not())
  (form, topic) = @read_subject_and_verb()
  @topic = topic
  @read_openers(is_after_verb: true)
  trailing_not = @adjacent_not()
  wording = Wording { form, start, predicate_start: @cursor.at, depth, leading_not, trailing_not }
  @neighbors.check_start(@cursor, wording)

  predicate = @read_predicate(topic, wording)
  @neighbors.pass_term(@cursor, @symbols, wording, predicate)
  has_not = trailing_not is not none or predicate.lead == :none_of
  if not has_not and @is_outside_negated_search(topic) {
    fail @cursor.refusal_since(start, :bare_value(@vocabulary.fields[topic.subject]))
  }

  if predicate.lead is some(:none_of | :neither) { @add(start, :opener(:not)) }
  @add_tests(start, topic.subject, predicate)
}

fn Reader.read_predicate(edit self, topic: Topic, wording: Wording) -> Predicate {
  if wording.form == :lone_flag { return Predicate { alternatives: [:equals(:flag(true))] } }
  predicates.read(edit @cursor, @vocabulary, setting(topic, wording)) catch LimitInList(limit) {
    fail limit.refusal(@cursor, is_negated: @is_negated_on_balance())
  }
}

fn setting(topic: Topic, wording: Wording) -> Setting {
  action = topic.verb.action
  has_verb = wording.form != :predicate
  has_not = wording.trailing_not is not none

  // In `age is under 5 or 10`, the 10 might be a limit or an age. `age is over 5 but not 10` and
  // `name contains "a" or "b"` have no such doubt.
  allows_bare_value = has_verb or has_not or action != :equals

  // A search's values can be joined by "and" too, so each is a term, to be grouped as any other is.
  // The exception is `does not contain "a" or "b"`, whose "not" covers both.
  bare_list: Lead? = if action == :equals {
    if has_not { :is_not } else { :is }
  } else {
    if topic.verb.is_negated and has_verb and has_not { :is_not } else { none }
  }

  Setting { subject: topic.subject, action, allows_bare_value, bare_list }
}

// Returns the "not" that's directly before the next word, if there is one. It may be a verb's, as
// in "isn't", but it can't be outside a bracket or a pair.
fn Reader.adjacent_not(self) -> Span? {
  last = try @symbols.last()
  if last.piece == :opener(:not) { last.span } else { none }
}

// Says whether the next test comes out negated, counting each "not" that wouldn't reach a clause
// after it. Those are the adjacent ones, and those of a pair after a verb. Any two of them cancel.
fn Reader.is_negated_on_balance(self) -> Bool {
  before = @symbols.find_last_where(symbol => symbol.piece != :opener(:not)) else -1
  var count = @symbols.size - 1 - before
  if @brackets.last() is some(bracket) and bracket.is_implied {
    if bracket.follows_not { count += 1 }
    if @symbols[before].piece == :joiner(:nor) { count += 1 }
  }

  count % 2 == 1
}

// Says whether the topic is a negated search, and the next test is outside the bracket after it.
// That's all that its "not" covers, so in `does not contain ("a") or ("b")`, the search can't be
// carried to "b", with or without it.
fn Reader.is_outside_negated_search(self, topic: Topic) -> Bool {
  topic.verb.action != :equals
    and topic.verb.is_negated
    and @brackets.get(topic.depth)?.follows_not != true
}

// Adds a test for each alternative, with "or" between them.
fn Reader.add_tests(edit self, start: Size, subject: Size, predicate: Predicate) {
  proved require subject < @vocabulary.fields.size
  proved require @can_be_about(start, @vocabulary.fields[subject].key)
  proved require every comparison in predicate.alternatives {
    suits(@vocabulary.fields[subject].kind, comparison)
  }

  claim if predicate.alternatives.size > 0 {
    is_last_field(@symbols, @vocabulary.fields[subject].key)
  }

  is_group = predicate.alternatives.size > 1 and not predicate.is_open
  if is_group { @add(start, :opener(:bracket)) }
  for position, comparison in predicate.alternatives {
    if position > 0 { @add(start, :joiner(:or)) }
    @add(start, :test(Test { field: @vocabulary.fields[subject].key, comparison }))
  }

  if is_group { @add(start, :close) }
}

// Reads as much of the subject and the verb as is there, and fills in the rest from the topic.
fn Reader.read_subject_and_verb(edit self) -> (Form, Topic) {
  proved require @is_on_topic()

  claim if succeeds {
    result.1.subject < @vocabulary.fields.size
      and @can_be_about(old @cursor.at, @vocabulary.fields[result.1.subject].key)
  }

  claim never fails Refusal { problem: :ambiguous(_, _), .. }
  claim if succeeds { has_read(@vocabulary, old @cursor, @cursor) }

  mention = mentions.field_at(@cursor, @vocabulary, @cursor.at)

  // A value alone can only be a term after a "not", so elsewhere a field of the same name is meant.
  if @topic is some(topic) and choices.is_next(@cursor, @vocabulary, topic.subject) {
    if mention is none or @adjacent_not() is not none { return (:predicate, topic) }
  }

  if mention is some(found) {
    @cursor.move_to(found.end)
    subject = found.meaning
    is_flag = @vocabulary.fields[subject].kind is :flag
    if is_flag and @cursor.is_boundary(@cursor.at) {
      return (:lone_flag, Topic { subject, verb: grammar.plain_is, depth: @brackets.size })
    }

    return (if is_flag { :flag_clause } else { :clause }, @read_verb(subject))
  }

  has_verb = mentions.starts_clause(@cursor, @vocabulary, @cursor.at)
  has_comparison = has_verb or @cursor.starts_comparison(@cursor.at)
  has_date = timeframes.starts_date_or_timeframe(@cursor, @cursor.at)

  // `not a day ago` isn't a field called "a" with its comparison missing, and nor is `not grade 7`
  // if "grade" is the topic's unit.
  is_on_topic = @topic is some(topic)
    and ((has_date and @vocabulary.fields[topic.subject].kind is :date)
      or values.with_unit_at(@cursor, @vocabulary, topic.subject, @cursor.at) is not none)
  if not (has_comparison or is_on_topic)
      and @cursor.eat_phrase(@vocabulary.field_names) is not none {
    fail @cursor.refusal(:expected(:comparison))
  }

  topic = @topic else fail @cursor.refusal(
    if has_comparison or has_date { :no_subject } else { :expected(:field) }
  )
  if not has_verb { return (:predicate, topic) }
  _ = @cursor.eat("it")
  (:clause, @read_verb(topic.subject))
}

fn Reader.read_verb(edit self, subject: Size) -> Topic {
  start = @cursor.at
  field = @vocabulary.fields[subject]
  verb = @cursor.eat_phrase(grammar.verbs) else {
    if not mentions.can_omit_is(@cursor, field.kind, start) {
      fail @cursor.refusal(:expected(:comparison))
    }

    grammar.plain_is
  }

  if verb.action is :search(_) and field.kind is not :text {
    fail @cursor.refusal_since(start, :unsuitable_comparison(field))
  }

  if verb.is_negated { @add(start, :opener(:not)) }
  Topic { subject, verb, depth: @brackets.size }
}
