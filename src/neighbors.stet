// Finds every doubt between two neighboring terms: a word that a reader could take them to share,
// or an "and" that asks for a day in two periods. It's told of each part of a sentence in turn.

import ./cursor { Cursor }
import ./grammar { Joiner }
import ./predicates { Predicate }
import ./refusal { Problem, Span }
import ./symbols { Start, Symbol }

pub type Form =
  | clause       // `age is 5`, `it is 5` or `is 5`
  | flag_clause  // `verified is true`
  | lone_flag    // `verified`
  | predicate    // `over 5`

// How a term was put, as far as the start of its predicate.
pub data Wording {
  form: Form,
  // These two are positions of tokens.
  start: Size,
  predicate_start: Size,
  // How many brackets were open at `start`.
  depth: Int,
  // A "not" may be directly before its subject, or directly before its predicate. With no subject,
  // those are the same.
  leading_not: Span?,
  trailing_not: Span?,
}

// What can stand between two terms, from narrowest to widest, and what reaches across it. A term's
// start is a lone flag or a leading "not", and its end is a trailing "not" or a date.
table Gap       | passes_start: Bool | passes_end: Bool | passes_no_or_neither: Bool {
  or_or_comma   | true               | true             | true
  and_or_nor    | true               | true             | false
  own_bracket   | true               | false            | false
  outer_bracket | false              | false            | false
  but_or_unless | false              | false            | false
}

// A term that has been read, with the widest gap that has been passed since.
data Term {
  wording: Wording,
  // Its predicate is a list of values that starts with "neither".
  is_neither_list: Bool,
  // It ends with a timeframe or a plain value, so a timeframe after it might be meant as one more.
  could_take_timeframe: Bool,
  gap: Gap = :or_or_comma,
}

pub type Neighbors {
  last: Term? = none,
  // The depth of a "both", which shows that an "and" between periods is meant.
  both_depth: Int? = none,
  // The positions of the symbols that are commas between periods, whose meaning isn't known yet.
  period_commas: List<Size> = [],
}

pub fn Neighbors.new() -> Neighbors { Neighbors {} }

pub fn Neighbors.pass_both(edit self, depth: Int) { @both_depth = depth }

// `depth` is how many brackets are still open.
pub fn Neighbors.pass_closing_bracket(edit self, depth: Int) {
  if @both_depth is some(inside) and inside > depth { @both_depth = none }
  is_outer = @last is some(last) and last.wording.depth > depth
  @widen_gap(if is_outer { :outer_bracket } else { :own_bracket })
}

// A comma by itself has no joiner.
pub fn Neighbors.pass_joiner(edit self, joiner: Joiner?, is_but: Bool, next: Start) {
  if next != :predicate { @both_depth = none }
  @widen_gap(match joiner {
    none | some(:or) => :or_or_comma
    some(:and | :nor) if not is_but => :and_or_nor
    else => :but_or_unless
  })
}

fn Neighbors.widen_gap(edit self, gap: Gap) {
  if edit @last is some(last) and Int(gap) > Int(last.gap) { last.gap = gap }
}

// Checks a term before its predicate is read, so these doubts come ahead of any fault in that.
pub fn Neighbors.check_start(self, cursor: Cursor, next: Wording) {
  if @last is some(last) and last.shared_word(cursor, next) is some((span, problem)) {
    fail cursor.refusal_at(span, problem)
  }
}

fn Term.shared_word(self, cursor: Cursor, next: Wording) -> (Span, Problem)? {
  if not @gap.passes_start { return none }
  Wording { form, start, predicate_start, leading_not, trailing_not, .. } = @wording

  // `verified and banned is false`
  if form == :lone_flag and next.form == :flag_clause {
    return (cursor.span(start, predicate_start), :unclear_flag)
  }

  // A term with a "not" of its own shows that each one is negated separately.
  if next.leading_not is not none { return none }

  // `age is not under 5 or over 65`
  if @gap.passes_end and next.form == :predicate and trailing_not is some(span) {
    return (span, :unclear_not)
  }

  // `age is no less than 18 or more than 65`
  if @gap.passes_no_or_neither
      and next.form == :predicate
      and cursor.has(predicate_start, "no")
      and cursor.starts_comparison(predicate_start)
      and cursor.starts_comparative(next.predicate_start) {
    return (cursor.span(predicate_start, predicate_start + 1), :unclear_not)
  }

  // `not verified or banned`, and `not age is 5 or total is 6`
  span = try leading_not
  if can_spread(form, next.form) { (span, :unclear_not) } else { none }
}

table can_spread(from: Form, to: Form) -> Bool {
  :clause or :flag_clause | _          => true
  :lone_flag              | :lone_flag => true
  _                       | _          => false
}

// Checks a term whose predicate has just been passed, and remembers it in place of the last one.
// `symbols` has all that came before the predicate.
pub fn Neighbors.pass_term(
  edit self,
  cursor: Cursor,
  symbols: [Symbol],
  take wording: Wording,
  predicate: Predicate,
) {
  if wording.form == :predicate {
    @check_neither(cursor, symbols)
    if predicate.is_timeframe { @check_joined_periods(cursor, symbols, wording.depth) }
  }

  // "none of" is a "not" too.
  if predicate.lead == :none_of { wording.trailing_not = cursor.span(wording.start, cursor.at) }
  is_neither_list = predicate.lead == :neither
  is_plain = predicate.is_timeframe or predicate.alternatives is [:equals(_) | :one_of(_)]
  could_take_timeframe = is_plain and not is_neither_list and not cursor.has(cursor.at - 1, ")")
  @last = Term { wording, is_neither_list, could_take_timeframe }
}

// `age is neither 1 nor 2 or over 65`. This waits for the predicate, since the brackets that it
// advises wouldn't mend a fault in that.
fn Neighbors.check_neither(self, cursor: Cursor, symbols: [Symbol]) {
  last = @last else return
  if last.is_neither_list and last.gap.passes_no_or_neither and not has_own_not(symbols) {
    at = last.wording.predicate_start
    fail cursor.refusal_at(cursor.span(at, at + 1), :unclear_not)
  }
}

// Says whether any of the openers since the last joiner is a "not", even one outside a bracket.
fn has_own_not(symbols: [Symbol]) -> Bool {
  joiner = symbols.find_last_where(symbol => symbol.piece is not :opener(_)) else 0
  symbols[joiner..].any(symbol => symbol.piece == :opener(:not))
}

// `in last month and this month` asks for a day that's in both, though its writer is likely to mean
// either.
fn Neighbors.check_joined_periods(edit self, cursor: Cursor, symbols: [Symbol], depth: Int) {
  last = @last else return
  if not (last.could_take_timeframe and last.gap.passes_end) or @both_depth == depth { return }
  at: Size = symbols.size - 1
  if symbols[at].piece == :comma {
    @period_commas.push(at)
  } else {
    check_not_and(cursor, symbols[at])
  }
}

// Checks the commas between periods, once each has become the joiner that ends its series.
pub fn Neighbors.check_commas(self, cursor: Cursor, symbols: [Symbol]) {
  for at in reverse @period_commas { check_not_and(cursor, symbols[at]) }
}

fn check_not_and(cursor: Cursor, symbol: Symbol) {
  if symbol.piece == :joiner(:and) { fail cursor.refusal_at(symbol.span, :joined_periods) }
}
