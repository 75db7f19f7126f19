// Groups a sentence's tests into a condition. English gives "and", "or" and "unless" no precedence,
// so a sentence has one reading only if no precedence would matter. For any other, each of several
// biases is tried, to find two readings that can be shown.

import ./condition { Condition, Test, most_levels }
import ./grammar { Joiner }
import ./mixtures
import ./refusal { Problem, Refusal, Span }
import ./rules { is_no_deeper_than, tests_among, tests_in }
import ./symbols { Piece, Symbol }
import ./trees { Tree, combine, has_one_meaning, holds, is_a_meaning, piece_at }

part proofs/grouping

pub type Grouping = one(Condition) | two(Condition, Condition)

// A joiner with a higher rank binds more tightly. If `reaches_far`, what follows an "unless", and
// the second half of a pair, take in all that they can. The likeliest readings come first, since
// those are the ones that are shown.
table Bias     | and_rank: Int | or_rank: Int | unless_rank: Int | reaches_far: Bool {
  and_first    | 3             | 2            | 1                | false
  or_first     | 2             | 3            | 1                | false
  unless_first | 2             | 1            | 3                | false
  far          | 3             | 2            | 1                | true
}

fn Bias.rank(self, joiner: Joiner) -> Int {
  match joiner {
    :and => @and_rank
    :or => @or_rank
    :unless => @unless_rank
    :nor => 0  // Only a "neither" can take it.
  }
}

pub fn group(sentence: Str, symbols: [Symbol]) -> Grouping {
  // Grouping never drops, repeats or reorders a test.
  claim if succeeds {
    match result {
      :one(only) => tests_in(only) == tests_among(symbols)
      :two(a, b) =>
        a != b and tests_in(a) == tests_among(symbols) and tests_in(b) == tests_among(symbols)
    }
  }

  // Each condition is a real reading, and one is only given alone if there's no other.
  claim if succeeds {
    match result {
      :one(only) => is_a_meaning(symbols, only) and has_one_meaning(symbols)
      :two(a, b) => is_a_meaning(symbols, a) and is_a_meaning(symbols, b)
    }
  }

  claim if succeeds {
    match result {
      :one(only) => is_no_deeper_than(only, most_levels)
      :two(a, b) => is_no_deeper_than(a, most_levels) and is_no_deeper_than(b, most_levels)
    }
  }

  first = group_with(sentence, symbols, :and_first)
  if mixtures.is_settled(symbols) { return :one(first) }
  for bias in Bias.all[1..] {
    other = group_with(sentence, symbols, bias)
    if other != first { return :two(first, other) }
  }

  panic("some bias finds a second reading")
}

fn group_with(sentence: Str, symbols: [Symbol], bias: Bias) -> Condition {
  claim if succeeds { tests_in(result) == tests_among(symbols) }
  claim if succeeds {
    is_a_meaning(symbols, result) and is_no_deeper_than(result, most_levels)
  }

  claim never fails Refusal { problem: :ambiguous(_, _), .. }

  input = Input { sentence, symbols, bias }
  var at: Size = 0
  condition = chain(input, edit at, 0) catch TooDeep(_) { fail input.too_deep() }
  if at < symbols.size { fail input.refusal(at, :expected(:joiner)) }
  if condition.levels() > most_levels { fail input.too_deep() }
  condition
}

type Input { sentence: Str, symbols: [Symbol], bias: Bias }

// Says that a condition has exactly the tests of the symbols from `start` up to `end`.
spec fn Input.has_grouped(self, start: Int, end: Int, condition: Condition) -> Bool {
  0 <= start < end <= @symbols.size and tests_in(condition) == tests_among(@symbols[start..end])
}

fn Input.has(self, at: Size, piece: Piece) -> Bool {
  @symbols.get(at) is some(symbol) and symbol.piece == piece
}

fn Input.refusal(self, at: Size, take problem: Problem) -> Refusal {
  span = @symbols.get(at)?.span else Span { start: @sentence.size, end: @sentence.size }
  Refusal.at(@sentence, span, problem)
}

fn Input.too_deep(self) -> Refusal { Refusal.of_all(@sentence, :too_deep) }

// Reads operands for as long as the joiners between them rank above `floor`.
fn chain(input: Input, edit at: Size, floor: Int) -> Condition {
  proved require floor >= 0

  claim if succeeds { is_run(input.symbols, old at, at, result) }
  claim if succeeds { input.has_grouped(old at, at, result) }
  claim never fails Refusal { problem: :ambiguous(_, _), .. }

  // A level of a restatement takes at most two calls, so this leaves room for `most_levels`.
  max_depth 128

  spec start = at
  var left = operand(input, edit at)
  while input.symbols.get(at)?.piece is some(:joiner(joiner)) and input.bias.rank(joiner) > floor {
    // What has been joined so far is the meaning of some tree.
    invariant is_run(input.symbols, start, at, left)

    spec middle = at
    at += 1
    reaches_far = input.bias.reaches_far and joiner == :unless
    right = chain(input, edit at, if reaches_far { 0 } else { input.bias.rank(joiner) })
    proof runs_join(input.symbols, start, middle, at, left, joiner, right)
    left = join(left, joiner, right)
  }

  left
}

fn operand(input: Input, edit at: Size) -> Condition {
  claim if succeeds { is_operand(input.symbols, old at, at, result) }
  claim if succeeds { input.has_grouped(old at, at, result) }
  claim never fails Refusal { problem: :ambiguous(_, _), .. }

  max_depth 128

  spec start = at
  symbol = input.symbols.get(at) else fail input.refusal(at, :expected(:field))
  at += 1
  match symbol.piece {
    :test(test) => {
      proof test_is_operand(input.symbols, start, test)
      :test(test)
    }
    :opener(:not) => {
      inner = operand(input, edit at)
      proof negation_is_operand(input.symbols, start, at, inner)
      :not(inner)
    }
    :opener(:bracket) => {
      inside = chain(input, edit at, 0)
      if not input.has(at, :close) { fail input.refusal(at, :expected(:closing_bracket)) }

      proof bracket_is_operand(input.symbols, start, at, inside)
      at += 1
      inside
    }
    :opener(:pair(joiner)) => pair(input, edit at, joiner)
    :joiner(_) | :close | :comma => fail input.refusal(at - 1, :expected(:field))
  }
}

// Reads what follows "either", "both" or "neither".
fn pair(input: Input, edit at: Size, joiner: Joiner) -> Condition {
  proved require piece_at(input.symbols, at - 1) == :opener(:pair(joiner))

  claim if succeeds { is_operand(input.symbols, old at - 1, at, result) }
  claim if succeeds { input.has_grouped(old at, at, result) }
  claim never fails Refusal { problem: :ambiguous(_, _), .. }

  opener: Size = at - 1

  // In `both either A or B and C and D`, nothing says which "and" belongs to "both".
  var start = at
  while input.has(start, :opener(:not)) { start += 1 }
  if input.symbols.get(start)?.piece is some(:opener(:pair(_))) {
    fail input.refusal(start, :expected(:opening_bracket))
  }

  var parts = operand(input, edit at)
  if input.has(at, :close) and input.has(at + 1, :joiner(joiner)) {
    fail input.refusal(opener, :split_pair)
  }

  if not input.has(at, :joiner(joiner)) {
    fail input.refusal(
      at,
      :expected(if joiner == :and { :and } else if joiner == :or { :or } else { :nor }),
    )
  }

  proof first_half_is_closed(input.symbols, opener + 1, start, at, parts)
  loop {
    invariant is_open_pair(input.symbols, opener, at, joiner, parts)

    spec middle = at
    at += 1
    next = if input.bias.reaches_far { chain(input, edit at, 0) } else { operand(input, edit at) }
    proof pair_goes_on(input.symbols, opener, middle, at, parts, joiner, next)
    parts = join(parts, joiner, next)
    if joiner != :nor { return parts }
    if not input.has(at, :joiner(:nor)) { return :not(parts) }
  }
}

// Runs of one joiner are flattened, so groupings that differ only within such a run are equal.
fn join(take left: Condition, joiner: Joiner, take right: Condition) -> Condition {
  claim is_join(old left, joiner, old right, result)
  claim tests_in(result) == tests_in(old left) + tests_in(old right)

  match joiner {
    :and => :all(conjuncts(left) + conjuncts(right))
    :or | :nor => :any(alternatives(left) + alternatives(right))
    :unless => :all(conjuncts(left) + [Condition.not(right)])
  }
}

fn conjuncts(take condition: Condition) -> List<Condition> {
  match take condition {
    :all(parts) => parts
    other => [other]
  }
}

fn alternatives(take condition: Condition) -> List<Condition> {
  match take condition {
    :any(parts) => parts
    other => [other]
  }
}
