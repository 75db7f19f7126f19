// Shows that all the groupings of a settled sentence agree. `evaluate` works out a truth value from
// left to right, without a tree, and by induction on trees, each one has that value.

part of mixtures

// What `is_settled` has found in the symbols before `end`.
spec data Scan { level: Level, outer: List<Level>, is_settled: Bool }

spec fn scan(symbols: [Symbol], end: Int) -> Scan {
  decreases end

  piece = piece_at(symbols, end - 1)
    else return Scan { level: Level {}, outer: [], is_settled: true }
  before = scan(symbols, end - 1)
  is_settled = before.is_settled and before.level.allows(piece)
  level = before.level.after(piece)
  if piece == :opener(:bracket) {
    return Scan { level: Level {}, outer: before.outer + [level], is_settled }
  }

  if piece == :close and before.outer.last() is some(enclosing) {
    return Scan { level: enclosing, outer: before.outer[..before.outer.size - 1], is_settled }
  }

  Scan { level, outer: before.outer, is_settled }
}

// The truth of what has been read, given that of the part that's still to come.
spec data Context { if_true: Bool, if_false: Bool }

spec fn Context.of(self, value: Bool) -> Bool {
  if value { @if_true } else { @if_false }
}

// The inside of one pair of brackets. `inner` is from the nearest "neither" or "nor" on, `outer` is
// all that's before that, and `value` is that of the last test or bracket.
spec data Frame { outer: Context, inner: Context, is_negated: Bool, value: Bool }

spec fn unchanged() -> Context { Context { if_true: true, if_false: false } }

spec fn new_frame() -> Frame {
  Frame { outer: unchanged(), inner: unchanged(), is_negated: false, value: false }
}

// The truth of the frame, if it ends with an operand that has this value.
spec fn Frame.ending_with(self, value: Bool) -> Bool { @outer.of(@inner.of(value)) }

spec fn Frame.with_value(self, value: Bool) -> Frame {
  Frame { ..self, is_negated: false, value: value != @is_negated }
}

spec fn Frame.after(self, piece: Piece, passed: [Test]) -> Frame {
  match piece {
    :test(test) => @with_value(passed.has(test))
    :opener(:not) => Frame { ..self, is_negated: not @is_negated }
    :opener(:pair(:nor)) => Frame {
      ..new_frame(),
      outer: Context {
        if_true: @ending_with(@is_negated),
        if_false: @ending_with(not @is_negated),
      },
    }
    :opener(:pair(_)) => Frame {
      ..self,
      inner: Context { if_true: @inner.of(not @is_negated), if_false: @inner.of(@is_negated) },
      is_negated: false,
    }
    :joiner(:nor) => Frame {
      ..new_frame(),
      outer: Context { if_true: @outer.if_true, if_false: @ending_with(@value) },
    }
    :joiner(joiner) => Frame {
      ..self,
      inner: Context {
        if_true: @inner.of(combine(@value, joiner, true)),
        if_false: @inner.of(combine(@value, joiner, false)),
      },
    }
    :opener(:bracket) | :close | :comma => self
  }
}

spec type Frames = bottom | on(Frame, Frames)
spec data Evaluation { frame: Frame, enclosing: Frames }

spec fn evaluate(symbols: [Symbol], end: Int, passed: [Test]) -> Evaluation {
  decreases end

  piece = piece_at(symbols, end - 1)
    else return Evaluation { frame: new_frame(), enclosing: :bottom }
  Evaluation { frame, enclosing } = evaluate(symbols, end - 1, passed)
  if piece == :opener(:bracket) {
    return Evaluation { frame: new_frame(), enclosing: :on(frame, enclosing) }
  }

  if piece == :close and enclosing is :on(waiting, rest) {
    return Evaluation { frame: waiting.with_value(frame.ending_with(frame.value)), enclosing: rest }
  }

  Evaluation { frame: frame.after(piece, passed), enclosing }
}

spec fn truth_of(symbols: [Symbol], passed: [Test]) -> Bool {
  frame = evaluate(symbols, symbols.size, passed).frame
  frame.ending_with(frame.value)
}

proof fn has_one_truth(tree: Tree, symbols: [Symbol], passed: [Test]) {
  require tree.groups(symbols), scan(symbols, symbols.size).is_settled

  claim tree.holds(passed) == truth_of(symbols, passed)

  is_evaluated(tree, symbols, 0, passed)
}

// Says whether the scan is ready for this tree.
spec fn Level.awaits(self, tree: Tree) -> Bool {
  (tree.is_closed() or not @is_in_pair) and not (tree is :joined(_, _, _) and @follows_not)
}

spec fn Level.leads_to(self, next: Level, tree: Tree) -> Bool {
  not next.follows_not
    and next.is_in_pair == @is_in_pair
    and (@allows_and or not next.allows_and)
    and (@allows_or or not next.allows_or)
    and (if tree.ends_in_neither() { not next.allows_and and not next.allows_or } else { true })
}

// Passing a tree is as good as passing one test with the same truth, for whatever may come next.
spec fn Frame.leads_to(self, next: Frame, level: Level, tree: Tree, passed: [Test]) -> Bool {
  value = tree.holds(passed) != @is_negated
  not next.is_negated
    and next.ending_with(next.value) == @ending_with(value)
    and (tree.ends_in_neither()
      or (next.outer == @outer and next.inner.of(next.value) == @inner.of(value)))
    and (not tree.is_closed() or (next.inner == @inner and next.value == value))
    and (not level.allows_and or next.inner.if_false == @inner.if_false)
    and (not level.allows_or or next.inner.if_true == @inner.if_true)
    and (not tree.can_take_nor() or next.outer.if_true == @ending_with(@is_negated))
}

// Says whether the scan and the evaluation are ready for this tree.
spec fn can_start(tree: Tree, symbols: [Symbol], at: Int, passed: [Test]) -> Bool {
  level = scan(symbols, at).level
  tree.stands_at(symbols, at)
    and level.awaits(tree)
    and (level.follows_not or not evaluate(symbols, at, passed).frame.is_negated)
}

spec fn is_passed(tree: Tree, symbols: [Symbol], at: Int, passed: [Test]) -> Bool {
  before = scan(symbols, at)
  after = scan(symbols, at + tree.size())
  from = evaluate(symbols, at, passed)
  to = evaluate(symbols, at + tree.size(), passed)
  after.outer == before.outer
    and before.level.leads_to(after.level, tree)
    and to.enclosing == from.enclosing
    and not to.frame.is_negated
    and (not after.is_settled
      or (before.is_settled and from.frame.leads_to(to.frame, after.level, tree, passed)))
}

proof fn is_evaluated(tree: Tree, symbols: [Symbol], at: Int, passed: [Test]) {
  require can_start(tree, symbols, at, passed)

  claim is_passed(tree, symbols, at, passed)

  match tree {
    :test(_) => { prove is_passed(tree, symbols, at, passed) }
    :not(inner) => {
      is_evaluated(inner, symbols, at + 1, passed)
      prove is_passed(tree, symbols, at, passed)
    }
    :bracketed(inner) => {
      is_evaluated(inner, symbols, at + 1, passed)
      prove is_passed(tree, symbols, at, passed)
    }
    :joined(a, joiner, b) => {
      is_evaluated(a, symbols, at, passed)
      is_evaluated(b, symbols, at + a.size() + 1, passed)
      prove is_passed(tree, symbols, at, passed) by { cases joiner }
    }
    :nor(a, b) => {
      is_evaluated(a, symbols, at, passed)
      is_evaluated(b, symbols, at + a.size() + 1, passed)
      prove is_passed(tree, symbols, at, passed)
    }
    :pair(joiner, a, b) => {
      spec second = at + a.size() + 2
      is_evaluated(a, symbols, at + 1, passed)
      is_evaluated(b, symbols, second, passed)
      prove is_passed(tree, symbols, at, passed) by { cases joiner }
    }
  }
}
