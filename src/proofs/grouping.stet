// Shows that what the parser builds is the meaning of some tree, by building that tree beside it.

part of grouping

spec fn is_tree_of(
  tree: Tree,
  symbols: [Symbol],
  start: Int,
  end: Int,
  condition: Condition,
) -> Bool {
  tree.stands_at(symbols, start) and start + tree.size() == end and tree.means(condition)
}

// The parser gives a "nor" to the nearest "neither", so it never stops between the two.
spec fn has_taken_nors(tree: Tree, symbols: [Symbol], end: Int) -> Bool {
  not (tree.ends_in_neither() and piece_at(symbols, end) == :joiner(:nor))
}

spec fn is_run(symbols: [Symbol], start: Int, end: Int, condition: Condition) -> Bool {
  any tree: Tree {
    is_tree_of(tree, symbols, start, end, condition) and has_taken_nors(tree, symbols, end)
  }
}

spec fn is_operand(symbols: [Symbol], start: Int, end: Int, condition: Condition) -> Bool {
  any tree: Tree {
    is_tree_of(tree, symbols, start, end, condition)
      and has_taken_nors(tree, symbols, end)
      and tree is not :joined(_, _, _)
  }
}

// After a "neither", the parser collects alternatives, and negates them at the end.
spec fn is_join(left: Condition, joiner: Joiner, right: Condition, joined: Condition) -> Bool {
  every passed: List<Test> {
    holds(joined, passed) == combine(
      holds(left, passed),
      if joiner == :nor { :or } else { joiner },
      holds(right, passed),
    )
  }
}

proof fn test_is_operand(symbols: [Symbol], at: Int, test: Test) {
  require piece_at(symbols, at) == :test(test)

  claim is_operand(symbols, at, at + 1, :test(test))

  prove is_tree_of(:test(test), symbols, at, at + 1, :test(test))
}

proof fn negation_is_operand(symbols: [Symbol], at: Int, end: Int, inner: Condition) {
  require piece_at(symbols, at) == :opener(:not), is_operand(symbols, at + 1, end, inner)

  claim is_operand(symbols, at, end, :not(inner))

  prove every tree: Tree {
    if is_tree_of(tree, symbols, at + 1, end, inner) and tree is not :joined(_, _, _) {
      is_tree_of(:not(tree), symbols, at, end, :not(inner))
    }
  }
}

proof fn bracket_is_operand(symbols: [Symbol], at: Int, close: Int, inside: Condition) {
  require piece_at(symbols, at) == :opener(:bracket), piece_at(symbols, close) == :close
  require is_run(symbols, at + 1, close, inside)

  claim is_operand(symbols, at, close + 1, inside)

  prove every tree: Tree {
    if is_tree_of(tree, symbols, at + 1, close, inside) {
      is_tree_of(:bracketed(tree), symbols, at, close + 1, inside)
    }
  }
}

proof fn runs_join(
  symbols: [Symbol],
  start: Int,
  middle: Int,
  end: Int,
  left: Condition,
  joiner: Joiner,
  right: Condition,
) {
  require is_run(symbols, start, middle, left), is_run(symbols, middle + 1, end, right)
  require piece_at(symbols, middle) == :joiner(joiner), joiner != :nor

  spec joined = join(left, joiner, right)

  claim is_run(symbols, start, end, joined)

  prove every a: Tree {
    every b: Tree {
      if is_tree_of(a, symbols, start, middle, left)
          and is_tree_of(b, symbols, middle + 1, end, right) {
        is_tree_of(:joined(a, joiner, b), symbols, start, end, joined)
      }
    }
  }
}

spec fn is_first_half(symbols: [Symbol], start: Int, end: Int, condition: Condition) -> Bool {
  any tree: Tree {
    is_tree_of(tree, symbols, start, end, condition) and tree.is_closed()
  }
}

// `past_nots` is where the first half's own "not"s end.
proof fn first_half_is_closed(
  symbols: [Symbol],
  start: Int,
  past_nots: Int,
  end: Int,
  half: Condition,
) {
  require is_operand(symbols, start, end, half), starts_closed(symbols, start, past_nots)

  claim is_first_half(symbols, start, end, half)

  prove every tree: Tree {
    if tree.stands_at(symbols, start) and tree is not :joined(_, _, _) { tree.is_closed() }
  } by {
    operand_is_closed(tree, symbols, start, past_nots)
  }
}

spec fn starts_closed(symbols: [Symbol], start: Int, past_nots: Int) -> Bool {
  start <= past_nots
    and piece_at(symbols, past_nots) is not some(:opener(:not | :pair(_)))
    and every at in start..past_nots { piece_at(symbols, at) == :opener(:not) }
}

proof fn operand_is_closed(tree: Tree, symbols: [Symbol], start: Int, past_nots: Int) {
  require tree.stands_at(symbols, start), tree is not :joined(_, _, _)
  require starts_closed(symbols, start, past_nots)

  claim tree.is_closed()

  if tree is :not(inner) { operand_is_closed(inner, symbols, start + 1, past_nots) }
  if tree is :nor(earlier, _) { operand_is_closed(earlier, symbols, start, past_nots) }
}

// Says that `parts` is what a pair has collected, and that its joiner comes next.
spec fn is_open_pair(
  symbols: [Symbol],
  opener: Int,
  end: Int,
  joiner: Joiner,
  parts: Condition,
) -> Bool {
  piece_at(symbols, end) == :joiner(joiner)
    and (is_first_half(symbols, opener + 1, end, parts)
      or (joiner == :nor and any tree: Tree {
        is_tree_of(tree, symbols, opener, end, :not(parts)) and tree.can_take_nor()
      }))
}

proof fn pair_goes_on(
  symbols: [Symbol],
  opener: Int,
  middle: Int,
  end: Int,
  parts: Condition,
  joiner: Joiner,
  next: Condition,
) {
  require piece_at(symbols, opener) == :opener(:pair(joiner))
  require is_open_pair(symbols, opener, middle, joiner, parts)
  require is_run(symbols, middle + 1, end, next)

  spec joined = join(parts, joiner, next)

  claim if joiner != :nor {
    is_operand(symbols, opener, end, joined)
  } else if piece_at(symbols, end) != :joiner(:nor) {
    is_operand(symbols, opener, end, :not(joined))
  } else {
    is_open_pair(symbols, opener, end, joiner, joined)
  }

  spec whole = if joiner == :nor { Condition.not(joined) } else { joined }
  prove every a: Tree {
    every b: Tree {
      if is_tree_of(a, symbols, opener + 1, middle, parts)
          and a.is_closed()
          and is_tree_of(b, symbols, middle + 1, end, next) {
        is_tree_of(:pair(joiner, a, b), symbols, opener, end, whole)
      }
    }
  }

  prove every a: Tree {
    every b: Tree {
      if joiner == :nor
          and is_tree_of(a, symbols, opener, middle, :not(parts))
          and a.can_take_nor()
          and is_tree_of(b, symbols, middle + 1, end, next) {
        is_tree_of(:nor(a, b), symbols, opener, end, whole)
      }
    }
  }
}
