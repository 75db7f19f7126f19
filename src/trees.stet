// Says what it is to group a sentence, for the claims about mixtures. A tree is any way that a
// reader could do so, with no precedence among the joiners. None of this is run.

import ./condition { Condition, Test }
import ./grammar { Joiner }
import ./symbols { Piece, Symbol }

pub spec type Tree =
  | test(Test)
  | not(Tree)
  | bracketed(Tree)
  | joined(Tree, Joiner, Tree)
  // `either A or B`, `both A and B` or `neither A nor B`
  | pair(Joiner, Tree, Tree)
  // A "neither", and then one more "nor".
  | nor(Tree, Tree)

// Says whether a tree is true of a record that passes just these tests.
pub spec fn Tree.holds(self, passed: [Test]) -> Bool {
  match self {
    :test(test) => passed.has(test)
    :not(inner) => not inner.holds(passed)
    :bracketed(inner) => inner.holds(passed)
    :joined(a, joiner, b) | :pair(joiner, a, b) => combine(a.holds(passed), joiner, b.holds(passed))
    :nor(earlier, last) => earlier.holds(passed) and not last.holds(passed)
  }
}

pub spec fn combine(a: Bool, joiner: Joiner, b: Bool) -> Bool {
  match joiner {
    :and => a and b
    :or => a or b
    :unless => a and not b
    :nor => not a and not b
  }
}

// The same, for a condition.
pub spec fn holds(condition: Condition, passed: [Test]) -> Bool {
  match condition {
    :test(test) => passed.has(test)
    :not(inner) => not holds(inner, passed)
    :all(parts) => parts.all(part => holds(part, passed))
    :any(parts) => parts.any(part => holds(part, passed))
  }
}

// Says whether a tree and a condition are true of exactly the same records.
pub spec fn Tree.means(self, condition: Condition) -> Bool {
  every passed: List<Test> { @holds(passed) == holds(condition, passed) }
}

// Says whether a tree is a way to group the whole of a sentence.
pub spec fn Tree.groups(self, symbols: [Symbol]) -> Bool {
  @stands_at(symbols, 0) and @size() == symbols.size
}

// Says whether a condition is what some way to group a sentence means.
pub spec fn is_a_meaning(symbols: [Symbol], condition: Condition) -> Bool {
  any tree: Tree { tree.groups(symbols) and tree.means(condition) }
}

// Says whether every way to group a sentence is true of the same records.
pub spec fn has_one_meaning(symbols: [Symbol]) -> Bool {
  every a: Tree {
    every b: Tree {
      every passed: List<Test> {
        if a.groups(symbols) and b.groups(symbols) { a.holds(passed) == b.holds(passed) }
      }
    }
  }
}

// Counts a tree's symbols.
pub spec fn Tree.size(self) -> Int {
  claim result >= 1

  match self {
    :test(_) => 1
    :not(inner) => 1 + inner.size()
    :bracketed(inner) => 2 + inner.size()
    :joined(a, _, b) | :nor(a, b) => a.size() + 1 + b.size()
    :pair(_, a, b) => 2 + a.size() + b.size()
  }
}

// Says whether a tree is a way to group the symbols that start at this position.
pub spec fn Tree.stands_at(self, symbols: [Symbol], at: Int) -> Bool {
  match self {
    :test(test) => piece_at(symbols, at) == :test(test)
    :not(inner) => piece_at(symbols, at) == :opener(:not)
      and inner is not :joined(_, _, _)
      and inner.stands_at(symbols, at + 1)
    :bracketed(inner) => piece_at(symbols, at) == :opener(:bracket)
      and inner.stands_at(symbols, at + 1)
      and piece_at(symbols, at + 1 + inner.size()) == :close
    :joined(a, joiner, b) => joiner != :nor
      and a.stands_at(symbols, at)
      and piece_at(symbols, at + a.size()) == :joiner(joiner)
      and b.stands_at(symbols, at + a.size() + 1)
    :pair(joiner, a, b) => piece_at(symbols, at) == :opener(:pair(joiner))
      and a.is_closed()
      and a.stands_at(symbols, at + 1)
      and piece_at(symbols, at + 1 + a.size()) == :joiner(joiner)
      and b.stands_at(symbols, at + a.size() + 2)
    :nor(a, b) => a.can_take_nor()
      and a.stands_at(symbols, at)
      and piece_at(symbols, at + a.size()) == :joiner(:nor)
      and b.stands_at(symbols, at + a.size() + 1)
  }
}

pub spec fn piece_at(symbols: [Symbol], at: Int) -> Piece? {
  if 0 <= at < symbols.size { symbols[at].piece } else { none }
}

// The first half of a pair is one test or a bracket, which may be negated.
pub spec fn Tree.is_closed(self) -> Bool {
  claim if result { not @ends_in_neither() }

  match self {
    :test(_) | :bracketed(_) => true
    :not(inner) => inner.is_closed()
    :joined(_, _, _) | :pair(_, _, _) | :nor(_, _) => false
  }
}

// A "nor" belongs to the nearest "neither".
pub spec fn Tree.can_take_nor(self) -> Bool {
  match self {
    :pair(:nor, _, last) | :nor(_, last) => not last.ends_in_neither()
    else => false
  }
}

pub spec fn Tree.ends_in_neither(self) -> Bool {
  match self {
    :test(_) | :bracketed(_) => false
    :nor(_, _) => true
    :not(last) | :joined(_, _, last) => last.ends_in_neither()
    :pair(joiner, _, last) => joiner == :nor or last.ends_in_neither()
  }
}

// The claims would say little if trees left out a reading, so this shows that both are there.
pub proof fn a_plain_mixture_has_two_meanings(symbols: [Symbol], a: Test, b: Test, c: Test) {
  require symbols.size == 5, a != c
  require symbols[0].piece == :test(a), symbols[1].piece == :joiner(:and)
  require symbols[2].piece == :test(b), symbols[3].piece == :joiner(:or)
  require symbols[4].piece == :test(c)

  claim not has_one_meaning(symbols)

  spec and_first = Tree.joined(:joined(:test(a), :and, :test(b)), :or, :test(c))
  spec or_first = Tree.joined(:test(a), :and, :joined(:test(b), :or, :test(c)))
  spec passed: List<Test> = [c]
  prove and_first.groups(symbols) and and_first.holds(passed)
  prove or_first.groups(symbols) and not or_first.holds(passed)
}
