// Decides whether a sentence leaves any doubt about how its tests are grouped.

import ./condition { Test }
import ./symbols { Piece, Symbol }
import ./trees { Tree, combine, has_one_meaning, piece_at }

part proofs/mixtures

// What has been seen inside one pair of brackets. `allows_and` is for "unless" too, since
// `A and B unless C` means the same however it's grouped.
data Level {
  allows_and: Bool = true,
  allows_or: Bool = true,
  follows_not: Bool = false,
  // The next joiner is the one that belongs to an "either", a "both" or a "neither".
  is_in_pair: Bool = false,
}

fn Level.allows(self, piece: Piece) -> Bool {
  match piece {
    :joiner(:and | :unless) => @is_in_pair or @allows_and
    :joiner(:or) => @is_in_pair or @allows_or
    else => true
  }
}

fn Level.after(self, piece: Piece) -> Level {
  match piece {
    :opener(:not) => Level { ..self, follows_not: true }
    // In `not either A or B or C`, the "not" may or may not cover C.
    :opener(:pair(joiner)) => Level {
      allows_and: @allows_and and joiner == :and and not @follows_not,
      allows_or: @allows_or and joiner == :or and not @follows_not,
      is_in_pair: true,
    }
    :joiner(joiner) => Level {
      allows_and: @allows_and and joiner == :and,
      allows_or: @allows_or and joiner == :or,
    }
    :test(_) | :opener(:bracket) | :close | :comma => Level { ..self, follows_not: false }
  }
}

// Says whether no joiner could be grouped in a way that changes the meaning.
pub fn is_settled(symbols: [Symbol]) -> Bool {
  claim if result { has_one_meaning(symbols) }

  var level = Level {}, outer = List<Level>()
  for at, symbol in symbols {
    invariant level == scan(symbols, at).level and outer == scan(symbols, at).outer

    if not level.allows(symbol.piece) { return false }
    level = level.after(symbol.piece)
    if symbol.piece == :opener(:bracket) { outer.push(replace(edit level, Level {})) }
    if symbol.piece == :close { level = outer.pop() else return false }
  }

  prove every tree: Tree {
    every passed: List<Test> {
      if tree.groups(symbols) { tree.holds(passed) == truth_of(symbols, passed) }
    }
  } by {
    has_one_truth(tree, symbols, passed)
  }

  true
}
