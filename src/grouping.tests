// The proofs say that a settled sentence has one meaning. These check the rest: that the biases
// agree on just those sentences, so that `group` always finds a second reading for another.

import random { Rng }
import ./condition { Test }

const a_test = Piece.test(Test { field: "a", comparison: :equals(:flag(true)) })

const before_tests: List<Piece> = [
  :opener(:not),
  :opener(:bracket),
  :opener(:pair(:or)),
  :opener(:pair(:and)),
  :opener(:pair(:nor)),
]

const joiners: List<Piece> = [:joiner(:and), :joiner(:or), :joiner(:unless), :joiner(:nor)]

// Returns whether the pieces could be grouped.
fn check(pieces: [Piece]) -> Bool {
  symbols = pieces.map(piece => Symbol { piece, span: Span { start: 0, end: 0 } })
  first = group_with("", symbols, :and_first) catch _ { return false }
  do_agree = Bias.all.all(bias => group_with("", symbols, bias) == first)
  expect (pieces, mixtures.is_settled(symbols)) == (pieces, do_agree)
  expect (group("", symbols) is :one(_)) == do_agree
  true
}

// Checks every way to go on from `pieces` for up to `room` more, and counts those that group.
fn check_all(edit pieces: List<Piece>, room: Int) -> Int {
  max_depth 20

  is_after_test = pieces.last() is some(:test(_) | :close)
  var count = if is_after_test and check(pieces) { 1 } else { 0 }
  if room == 0 { return count }
  for piece in if is_after_test { joiners + [:close] } else { before_tests + [a_test] } {
    pieces.push(piece)
    count += check_all(edit pieces, room - 1)
    _ = pieces.pop()
  }

  count
}

test "the biases agree on just the settled sentences, of all those with up to nine symbols" {
  set_time_limit(120s)
  var pieces = List<Piece>()
  expect check_all(edit pieces, 9) > 1_000
}

// Most joiners are `usual`, or else hardly any long sentence would be settled.
fn add_run(edit pieces: List<Piece>, edit rng: Rng, usual: Joiner, levels: Int) {
  loop {
    if rng.below(4) == 0 {
      joiner = if rng.below(4) == 0 { [Joiner.and, :or, :nor][rng.below(3)] } else { usual }
      if rng.below(8) == 0 { pieces.push(:opener(:not)) }
      pieces.push(:opener(:pair(joiner)))
      for _ in 0..if joiner == :nor { 1 + rng.below(2) } else { 1 } {
        add_operand(edit pieces, edit rng, levels)
        pieces.push(:joiner(joiner))
      }

      continue
    }

    add_operand(edit pieces, edit rng, levels)
    if rng.below(3) == 0 { return }
    pieces.push(if rng.below(8) == 0 { joiners[rng.below(3)] } else { :joiner(usual) })
  }
}

fn add_operand(edit pieces: List<Piece>, edit rng: Rng, levels: Int) {
  while rng.below(5) == 0 { pieces.push(:opener(:not)) }
  if levels == 0 or rng.below(4) > 0 { return pieces.push(a_test) }
  pieces.push(:opener(:bracket))
  add_run(edit pieces, edit rng, if rng.below(2) == 0 { :and } else { :or }, levels - 1)
  pieces.push(:close)
}

test "the biases agree on just the settled sentences, of long ones" (seed: u64) {
  var rng = random.new(seed)
  for usual in [Joiner.and, :or] {
    var pieces = List<Piece>()
    add_run(edit pieces, edit rng, usual, 2)
    expect check(pieces)
  }
}
