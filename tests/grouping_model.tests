// Compares the parser with a model that tries every way to group a sentence. A meaning is a truth
// table over up to six tests, with one bit for each row.

import conditions { Condition, parse }
import random { Rng }
import ./helpers/vocabularies { sample }

const columns: [u64; 6] = [
  0xaaaa_aaaa_aaaa_aaaa,
  0xcccc_cccc_cccc_cccc,
  0xf0f0_f0f0_f0f0_f0f0,
  0xff00_ff00_ff00_ff00,
  0xffff_0000_ffff_0000,
  0xffff_ffff_0000_0000,
]

table combine(word: Str, a: u64, b: u64) -> u64? {
  "and"    | _ | _ => a & b
  "or"     | _ | _ => a | b
  "unless" | _ | _ => a & ~b
  _        | _ | _ => none
}

// Each word is a joiner, an opener, a bracket or the number of a test.
fn meanings(words: [Str]) -> Set<u64> {
  var all = operand_meanings(words)
  for at, word in words {
    if word is not "and" | "or" | "unless" { continue }
    rights = meanings(words[at + 1..])
    for left in meanings(words[..at]) {
      for right in rights {
        _ = all.add(combine(word, left, right) else panic("it's a joiner"))
      }
    }
  }

  all
}

fn operand_meanings(words: [Str]) -> Set<u64> {
  first = words.first() else return Set()
  if words.size == 1 and first.to_int() is some(n) { return Set.of([columns[n]]) }
  if first == "not" {
    return Set.of(operand_meanings(words[1..]).map(table => ~table))
  }

  if first == "(" and words.last() == ")" { return meanings(words[1..words.size - 1]) }

  var all = Set<u64>()
  for at, word in words {
    if (first, word) is not ("either", "or") | ("both", "and") | ("neither", "nor") { continue }
    for a in operand_meanings(words[1..at]) {
      for b in meanings(words[at + 1..]) {
        _ = all.add(if word == "and" { a & b } else if word == "or" { a | b } else { ~(a | b) })
      }
    }
  }

  all
}

fn truth_table(condition: Condition) -> u64 {
  match condition {
    :test(test) => {
      :equals(:number(n)) = test.comparison else panic("each test is of one age")
      columns[n.int() else panic("an age is whole")]
    }
    :not(inner) => ~truth_table(inner)
    :all(parts) => {
      var table = ~u64(0)
      for part in parts { table &= truth_table(part) }
      table
    }
    :any(parts) => {
      var table: u64 = 0
      for part in parts { table |= truth_table(part) }
      table
    }
  }
}

fn check(skeleton: Str) {
  words = skeleton.words().list()
  sentence =
    words.map(word => if word.to_int() is none { "{word}" } else { "age is {word}" }).join(" ")
  possible = meanings(words)
  reading = parse(sample, sentence) catch refusal {
    :ambiguous(a, b) = refusal.problem else panic("{sentence}: {refusal}")
    expect truth_table(a.condition) != truth_table(b.condition)
    for each in [a, b] {
      expect possible.has(truth_table(each.condition))
      expect parse(sample, each.restatement) == each
    }

    return
  }

  expect (sentence, possible.keys()) == (sentence, [truth_table(reading.condition)])
}

// Every run of the tests from `first` to `last`, with any joiners, and with or without pairs.
fn runs(first: Int, last: Int) -> List<Text> {
  if first == last { return ["{first}"] }
  var all = List<Text>()
  for rest in runs(first + 1, last) {
    for joiner in ["and", "or", "unless"] { all.push("{first} {joiner} {rest}") }
    for (opener, joiner) in pairs { all.push("{opener} {first} {joiner} {rest}") }
  }

  all
}

const pairs = [("either", "or"), ("both", "and"), ("neither", "nor"), ("not either", "or")]

test "every run of up to five tests is accepted exactly if it has one meaning" {
  set_time_limit(120s)
  for last in 0..5 {
    for skeleton in runs(0, last) { check(skeleton) }
  }
}

fn bracketed_run(edit rng: Rng, first: Int, last: Int) -> Text {
  if first == last { return "{first}" }
  middle = first + rng.below(last - first)
  left = bracketed_run(edit rng, first, middle)
  right = bracketed_run(edit rng, middle + 1, last)
  (opener, joiner) = pairs[rng.below(pairs.size)]
  run = match rng.below(4) {
    0 => "{opener} ( {left} ) {joiner} {right}"
    n => "{left} {["and", "or", "unless"][n - 1]} {right}"
  }

  match rng.below(4) {
    0 => "( {run} )"
    1 => "not ( {run} )"
    else => run
  }
}

test "a sentence with brackets is accepted exactly if it has one meaning" (seed: u64) {
  var rng = random.new(seed)
  check(bracketed_run(edit rng, 0, 5))
}
