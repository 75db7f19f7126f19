// Leaves out a search's verb, before each kind of thing that can follow one.

import conditions { Refusal, parse }
import /src/grammar
import /src/names { spellings }
import ./helpers/phrasebook { negated_search_verbs, search_verbs }
import ./helpers/vocabularies { sample }

const joiners = ["and", "or", "but", "unless"]

const operands: List<Text> = [
  "('a')", "('a' or 'b')", "(('a') and 'b')", "any of ('a', 'b')", "(any of 'a')",
]

const negated_operands: List<Text> = [
  "not 'a'",
  "not ('a' or 'b')",
  "not (('a') and 'b')",
  "none of 'a', 'b'",
]

test "a search that's left out is the one that was just said" {
  (verb, _) = each(search_verbs)
  (first, joiner, second) = (each(operands), each(joiners), each(operands + negated_operands))
  expect parse(sample, "name {verb} {first} {joiner} {second}")
    == parse(sample, "name {verb} {first} {joiner} name {verb} {second}")
}

test "after a negated search, a test with no verb needs a not of its own" {
  (verb, search) = each(negated_search_verbs)
  start = "name {verb} {each("('x')", "('x' or ('y'))")} {each(joiners)}"
  for second in operands { expect parse(sample, "{start} {second}") fails _ }

  (plain_verb, _) = search_verbs.first_where(row => row.1 == search) else panic("each has both")
  for second in negated_operands {
    expect parse(sample, "{start} {second}") == parse(sample, "{start} name {plain_verb} {second}")
  }
}

test "a negated search covers all of the bracket after it" {
  inside = "{each(operands)} {each(joiners)} {each(operands + negated_operands)}"
  expect parse(sample, "name does not contain ({inside})")
    == parse(sample, "not (name contains {inside})")
}

test "only a phrase that can follow a search's verb in English gets that search" {
  (verb, _) = each(search_verbs)
  start = each("name {verb}", "name {verb} 'x' and", "name {verb} 'x' but not")
  accepted = (spellings(grammar.relations) + spellings(grammar.leads)).filter(phrase => {
    _ = parse(sample, "{start} {phrase} 'a'") catch _ { return false }
    true
  })

  expect accepted == ["one of", "any of", "none of"]
}

test "a phrase after a search is asked for an is if that would do, and else doesn't suit text" {
  (verb, _) = each(search_verbs)
  (joiner, negation) = (each(joiners), each("", "not"))
  for phrase in spellings(grammar.relations) + ["in"] {
    start = "name {verb} 'x' {joiner}"
    mended = "{start} is {negation} {phrase} 'a'"
    if phrase is "equal to" | "exactly" | "in" {
      expect parse(sample, mended) == parse(sample, "{start} name is {negation} 'a'")
      for sentence in ["{start} {negation} {phrase} 'a'", "name {verb} {phrase} 'a'"] {
        expect parse(sample, sentence) fails Refusal { problem: :expected(:comparison), .. }
      }
    } else {
      for sentence in ["{start} {negation} {phrase} 'a'", mended] {
        expect parse(sample, sentence) fails Refusal { problem: :unsuitable_comparison(_), .. }
      }
    }
  }
}
