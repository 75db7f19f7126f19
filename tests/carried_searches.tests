// Leaves out a search's verb, before each kind of thing that can follow one.

import conditions { Refusal, parse }
import /src/grammar
import /src/names { spellings }
import ./helpers/answers { answer }
import ./helpers/phrasebook { negated_search_verbs, search_verbs }
import ./helpers/vocabularies { sample }

test "a search is carried along with its subject" {
  expect answer(sample, `name contains "a" or "b"`) == `name contains "a" or name contains "b"`
  expect answer(sample, `name contains "a" but not "b"`)
    == `name contains "a" and name does not contain "b"`
  expect answer(sample, `name starts with "a" and ends with "b" and "c"`)
    == `name starts with "a" and name ends with "b" and name ends with "c"`
  expect answer(sample, `name doesn't contain ("a" and "b")`)
    == `not (name contains "a" and name contains "b")`
}

test "a negated search isn't carried without its not" {
  sentence = each(
    "name does not contain ('a' or 'b') and ('c' or 'd')",
    "name does not contain ('a') and ('b')",
    "name doesn't start with ('a' or 'b') or any of 'c', 'd'",
  )

  expect parse(sample, sentence) fails Refusal { problem: :bare_value(_), .. }
}

test "a search isn't carried to an in, which stands for is in" {
  expect parse(sample, "name starts with 'A' and not in ('Ann', 'Al')") fails Refusal {
    problem: :expected(:comparison),
    found: "in",
    ..,
  }

  expect answer(sample, "name starts with 'A' and is not in ('Ann', 'Al')")
    == `name starts with "A" and name is neither "Ann" nor "Al"`
}

test "an equal to after a search is asked for its is" {
  phrase = each("equal to", "exactly")
  expect answer(sample, "name contains 'a' but not {phrase} 'x'")
    == "Expected a comparison, such as \"is\", but found “{phrase}”."
  expect answer(sample, "name contains 'a' but is not {phrase} 'x'")
    == `name contains "a" and name is not "x"`
}

const joiners = ["and", "or", "but", "unless"]

const operands: List<Text> = [
  "('a')", "('a' or 'b')", "(('a') and 'b')", "any of ('a', 'b')", "(any of 'a')",
]

const negated_operands: List<Text> = [
  "not 'a'",
  "not ('a' or 'b')",
  "not (('a') and 'b')",
  "none of 'a', 'b'",
]

test "a search that's left out is the one that was just said" {
  (verb, _) = each(search_verbs)
  (first, joiner, second) = (each(operands), each(joiners), each(operands + negated_operands))
  expect parse(sample, "name {verb} {first} {joiner} {second}")
    == parse(sample, "name {verb} {first} {joiner} name {verb} {second}")
}

test "after a negated search, a test with no verb needs a not of its own" {
  (verb, search) = each(negated_search_verbs)
  start = "name {verb} {each("('x')", "('x' or ('y'))")} {each(joiners)}"
  for second in operands { expect parse(sample, "{start} {second}") fails _ }

  (plain_verb, _) = search_verbs.first_where(row => row.1 == search) else panic("each has both")
  for second in negated_operands {
    expect parse(sample, "{start} {second}") == parse(sample, "{start} name {plain_verb} {second}")
  }
}

test "a negated search covers all of the bracket after it" {
  inside = "{each(operands)} {each(joiners)} {each(operands + negated_operands)}"
  expect parse(sample, "name does not contain ({inside})")
    == parse(sample, "not (name contains {inside})")
}

test "only a phrase that can follow a search's verb in English gets that search" {
  (verb, _) = each(search_verbs)
  start = each("name {verb}", "name {verb} 'x' and", "name {verb} 'x' but not")
  accepted = (spellings(grammar.relations) + spellings(grammar.leads)).filter(phrase => {
    _ = parse(sample, "{start} {phrase} 'a'") catch _ { return false }
    true
  })

  expect accepted == ["one of", "any of", "none of"]
}

test "a phrase after a search is asked for an is if that would do, and else doesn't suit text" {
  (verb, _) = each(search_verbs)
  (joiner, negation) = (each(joiners), each("", "not"))
  for phrase in spellings(grammar.relations) + ["in"] {
    start = "name {verb} 'x' {joiner}"
    mended = "{start} is {negation} {phrase} 'a'"
    if phrase is "equal to" | "exactly" | "in" {
      expect parse(sample, mended) == parse(sample, "{start} name is {negation} 'a'")
      for sentence in ["{start} {negation} {phrase} 'a'", "name {verb} {phrase} 'a'"] {
        expect parse(sample, sentence) fails Refusal { problem: :expected(:comparison), .. }
      }
    } else {
      for sentence in ["{start} {negation} {phrase} 'a'", mended] {
        expect parse(sample, sentence) fails Refusal { problem: :unsuitable_comparison(_), .. }
      }
    }
  }
}
