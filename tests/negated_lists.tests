// Puts every kind of test after every kind of negated list, with its subject left out.

import conditions { Refusal, parse }
import ./helpers/answers { answer }
import ./helpers/phrasebook { number_limits, signs }
import ./helpers/records { admits_age }
import ./helpers/vocabularies { diary, sample }

test "the neither of a list might cover the test after an or" {
  sentence =
    each("age is neither 1 nor 2 or over 65", "age is neither 1, 2 nor 3 or between 60 and 65")
  expect parse(sample, sentence) fails Refusal { problem: :unclear_not, found: "neither", .. }

  settled = each("age is (neither 1 nor 2) or over 65", "age is neither 1 nor 2 or is over 65")
  expect answer(sample, settled) == "age is neither 1 nor 2 or age is more than 65"
  expect answer(sample, "age is neither 70 nor 80 and over 65")
    == "age is neither 70 nor 80 and age is more than 65"
}

const neither_lists = ["neither 1 nor 2", "neither 1, 2, nor 3", "neither 1 nor 2 nor 3"]

const other_lists = ["none of (1, 2)", "not 1 or 2", "not in (1, 2)", "not either 1 or 2"]

fn bare_tests() -> List<Text> {
  (number_limits + signs).map(row => row.0.replace("#", "65")) + [
    "exactly 65",
    "between 60 and 65",
    "from 60 to 65",
    "in (60, 65)",
    "either 60 or 65",
    "none of (60, 65)",
    "neither 60 nor 65",
    "(over 65)",
    "((65 and above) or from 53 to 61)",
    "(over 60 and under 65)",
    "both over 60 and under 65",
    "either under 5 or over 65",
  ]
}

test "a negated list and an or are refused before a bare test, until that's settled" {
  list = each(neither_lists[..] + other_lists[..])
  (joiner, rest) = each(("or", ""), (", or", ""), (",", "or verified"))
  for next in bare_tests() {
    sentence = "age is {list} {joiner} {next} {rest}"
    expect parse(sample, sentence) fails Refusal {
      problem: :unclear_not | :limit_in_negated_list,
      ..,
    }

    // A pair after a comma needs brackets of its own.
    if joiner == "," and (next.starts_with("both") or next.starts_with("either under")) { continue }
    meant = parse(sample, "(age is {list}) {joiner} (age is {next}) {rest}")
    expect parse(sample, "age is ({list}) {joiner} {next} {rest}") == meant
    expect parse(sample, "age is {list} {joiner} age is {next} {rest}") == meant
    expect parse(sample, "age is {list} {joiner} is {next} {rest}") == meant
  }
}

test "a neither doesn't reach past another joiner, or into a test with a not of its own" {
  list = each(neither_lists)
  (joiner, negation) =
    each(("and", ""), (", and", ""), ("but", ""), ("unless", ""), ("or", "not"), ("and", "not"))
  for next in bare_tests() {
    expect parse(sample, "age is {list} {joiner} {negation} {next}")
      == parse(sample, "(age is {list}) {joiner} age is {negation} {next}")
  }
}

test "a neither isn't blamed for what wouldn't be a test without it" {
  rest = each("or 3", "or hieght is 6", "or over 200", "or")
  expect answer(sample, "age is neither 1 nor 2 {rest}")
    == answer(sample, "age is (neither 1 nor 2) {rest}")
}

test "a limit that might end a negated list is told to keep its not" {
  message = answer(
    diary,
    each(
      "age is neither 1 nor 2 nor over 65",
      "age is none of 1, 2 and over 65",
      "due date is not today nor next week",
      "due date is neither today nor tomorrow nor next week",
    ),
  )

  expect message.contains("is not") and not message.contains(`"or"`)
}

// Returns the sentence as it would be after each way to follow its refusal's advice, if that's
// about a limit in a list.
fn followed(sentence: Str) -> List<Text> {
  _ = parse(sample, sentence) catch refusal {
    (_, advice) = "{refusal}".cut_text("might add a limit to a list of values.")
    words = advice else return []
    verb = if words.contains(`"is not"`) { "is not" } else { "is" }
    (before, after) = (sentence[..refusal.span.start], sentence[refusal.span.end..])
    return ["and", "or"]
      .filter(joiner => words.contains("\"{joiner}\""))
      .map(joiner => "{before} {joiner} age {verb} {after}")
  }

  []
}

// 70 passes each of these, and 1 and 30 don't.
const limits = ["over 65", "65 and up", "no less than 65", "between 65 and 99", "exactly 70"]

fn lets_in(sentence: Str) -> List<Int> { [1, 30, 70].filter(age => admits_age(sentence, age)) }

test "no way to follow the advice lets in what a negated list was keeping out" {
  list = each(
    "is neither 1 nor 2 nor",
    "is neither 1, 2 nor 3, nor",
    "is neither 1 nor 2,",
    "is none of 1, 2 and",
    "is none of 1 nor",
    "is not 1 nor",
    "isn't 1, 2 nor",
    "!= 1 nor",
    "is not one of 1, 2 and",
    "isn't any of 1 and",
    "not in 1, 2, and",
    "is neither under 0 nor one of 1, 2 and",
    "is not either under 0 or in 1, 2 and",
  )

  sentence = each("#", "verified and (#)").replace("#", "age {list} {each(limits)}")
  expect followed(sentence).map(mended => lets_in(mended)) == [[30]]
}

test "the advice adds no not where two cancel, or where a bracket has the limit covered" {
  (shape, wanted): (Str, List<Int>) = each(
    ("age is one of 1, 2 and #", [1, 70]),
    ("age is not none of 1, 2 and #", [1, 70]),
    ("age isn't neither 1 nor 2 nor #", [1, 70]),
    ("age is not (one of 1, 2 and #)", [30]),
    ("not (age in 1, 2 and #)", [30]),
    ("not (age is none of 1, 2 and #)", [1, 70]),
  )

  expect followed(shape.replace("#", each(limits))).map(mended => lets_in(mended)).has(wanted)
}

test "a not before the field's name negates its list too" {
  expect followed("not age is in 1, 2 and over 65").map(mended => mended.words().list().join(" "))
    == ["not age is in 1, 2 and age is not over 65"]
}

test "the advice can be followed to the letter" {
  sentence = "age is neither 1 nor 2 and age is not over 65"
  expect followed("age is neither 1 nor 2 nor over 65").map(mended => parse(sample, mended))
    == [parse(sample, sentence)]
  expect [1, 2, 30, 70].filter(age => admits_age(sentence, age)) == [30]
}
