// Puts every kind of test after every kind of negated list, with its subject left out.

import conditions { Refusal }
import ./diary
import ./phrasebook { number_limits, signs }
import ./sample { answer, parse }

const neither_lists = ["neither 1 nor 2", "neither 1, 2, nor 3", "neither 1 nor 2 nor 3"]

const other_lists = ["none of (1, 2)", "not 1 or 2", "not in (1, 2)", "not either 1 or 2"]

fn bare_tests() -> List<Text> {
  (number_limits + signs).map(row => row.0.replace("#", "65")) + [
    "exactly 65",
    "between 60 and 65",
    "from 60 to 65",
    "in (60, 65)",
    "either 60 or 65",
    "none of (60, 65)",
    "neither 60 nor 65",
    "(over 65)",
    "((65 and above) or from 53 to 61)",
    "(over 60 and under 65)",
    "both over 60 and under 65",
    "either under 5 or over 65",
  ]
}

test "a negated list and an or are refused before a bare test, until that's settled" {
  list = each(neither_lists[..] + other_lists[..])
  (joiner, rest) = each(("or", ""), (", or", ""), (",", "or verified"))
  for next in bare_tests() {
    sentence = "age is {list} {joiner} {next} {rest}"
    expect parse(sentence) fails Refusal { problem: :unclear_not | :limit_in_list, .. }

    // A pair after a comma needs brackets of its own.
    if joiner == "," and (next.starts_with("both") or next.starts_with("either under")) { continue }
    meant = parse("(age is {list}) {joiner} (age is {next}) {rest}")
    expect parse("age is ({list}) {joiner} {next} {rest}") == meant
    expect parse("age is {list} {joiner} age is {next} {rest}") == meant
    expect parse("age is {list} {joiner} is {next} {rest}") == meant
  }
}

test "a neither doesn't reach past another joiner, or into a test with a not of its own" {
  list = each(neither_lists)
  (joiner, negation) =
    each(("and", ""), (", and", ""), ("but", ""), ("unless", ""), ("or", "not"), ("and", "not"))
  for next in bare_tests() {
    expect parse("age is {list} {joiner} {negation} {next}")
      == parse("(age is {list}) {joiner} age is {negation} {next}")
  }
}

test "a neither isn't blamed for what wouldn't be a test without it" {
  rest = each("or 3", "or hieght is 6", "or over 200", "or")
  expect answer("age is neither 1 nor 2 {rest}") == answer("age is (neither 1 nor 2) {rest}")
}

test "a limit that might end a negated list is told to keep its not" {
  message = diary.answer(
    each(
      "age is neither 1 nor 2 nor over 65",
      "age is none of 1, 2 and over 65",
      "due date is not today nor next week",
      "due date is neither today nor tomorrow nor next week",
    )
  )

  expect message.contains("is not") and not message.contains(`"or"`)
}
