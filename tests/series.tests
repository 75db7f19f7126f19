import conditions { Refusal, parse }
import ./helpers/answers { answer, readings }
import ./helpers/vocabularies { sample }

test answer {
  sample, "age is 1, total is 2 and banned"               => "age is 1 and total is 2 and banned is true"
  sample, "age is 1, 2, over 9, or banned"                => "age is one of (1, 2) or age is more than 9 or banned is true"
  sample, "neither age is 1, banned nor age is 3"         => "not (age is 1 or banned is true or age is 3)"
  sample, "age is 1, (total is 2 or banned) and verified" => "age is 1 and (total is 2 or banned is true) and verified is true"
  sample, "age is over 1, unless banned"                  => "age is more than 1 and banned is not true"
}

test "a comma that might mean either joiner is refused" {
  sentence = each(
    "verified, banned",
    "age is 1, total is 2 or 3",
    "(verified, banned) or age is 1",
    "verified, banned unless age is 1",
    "age is 1 or total is 2, verified or banned",
  )

  expect parse(sample, sentence) fails Refusal { problem: :unclear_comma, found: ",", .. }
}

test "a comma doesn't take its meaning from a pair that follows it" {
  sentence = each(
    "verified, either age is 1 or banned",
    "verified, not both age is 1 and banned",
    "verified, both age is 1 and banned, or total is 2",
    "neither verified, neither age is 1 nor banned",
  )

  expect parse(sample, sentence) fails Refusal { problem: :unclear_comma, found: ",", .. }
  expect parse(sample, "verified, (both age is 1 and banned) or total is 2") succeeds
  expect parse(sample, "verified, and either age is 1 or banned") succeeds
  expect parse(sample, "either verified, age is 1 or banned") succeeds
}

test "a comma doesn't settle a mixture" {
  expect readings(sample, "verified and banned, or age is 1")
    == readings(sample, "verified and banned or age is 1")
  expect readings(sample, "verified, banned or age is 1 and total is 2").size == 2
}

test "a comma doesn't take its meaning from an or inside the clause that follows it" {
  sentence = each(
    "country is France, age is under 5 or over 65",
    "verified, name contains 'a' or 'b'",
    "verified, name contains any of 'a' and 'b' or 'c'",
    "name starts with 'a', contains 'b' or 'c'",
  )

  expect parse(sample, sentence) fails Refusal { problem: :unclear_comma, found: ",", .. }
}

expect readings(sample, "banned, age is under 5 or over 65, and verified") == [
  "(banned is true and age is less than 5) or (age is more than 65 and verified is true)",
  "banned is true and (age is less than 5 or age is more than 65) and verified is true",
]

// The ways to say a test of the name that follows another, from the fullest to the barest.
const wordings = [
  ["name contains #", "name ends with (#)"],
  ["contains #", "it ends with #"],
  ["#", "(any of #)"],
]

test "an or ends a series only if its test is said as fully as the others" {
  (second, third) = (each(0..3), each(0..3))
  b = each(wordings[second]).replace("#", "'b'")
  c = each(wordings[third]).replace("#", "'c'")
  start = "name contains 'a'"
  meaning = parse(sample, "{start} or {b} or {c}")
  if third <= second {
    expect parse(sample, "{start}, {b} or {c}") == meaning
  } else {
    expect parse(sample, "{start}, {b} or {c}") fails Refusal { problem: :unclear_comma, .. }
    expect readings(sample, "{start}, {b} or {c}, and banned")
      == readings(sample, "{start} and {b} or {c} and banned")
  }

  // Other words can show that the comma means "or". An "and" is what it would be taken for anyway.
  expect parse(sample, "either {start}, {b} or {c}") == meaning
  expect parse(sample, "{start}, {b} or {c}, or banned")
    == parse(sample, "{start} or {b} or {c} or banned")
  expect parse(sample, "{start}, {b} and {c}") == parse(sample, "{start} and {b} and {c}")
}
