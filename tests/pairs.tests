import conditions { Refusal, parse }
import ./helpers/answers { answer, readings }
import ./helpers/vocabularies { sample }

test answer {
  sample, "age > 1 and either verified or banned"    => "age is more than 1 and (verified is true or banned is true)"
  sample, "age > 1 or both verified and banned"      => "age is more than 1 or (verified is true and banned is true)"
  sample, "neither verified nor banned nor age is 1" => "not (verified is true or banned is true or age is 1)"
  sample, "either age is 1 or 2 or banned"           => "age is one of (1, 2) or banned is true"
  sample, "age > 1 and either 5 or 6"                => "age is more than 1 and age is one of (5, 6)"
  sample, `name contains both "a" and "b"`           => `name contains "a" and name contains "b"`
  sample, `name contains neither "a" nor "b"`        => `not (name contains "a" or name contains "b")`
  sample, "either verified"                          => `Expected "or", but the condition ends.`
  sample, "both verified or banned"                  => `Expected "and", but found “or”.`
  sample, "age is neither 1 and banned"              => `Expected "nor", but found “and”.`
}

test "a pair that starts after a verb ends with its clause" {
  expect answer(sample, "age is either under 5 or over 65 and verified")
    == "(age is less than 5 or age is more than 65) and verified is true"
  expect answer(sample, "(age is neither under 5 nor over 65) or banned")
    == "not (age is less than 5 or age is more than 65) or banned is true"
  expect answer(sample, "age is either under 5 or over 65 unless it is 70")
    == "(age is less than 5 or age is more than 65) and age is not 70"
  expect answer(sample, `name does not contain either "a" or "b" or starts with "c"`)
    == `not (name contains "a" or name contains "b") or name starts with "c"`
}

test "a pair whose end is unclear is refused with both readings" {
  expect readings(sample, "either age is 1 or total is 2 and banned") == [
    "(age is 1 or total is 2) and banned is true",
    "age is 1 or (total is 2 and banned is true)",
  ]

  expect readings(sample, "age is either < 5 or > 65 and < 70") == [
    "(age is less than 5 or age is more than 65) and age is less than 70",
    "age is less than 5 or (age is more than 65 and age is less than 70)",
  ]
}

expect parse(sample, "verified nor banned") fails Refusal {
  problem: :expected(:joiner),
  found: "nor",
  ..,
}

expect parse(sample, "both either verified or banned and age is 1") fails Refusal {
  problem: :expected(:opening_bracket),
  found: "either",
  ..,
}

test "a long run of pairs isn't nested, so it isn't too deep" {
  expect parse(sample, "banned" + " or either verified or banned".repeat(200)) succeeds
}

// No truth differs, but the rule is about grouping, and either reading can be picked.
expect readings(sample, "not neither verified nor banned or age is 1") == [
  "not (not (verified is true or banned is true)) or age is 1",
  "not (not (verified is true or banned is true or age is 1))",
]

// Every run of three terms after an opener, whether or not its joiners suit that opener.
fn runs_after(opener: Str) -> List<Text> {
  terms = ["1", "over 5", "is 7", "verified"]
  var runs = terms.map(term => "{opener} {term}")
  for _ in 0..2 {
    runs = runs.flat_map(run => [",", "and", "or", "nor"].flat_map(joiner => {
      terms.map(term => "{run} {joiner} {term}")
    }))
  }

  runs
}

const starts = ["age is", "age is not", "age > 0 and", "verified or age is"]

test "a neither or a both is never accepted without the word that completes it" {
  (opener, word) = each(("neither", "nor"), ("both", "and"))
  start = each(starts)
  for run in runs_after(opener) {
    if not run.contains(" {word} ") { expect parse(sample, "{start} {run}") fails _ }
  }
}

test "a not before a pair isn't taken to cover the test after the pair" {
  expect readings(sample, "age is not both over 5 and under 10 but over 2") == [
    "not (age is more than 5 and age is less than 10) and age is more than 2",
    "not (age is more than 5 and age is less than 10 and age is more than 2)",
  ]

  expect readings(sample, "age is not either under 5 or over 65 and over 9").first()
    == "not (age is less than 5 or age is more than 65) and age is more than 9"
  expect parse(sample, "name does not contain both 'a' and 'b' but not 'c'") fails Refusal {
    problem: :ambiguous(_, _),
    ..,
  }
}

test "a pair after a verb is grouped as it is when each test has its subject" {
  (verb, negation) = each(("is", ""), ("is not", "not"), ("isn't", "not"), ("isn't not", "not not"))
  (opener, word) = each(("either", "or"), ("both", "and"), ("neither", "nor"))
  (joiner, last) = (each("and", "but", "or", "unless", word), each("< 7", "not 7"))
  short = "age {verb} {opener} < 5 {word} > 9 {joiner} {last}"
  in_full = "{negation} {opener} age is < 5 {word} age is > 9 {joiner} age is {last}"
  expect answer(sample, short) == answer(sample, in_full)
}

test "so is a pair after a search" {
  (verb, negation) = each(("contains", ""), ("does not contain", "not"))
  (opener, word) = each(("either", "or"), ("both", "and"), ("neither", "nor"))
  (joiner, last) = (each("and", "but", "or", "unless", word), each("('c')", "not 'c'"))
  short = "name {verb} {opener} ('a') {word} ('b') {joiner} {last}"
  in_full = "{negation} {opener} name contains 'a' {word} name contains 'b'"
  expect answer(sample, short) == answer(sample, "{in_full} {joiner} name contains {last}")
}

// These are values, so they're a list, which the "not" covers.
expect answer(sample, "name does not contain either 'a' or 'b' or 'c'")
  == `not (name contains "a" or name contains "b" or name contains "c")`

test "a refusal never asks for the word that it found" {
  start = each(starts)
  for run in runs_after(each("either", "both", "neither")) {
    (wanted, found) = answer(sample, "{start} {run}").cut_text(", but found ")
    word = (found else continue).trim_prefix("“").trim_suffix("”.")
    expect (run, wanted.contains("\"{word}\"")) == (run, false)
  }
}

test "a no or a neither inside a pair is settled by brackets, or by a subject for each half" {
  first = each("no more than 5", "neither 1 nor 2")
  expect parse(sample, "age is either {first} or over 65") fails Refusal {
    problem: :unclear_not,
    ..,
  }

  meant = parse(sample, "age is {first} or age is over 65")
  expect parse(sample, "age is either ({first}) or over 65") == meant
  expect parse(sample, "either age is {first} or age is over 65") == meant
}
