import conditions { Refusal, Span, Test, parse }
import ./helpers/answers { answer, readings }
import ./helpers/builders { number }
import ./helpers/vocabularies { sample }

test "the example in the spec" {
  reading = parse(sample, "age is at least 18 and country is neither France nor Spain")
  expect reading.condition == :all([
    :test(Test { field: "age", comparison: :ordered(:at_least, number(18)) }),
    :not(:test(Test { field: "country", comparison: :one_of([:choice("FR"), :choice("ES")]) })),
  ])

  expect reading.restatement == `age is at least 18 and country is neither "France" nor "Spain"`
}

test "the ways to say that a field has one of several values" {
  sentence = each(
    "age is 1, 2 or 3",
    "age is 1 or 2 or 3",
    "age is either 1, 2, or 3",
    "age is one of 1, 2 and 3",
    "age in (1, 2, 3)",
  )

  expect answer(sample, sentence) == "age is one of (1, 2, 3)"
}

test "the ways to say that it has none of them" {
  sentence = each(
    "age is not 1, 2 or 3",
    "age isn't 1 nor 2 nor 3",
    "age is neither 1, 2 nor 3",
    "age is none of 1, 2 and 3",
    "age not in (1, 2, 3)",
  )

  expect answer(sample, sentence) == "age is neither 1 nor 2 nor 3"
}

test answer {
  sample, "age is one of 5"                          => "age is 5"
  sample, "signup is 2027-01-01 or 2027-02-01"       => "signup is one of (2027-01-01, 2027-02-01)"
  sample, "verified is yes or no"                    => "verified is one of (true, false)"
  sample, "verified and age is 1 or 2"               => "verified is true and age is one of (1, 2)"
  sample, "age is 1 or 2 and verified"               => "age is one of (1, 2) and verified is true"
  sample, "age is one of 1 and 2 or banned"          => "age is one of (1, 2) or banned is true"
  sample, "age is 1 or 2 or over 65"                 => "age is one of (1, 2) or age is more than 65"
  sample, "age is 1 or 65 and over"                  => "age is 1 or age is at least 65"
  sample, "age is neither 1 nor 2 and under 9"       => "age is neither 1 nor 2 and age is less than 9"
  sample, "country is Trinidad and Tobago or Italy"  => `country is one of ("Trinidad and Tobago", "Italy")`
  sample, `banned and name contains any of "a", "b"` => `banned is true and (name contains "a" or name contains "b")`
  sample, `name does not contain "a" or "b"`         => `not (name contains "a" or name contains "b")`
  sample, "age is in (1, 2"                          => "Expected a closing bracket, but the condition ends."
}

test "every value in a list is checked" {
  sentence = each("age is 1, 200 or 3", `country is France or "Peru"`, "age is one of")
  expect parse(sample, sentence) fails Refusal { problem: :unsuitable_value(_), .. }
  expect parse(sample, "country is France or Peru") fails Refusal { found: "Peru", .. }
}

test "a number whose comma might divide the list is refused" {
  sentence = each("total is one of 100,200", "total is 100,200 or 300", "total is 5 or 100,200")
  expect parse(sample, sentence) fails Refusal {
    problem: :comma_in_listed_number,
    found: "100,200",
    ..,
  }

  expect answer(sample, "total is 100,200") == "total is 100200"
}

expect parse(sample, "age is none of 1, 2 or over 65") fails Refusal { problem: :unclear_not, .. }
expect parse(sample, "age is neither 1 or 2") fails Refusal { problem: :expected(:nor), .. }

expect parse(sample, `name contains "a" or "b" and "c"`) fails Refusal {
  problem: :ambiguous(_, _),
  ..,
}

test "a list can't hide a mixture of and with or" {
  expect readings(sample, `name contains any of "a" or "b" and "c"`) == [
    `name contains "a" or (name contains "b" and name contains "c")`,
    `(name contains "a" or name contains "b") and name contains "c"`,
  ]

  expect answer(sample, `name contains any of ("a" or "b") and "c"`)
    == `(name contains "a" or name contains "b") and name contains "c"`
  expect parse(sample, `name contains none of "a" or "b" and "c"`) fails Refusal {
    problem: :unclear_not,
    ..,
  }

  expect parse(sample, `name doesn't contain any of "a" and "b" or "c"`) fails Refusal {
    problem: :unclear_not,
    ..,
  }

  expect parse(sample, "age is one of 1 or 2 and 3") fails Refusal { problem: :bare_value(_), .. }
}

test "a list that ends with a limit doesn't become tests that all have to pass" {
  sentence = each(
    "age is 1, 2 or more and verified",
    "age is 1, 2, over 65 and verified",
    "age is one of 1, 2 and 65 or over",
    "age is one of 1, 2 and over 65",
  )

  expect parse(sample, sentence) fails Refusal { found: "," | "and", .. }
}

test "an and before a limit is only in doubt if it could be the list's" {
  expect answer(sample, "age is one of 10, 20 or 30 and over 15")
    == "age is one of (10, 20, 30) and age is more than 15"
  expect parse(sample, "age is one of 10, 20 and 30 and over 15") fails Refusal {
    problem: :limit_in_list,
    span: Span { start: 28, end: 31 },
    found: "and",
  }
}

test "a limit in place of a list's last value is refused, or is one more alternative" {
  (lead, negation) = each(
    ("is", ""),
    ("is one of", ""),
    ("in", ""),
    ("is either", ""),
    ("is not", "not"),
    ("isn't any of", "not"),
    ("is none of", "not"),
    ("is neither", "not"),
  )

  values = each("1", "1, 2", "1 or 2", "1 and 2", "1 nor 2")
  start = "age {lead} {values}{each(",", " and", ", and", " or", ", or", " nor")}"

  // A value with no comparison is only accepted as part of a list.
  _ = parse(sample, "{start} 9") catch _ { return }
  list = if values == "1" { "1" } else { "1, 2" }
  for limit in ["9 or more", "9 and up", "over 9", ">= 9", "between 9 and 20", "exactly 9"] {
    for rest in ["", "and verified", "or verified", "unless verified"] {
      sentence = "{start} {limit} {rest}"
      reading = parse(sample, sentence) catch _ { continue }
      meant = parse(sample, "{negation} (age in ({list}) or age is {limit}) {rest}")
      expect (sentence, reading.restatement) == (sentence, meant.restatement)
    }
  }
}

test "a list that starts with neither needs its nor" {
  sentence = each("age is neither 1, 2 or over 65", "country is neither France, Spain or verified")
  expect parse(sample, sentence) fails Refusal { problem: :expected(:nor), found: "or", .. }
  expect answer(sample, "age is neither 1, 2 nor over 65")
    == "not (age is one of (1, 2) or age is more than 65)"
}
