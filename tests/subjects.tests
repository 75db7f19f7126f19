import conditions { Refusal, parse }
import ./helpers/answers { answer, readings }
import ./helpers/vocabularies { sample }

test answer {
  sample, "age is over 5 and under 10"          => "age is more than 5 and age is less than 10"
  sample, "age is over 5 but not 7"             => "age is more than 5 and age is not 7"
  sample, "age is over 5 unless it is 7"        => "age is more than 5 and age is not 7"
  sample, "age is under 5 or is 7"              => "age is less than 5 or age is 7"
  sample, "age is not 5 and not 6"              => "age is not 5 and age is not 6"
  sample, "age is not 30 but over 18"           => "age is not 30 and age is more than 18"
  sample, "age is not 30 and is over 18"        => "age is not 30 and age is more than 18"
  sample, "age is 1 and total > 2 and < 3"      => "age is 1 and total is more than 2 and total is less than 3"
  sample, "age is not (under 5 or over 9)"      => "not (age is less than 5 or age is more than 9)"
  sample, "age > 1 and (< 5 or > 9) and not 20" => "age is more than 1 and (age is less than 5 or age is more than 9) and age is not 20"
}

test "a subject is never guessed" {
  sentence = each(
    "over 18",
    "it is 18",
    "(age is 5 or total is 6) and under 10",
    "age is over 1 and (total is 6 or verified) and under 10",
  )

  expect parse(sample, sentence) fails Refusal { problem: :no_subject, .. }
}

test "a subject isn't taken from further back because its type would fit" {
  sentence = "age is over 5 and {each("country is France", "verified")} and under 10"
  expect parse(sample, sentence) fails Refusal {
    problem: :unsuitable_comparison(_),
    found: "under",
    ..,
  }
}

test "a value with no comparison is refused where it could have two" {
  sentence = each(
    "age is under 5 or 10",
    "country is France and Spain",
    `name does not contain ("a" or "b") and "c"`,
  )

  expect parse(sample, sentence) fails Refusal { problem: :bare_value(_), .. }
}

test "a not that might be carried too is refused" {
  sentence = each(
    "age is not under 5 or over 65",
    "age isn't over 5 and under 10",
    "age is over 1 and not 5 and (under 9)",
    `name does not contain "a" and "b"`,
  )

  expect parse(sample, sentence) fails Refusal { problem: :unclear_not, .. }
}

expect readings(sample, "age is under 5 or over 65 and verified") == [
  "age is less than 5 or (age is more than 65 and verified is true)",
  "(age is less than 5 or age is more than 65) and verified is true",
]

expect answer(sample, "age is 5 and hieght is 6")
  == "Expected a field, a comparison or an allowed value, but found “hieght”."

test "the no of a limit might be carried too" {
  sentence = each(
    "age is no less than 18 or more than 65",
    "signup is no earlier than 2027-01-01 or later than 2027-02-01",
    "age is no less than 18 or over 65",
    "signup is no earlier than 2027-01-01 or after 2027-03-31",
  )

  expect parse(sample, sentence) fails Refusal { problem: :unclear_not, found: "no", .. }
}

expect answer(sample, "age is no less than 18 and under 65")
  == "age is at least 18 and age is less than 65"

expect answer(sample, "age is no more than 5 or at least 65")
  == "age is at most 5 or age is at least 65"

expect answer(sample, "age is neither no more than 5 nor over 65")
  == "not (age is at most 5 or age is more than 65)"

test "a no is in doubt before a comma, as it is before an or" {
  (second, joiner) = (each("more than 65", "over 65"), each("or", "and"))
  expect parse(sample, "age is no less than 18, {second} {joiner} verified") fails Refusal {
    problem: :unclear_not,
    found: "no",
    ..,
  }

  meant = parse(sample, "age is at least 18 {joiner} age is {second} {joiner} verified")
  expect parse(sample, "age is (no less than 18), {second} {joiner} verified") == meant
  expect parse(sample, "age is no less than 18, age is {second} {joiner} verified") == meant
}

expect answer(sample, "age is (no more than 5) or more than 65")
  == "age is at most 5 or age is more than 65"
