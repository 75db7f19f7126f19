import conditions { Refusal, parse }
import ./helpers/answers { answer }
import ./helpers/vocabularies { sample }

test answer {
  sample, "age between 18 and 65"                => "age is between 18 and 65 inclusive"
  sample, "age is from 5 to 5 inclusive"         => "age is between 5 and 5 inclusive"
  sample, "total is not between -2 and 1,000"    => "total is not between -2 and 1000 inclusive"
  sample, "signup from 2026-12-31 to 2027-01-01" => "signup is between 2026-12-31 and 2027-01-01 inclusive"
  sample, "age is 18 or over"                    => "age is at least 18"
  sample, "age is 18 and under or verified"      => "age is at most 18 or verified is true"
  sample, "age is under 5 or 65 and up"          => "age is less than 5 or age is at least 65"
  sample, "age is 18 or over 65"                 => "age is 18 or age is more than 65"
  sample, "age is 18 or less than 5"             => "age is 18 or age is less than 5"
  sample, "signup is 2027-01-01 or later"        => "signup is on or after 2027-01-01"
  sample, "age is between 5 or 9"                => `Expected "and", but found “or”.`
  sample, "age is from 5 and 9"                  => `Expected "to", but found “and”.`
}

test "the and of a range isn't a joiner" {
  expect answer(sample, "age is between 1 and 5 or between 60 and 65 or banned")
    == "age is between 1 and 5 inclusive or age is between 60 and 65 inclusive or banned is true"
  expect answer(sample, "age is between 1 and 5 and total is 6")
    == "age is between 1 and 5 inclusive and total is 6"
  expect parse(sample, "age is between 1 and 5 and 9") fails Refusal { problem: :bare_value(_), .. }
  expect parse(sample, "age is between 1 and total is 6") fails Refusal {
    problem: :unsuitable_value(_),
    ..,
  }
}

test "a range that runs backward is refused" {
  range = each(
    "age between 10 and 9",
    "total from -1 to -1.5",
    "signup between 2027-01-01 and 2026-12-31",
  )
  expect parse(sample, range) fails Refusal { problem: :reversed_range, .. }
}

test "only numbers and dates have ranges" {
  sentence = each(
    "country is between France and Spain",
    "country is France or above",
    `name contains "a" or more`,
    "age is 5 or later",
  )

  expect parse(sample, sentence) fails Refusal { problem: :unsuitable_comparison(_), .. }
}
