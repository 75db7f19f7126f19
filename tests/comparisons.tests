import conditions { Refusal, Span, Test, parse }
import ./helpers/answers { answer }
import ./helpers/builders { number }
import ./helpers/vocabularies { sample }

test "a test has the keys of its field and its choice" {
  expect parse(sample, "Country is ESPAÑA").condition
    == :test(Test { field: "country", comparison: :equals(:choice("ES")) })
  expect parse(sample, "age is at least 18").condition
    == :test(Test { field: "age", comparison: :ordered(:at_least, number(18)) })
}

test answer {
  sample, "age is 18."                         => "age is 18"
  sample, "age is exactly 0"                   => "age is 0"
  sample, "age over 18"                        => "age is more than 18"
  sample, "age<=150"                           => "age is at most 150"
  sample, "age is less than or equal to 5"     => "age is at most 5"
  sample, "age is no less than 5"              => "age is at least 5"
  sample, "order value is below -1,250.50"     => "total is less than -1250.5"
  sample, "date of joining is on 2024-02-29"   => "signup is 2024-02-29"
  sample, "signup is no later than 2027-01-31" => "signup is on or before 2027-01-31"
  sample, "signup > 0001-01-01"                => "signup is after 0001-01-01"
  sample, `name is 'Ann "A" Lee'`              => `name is "Ann ""A"" Lee"`
  sample, `name begins with “and”`             => `name starts with "and"`
  sample, "country is u.s."                    => `country is "United States"`
  sample, `country = "france"`                 => `country is "France"`
  sample, "verified is no"                     => "verified is false"
}

test "a comparison has to suit its field" {
  (sentence, words) = each(
    ("country is over 5", "over"),
    ("name is at least \"a\"", "at least"),
    ("verified < true", "<"),
    ("age is before 5", "before"),
    ("age starts with \"1\"", "starts with"),
    ("country contains France", "contains"),
  )

  expect parse(sample, sentence) fails Refusal { problem: :unsuitable_comparison(_), .. }
  expect answer(sample, sentence).starts_with("“{words}” can't be used with")
}

test "a value has to be one that its field allows" {
  sentence = each(
    "age is 151",
    "age is over -1",
    "age is 17.5",
    "age is France",
    `age is "18"`,
    "age is",
    "total is 0.001",
    "signup is 2027-02-29",
    "signup is 5",
    "name is Ann",
    "country is Peru",
    "country is FR",
    "verified is 1",
  )

  expect parse(sample, sentence) fails Refusal { problem: :unsuitable_value(_), .. }
}

test "a refusal says where and why" {
  expect parse(sample, "age is 5 years") fails Refusal { span: Span { start: 9, end: 14 }, .. }
  expect parse(sample, "age is") fails Refusal { span: Span { start: 6, end: 6 }, .. }
  expect answer(sample, "") == "Expected the name of a field, but the condition ends."
  expect answer(sample, "Height is 5") == "Expected the name of a field, but found “Height”."
  expect answer(sample, "age 5") == `Expected a comparison, such as "is", but found “5”.`
  expect answer(sample, "age is 200")
    == "A value for age has to be a whole number from 0 to 150, but found “200”."
  expect answer(sample, "total is")
    == "A value for total has to be a number with at most 2 decimals, but the condition ends."
}
