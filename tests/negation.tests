import conditions { Refusal, Test, parse }
import ./helpers/answers { answer }
import ./helpers/vocabularies { sample }

expect parse(sample, "not verified").condition
  == :not(:test(Test { field: "verified", comparison: :equals(:flag(true)) }))

test answer {
  sample, "age isn’t 5"                  => "age is not 5"
  sample, "age != 5"                     => "age is not 5"
  sample, "age not over 5"               => "age is not more than 5"
  sample, "not age is 5"                 => "age is not 5"
  sample, `name doesn't begin with "a"`  => `name does not start with "a"`
  sample, "not (age is not 5)"           => "not (age is not 5)"
  sample, "not (verified or banned)"     => "not (verified is true or banned is true)"
  sample, "not verified and not banned"  => "verified is not true and banned is not true"
  sample, "not verified but banned"      => "verified is not true and banned is true"
  sample, "(not verified) or banned"     => "verified is not true or banned is true"
  sample, "not verified and age is 5"    => "verified is not true and age is 5"
  sample, "age is not 5 or banned"       => "age is not 5 or banned is true"
  sample, "verified unless banned is no" => "verified is true and banned is not false"
}

test "a not whose reach is unclear is refused" {
  sentence =
    each("not verified or banned", "not age is 5 and total is 6", "not age is 5 or (banned)")
  expect parse(sample, sentence) fails Refusal { problem: :unclear_not, found: "not", .. }
}

expect parse(sample, "verified and banned are false") fails Refusal {
  problem: :unclear_flag,
  found: "verified",
  ..,
}

expect parse(sample, "age") fails Refusal { problem: :expected(:comparison), .. }

test "the deepest run of nots is restated" {
  expect parse(sample, "not ".repeat(50) + "verified") succeeds
  expect parse(sample, "not ".repeat(each(51, 5_000)) + "verified") fails Refusal {
    problem: :too_deep,
    ..,
  }
}
