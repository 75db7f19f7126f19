// A unit that isn't the field's, or is on the wrong side.

import conditions { Field, Limits, Refusal, parse }
import ./helpers/answers { answer }
import ./helpers/phrasebook { number_limits, signs }
import ./helpers/vocabularies { declare, shop }

test answer {
  shop, "order total is over €100" => "A value for order total has to be a number, with or without “$” before it, but found “€100”."
  shop, "order total is over 100$" => "A value for order total has to be a number, with or without “$” before it, but found “100$”."
  shop, "weight is under 5 lb"     => "A value for weight has to be a number, with or without “kg” after it, but found “5 lb”."
  shop, "weight is 5 or more lb"   => "A value for weight has to be a number, with or without “kg” after it, but found “more lb”."
  shop, "weight in (1,2 kg)"       => "A value for weight has to be a number, with or without “kg” after it, but found “1,2 kg”. If that's a list, put a space after each comma."
  shop, "age is over 18 years"     => `Expected "and", "or", "unless" or the end of the condition, but found “years”.`
  shop, "age is over $18"          => "A value for age has to be a number, but found “$18”."
}

// Each # is the number at fault.
const places: List<Text> = [
  "#",
  "#.",
  "not #",
  "(#)",
  "# and verified",
  "# or 9",
  "1 or #",
  "1, # or 9",
  "1, 2, #",
  "not 1 or #",
  "either # or 9",
  "either 1 or #",
  "neither # nor 9",
  "neither 1 nor #",
  "neither 1, 2 nor #",
  "one of 1 and #",
  "in (#, 9)",
  "in (1, #)",
  "none of 1, # or 9",
  "between # and 9",
  "between 1 and # inclusive",
  "from # to 9",
  "over 1 but not #",
  "1 or # or more",
  "over 1 and # and under",
  "1 or over # or due date is today",
]

test "it's refused wherever a number can go, with a message that shows the field's" {
  (name, unit, others) = each(
    (
      "order total",
      "$",
      ["€5", "€ 5", "-€5", "5$", "5 $", "US$5", "US $ 5", "$$5", "$5 USD", "5%"],
    ),
    ("fee", "USD", ["EUR 5", "eur5", "5 USD", "5usd", "$5", "USD $5", "USD USD 5"]),
    (
      "weight",
      "kg",
      ["5 lb", "5lb", "kg 5", "kg5", "5 kgs", "5 kg kg", "5 in", "5 days", "5 sq ft"],
    ),
  )

  for place in places + (number_limits + signs).map(row => row.0) {
    expect parse(shop, "{name} is {place.replace("#", "5")}") succeeds
    for other in others {
      sentence = "{name} is {place.replace("#", other)}"
      expect (sentence, answer(shop, sentence).contains("“{unit}” ")) == (sentence, true)
      expect parse(shop, sentence) fails Refusal { problem: :unsuitable_value(_), .. }
    }
  }
}

test "a fault in the next test isn't blamed on a unit" {
  rest = each("verified", "age is 6", "or age 6", "or agge is 6", "and agge over 6", "or verfied")
  expect answer(shop, "weight is 5 kg {rest}") == answer(shop, "age is 5 {rest}")
}

test "a number with its unit still has to be within the field's limits" {
  fields = [Field { key: "score", kind: :number(Limits { min: 0, max: 100, unit: :after("%") }) }]
  expect answer(declare(fields), "score is under 101 %")
    == "A value for score has to be a number from 0 to 100, with or without “%” after it, but found “101 %”."
}
