import conditions { Condition, Field, Limits, NumberUnit, Test, Vocabulary, parse }
import ./helpers/answers { answer, outcome }
import ./helpers/builders { day, number }
import ./helpers/phrasebook { number_limits, signs }
import ./helpers/vocabularies { declare, measured, shop }

test answer {
  shop, "discount is between 10 and 20%"        => "discount is between 10% and 20% inclusive"
  shop, "weight is 5 kg or less"                => "weight is at most 5 kg"
  shop, "weight is over 1 kg but not 2.5 kg"    => "weight is more than 1 kg and weight is not 2.5 kg"
  shop, "weight is 1 or not 5"                  => "weight is 1 kg or weight is not 5 kg"
  shop, "order total is $5, $10 or 20"          => "order total is one of ($5, $10, $20)"
  shop, "order total in ($5,$10)"               => "order total is one of ($5, $10)"
  shop, "weight is neither 1kg nor 2kg"         => "weight is neither 1 kg nor 2 kg"
  shop, "fee is at least usd 1,250"             => "fee is at least USD 1250"
  shop, "order total is under -$5"              => "order total is less than $-5"
  shop, "order total is under $-5"              => "order total is less than $-5"
  shop, "fee is -usd 5, -USD6, usd-7 or usd -8" => "fee is one of (USD -5, USD -6, USD -7, USD -8)"
  shop, "discount>=-0.50 %."                    => "discount is at least -0.5%"
  shop, "order total is $1,000 or $5"           => "“$1,000” could be one number or several. Remove its commas, or put a space after each."
  shop, "weight is 1,000 kg or 5 kg"            => "“1,000 kg” could be one number or several. Remove its commas, or put a space after each."
}

test "the condition holds the plain number" {
  reading = parse(
    shop,
    each(
      "order total is over $100 and weight is under 5 kg",
      "order total is over 100 and weight is under 5KG",
      "order total is over $ 100 and weight is under 5",
    ),
  )

  expect reading.restatement == "order total is more than $100 and weight is less than 5 kg"
  expect reading.condition == Condition.all([
    :test(Test { field: "order total", comparison: :ordered(:greater, number(100)) }),
    :test(Test { field: "weight", comparison: :ordered(:less, number(5)) }),
  ])
}

expect parse(shop, "discount is between 10 and 20%").condition
  == :test(Test { field: "discount", comparison: :between(number(10), number(20)) })

expect parse(
  shop,
  "order total is {each("-$-5", "- $5", "$- 5", "$", "$.5", "'$5'", "$'5'")}",
) fails _

test "a pinned condition shows its units" {
  condition = parse(shop, "order total is over $100 and due date is before today").condition
  expect conditions.pin(shop, condition, day("2027-01-09")).restatement
    == "order total is more than $100 and due date is before 2027-01-09"
}

test "both readings of a mixture show their units" {
  expect answer(shop, "weight is under 1 or over 5 and verified").lines()[1..] == [
    "  weight is less than 1 kg or (weight is more than 5 kg and verified is true)",
    "  (weight is less than 1 kg or weight is more than 5 kg) and verified is true",
  ]
}

// Each unit has how it's restated and some ways to type it, with a # for the number.
const spellings: List<(NumberUnit, Text, List<Text>)> = [
  (:before("$"), "$#", ["$ #"]),
  (:before("R$"), "R$ #", ["r$#"]),
  (:before("Rs."), "Rs. #", ["rs.#"]),
  (:before("x"), "x #", ["X#"]),
  (:before("no more"), "no more #", ["No  More#"]),
  (:after("%"), "#%", ["# %"]),
  (:after("/10"), "#/10", ["# /10"]),
  (:after(" kg "), "# kg", ["#Kg", "#\u{a0}kg"]),
  (:after("°C"), "# °C", ["#°c"]),
  (:after("円"), "# 円", ["#円"]),
  (:after("MÈTRES"), "# MÈTRES", ["#me\u{300}tres"]),
  (:after("in"), "# in", ["#IN"]),
  (:after("are"), "# are", ["#are"]),
  (:after("days"), "# days", ["#days"]),
  (:after("years ago"), "# years ago", ["#years ago"]),
  (:after("sq. ft."), "# sq. ft.", ["#SQ.  FT."]),
  (:after("dB(A)"), "# dB(A)", ["#db(a)"]),
  (:after("per 1,000"), "# per 1,000", ["#per 1,000"]),
  (:after("pounds and ounces"), "# pounds and ounces", ["#pounds and ounces"]),
]

// Each # is a number, and each ~ is a lower one. Some of these are refused.
const places: List<Text> = [
  "#",
  "#.",
  "not #",
  "(#)",
  "# and due is today",
  "~, # or #",
  "not ~ or #",
  "either ~ or #",
  "either ~ or more or under #",
  "neither ~ nor #",
  "neither ~ nor over #",
  "one of ~ and #",
  "in (~, #)",
  "none of ~, #",
  "between ~ and #",
  "not from ~ to # inclusive",
  "between # and ~",
  "over ~ but not #",
  "~ or # and up",
  "under ~ or #",
  "not ~ or over #",
  "one of ~, # and # or more",
  "~ or over # and due is today",
]

fn with_limits(limits: Limits) -> Vocabulary {
  Vocabulary.new([Field { key: "x", kind: :number(limits) }, Field { key: "due", kind: :date }])
}

test "a sentence is read as it would be with no unit, and each number is restated with it" {
  (unit, restated, typed) = each(spellings)
  (plain, declared) = (with_limits(Limits {}), with_limits(Limits { unit }))
  ways = typed + [restated, "#"]
  for place in places + (number_limits + signs).map(row => row.0) {
    expected = outcome(plain, "x is {place}".replace("#", "7.5").replace("~", "-2"))
      .in_brief()
      .replace("7.5", restated.replace("#", "7.5"))
      .replace("-2", restated.replace("#", "-2"))
    for high in ways {
      for low in ways {
        sentence =
          "x is {place}".replace("#", high.replace("#", "7.5")).replace("~", low.replace("#", "-2"))
        expect (sentence, outcome(declared, sentence).in_brief()) == (sentence, expected)
      }
    }
  }
}

test "commas between digits are treated as they are with no unit" {
  (unit, restated, _) = each(spellings)
  limits = Limits { max: 5000 }
  (plain, declared) = (with_limits(limits), with_limits(Limits { ..limits, unit }))
  for place in [
    "# or 5", "5 or #", "in (#)", "over # and 5", "neither # nor 5", "between # and 1",
  ] {
    for digits in ["1,000", "1,2", "1,2,3", "9,000", "1,9000"] {
      expect outcome(declared, "x is {place}".replace("#", restated.replace("#", digits)))
          .in_brief()
        == outcome(plain, "x is {place}".replace("#", digits)).in_brief()
    }
  }
}

test "a field whose name starts a number with its unit doesn't break a list" {
  fields = [measured("area", :after("sq in")), Field { key: "5 sq", kind: :flag }]
  restatement = each("area is neither 1 sq in nor 5 sq in", "area is 1 sq in or 5 sq is true")
  expect answer(declare(fields), restatement) == restatement
}

test "a unit can divide a list" {
  expect answer(shop, "order total is $100,$200") == "order total is one of ($100, $200)"
  expect answer(shop, "order total is 100,200") == "order total is $100200"
}

test "a declared name is preferred to a unit" {
  fields = [measured("total", :before("$")), Field { key: "from $5 to $10", kind: :flag }]
  expect answer(declare(fields), "total is under 1 or from $5 to $10")
    == "total is less than $1 or from $5 to $10 is true"
  expect answer(declare(fields), "total is under 1 or from 5 to 10")
    == "total is less than $1 or total is between $5 and $10 inclusive"
}

test "a point is always a decimal point" {
  expect answer(declare([measured("price", :after("€"))]), "price is 1.000€") == "price is 1€"
}
