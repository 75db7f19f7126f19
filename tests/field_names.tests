import conditions { Field, Limits }
import ./sample { answer_with }

fn answer(sentence: Str) -> Text {
  var fields = List<Field>()
  for key in ["price", "price after tax", "30 day total", "more or less"] {
    fields.push(Field { key, kind: :number(Limits {}) })
  }

  for key in ["from", "trial"] { fields.push(Field { key, kind: :text }) }
  for key in ["in stock", "terms and conditions", "no show", "order no.", "a ."] {
    fields.push(Field { key, kind: :flag })
  }

  fields.push(Field { key: "trial ends", kind: :date })
  answer_with(fields, sentence)
}

test answer {
  "price after tax over 5"             => "price after tax is more than 5"
  "price is 5 or 30 day total is 6"    => "price is 5 or 30 day total is 6"
  "price is 5 or more or less is 6"    => "price is 5 or more or less is 6"
  `from contains "a"`                  => `from contains "a"`
  "price is 1 or from 5 to 6"          => "price is 1 or price is between 5 and 6 inclusive"
  `trial ends with "a"`                => `trial ends with "a"`
  "trial ends after 2027-01-01"        => "trial ends is after 2027-01-01"
  "price is 5 and not in stock"        => "price is 5 and in stock is not true"
  "terms and conditions or price is 5" => "terms and conditions is true or price is 5"
  "in stock is yes or no show"         => "in stock is true or no show is true"
  "order no."                          => "order no. is true"
  "a . is true"                        => "a . is true"
}

test "the longer of two names is taken, unless the other has a verb after it" {
  fields = ["invoice", "invoice no"].map(key => Field { key, kind: :number(Limits {}) })
  expect answer_with(fields, "invoice no more than 5") == "invoice no is more than 5"
  expect answer_with(fields, "invoice is no more than 5") == "invoice is at most 5"
}
