import conditions { Field, Kind, Limits }
import ./helpers/answers { answer }
import ./helpers/vocabularies { declare }

const store = declare(
  named(:number(Limits {}), ["price", "price after tax", "30 day total", "more or less"])
    + named(:text, ["from", "trial"])
    + named(:flag, ["in stock", "terms and conditions", "no show", "order no.", "a ."])
    + named(:date, ["trial ends"])
)

fn named(kind: Kind, keys: [Str]) -> List<Field> { keys.map(key => Field { key, kind }) }

test answer {
  store, "price after tax over 5"             => "price after tax is more than 5"
  store, "price is 5 or 30 day total is 6"    => "price is 5 or 30 day total is 6"
  store, "price is 5 or more or less is 6"    => "price is 5 or more or less is 6"
  store, `from contains "a"`                  => `from contains "a"`
  store, "price is 1 or from 5 to 6"          => "price is 1 or price is between 5 and 6 inclusive"
  store, `trial ends with "a"`                => `trial ends with "a"`
  store, "trial ends after 2027-01-01"        => "trial ends is after 2027-01-01"
  store, "price is 5 and not in stock"        => "price is 5 and in stock is not true"
  store, "terms and conditions or price is 5" => "terms and conditions is true or price is 5"
  store, "in stock is yes or no show"         => "in stock is true or no show is true"
  store, "order no."                          => "order no. is true"
  store, "a . is true"                        => "a . is true"
}

test "the longer of two names is taken, unless the other has a verb after it" {
  invoices = declare(named(:number(Limits {}), ["invoice", "invoice no"]))
  expect answer(invoices, "invoice no more than 5") == "invoice no is more than 5"
  expect answer(invoices, "invoice is no more than 5") == "invoice is at most 5"
}
