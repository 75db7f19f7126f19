// The known limits in README.md, each with what it says to type instead. If one is lifted, change
// both.

import conditions { Refusal, parse }
import ./helpers/answers { answer, readings }
import ./helpers/vocabularies { declare, measured, sample, shop }

test "an either that starts with two values needs brackets" {
  expect parse(sample, "verified and age is either 1, 2 or over 65") fails Refusal {
    problem: :ambiguous(_, _),
    ..,
  }

  expect answer(sample, "verified and (age is either 1, 2 or over 65)")
    == "verified is true and (age is one of (1, 2) or age is more than 65)"
}

test "a nor between limits needs a neither" {
  expect parse(sample, "age is not under 5 nor over 65") fails Refusal { problem: :unclear_not, .. }
  expect answer(sample, "age is neither under 5 nor over 65")
    == "not (age is less than 5 or age is more than 65)"
}

test "a reading only keeps an any of list whole if it has brackets" {
  (a, b, c, d) =
    (`name contains "a"`, `name contains "b"`, `name contains "c"`, `name contains "d"`)
  expect readings(sample, `verified and name contains any of "a", "b" and "c" or "d"`)[0]
    == "(verified is true and {a}) or {b} or {c} or {d}"
  expect readings(sample, `verified and name contains any of ("a", "b", "c") or "d"`)[0]
    == "(verified is true and ({a} or {b} or {c})) or {d}"
}

test "a unit that ends in a digit doesn't divide a list" {
  plots = declare([measured("area", :after("m2"))])
  expect parse(plots, "area in (5m2,6m2)") fails Refusal { problem: :unsuitable_value(_), .. }
  expect answer(plots, "area in (5m2, 6m2)") == "area is one of (5 m2, 6 m2)"
}

test "another unit after a list's bracket isn't shown the field's" {
  expect parse(shop, "weight is one of (5, 6) lb") fails Refusal { problem: :expected(:joiner), .. }
  expect answer(shop, "weight is one of {each("(5, 6)", "(5 kg, 6 kg)")}")
    == "weight is one of (5 kg, 6 kg)"
}

test "thousands in a list have to lose their commas, and not gain spaces" {
  expect parse(shop, "order total is $1,000 or $2,000") fails Refusal {
    problem: :comma_in_listed_number,
    ..,
  }

  expect answer(shop, "order total is $1, 000 or $2, 000")
    == "order total is one of ($1, $0, $2, $0)"
  expect answer(shop, "order total is $1000 or $2000") == "order total is one of ($1000, $2000)"
}
