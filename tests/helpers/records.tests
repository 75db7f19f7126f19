// Applies a condition to a record, for tests of whom a rule lets in.

import conditions { Comparison, Condition, Value, parse }
import ./answers { pin_on }
import ./builders { day, number }
import ./vocabularies { diary }

// Says whether a sentence is true today of a verified record whose dates are all this day.
pub fn admits_day(sentence: Str, date: Str) -> Bool {
  holds(pin_on(diary, sentence).condition, :date(day(date)))
}

pub fn admits_age(sentence: Str, age: Int) -> Bool {
  holds(parse(diary, sentence).condition, number(age))
}

fn holds(condition: Condition, actual: Value) -> Bool {
  match condition {
    :test(test) =>
      passes(if test.field == "verified" { :flag(true) } else { actual }, test.comparison)
    :not(inner) => not holds(inner, actual)
    :all(parts) => parts.all(part => holds(part, actual))
    :any(parts) => parts.any(part => holds(part, actual))
  }
}

fn passes(actual: Value, comparison: Comparison) -> Bool {
  match comparison {
    :equals(value) => actual == value
    :one_of(values) => values.has(actual)
    :ordered(:less, limit) => compare(actual, limit) < 0
    :ordered(:at_most, limit) => compare(actual, limit) <= 0
    :ordered(:at_least, limit) => compare(actual, limit) >= 0
    :ordered(:greater, limit) => compare(actual, limit) > 0
    :between(low, high) => compare(actual, low) >= 0 and compare(actual, high) <= 0
    :search(_, _) => panic("the record has no text")
  }
}

fn compare(a: Value, b: Value) -> Int {
  match (a, b) {
    (:number(x), :number(y)) => x.compare(y)
    (:date(x), :date(y)) => x.compare(y)
    else => panic("only numbers and dates are ordered")
  }
}
