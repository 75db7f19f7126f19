// Filters a few customers by a condition that's given as an argument. It shows the four things
// that a program does: declare its fields, parse a sentence, pin it to today, and apply the result
// to its records.

import conditions { Comparison, Condition, Field, Limits, Value, Vocabulary, choices }
import decimal { Unbounded }
import time { Date }

const example = "age is at least 18 and country is neither France nor Spain"

fn fields() -> List<Field> {
  [
    Field { key: "name", kind: :text },
    Field { key: "age", kind: :number(Limits { places: 0, min: 0, max: 150 }) },
    Field { key: "spending", kind: :number(Limits { places: 0, unit: :before("$") }) },
    Field { key: "country", kind: choices(["France", "Spain", "Italy", "Trinidad and Tobago"]) },
    Field { key: "joined_on", kind: :date, names: ["signup", "date of joining"] },
    Field { key: "is_verified", kind: :flag, names: ["verified"] },
  ]
}

data Customer {
  name: Text,
  age: Int,
  spending: Int,
  country: Text,
  joined_on: Date,
  is_verified: Bool,
}

fn customers() -> List<Customer> {
  rows = [
    ("Amélie", 34, 1250, "France", "2024-05-02", true),
    ("Bruno", 8, 0, "Italy", "2026-11-20", false),
    ("Chiara", 71, 80, "Italy", "2025-01-15", true),
    ("Dwayne", 18, 300, "Trinidad and Tobago", "2026-03-09", false),
  ]

  rows.map(((name, age, spending, country, day, is_verified)) => {
    joined_on = Date.parse(day) else panic("that's a date")
    Customer { name, age, spending, country, joined_on, is_verified }
  })
}

fn Customer.value(self, key: Str) -> Value {
  match key {
    "name" => :text(@name)
    "age" => :number(Unbounded.of_int(@age))
    "spending" => :number(Unbounded.of_int(@spending))
    "country" => :choice(@country)
    "joined_on" => :date(@joined_on)
    "is_verified" => :flag(@is_verified)
    else => panic("a condition only names declared fields")
  }
}

fn Customer.meets(self, condition: Condition) -> Bool {
  match condition {
    :test(test) => passes(@value(test.field), test.comparison)
    :not(inner) => not @meets(inner)
    :all(parts) => parts.all(part => @meets(part))
    :any(parts) => parts.any(part => @meets(part))
  }
}

// The comparison suits its field, and has been pinned, so the types always agree.
fn passes(actual: Value, comparison: Comparison) -> Bool {
  match comparison {
    :equals(value) => actual == value
    :one_of(values) => values.has(actual)
    :ordered(:less, limit) => compare(actual, limit) < 0
    :ordered(:at_most, limit) => compare(actual, limit) <= 0
    :ordered(:at_least, limit) => compare(actual, limit) >= 0
    :ordered(:greater, limit) => compare(actual, limit) > 0
    :between(low, high) => compare(actual, low) >= 0 and compare(actual, high) <= 0
    :search(search, part) => {
      :text(text) = actual else panic("only text is searched")
      match search {
        :contains => text.contains(part)
        :starts_with => text.starts_with(part)
        :ends_with => text.ends_with(part)
      }
    }
  }
}

fn compare(a: Value, b: Value) -> Int {
  match (a, b) {
    (:number(x), :number(y)) => x.compare(y)
    (:date(x), :date(y)) => x.compare(y)
    else => panic("only numbers and dates are ordered")
  }
}

fn report(sentence: Str, today: Date) -> Text {
  vocabulary = Vocabulary.new(fields())
  reading = conditions.parse(vocabulary, sentence)
  pinned = conditions.pin(vocabulary, reading.condition, today)
  found = customers().filter(customer => customer.meets(pinned.condition))
  names = if found.is_empty() { "nobody" } else { found.map(customer => customer.name).join(", ") }
  meaning_today = if pinned == reading { "" } else { "On {today}: {pinned.restatement}\n" }
  "Understood as: {reading.restatement}\n{meaning_today}Matches: {names}"
}

fn main() -> u8 {
  words = Env.args().map(word => "{word}")
  sentence = if words.is_empty() { example } else { words.join(" ") }
  text = report(sentence, time.date(Clock.now())) catch problem {
    Console.print("{problem}")
    return 1
  }

  Console.print(text)
  0
}
