// Writes a condition in English that has one reading: every test names its field, every group is in
// brackets, and every choice and text is quoted.

import ./amounts
import ./condition { Comparison, Condition, Order, Search, Test, Value }
import ./fields { Field, Vocabulary }
import ./numbers
import ./tokens { quote }

pub fn condition_text(vocabulary: Vocabulary, condition: Condition) -> Text {
  match condition {
    :test(test) => test_text(vocabulary, test, is_negated: false)
    :not(:test(test)) => test_text(vocabulary, test, is_negated: true)
    :not(inner) => "not ({condition_text(vocabulary, inner)})"
    :all(parts) => parts_text(vocabulary, parts, " and ")
    :any(parts) => parts_text(vocabulary, parts, " or ")
  }
}

fn parts_text(vocabulary: Vocabulary, parts: [Condition], joiner: Str) -> Text {
  var texts = List<Text>()
  for part in parts {
    text = condition_text(vocabulary, part)
    texts.push(if part is :all(_) | :any(_) { "({text})" } else { text })
  }

  texts.join(joiner)
}

fn test_text(vocabulary: Vocabulary, test: Test, is_negated: Bool) -> Text {
  field = vocabulary.field(test.field) else panic("a test is of a declared field")
  "{field.name()} {predicate_text(vocabulary, field, test.comparison, is_negated)}"
}

fn predicate_text(
  vocabulary: Vocabulary,
  field: Field,
  comparison: Comparison,
  is_negated: Bool,
) -> Text {
  verb = if is_negated { "is not" } else { "is" }
  match comparison {
    :equals(value) => "{verb} {value_text(vocabulary, field, value)}"
    :one_of(values) => {
      texts = values.map(value => value_text(vocabulary, field, value))
      if is_negated { "is neither {texts.join(" nor ")}" } else { "is one of ({texts.join(", ")})" }
    }
    :ordered(order, value) =>
      "{verb} {order_text(order, field.kind is :date)} {value_text(vocabulary, field, value)}"
    :between(low, high) => "{verb} between {value_text(vocabulary, field, low)} and {value_text(vocabulary, field, high)} inclusive"
    :search(search, text) => "{search_text(search, is_negated)} {quote(text)}"
  }
}

pub table order_text(order: Order, is_date: Bool) -> Str {
  :less     | false => "less than"
  :at_most  | false => "at most"
  :at_least | false => "at least"
  :greater  | false => "more than"
  :less     | true  => "before"
  :at_most  | true  => "on or before"
  :at_least | true  => "on or after"
  :greater  | true  => "after"
}

table search_text(search: Search, is_negated: Bool) -> Str {
  :contains    | false => "contains"
  :starts_with | false => "starts with"
  :ends_with   | false => "ends with"
  :contains    | true  => "does not contain"
  :starts_with | true  => "does not start with"
  :ends_with   | true  => "does not end with"
}

fn value_text(vocabulary: Vocabulary, field: Field, value: Value) -> Text {
  match value {
    :number(number) => if field.unit() is some(unit) {
      amounts.write(number, unit)
    } else {
      numbers.write(number)
    }
    :date(date) => "{date}"
    :moving(date) => "{date}"
    :text(text) => quote(text)
    :flag(flag) => "{flag}"
    :choice(key) => {
      choice = vocabulary.choice(field.key, key) else panic("a choice was declared")
      quote(choice.name())
    }
  }
}
