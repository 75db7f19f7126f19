// Writes a condition in English that has one reading: every test names its field, and every choice
// and text is quoted.

import ./condition { Comparison, Condition, Order, Reading, Search, Test, Value }
import ./fields { Field, Vocabulary }
import ./numbers
import ./tokens { quote }

pub fn reading(vocabulary: Vocabulary, take condition: Condition) -> Reading {
  restatement = match condition {
    :test(test) => test_text(vocabulary, test)
  }

  Reading { condition, restatement }
}

fn test_text(vocabulary: Vocabulary, test: Test) -> Text {
  field = vocabulary.field(test.field) else panic("a test is of a declared field")
  "{field.name()} {predicate_text(field, test.comparison)}"
}

fn predicate_text(field: Field, comparison: Comparison) -> Text {
  match comparison {
    :equals(value) => "is {value_text(field, value)}"
    :ordered(order, value) => "is {order_text(order, value is :date(_))} {value_text(field, value)}"
    :search(search, text) => "{search_text(search)} {quote(text)}"
  }
}

table order_text(order: Order, is_date: Bool) -> Str {
  :less     | false => "less than"
  :at_most  | false => "at most"
  :at_least | false => "at least"
  :greater  | false => "more than"
  :less     | true  => "before"
  :at_most  | true  => "on or before"
  :at_least | true  => "on or after"
  :greater  | true  => "after"
}

table search_text(search: Search) -> Str {
  :contains    => "contains"
  :starts_with => "starts with"
  :ends_with   => "ends with"
}

fn value_text(field: Field, value: Value) -> Text {
  match value {
    :number(number) => numbers.write(number)
    :date(date) => "{date}"
    :text(text) => quote(text)
    :flag(flag) => "{flag}"
    :choice(key) => {
      :choice(allowed) = field.kind else panic("only a field of choices has one")
      choice = allowed.first_where(each => each.key == key) else panic("a choice was declared")
      quote(choice.name())
    }
  }
}
