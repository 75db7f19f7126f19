// Reads what's said about a subject after its verb, such as `at least 18`.

import ./condition { Comparison }
import ./cursor { Cursor }
import ./fields { Kind, Vocabulary }
import ./grammar { Action, Scale }
import ./values

// A bare value is one with no relation before it.
pub fn read(
  edit cursor: Cursor,
  vocabulary: Vocabulary,
  subject: Size,
  action: Action,
  allows_bare_value: Bool,
) -> Comparison {
  field = vocabulary.fields[subject]
  start = cursor.at
  if cursor.eat_phrase(grammar.relations) is some((relation, scale)) {
    if action != :equals or not is_on_scale(field.kind, scale) {
      fail cursor.refusal_since(start, :unsuitable_comparison(field))
    }

    value = values.read(edit cursor, vocabulary, subject)
    return match relation {
      :equal => :equals(value)
      :ordered(order) => :ordered(order, value)
    }
  }

  if not allows_bare_value {
    _ = values.read(edit cursor, vocabulary, subject) catch _ {
      fail cursor.refusal(:expected(:field_or_comparison))
    }

    fail cursor.refusal_since(start, :bare_value(field))
  }

  match (action, values.read(edit cursor, vocabulary, subject)) {
    (:equals, value) => :equals(value)
    (:search(search), :text(text)) => :search(search, text)
    else => panic("only a text field is searched")
  }
}

table is_on_scale(kind: Kind, scale: Scale) -> Bool {
  _          | :anything                     => true
  :number(_) | :numbers or :numbers_or_dates => true
  :date      | :dates or :numbers_or_dates   => true
  _          | _                             => false
}
