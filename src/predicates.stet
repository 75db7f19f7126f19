// Reads what's said about a subject after its verb, such as `at least 18`.

import ./condition { Comparison }
import ./cursor { Cursor }
import ./fields { Kind, Vocabulary }
import ./grammar { Action, Scale }
import ./values

pub fn read(
  edit cursor: Cursor,
  vocabulary: Vocabulary,
  subject: Size,
  action: Action,
) -> Comparison {
  if action is :search(search) {
    :text(text) =
      values.read(edit cursor, vocabulary, subject) else panic("only a text field is searched")
    return :search(search, text)
  }

  field = vocabulary.fields[subject]
  start = cursor.at
  (relation, scale) = cursor.eat_phrase(grammar.relations) else (:equal, :anything)
  if not is_on_scale(field.kind, scale) {
    fail cursor.refusal_since(start, :unsuitable_comparison(field))
  }

  value = values.read(edit cursor, vocabulary, subject)
  match relation {
    :equal => :equals(value)
    :ordered(order) => :ordered(order, value)
  }
}

table is_on_scale(kind: Kind, scale: Scale) -> Bool {
  _          | :anything                     => true
  :number(_) | :numbers or :numbers_or_dates => true
  :date      | :dates or :numbers_or_dates   => true
  _          | _                             => false
}
