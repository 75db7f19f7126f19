// Reads what's said about a subject after its verb, such as `at least 18`.

import ./condition { Comparison, Order, Value }
import ./cursor { Cursor }
import ./fields { Field, Kind, Vocabulary }
import ./grammar { Action, Relation, Scale }
import ./values

// A bare value is one with no relation before it.
pub fn read(
  edit cursor: Cursor,
  vocabulary: Vocabulary,
  subject: Size,
  action: Action,
  allows_bare_value: Bool,
) -> Comparison {
  field = vocabulary.fields[subject]
  start = cursor.at
  if cursor.eat_phrase(grammar.relations) is some((relation, scale)) {
    if action != :equals or not is_on_scale(field.kind, scale) {
      fail cursor.refusal_since(start, :unsuitable_comparison(field))
    }

    return read_related(edit cursor, vocabulary, subject, relation)
  }

  value = values.read(edit cursor, vocabulary, subject) catch refusal {
    fail if allows_bare_value { refusal } else { cursor.refusal(:expected(:field_or_comparison)) }
  }

  if read_ending(edit cursor, field) is some(order) { return :ordered(order, value) }
  if not allows_bare_value { fail cursor.refusal_since(start, :bare_value(field)) }

  match (action, value) {
    (:equals, _) => :equals(value)
    (:search(search), :text(text)) => :search(search, text)
    else => panic("only a text field is searched")
  }
}

fn read_related(
  edit cursor: Cursor,
  vocabulary: Vocabulary,
  subject: Size,
  relation: Relation,
) -> Comparison {
  start = cursor.at
  value = values.read(edit cursor, vocabulary, subject)
  match relation {
    :equal => return :equals(value)
    :ordered(order) => return :ordered(order, value)
    // This "and" is passed here, so it's never seen as a joiner.
    :between => if not cursor.eat("and") { fail cursor.refusal(:expected(:and)) }
    :from => if not cursor.eat("to") { fail cursor.refusal(:expected(:to)) }
  }

  high = values.read(edit cursor, vocabulary, subject)
  if is_less(high, value) { fail cursor.refusal_since(start, :reversed_range) }
  _ = cursor.eat("inclusive")
  :between(value, high)
}

fn is_less(a: Value, b: Value) -> Bool {
  match (a, b) {
    (:number(x), :number(y)) => x.compare(y) < 0
    (:date(x), :date(y)) => x < y
    else => panic("a range is of numbers or of dates")
  }
}

fn read_ending(edit cursor: Cursor, field: Field) -> Order? {
  start = cursor.at
  found = try grammar.endings.longest_at(cursor.tokens, start)

  // In `18 or over 65`, the same words are a joiner and a relation.
  if not cursor.is_boundary(found.end) { return none }
  cursor.move_to(found.end)
  (order, scale) = found.meaning
  if not is_on_scale(field.kind, scale) {
    fail cursor.refusal_since(start, :unsuitable_comparison(field))
  }

  order
}

table is_on_scale(kind: Kind, scale: Scale) -> Bool {
  _          | :anything                     => true
  :number(_) | :numbers or :numbers_or_dates => true
  :date      | :dates or :numbers_or_dates   => true
  _          | _                             => false
}
