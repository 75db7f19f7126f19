// Reads what's said about a subject after its verb, such as `at least 18`.

import ./accounts { has_read }
import ./choices
import ./condition { Comparison, Order, Value }
import ./cursor { Cursor }
import ./delays
import ./distances
import ./edges
import ./fields { Field, Kind, Vocabulary }
import ./grammar { Action, Lead, Relation, Scale }
import ./lists
import ./names { Match }
import ./refusal { Refusal }
import ./rules { suits }
import ./timeframes
import ./values

// What came before the predicate. A bare value is one with no relation or lead before it, and
// `bare_list` says how such a value may go on into a list, if it may.
pub data Setting { subject: Size, action: Action, allows_bare_value: Bool, bare_list: Lead? }

// Holds if any of the alternatives does, unless its lead is "none of" or "neither". In
// `contains any of "a" or "b" and "c"`, the "and" may bind first, so the list `is_open`.
pub data Predicate {
  alternatives: List<Comparison>,
  lead: Lead? = none,
  is_open: Bool = false,
  // It's a range that was put as a timeframe, such as `last month`.
  is_timeframe: Bool = false,
}

pub fn read(edit cursor: Cursor, vocabulary: Vocabulary, setting: Setting) -> Predicate {
  claim never fails Refusal { problem: :ambiguous(_, _), .. }
  claim if succeeds { has_read(vocabulary, old cursor, cursor) }

  claim if succeeds {
    result.alternatives.size >= 1 and every comparison in result.alternatives {
      suits(vocabulary.fields[setting.subject].kind, comparison)
    }
  }

  Setting { subject, action, .. } = setting
  field = vocabulary.fields[subject]
  start = cursor.at

  // In `name starts with "A" and not in ("Ann", "Al")`, it's "is" that was left out.
  if action != :equals and cursor.has(start, "in") { fail cursor.refusal(:expected(:comparison)) }
  if choices.is_next(cursor, vocabulary, subject) {
    return read_bare(edit cursor, vocabulary, setting)
  }

  relation = grammar.relations.longest_at(cursor.tokens, start)
  if field.kind is :date and read_dated(edit cursor, vocabulary, subject, relation) is some(dated) {
    return dated
  }

  if relation is some(found) {
    cursor.move_to(found.end)
    check_suits(cursor, start, field, found.meaning)

    // "is" was left out of `name contains "a" but not equal to "x"` too.
    if action != :equals { fail cursor.refusal_since(start, :expected(:comparison)) }
    comparison = read_related(edit cursor, vocabulary, subject, found.meaning)
    edges.check_after_comparison(cursor, vocabulary, comparison)
    return Predicate { alternatives: [comparison] }
  }

  if cursor.eat_phrase(grammar.leads) is some(lead) {
    list = lists.read_led(edit cursor, vocabulary, subject, lead)
    is_open = lists.was_cut_short(cursor, vocabulary, subject, lead)
    return Predicate { alternatives: compare_with_any(action, list), lead, is_open }
  }

  read_bare(edit cursor, vocabulary, setting)
}

// Reads or refuses a predicate that only a date has, if one is next. In any other, a moving date is
// just a value. `relation` is the one that's next, and hasn't been passed.
fn read_dated(
  edit cursor: Cursor,
  vocabulary: Vocabulary,
  subject: Size,
  relation: Match<Relation>?,
) -> Predicate? {
  if timeframes.read(edit cursor, vocabulary, subject, relation) is some(range) {
    return Predicate { alternatives: [range], is_timeframe: true }
  }

  delays.check_none(cursor, vocabulary, subject)
  limit = try distances.read_limit(edit cursor, vocabulary, subject, relation)
  Predicate { alternatives: [limit] }
}

// Reads a predicate that starts with a value: `18`, `18 or over` or `18, 19 or 20`.
fn read_bare(edit cursor: Cursor, vocabulary: Vocabulary, setting: Setting) -> Predicate {
  Setting { subject, action, allows_bare_value, bare_list } = setting
  start = cursor.at
  if not allows_bare_value and values.end_of_one(cursor, vocabulary, subject, start) is none {
    fail cursor.refusal(:expected(:term))
  }

  if allows_bare_value and bare_list is some(lead) {
    lists.check_first(cursor, vocabulary, subject, lead)
  }

  value = values.read(edit cursor, vocabulary, subject)
  if read_ending(edit cursor, vocabulary, subject) is some(order) {
    return Predicate { alternatives: [:ordered(order, value)] }
  }

  if not allows_bare_value {
    fail cursor.refusal_since(start, :bare_value(vocabulary.fields[subject]))
  }

  list: List<Value> = match bare_list {
    some(lead) => lists.read_rest(edit cursor, vocabulary, subject, value, start, lead)
    none => [value]
  }

  Predicate { alternatives: compare_with_any(action, list) }
}

fn compare_with_any(action: Action, take list: List<Value>) -> List<Comparison> {
  :search(search) = action else return [if list is [only] { :equals(only) } else { :one_of(list) }]

  list.map(value => {
    :text(text) = value else panic("only a text field is searched")
    Comparison.search(search, text)
  })
}

fn read_related(
  edit cursor: Cursor,
  vocabulary: Vocabulary,
  subject: Size,
  relation: Relation,
) -> Comparison {
  start = cursor.at
  value = values.read(edit cursor, vocabulary, subject)
  match relation {
    :equal | :on_date => return :equals(value)
    :ordered(order, _) => return :ordered(order, value)
    // This "and" is passed here, so it's never seen as a joiner.
    :between => if not cursor.eat("and") { fail cursor.refusal(:expected(:and)) }
    :from => if not cursor.eat("to") { fail cursor.refusal(:expected(:to)) }
  }

  high = values.read(edit cursor, vocabulary, subject)
  if is_less(high, value) { fail cursor.refusal_since(start, :reversed_range) }
  _ = cursor.eat("inclusive")
  :between(value, high)
}

fn is_less(a: Value, b: Value) -> Bool {
  match (a, b) {
    (:number(x), :number(y)) => x.compare(y) < 0
    (:date(x), :date(y)) => x < y
    (:moving(x), :moving(y)) => x.rough_days() is some(m) and y.rough_days() is some(n) and m < n
    (:moving(_), :date(_)) | (:date(_), :moving(_)) => false
    else => panic("a range is of numbers or of dates")
  }
}

fn read_ending(edit cursor: Cursor, vocabulary: Vocabulary, subject: Size) -> Order? {
  start = cursor.at
  found = try values.ending_at(cursor, vocabulary, subject, start)
  cursor.move_to(found.end)
  (order, scale) = found.meaning
  check_suits(cursor, start, vocabulary.fields[subject], :ordered(order, scale))
  order
}

// The relation has been passed since `start`. `read_dated` has already taken any that a distance
// makes suitable.
fn check_suits(cursor: Cursor, start: Size, field: Field, relation: Relation) {
  if can_relate(field.kind, relation) { return }
  if field.kind is :date and relation is :ordered(order, _) {
    fail cursor.refusal_since(start, :needs_distance(field, order))
  }

  fail cursor.refusal_since(start, :unsuitable_comparison(field))
}

fn can_relate(kind: Kind, relation: Relation) -> Bool {
  match relation {
    :equal => true
    :on_date => kind is :date
    :ordered(_, scale) => is_on_scale(kind, scale)
    :between | :from => is_on_scale(kind, :numbers_or_dates)
  }
}

table is_on_scale(kind: Kind, scale: Scale) -> Bool {
  :number(_) | :numbers or :numbers_or_dates => true
  :date      | :dates or :numbers_or_dates   => true
  _          | _                             => false
}
