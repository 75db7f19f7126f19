// The terms that the claims are written in. None of this is run, and the parser calls none of it.

import decimal { Unbounded }
import ./calendar { MovingDate, Unit }
import ./condition { Comparison, Condition, Test, Value }
import ./fields { Field, Kind }
import ./symbols { Symbol }

// Says whether a field of this kind can have this value.
pub spec fn allows(kind: Kind, value: Value) -> Bool {
  match value {
    :number(number) => kind is :number(limits)
      and (if limits.places is some(places) { number.size().1 <= places } else { true })
      and (if limits.min is some(low) { number.compare(Unbounded.of_int(low)) >= 0 } else { true })
      and (if limits.max is some(high) {
        number.compare(Unbounded.of_int(high)) <= 0
      } else {
        true
      })
    :date(_) | :moving(_) => kind is :date
    :text(_) => kind is :text
    :flag(_) => kind is :flag
    :choice(key) => kind is :choice(allowed) and any choice in allowed { choice.key == key }
  }
}

pub spec fn has_order(kind: Kind) -> Bool { kind is :number(_) | :date }

pub spec fn is_ascending(low: Value, high: Value) -> Bool {
  match (low, high) {
    (:number(a), :number(b)) => b.compare(a) >= 0
    (:date(a), :date(b)) => a <= b
    (:moving(a), :moving(b)) => if days_ahead(a) is some(m) and days_ahead(b) is some(n) {
      m <= n
    } else {
      true
    }
    (:moving(_), :date(_)) | (:date(_), :moving(_)) => true
    else => false
  }
}

// Only two dates that are both counted from today have an order before the day is known.
spec fn days_ahead(date: MovingDate) -> Int? {
  match date {
    :today => 0
    :ago(count, unit) => -count * days_in(unit)
    :from_now(count, unit) => count * days_in(unit)
    :start_of(_) | :end_of(_) => none
  }
}

spec fn days_in(unit: Unit) -> Int {
  match unit {
    :day => 1
    :week => 7
    :month => 30
    :year => 365
  }
}

pub spec fn suits(kind: Kind, comparison: Comparison) -> Bool {
  match comparison {
    :equals(value) => allows(kind, value)
    :one_of(values) => values.size >= 2 and every value in values { allows(kind, value) }
    :ordered(_, value) => has_order(kind) and allows(kind, value)
    :between(low, high) => allows(kind, low) and allows(kind, high) and is_ascending(low, high)
    :search(_, _) => kind is :text
  }
}

pub spec fn is_well_typed(fields: [Field], test: Test) -> Bool {
  any field in fields {
    field.key == test.field and suits(field.kind, test.comparison)
  }
}

// A condition's tests, from left to right.
pub spec fn tests_in(condition: Condition) -> [Test] {
  match condition {
    :test(test) => [test]
    :not(inner) => tests_in(inner)
    :all(parts) | :any(parts) => parts.flat_map(part => tests_in(part))
  }
}

// Says whether no test is below more than this many levels of `not`, `all` and `any`.
pub spec fn is_no_deeper_than(condition: Condition, levels: Int) -> Bool {
  levels >= 0 and match condition {
    :test(_) => true
    :not(inner) => is_no_deeper_than(inner, levels - 1)
    :all(parts) | :any(parts) => parts.all(part => is_no_deeper_than(part, levels - 1))
  }
}

// The depth is the one that README.md promises, and not the code's own constant.
pub spec fn is_fit_for_use(fields: [Field], condition: Condition) -> Bool {
  is_no_deeper_than(condition, 50)
    and every test in tests_in(condition) { is_well_typed(fields, test) }
}

// The tests that were read from a sentence, from left to right.
pub spec fn tests_among(symbols: [Symbol]) -> [Test] {
  symbols.flat_map(symbol => if symbol.piece is :test(test) { [test] } else { [] })
}

pub spec fn are_well_typed(fields: [Field], symbols: [Symbol]) -> Bool {
  every symbol in symbols {
    if symbol.piece is :test(test) { is_well_typed(fields, test) }
  }
}

pub spec fn has_same_tests(before: [Symbol], after: [Symbol]) -> Bool {
  after.size == before.size and every at in 0..after.size {
    if after[at].piece is :test(_) or before[at].piece is :test(_) { after[at] == before[at] }
  }
}
