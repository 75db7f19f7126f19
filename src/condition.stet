// What a sentence is parsed into.

import decimal { Unbounded }
import time { Date }
import ./calendar { MovingDate }
import ./rules { is_no_deeper_than }

// An `all` or an `any` has at least two parts, in the order that they were written, and none of its
// own kind.
pub type Condition = test(Test) | not(Condition) | all(List<Condition>) | any(List<Condition>)

// A condition is walked by recursion, here and by its callers, and this keeps that within the
// stack.
pub const most_levels = 50

// Counts the levels of `not`, `all` and `any` above the deepest test.
internal fn Condition.levels(self) -> Int {
  claim result >= 0
  claim every limit: Int {
    if limit >= result { is_no_deeper_than(self, limit) }
  }

  match self {
    :test(_) => 0
    :not(inner) => 1 + inner.levels()
    :all(parts) | :any(parts) => {
      var deepest = 0
      for part in parts { deepest = max(deepest, part.levels()) }
      1 + deepest
    }
  }
}

// `field` is a field's key.
pub data Test { field: Text, comparison: Comparison }

pub type Comparison =
  | equals(Value)
  // At least two values, in the order that they were written.
  | one_of(List<Value>)
  | ordered(Order, Value)
  // The lower end comes first, and both ends are included. If an end moves, the range may be
  // backwards on some days, and then nothing falls within it.
  | between(Value, Value)
  | search(Search, Text)

// How the field has to compare with a value. An earlier date is less than a later one.
pub type Order = less | at_most | at_least | greater

pub type Search = contains | starts_with | ends_with

// A number is exact, and a choice is given by its key.
pub type Value =
  | number(Unbounded)
  | date(Date)
  | moving(MovingDate)
  | text(Text)
  | flag(Bool)
  | choice(Text)

// A condition, and a sentence that says it in a way that has no other reading.
pub data Reading { condition: Condition, restatement: Text }
