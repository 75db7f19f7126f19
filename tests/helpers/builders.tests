// Short ways to write the values that a test gives or expects.

import conditions { Comparison, Condition, Test, Value }
import decimal { Unbounded }
import time { Date }

pub fn day(text: Str) -> Date { Date.parse(text) else panic("that's a date") }

pub fn number(n: Int) -> Value { :number(Unbounded.of_int(n)) }

pub fn test_of(field: Str, comparison: Comparison) -> Condition {
  :test(Test { field, comparison })
}
