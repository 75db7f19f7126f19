// What a sentence is parsed into.

import decimal { Unbounded }
import time { Date }

pub type Condition = test(Test)

// `field` is a field's key.
pub data Test { field: Text, comparison: Comparison }

pub type Comparison = equals(Value) | ordered(Order, Value) | search(Search, Text)

// How the field has to compare with a value. An earlier date is less than a later one.
pub type Order = less | at_most | at_least | greater

pub type Search = contains | starts_with | ends_with

// A number is exact, and a choice is given by its key.
pub type Value = number(Unbounded) | date(Date) | text(Text) | flag(Bool) | choice(Text)

// A condition, and a sentence that says it in a way that has no other reading.
pub data Reading { condition: Condition, restatement: Text }
