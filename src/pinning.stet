// Replaces a condition's moving dates with the days that they fall on.

import time { Date }
import ./calendar { MovingDate }
import ./condition { Comparison, Condition, Test, Value }

// A moving date that has no Date when it's counted from this today.
pub data OutsideCalendar { date: MovingDate, today: Date }

OutsideCalendar is Shown {
  fn text(self) -> Text {
    "On {@today}, “{@date}” would fall outside the years 0000 to 9999."
  }
}

const first_date = Date { year: 0, month: 1, day: 1 }

pub fn pin(condition: Condition, today: Date) -> Condition {
  match condition {
    :test(test) => :test(Test { ..test, comparison: pin_comparison(test.comparison, today) })
    :not(inner) => :not(pin(inner, today))
    :all(parts) => :all(parts.map(part => pin(part, today)))
    :any(parts) => :any(parts.map(part => pin(part, today)))
  }
}

fn pin_comparison(comparison: Comparison, today: Date) -> Comparison {
  match comparison {
    :equals(value) => :equals(pin_value(value, today))
    :one_of(values) => :one_of(values.map(value => pin_value(value, today)))
    :ordered(order, value) => :ordered(order, pin_value(value, today))
    :between(low, high) => range(pin_value(low, today), pin_value(high, today))
    :search(_, _) => comparison
  }
}

// A backwards range wouldn't be accepted, so it becomes a test that no date passes. A pair of
// limits would say more, but could make the condition too deep.
fn range(take low: Value, take high: Value) -> Comparison {
  if low is :date(start) and high is :date(end) and end < start {
    return :ordered(:less, :date(first_date))
  }

  :between(low, high)
}

fn pin_value(value: Value, today: Date) -> Value {
  :moving(date) = value else return value
  :date(date.on(today) else fail OutsideCalendar { date, today })
}
