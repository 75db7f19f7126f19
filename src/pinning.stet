// Replaces a condition's moving dates with the days that they fall on.

import time { Date }
import ./calendar { MovingDate }
import ./condition { Comparison, Condition, Test, Value }
import ./days { describes, has_date_outside_calendar, has_only_fixed_dates }
import ./fields { Kind }
import ./rules { suits }

// A moving date that has no Date when it's counted from this today.
pub data OutsideCalendar { date: MovingDate, today: Date }

OutsideCalendar is Shown {
  fn text(self) -> Text {
    "On {@today}, “{@date}” would fall outside the years 0000 to 9999."
  }
}

const first_date = Date { year: 0, month: 1, day: 1 }

pub fn pin(condition: Condition, today: Date) -> Condition {
  claim fails == has_date_outside_calendar(condition, today)
  claim if succeeds { has_only_fixed_dates(result) }
  claim if has_only_fixed_dates(condition) { succeeds and result == condition }
  claim if succeeds {
    every dates: Map<Text, Date> {
      every passed: List<Test> {
        describes(result, today, dates, passed) == describes(condition, today, dates, passed)
      }
    }
  }

  match condition {
    :test(test) => :test(Test { ..test, comparison: pin_comparison(test.comparison, today) })
    :not(inner) => :not(pin(inner, today))
    :all(parts) => :all(parts.map(part => pin(part, today)))
    :any(parts) => :any(parts.map(part => pin(part, today)))
  }
}

fn pin_comparison(comparison: Comparison, today: Date) -> Comparison {
  claim fails == days.leaves_calendar(comparison, today)
  claim if succeeds {
    days.is_fixed(result) and days.is_of_dates(result) == days.is_of_dates(comparison)
  }

  claim if days.is_fixed(comparison) { succeeds and result == comparison }
  claim if succeeds {
    every day: Date {
      days.admits(result, today, day) == days.admits(comparison, today, day)
    }
  }

  claim if succeeds {
    every kind: Kind {
      if suits(kind, comparison) { suits(kind, result) }
    }
  }

  match comparison {
    :equals(value) => :equals(pin_value(value, today))
    :one_of(values) => :one_of(values.map(value => pin_value(value, today)))
    :ordered(order, value) => :ordered(order, pin_value(value, today))
    :between(low, high) if low is :moving(_) or high is :moving(_) =>
      range(pin_value(low, today), pin_value(high, today))
    :between(_, _) | :search(_, _) => comparison
  }
}

// A backwards range wouldn't be accepted, so it becomes a test that no date passes. A pair of
// limits would say more, but could make the condition too deep.
fn range(take low: Value, take high: Value) -> Comparison {
  if low is :date(start) and high is :date(end) and end < start {
    return :ordered(:less, :date(first_date))
  }

  :between(low, high)
}

fn pin_value(value: Value, today: Date) -> Value {
  :moving(date) = value else return value
  :date(date.on(today) else fail OutsideCalendar { date, today })
}
