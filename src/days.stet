// Says what a condition means on a given day, for the claims about pinning. None of this is run.

import time { Date }
import ./calendar { MovingDate, Period, Unit }
import ./condition { Comparison, Condition, Test, Value }

// Says whether a moving date falls on `day`, when it's counted from `today`.
pub spec fn falls_on(date: MovingDate, today: Date, day: Date) -> Bool {
  match date {
    :today => day == today
    :ago(count, unit) => is_away(day, -count, unit, today)
    :from_now(count, unit) => is_away(day, count, unit, today)
    :start_of(period) => is_in(day, period, today) and is_first(day, period.unit)
    :end_of(period) => is_in(day, period, today) and is_last(day, period.unit)
  }
}

spec fn is_away(day: Date, count: Int, unit: Unit, today: Date) -> Bool {
  keeps_day = day.day == min(today.day, time.days_in_month(day.year, day.month))
  match unit {
    :day => day.day_number() == today.day_number() + count
    :week => day.day_number() == today.day_number() + 7 * count
    :month => month_number(day) == month_number(today) + count and keeps_day
    :year => day.year == today.year + count and day.month == today.month and keeps_day
  }
}

spec fn is_in(day: Date, period: Period, today: Date) -> Bool {
  shift = match period.shift {
    :last => -1
    :this => 0
    :next => 1
  }

  match period.unit {
    :day => false
    :week => monday_number(day) == monday_number(today) + 7 * shift
    :month => month_number(day) == month_number(today) + shift
    :year => day.year == today.year + shift
  }
}

spec fn is_first(day: Date, unit: Unit) -> Bool {
  if unit == :week {
    day.weekday() == 1
  } else {
    day.day == 1 and (unit == :month or day.month == 1)
  }
}

spec fn is_last(day: Date, unit: Unit) -> Bool {
  if unit == :week { return day.weekday() == 7 }
  day.day == time.days_in_month(day.year, day.month) and (unit == :month or day.month == 12)
}

spec fn month_number(day: Date) -> Int { 12 * day.year + day.month }

spec fn monday_number(day: Date) -> Int { day.day_number() - (day.weekday() - 1) }

// Says whether a condition is true today of a record that has these dates, by their fields' keys,
// and that passes just these tests of its other fields.
pub spec fn describes(
  condition: Condition,
  today: Date,
  dates: Map<Text, Date>,
  passed: [Test],
) -> Bool {
  match condition {
    :test(test) => if is_of_dates(test.comparison) {
      dates.get(test.field) is some(day) and admits(test.comparison, today, day)
    } else {
      passed.has(test)
    }
    :not(inner) => not describes(inner, today, dates, passed)
    :all(parts) => parts.all(part => describes(part, today, dates, passed))
    :any(parts) => parts.any(part => describes(part, today, dates, passed))
  }
}

pub spec fn is_of_dates(comparison: Comparison) -> Bool {
  any value in values_in(comparison) { value is :date(_) | :moving(_) }
}

pub spec fn admits(comparison: Comparison, today: Date, day: Date) -> Bool {
  match comparison {
    :equals(value) => day_of(value, today) == day
    :one_of(values) => any value in values { day_of(value, today) == day }
    :ordered(order, value) => day_of(value, today) is some(limit) and match order {
      :less => day < limit
      :at_most => day <= limit
      :at_least => day >= limit
      :greater => day > limit
    }
    :between(low, high) =>
      day_of(low, today) is some(start) and day_of(high, today) is some(end) and start <= day <= end
    :search(_, _) => false
  }
}

// `MovingDate.on` is proved to give the day that `falls_on` describes.
pub spec fn day_of(value: Value, today: Date) -> Date? {
  match value {
    :date(day) => day
    :moving(date) => date.on(today)
    else => none
  }
}

pub spec fn values_in(comparison: Comparison) -> [Value] {
  match comparison {
    :equals(value) | :ordered(_, value) => [value]
    :one_of(values) => values
    :between(low, high) => [low, high]
    :search(_, _) => []
  }
}

pub spec fn is_fixed(comparison: Comparison) -> Bool {
  every value in values_in(comparison) { value is not :moving(_) }
}

pub spec fn has_only_fixed_dates(condition: Condition) -> Bool {
  match condition {
    :test(test) => is_fixed(test.comparison)
    :not(inner) => has_only_fixed_dates(inner)
    :all(parts) | :any(parts) => parts.all(part => has_only_fixed_dates(part))
  }
}

pub spec fn has_date_outside_calendar(condition: Condition, today: Date) -> Bool {
  match condition {
    :test(test) => leaves_calendar(test.comparison, today)
    :not(inner) => has_date_outside_calendar(inner, today)
    :all(parts) | :any(parts) => parts.any(part => has_date_outside_calendar(part, today))
  }
}

pub spec fn leaves_calendar(comparison: Comparison, today: Date) -> Bool {
  any value in values_in(comparison) { value is :moving(date) and date.on(today) is none }
}
