// Dates that move with the calendar, such as `30 days ago`.

import time { Date }
import ./days { falls_on }

// Yesterday is one day ago, and tomorrow is one day from now.
pub type MovingDate =
  | today
  | ago(Count, Unit)
  | from_now(Count, Unit)
  | start_of(Period)
  | end_of(Period)

pub const most_units = 999

pub type Count = Int where 1 <= it <= most_units

// `rough_days` is only for telling whether a range is backwards before the day is known.
pub table Unit | rough_days: Int {
  day          | 1
  week         | 7
  month        | 30
  year         | 365
}

pub type Direction = past | future

// How far a date is from today, and on which side. It prints as `1 day ago`, and not `yesterday`.
pub data Distance { count: Count, unit: Unit, direction: Direction }

pub fn Distance.date(self) -> MovingDate {
  match @direction {
    :past => :ago(@count, @unit)
    :future => :from_now(@count, @unit)
  }
}

pub fn Distance.length_text(self) -> Text {
  "{@count} {@unit.name}{if @count == 1 { "" } else { "s" }}"
}

pub Distance is Shown {
  fn text(self) -> Text {
    "{@length_text()} {if @direction == :past { "ago" } else { "from now" }}"
  }
}

// A week from Monday to Sunday, or a month or a year of the calendar.
pub data Period { shift: Shift, unit: Unit } where unit != :day

pub table Shift | periods: Int {
  last          | -1
  this          | 0
  next          | 1
}

// Returns about how many days after today this is, if it's counted from today.
internal fn MovingDate.rough_days(self) -> Int? {
  match self {
    :today => 0
    :ago(count, unit) => -count * unit.rough_days
    :from_now(count, unit) => count * unit.rough_days
    :start_of(_) | :end_of(_) => none
  }
}

// Returns the day that this falls on, or none if that's outside the years 0000 to 9999.
internal fn MovingDate.on(self, today: Date) -> Date? {
  claim if result is some(day) { falls_on(self, today, day) }
  claim every day: Date {
    if falls_on(self, today, day) { result == day }
  }

  match self {
    :today => today
    :ago(count, unit) => moved(today, -count, unit)
    :from_now(count, unit) => moved(today, count, unit)
    :start_of(period) => period.first_day(today)
    :end_of(period) => period.last_day(today)
  }
}

fn moved(date: Date, count: Int, unit: Unit) -> Date? {
  match unit {
    :day => date.plus_days(count)
    :week => date.plus_days(7 * count)
    :month => date.plus_months(count)
    :year => date.plus_months(12 * count)
  }
}

// A week's day is found in one step, since the calendar begins and ends in the middle of a week.
fn Period.first_day(self, today: Date) -> Date? {
  if @unit == :week {
    return today.plus_days(7 * @shift.periods + 1 - today.weekday())
  }

  inside = try moved(today, @shift.periods, @unit)
  Date.of(inside.year, if @unit == :year { 1 } else { inside.month }, 1)
}

fn Period.last_day(self, today: Date) -> Date? {
  if @unit == :week {
    return today.plus_days(7 * @shift.periods + 7 - today.weekday())
  }

  inside = try moved(today, @shift.periods, @unit)
  month = if @unit == :year { 12 } else { inside.month }
  Date.of(inside.year, month, time.days_in_month(inside.year, month))
}

MovingDate is Shown {
  fn text(self) -> Text {
    match self {
      :today => "today"
      :ago(1, :day) => "yesterday"
      :from_now(1, :day) => "tomorrow"
      :ago(count, unit) => Distance { count, unit, direction: :past }.text()
      :from_now(count, unit) => Distance { count, unit, direction: :future }.text()
      :start_of(period) => "the start of {period.shift.name} {period.unit.name}"
      :end_of(period) => "the end of {period.shift.name} {period.unit.name}"
    }
  }
}
