import conditions { MovingDate, OutsideCalendar, Period, Unit, parse }
import time { Date }
import ./helpers/answers { pin_on, pinned }
import ./helpers/builders { day }
import ./helpers/phrasebook
import ./helpers/vocabularies { diary, sample }

test pinned {
  diary, "due date is before today unless status is closed"  => `due date is before 2027-01-09 and status is not "closed"`
  diary, "due date is a day ago, today or 2 week from now"   => "due date is one of (2027-01-08, 2027-01-09, 2027-01-23)"
  diary, "created is from 2027-01-01 to today"               => "created is between 2027-01-01 and 2027-01-09 inclusive"
  diary, "created is from 2027-01-09 to today"               => "created is between 2027-01-09 and 2027-01-09 inclusive"
  diary, "created is not today or 2027-01-09"                => "created is neither 2027-01-09 nor 2027-01-09"
  diary, "not (verified or (age is 5 and created is today))" => "not (verified is true or (age is 5 and created is 2027-01-09))"
}

fn falls_on(date: Str, today: Str) -> Text {
  reading = pin_on(diary, "created is {date}", today) catch error { return "{error}" }
  reading.restatement.trim_prefix("created is ")
}

test falls_on {
  "1 month ago", "2027-03-31"            => "2027-02-28"
  "2 months ago", "2027-03-31"           => "2027-01-31"
  "a year from now", "2028-02-29"        => "2029-02-28"
  "the end of next month", "2028-01-31"  => "2028-02-29"
  "the start of this week", "2027-01-10" => "2027-01-04"
  "the start of this week", "2027-01-11" => "2027-01-11"
  "the end of this week", "0000-01-01"   => "0000-01-02"
  "tomorrow", "9999-12-31"               => "On 9999-12-31, “tomorrow” would fall outside the years 0000 to 9999."
}

test "a date outside the calendar fails, wherever it stands" {
  (date, today) = each(
    ("tomorrow", "9999-12-31"),
    ("the end of this week", "9999-12-31"),
    ("the start of this week", "0000-01-02"),
    ("999 years ago", "0998-12-31"),
  )

  test = each("is #", "is 2027-01-01 or #", "is not after #", "from 2027-01-01 to #")
  expect pin_on(
    diary,
    "verified or created {test.replace("#", date)}",
    today,
  ) fails OutsideCalendar { .. }
}

test "a condition with no moving date pins to itself" {
  sentence = each(
    phrasebook.others.map(row => row.0)
      + ["name contains 'today'", "signup is between 0000-01-01 and 9999-12-31"]
  )

  reading = parse(sample, sentence)
  today = day(each("0000-01-01", "9999-12-31"))
  expect conditions.pin(sample, reading.condition, today) == reading
}

test "a range that's backwards on the day becomes a test that no date passes" {
  negation = each("", "not ")
  reading = pin_on(diary, "created is {negation}from 2027-01-01 to today", "2026-12-01")
  expect reading.restatement == "created is {negation}before 0000-01-01"
  expect parse(diary, reading.restatement) == reading

  // This is in order by the rough count of days, but February is short.
  expect pin_on(diary, "created from 1 month ago to 30 days ago", "2027-03-01").restatement
    == "created is before 0000-01-01"
}

test "the deepest condition can be pinned, even when its range is backwards" {
  reading = pin_on(diary, "not ".repeat(50) + "created is from 2027-01-01 to today", "2026-12-01")
  expect parse(diary, reading.restatement) == reading
}

// A slow model of the calendar, which walks a day or a month at a time. Its years have no limit.
data Day { year: Int, month: Int, day: Int, weekday: Int }

fn length_of(year: Int, month: Int) -> Int {
  is_leap = year % 4 == 0 and (year % 100 != 0 or year % 400 == 0)
  [31, if is_leap { 29 } else { 28 }, 31, 30, 31, 30, 31, 31, 30, 31, 30, 31][month - 1]
}

// `by` is 1 or -1.
fn Day.step(edit self, by: Int) {
  @weekday = (@weekday + by + 6) % 7 + 1
  @day += by
  if 1 <= @day <= length_of(@year, @month) { return }
  @step_month(by)
  @day = if by > 0 { 1 } else { length_of(@year, @month) }
}

fn Day.step_month(edit self, by: Int) {
  @month += by
  if not (1 <= @month <= 12) {
    @year += by
    @month -= 12 * by
  }
}

fn Day.count(edit self, count: Int, unit: Unit, by: Int) {
  match unit {
    :day => for _ in 0..count { @step(by) }
    :week => for _ in 0..7 * count { @step(by) }
    :month => for _ in 0..count { @step_month(by) }
    :year => @year += count * by
  }

  @day = min(@day, length_of(@year, @month))
}

fn Day.starts(self, unit: Unit) -> Bool {
  if unit == :week { @weekday == 1 } else { @day == 1 and (unit == :month or @month == 1) }
}

fn Day.go_to_start(edit self, period: Period) {
  while not @starts(period.unit) { @step(-1) }
  if period.shift != :this {
    @go_to_other_start(period.unit, if period.shift == :next { 1 } else { -1 })
  }
}

fn Day.go_to_other_start(edit self, unit: Unit, by: Int) {
  @step(by)
  while not @starts(unit) { @step(by) }
}

fn walked(date: MovingDate, today: Date) -> Date? {
  var at = Day { year: today.year, month: today.month, day: today.day, weekday: today.weekday() }
  match date {
    :today => {}
    :ago(count, unit) => at.count(count, unit, -1)
    :from_now(count, unit) => at.count(count, unit, 1)
    :start_of(period) => at.go_to_start(period)
    :end_of(period) => {
      at.go_to_start(period)
      at.go_to_other_start(period.unit, 1)
      at.step(-1)
    }
  }

  Date.of(at.year, at.month, at.day)
}

fn check_against_model(date: MovingDate, today: Date) {
  actual = falls_on("{date}", "{today}")
  match walked(date, today) {
    some(expected) => expect actual == "{expected}"
    none => expect actual.ends_with("would fall outside the years 0000 to 9999.")
  }
}

test "a moving date falls where a walk through the calendar ends" (date: MovingDate, today: Date) {
  check_against_model(date, today)
}

test "so does each one, around leap days and the ends of the calendar" {
  (_, date) = each(phrasebook.moving_dates())
  first = day(each("0000-01-01", "1900-02-26", "2027-12-27", "2028-02-26", "9999-12-24"))
  for days in 0..8 {
    check_against_model(date, first.plus_days(days) else panic("that's a date"))
  }
}
