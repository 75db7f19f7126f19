import conditions { Refusal, parse }
import ./helpers/answers { answer, pinned }
import ./helpers/phrasebook { date_limits, signs }
import ./helpers/vocabularies { diary }

test answer {
  diary, "due date is before today unless status is closed" => `due date is before today and status is not "closed"`
  diary, "due date is a day ago, today or 2 week from now"  => "due date is one of (yesterday, today, 2 weeks from now)"
  diary, "created is from 2027-01-01 to today"              => "created is between 2027-01-01 and today inclusive"
  diary, "created is 1 days from now"                       => "created is tomorrow"
  diary, "created is 7 day ago"                             => "created is 7 days ago"
  diary, "created is A Year Ago."                           => "created is 1 year ago"
  diary, "created in (2027-01-01,3 days ago,today)"         => "created is one of (2027-01-01, 3 days ago, today)"
  diary, "created is the end of next year or earlier"       => "created is on or before the end of next year"
  diary, "created is 1000 days ago"                         => "A count of days, weeks, months or years has to be a whole number from 1 to 999, but found “1000”."
  diary, "age is today"                                     => "A value for age has to be a whole number, but found “today”."
}

test "a date with an ending isn't one of a neither's values" {
  sentence = "due date is neither yesterday nor tomorrow or later"
  expect answer(diary, sentence)
    == "not (due date is yesterday or due date is on or after tomorrow)"
  expect pinned(diary, sentence)
    == "not (due date is 2027-01-08 or due date is on or after 2027-01-10)"
}

// Each # is a date. Some of these are refused.
const places: List<Text> = [
  "is #",
  "is on #",
  "is exactly #",
  "= #",
  "!= #",
  "is not #",
  "is (#)",
  "is # and verified",
  "is # or #",
  "is #, 2027-01-01 or #",
  "is not # or #",
  "is either # or #",
  "is neither # nor #",
  "is one of # and #",
  "in (#, #)",
  "in #, #",
  "is none of (#,#)",
  "is between # and #",
  "is not from # to # inclusive",
  "is between 2027-01-01 and #",
  "is after # but not #",
  "is either before # or after #",
  "is # or # or later",
  "is before # or #",
  "is # and #",
  "is not # or after #",
  "is one of # and # or later",
  "is no later than # or after #",
]

test "a moving date is read wherever a fixed one is, and refused wherever one is" {
  date = each("today", "3 weeks ago", "1 month from now", "the start of last year")
  limits = (date_limits + signs.filter(_ => not date.ends_with("ago"))).map(row => "is {row.0}")
  for place in places + limits {
    sentence = "created {place}"
    fixed = answer(diary, sentence.replace("#", "2030-05-05"))
    expect answer(diary, sentence.replace("#", date)) == fixed.replace("2030-05-05", date)
  }
}

test "a count is a whole number from 1 to 999" {
  count = each("0", "-3", "1.5", "1000", "1,000", "9".repeat(30))
  sentence = each("created is #", "created is today or #", "created is between # and today")
  expect parse(diary, sentence.replace("#", "{count} days ago")) fails Refusal {
    problem: :unsuitable_count,
    ..,
  }
}

test "part of a moving date isn't one" {
  date = each(
    "3 days",
    "days ago",
    "3 ago",
    "3 days from",
    "three days ago",
    "'3' days ago",
    "'today'",
    "now",
    "the start of",
    "start of this week",
    "the end of this day",
    "the end of next weeks",
    "the end of the month",
    "the end of past month",
  )

  expect parse(diary, "created is {date}") fails Refusal { problem: :unsuitable_value(_), .. }
}

// From earliest to latest. Those in one row count as the same day.
const rough_order: List<List<Text>> = [
  ["366 days ago"],
  ["a year ago", "365 days ago"],
  ["52 weeks ago"],
  ["12 months ago", "360 days ago"],
  ["a month ago", "30 days ago"],
  ["a week ago", "7 days ago"],
  ["3 days ago"],
  ["yesterday"],
  ["today"],
  ["tomorrow", "1 day from now"],
  ["29 days from now"],
  ["a month from now", "30 days from now"],
  ["31 days from now"],
  ["a year from now", "365 days from now"],
]

test "a range with both ends counted from today is refused if it's backwards" {
  (first, second) = (each(0..rough_order.size), each(0..rough_order.size))
  range = "created is between {each(rough_order[first])} and {each(rough_order[second])}"
  if first <= second {
    expect parse(diary, range) succeeds
  } else {
    expect parse(diary, range) fails Refusal { problem: :reversed_range, .. }
  }
}

test "any other range with a moving end is accepted" {
  (low, high) = each(
    ("9999-12-31", "today"),
    ("today", "0000-01-01"),
    ("the end of next year", "the start of last year"),
    ("the start of next week", "yesterday"),
    ("9 years from now", "the end of this week"),
  )

  expect answer(diary, "created from {low} to {high}")
    == "created is between {low} and {high} inclusive"
}
