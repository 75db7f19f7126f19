import conditions { Refusal, parse }
import ./helpers/answers { Outcome, answer, outcome, pinned }
import ./helpers/phrasebook
import ./helpers/vocabularies { diary }

test answer {
  diary, "created in the last 30 days and verified"    => "created is between 30 days ago and today inclusive and verified is true"
  diary, "due date is not within the next week"        => "due date is not between today and 1 week from now inclusive"
  diary, "created last month"                          => "created is between the start of last month and the end of last month inclusive"
  diary, "due date is between 30 and 60 days ago"      => "due date is between 60 days ago and 30 days ago inclusive"
  diary, "due date from 1 to 3 day from now inclusive" => "due date is between tomorrow and 3 days from now inclusive"
  diary, "due date between 2 and 2 years ago"          => "due date is between 2 years ago and 2 years ago inclusive"
  diary, "due date between 60 and 30 days ago"         => "A range has to have its lower end first, but found “60 and 30 days ago”."
  diary, "due date between 3 and 2 weeks from now"     => "A range has to have its lower end first, but found “3 and 2 weeks from now”."
  diary, "created is before this month"                => "One day is needed in place of “this month”. Write “the start of this month” or “the end of this month”."
}

test pinned {
  diary, "created in the last 30 days and verified" => "created is between 2026-12-10 and 2027-01-09 inclusive and verified is true"
  diary, "created last month"                       => "created is between 2026-12-01 and 2026-12-31 inclusive"
  diary, "created is in the last month"             => "created is between 2026-12-09 and 2027-01-09 inclusive"
  diary, "due date is this week or next week"       => "due date is between 2027-01-04 and 2027-01-10 inclusive or due date is between 2027-01-11 and 2027-01-17 inclusive"
  diary, "due date is between 30 and 60 days ago"   => "due date is between 2026-11-10 and 2026-12-10 inclusive"
}

test "a period runs from its start to its end" {
  (period, _) = each(phrasebook.periods())
  expect parse(diary, "created is {each("", "in")} {period}")
    == parse(diary, "created is between the start of {period} and the end of {period}")
}

test "a window reaches from today, and with no count it's one unit long" {
  (window, range) = each(phrasebook.windows)
  (unit, _) = each(phrasebook.time_units)
  (typed, count) = each(("", 1), ("a", 1), ("1", 1), ("999", 999))
  expect parse(diary, "created is {window} {typed} {unit}")
    == parse(diary, "created is between {range.replace("#", "{count} {unit}")}")
}

expect parse(diary, "due date is not this week or next week") fails Refusal {
  problem: :unclear_not,
  found: "not",
  ..,
}

expect parse(diary, "due date is this week or next week and verified") fails Refusal {
  problem: :ambiguous(_, _),
  ..,
}

test "a timeframe is accepted and refused just as its range is, unless and joins it to another" {
  (timeframe, range) = each(
    ("this week", "the start of this week and the end of this week"),
    ("in next year", "the start of next year and the end of next year"),
    ("within the past 3 days", "3 days ago and today"),
    ("in the next month", "today and a month from now"),
    ("between 2 and 3 weeks ago", "3 weeks ago and 2 weeks ago"),
  )

  first = each(
    "#",
    "not #",
    "(#)",
    "today",
    "not today",
    "today, tomorrow",
    "one of today",
    "either #",
    "neither #",
    "both #",
    "neither today nor tomorrow",
    "no later than today",
    "(today or created is today)",
  )

  for joiner in [",", "and", "or", "nor", "but not", "unless", "or is", "and it is not"] {
    for second in ["#", "today", "after today", "# and verified", "# or verified"] {
      sentence = "due date is {first} {joiner} {second}"
      as_range = outcome(diary, sentence.replace("#", "between {range}"))
      is_joined = match joiner {
        "and" => second.starts_with("#")
          and first is "#" | "today" | "today, tomorrow" | "either #" | "neither #"
        "," => second == "# and verified" and first == "#"
        else => false
      }

      expect (sentence, outcome(diary, sentence.replace("#", timeframe)))
        == (sentence, if is_joined { Outcome.refused(:joined_periods) } else { as_range })
    }
  }
}

test "a timeframe's count is checked" {
  timeframe =
    each("in the last # days", "between # and 5 days ago", "between 5 and # days from now")
  expect parse(diary, "created is {timeframe.replace("#", each("0", "1000"))}") fails Refusal {
    problem: :unsuitable_count,
    ..,
  }
}

test "only a date has a timeframe" {
  timeframe = each("this week", "in this week", "in the last 3 days", "between 1 and 2 days ago")
  expect parse(diary, "{each("age", "status", "verified")} is {timeframe}") fails _
}

test "words that are nearly a timeframe are refused" {
  timeframe = each(
    "within this month",
    "past month",
    "the last month",
    "this day",
    "in the last 3",
    "between 1 to 2 days ago",
    "between 1 and 2 days",
  )
  expect parse(diary, "created is {timeframe}") fails Refusal { problem: :unsuitable_value(_), .. }
}

test "a date field needs no is before a moving date or a timeframe" {
  test = each(
    "tomorrow",
    "3 days ago or today",
    "the end of this year or later",
    "last month",
    "within the next week",
    "1000 days ago",
  )
  sentence = each(
    "#",
    "verified or #",
    "status is open or #",
    "created is today, # and verified",
    "age is either 1 or over 5 and #",
  )
  expect answer(diary, sentence.replace("#", "due date {test}"))
    == answer(diary, sentence.replace("#", "due date is {test}"))
}

test "it's still needed before a fixed date, and after any other field" {
  expect parse(diary, each("created 2027-01-01", "age today", "status last week")) fails Refusal {
    problem: :expected(:comparison),
    ..,
  }
}
