// Periods that are joined by "and", where "or" is likely to be meant.

import conditions { Refusal, Span, parse }
import ./helpers/answers { answer, pinned }
import ./helpers/records { admits_day }
import ./helpers/vocabularies { diary }

test "two periods with only an and between them are refused" {
  message = answer(
    diary,
    each(
      "created in last month and this month",
      "created in last month and in this month",
      "due date is in last week, this week and next week",
      "due date is this week, next week and verified",
      "due date in the last 7 days and in the next 7 days",
      "due date is today and next week",
    ),
  )

  expect message.contains(`Write "or"`) and message.contains("repeat the field's name")
}

test pinned {
  diary, "created in last month or this month"              => "created is between 2026-12-01 and 2026-12-31 inclusive or created is between 2027-01-01 and 2027-01-31 inclusive"
  diary, "due date is this year and due date is last month" => "due date is between 2027-01-01 and 2027-12-31 inclusive and due date is between 2026-12-01 and 2026-12-31 inclusive"
  diary, "due date is both in this year and in last month"  => "due date is between 2027-01-01 and 2027-12-31 inclusive and due date is between 2026-12-01 and 2026-12-31 inclusive"
  diary, "due date is in this year but not this month"      => "due date is between 2027-01-01 and 2027-12-31 inclusive and due date is not between 2027-01-01 and 2027-01-31 inclusive"
  diary, "due date is in this year and not in this month"   => "due date is between 2027-01-01 and 2027-12-31 inclusive and due date is not between 2027-01-01 and 2027-01-31 inclusive"
  diary, "due date is after today and next week"            => "due date is after 2027-01-09 and due date is between 2027-01-11 and 2027-01-17 inclusive"
}

// Each kind of date and timeframe, with a day that only it has.
const days: List<(Text, Text)> = [
  ("tomorrow", "2027-01-10"),
  ("2027-06-01", "2027-06-01"),
  ("last month", "2026-12-15"),
  ("in next year", "2028-03-01"),
  ("within the last 3 days", "2027-01-07"),
  ("between 2 and 3 weeks from now", "2027-01-25"),
  ("from 2 to 3 years ago inclusive", "2024-06-01"),
]

// Each # is a run of those.
const settings: List<Text> = [
  "created #",
  "created is on #",
  "created is either #",
  "created is one of #",
  "created is (#)",
  "created is # and verified",
  "created is # but verified",
  "verified and created is #",
  "both verified and created is #",
]

const links = [",", "and", ", and", "or"]

test "a run of dates and timeframes is refused, or lets in the days of each" {
  (setting, first, second) = (each(settings), each(days), each(days))
  if first == second { return }
  runs = links.flat_map(link => {
    start = "{first.0} {link} {second.0}"
    [start] + links.map(last => "{start} {last} next month")
  })

  for run in runs {
    sentence = setting.replace("#", run)
    _ = parse(diary, sentence) catch _ { continue }
    wanted = [first.1, second.1] + if run.ends_with("next month") { ["2027-02-15"] } else { [] }
    expect (sentence, wanted.filter(date => not admits_day(sentence, date))) == (sentence, [])
  }
}

test "either way to follow the advice is accepted" {
  (first, second) = (each(days).0, each(days[2..]).0)
  expect parse(diary, "created is {first} and {second}") fails Refusal {
    problem: :joined_periods,
    found: "and",
    ..,
  }

  for joiner in ["or", "and created", "and created is"] {
    expect parse(diary, "created is {first} {joiner} {second}")
      == parse(diary, "created is {first} {joiner.cut(' ').0} created is {second}")
  }
}

test "a comma is only blamed if there's no and between the periods" {
  (test, found) = each(
    ("last week, this week and next week", "and"),
    ("today, this week and next week", "and"),
    ("this week, next week and verified", ","),
    ("this week, next week but not today", ","),
  )

  expect answer(diary, "created is {test}").starts_with("This “{found}” asks for one day")
}

test "of several commas between periods, the last is blamed" {
  expect parse(diary, "due date is last week, this week, next week and verified") fails Refusal {
    problem: :joined_periods,
    span: Span { start: 32, end: 33 },
    found: ",",
  }
}

test "a word or a bracket that shows what's meant keeps the and" {
  (test, first) = each(
    ("this year and is #", "this year"),
    ("this year and it is #", "this year"),
    ("this year but #", "this year"),
    ("this year, but #", "this year"),
    ("this year and (#)", "this year"),
    ("(this year) and #", "this year"),
    ("in (today, tomorrow) and #", "today or tomorrow"),
    ("both this year and #", "this year"),
    ("both this year, this month and #", "both this year and this month"),
    ("neither today nor tomorrow and #", "not today or tomorrow"),
    ("between today and tomorrow and #", "from today to tomorrow"),
    ("today or later and #", "on or after today"),
  )

  (timeframe, _) = each(days[2..])
  expect parse(diary, "created is {test.replace("#", timeframe)}")
    == parse(diary, "(created is {first}) and created is {timeframe}")
}

expect parse(diary, "both created is this year and this month") succeeds
expect parse(diary, "created is this year and between today and tomorrow") succeeds

test "a both doesn't reach into a bracket or out of one" {
  test = each("both this year and (#)", "(both this year and this month) or (#)")
  expect parse(diary, "created is {test.replace("#", "this week and next week")}") fails Refusal {
    problem: :joined_periods,
    ..,
  }
}
