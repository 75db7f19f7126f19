import conditions { Refusal }
import ./diary { answer, parse, pinned }
import ./phrasebook { number_limits }

test answer {
  "created is over 90 days ago"           => "created is before 90 days ago"
  "due date is at least 2 weeks from now" => "due date is on or after 2 weeks from now"
  "created more than a day ago"           => "created is before yesterday"
  "created is not more than 30 days ago"  => "created is not before 30 days ago"
  "created > yesterday"                   => "created is after yesterday"
  "created < 3 days from now"             => "created is before 3 days from now"
}

expect pinned("created is over 90 days ago") == "created is before 2026-10-11"

test "each way to say more than or at least reaches away from today" {
  (limit, order) = each(number_limits.filter(row => row.1 is :greater | :at_least))
  (date, side) = each(("30 days ago", "before"), ("2 years from now", "after"))
  meant = if order == :greater { side } else { "on or {side}" }
  expect answer("created is {limit.replace("#", date)}") == "created is {meant} {date}"
}

test "a number's limit needs a date with a count" {
  test = each(number_limits).0.replace("#", each("today", "yesterday", "the end of last week"))
  expect parse("created is {test}") fails Refusal { problem: :unsuitable_comparison(_), .. }
}

test "the no of a distance might be carried too" {
  expect parse("created is no less than 30 days ago or over 60 days from now") fails Refusal {
    problem: :unclear_not,
    found: "no",
    ..,
  }
}

expect parse("age is more than 30 days ago") fails Refusal { found: "days", .. }

test "a distance in other words is shown one that works" {
  limit = answer("created is more than {each("30 days old", "two weeks ago")}")
  expect limit.contains("more than 30 days ago") and not limit.contains("can't be used")

  date = answer("due date is {each("two weeks from now", "3 days from today")}")
  expect date.contains("2 weeks from now") and date.contains("2027-03-31")
}
