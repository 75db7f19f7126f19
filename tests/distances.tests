import conditions { Refusal, parse }
import ./helpers/answers { answer, pinned }
import ./helpers/phrasebook { date_limits, number_limits, signs }
import ./helpers/records { admits_day }
import ./helpers/vocabularies { diary }

test answer {
  diary, "created is over 90 days ago"           => "created is before 90 days ago"
  diary, "due date is at least 2 weeks from now" => "due date is on or after 2 weeks from now"
  diary, "created more than a day ago"           => "created is before yesterday"
  diary, "created is not more than 30 days ago"  => "created is not before 30 days ago"
  diary, "created > yesterday"                   => "created is after yesterday"
  diary, "created < 3 days from now"             => "created is before 3 days from now"
}

expect pinned(diary, "created is over 90 days ago") == "created is before 2026-10-11"

test "each way to say more than or at least reaches away from today" {
  (limit, order) = each(number_limits.filter(row => row.1 is :greater | :at_least))
  (date, side) = each(("30 days ago", "before"), ("2 years from now", "after"))
  meant = if order == :greater { side } else { "on or {side}" }
  expect answer(diary, "created is {limit.replace("#", date)}") == "created is {meant} {date}"
}

test "a number's limit needs a date with a count" {
  test = each(number_limits).0.replace("#", each("today", "yesterday", "the end of last week"))
  expect parse(diary, "created is {test}") fails Refusal { problem: :needs_distance(_, _), .. }
}

test "the no of a distance might be carried too" {
  expect parse(
    diary,
    "created is no less than 30 days ago or over 60 days from now",
  ) fails Refusal { problem: :unclear_not, found: "no", .. }
}

expect parse(diary, "age is more than 30 days ago") fails Refusal { found: "days", .. }

test "a distance in other words is shown one that works" {
  limit = answer(diary, "created is more than {each("30 days old", "two weeks ago")}")
  expect limit.contains("more than 30 days ago") and not limit.contains("can't be used")

  date = answer(diary, "due date is {each("two weeks from now", "3 days from today")}")
  expect date.contains("2 weeks from now") and date.contains("2027-03-31")
}

const values = [
  "5", "2027-03-31", "today", "30 days ago", "30 days old", "two weeks ago", "open", "true",
]

test "a comparison is only said not to suit a field if no value makes it work" {
  field = each("created", "age", "status", "verified")
  (limit, _) = each(number_limits + date_limits + signs)
  sentences = values.map(value => "{field} is {limit.replace("#", value)}")
  if sentences.any(sentence => answer(diary, sentence).contains("can't be used with")) {
    expect sentences.filter(sentence => is_accepted(sentence)) == []
  }
}

fn is_accepted(sentence: Str) -> Bool {
  _ = parse(diary, sentence) catch _ { return false }
  true
}

// Returns the phrases that a refusal gives as examples.
fn examples(sentence: Str) -> List<Text> {
  message = answer(diary, sentence)
  (_, rest) = message.cut_text("such as ")
  list = (rest else "").cut_text(", but ").0.cut('.').0.replace(" or ", ", ")
  list.split_text(", ").map(phrase => phrase.trim_prefix("“").trim_suffix("”"))
}

test "the dates that a refusal shows are accepted, and some of them move" {
  shown = examples(
    "created is {each("", "on ", "before ", "from today to ")}{each("two weeks ago", "5")}"
  ).map(date => "created is {date}")
  expect shown.all(sentence => is_accepted(sentence))
  expect shown.any(sentence => pinned(diary, sentence) == answer(diary, sentence))
  expect shown.any(sentence => pinned(diary, sentence) != answer(diary, sentence))
}

test "a limit with no distance is shown phrases that work, and that point the same way" {
  (limit, order) = each(number_limits)
  value = if limit.starts_with("#") {
    "today"
  } else {
    each("today", "30 days old", "two weeks ago")
  }

  shown = examples("created is {limit.replace("#", value)}").map(phrase => "created is {phrase}")
  expect shown.size == 2
  for at, (near, edge, far) in [
    ("2027-01-08", "2026-12-10", "2026-01-01"),
    ("2027-01-10", "2027-01-23", "2028-01-01"),
  ] {
    expect admits_day(shown[at], near) == (order is :less | :at_most)
    expect admits_day(shown[at], far) == (order is :greater | :at_least)
    expect admits_day(shown[at], edge) == (order != :greater)
  }
}
