// Follows the advice that a doubtful date is refused with.

import conditions { Order, Refusal, parse }
import ./helpers/answers { answer, mended }
import ./helpers/builders { day }
import ./helpers/phrasebook { date_limits, number_limits, signs }
import ./helpers/records { admits_day }
import ./helpers/vocabularies { diary }

// Each # is a test of the created date, without its subject and verb.
const settings: List<Text> = [
  "created is #",
  "created #",
  "created is not #",
  "verified and created is (#)",
  "created is today or #",
  "created is after 2027-01-01 and #",
  "created is either # or before 2027-01-01",
  "created is # unless status is closed",
]

fn check_advice(test: Str) {
  for setting in settings {
    sentence = setting.replace("#", test)
    offers = mended(diary, sentence)
    expect (sentence, offers.size) == (sentence, 2)
    expect parse(diary, offers[0]).condition != parse(diary, offers[1]).condition
  }
}

test "a period where one day is needed is refused, and its start or its end will do" {
  test = each(
    "before #",
    "on or after #",
    "on #",
    "exactly #",
    ">= #",
    "between # and today",
    "from 2027-01-01 to #",
    "one of #, today",
    "in (#, today)",
    "in (today, #)",
    "any of (today or #)",
  ).replace("#", "this month")

  expect parse(diary, "created is {test}") fails Refusal {
    problem: :needs_one_day(_),
    found: "this month",
    ..,
  }

  check_advice(test)
}

test "so is a period before an ending" {
  expect mended(diary, "created is {each("", "in ")}next week or later")
    == ["created is the start of next week or later", "created is the end of next week or later"]
}

test "a distance that might reach past today is refused, and either phrase will do" {
  (limit, order) = each(number_limits.filter(row => row.1 is :less | :at_most))
  (date, window, limits) = each(
    ("30 days ago", "in the last 30 days", ["after", "on or after"]),
    ("a day ago", "in the last day", ["after", "on or after"]),
    ("2 weeks from now", "in the next 2 weeks", ["before", "on or before"]),
  )

  test = limit.replace("#", date)
  expect parse(diary, "created is {test}") fails Refusal { problem: :unclear_side(_, _), .. }
  expect mended(diary, "created is {test}").map(sentence => answer(diary, sentence)) == [
    answer(diary, "created is {limits[if order == :less { 0 } else { 1 }]} {date}"),
    answer(diary, "created is {window}"),
  ]

  check_advice(test)
}

test "a sign before ago is refused, and either phrase will do" {
  test = each(signs).0.replace("#", each("30 days ago", "a day ago", "1 year ago"))
  expect parse(diary, "created {test}") fails Refusal { problem: :unclear_sign(_, _), .. }
  check_advice(test)
}

test "an in or a within before a count is refused, and either phrase will do" {
  test = "{each("in", "within")} {each("3 days", "a week")}{each("", " ago", " from now")}"
  expect parse(diary, "created is {test}") fails Refusal { problem: :unclear_days(_, _), .. }
  check_advice(test)
}

test "so is one with an ending, which the phrase replaces" {
  (test, phrases): (Str, List<Text>) = each(
    ("in 3 days or more", ["on or after 3 days from now"]),
    ("in 3 days or later", ["on or after 3 days from now"]),
    ("in 3 days or less", ["in the next 3 days", "on or before 3 days from now"]),
    ("within 3 days or less", ["in the next 3 days", "in the last 3 days"]),
    ("within 3 days or more", ["on or after 3 days from now", "on or before 3 days ago"]),
    ("within 3 days ago or less", ["in the last 3 days", "on or after 3 days ago"]),
    ("in 3 days ago or earlier", ["on or before 3 days ago"]),
  )

  for setting in settings {
    offers = mended(diary, setting.replace("#", test))
    expect offers == phrases.map(phrase => setting.replace("#", phrase))
    for offer in offers { expect parse(diary, offer) succeeds }
  }
}

test answer {
  diary, "created is less than 30 days ago" => "It isn't clear whether “less than 30 days ago” includes days on the other side of today. Write “after 30 days ago” if it does, or else “in the last 30 days”, which includes both of its ends."
  diary, "created > 30 days ago"            => "“> 30 days ago” might compare dates, or how long ago they were. Write “after 30 days ago” or “before 30 days ago”."
  diary, "created <= 30 days ago"           => "“<= 30 days ago” might compare dates, or how long ago they were. Write “on or before 30 days ago” or “on or after 30 days ago”."
  diary, "due date is in 3 days"            => "It isn't clear which days “in 3 days” means. Write “in the next 3 days” or “exactly 3 days from now”."
  diary, "due date within 3 days"           => "It isn't clear which days “within 3 days” means. Write “in the next 3 days” or “in the last 3 days”."
  diary, "created within a day ago"         => "It isn't clear which days “within a day ago” means. Write “in the last 1 day” or “on or after 1 day ago”."
}

test "an in can start a list of counted dates, but a within can't" {
  expect answer(diary, "due date is in 3 days ago or today")
    == "due date is one of (3 days ago, today)"
  expect mended(diary, "due date is within 3 days ago or today")
    == ["due date is in the last 3 days or today", "due date is on or after 3 days ago or today"]
}

test "no phrase is offered with a count that isn't allowed" {
  test = each("less than 1000 days ago", "> 0 days ago", "in 1000 days", "within 1.5 days")
  expect parse(diary, "created {test}") fails Refusal { problem: :unsuitable_count, .. }
}

test "an or more isn't offered its opposite, and an or less keeps both sides of today" {
  expect mended(diary, "due date is in 3 days or {each("more", "later")}")
    == ["due date is on or after 3 days from now"]
  expect mended(diary, "created within 30 days or less")
    == ["created in the next 30 days", "created in the last 30 days"]
}

// These are counts of days after today.
const sample_days = [-9, -3, -1, 0, 1, 3, 9]

fn days_let_in(sentence: Str) -> List<Int> {
  sample_days.filter(count => {
    date = day("2027-01-09").plus_days(count) else panic("that's a date")
    admits_day(sentence, "{date}")
  })
}

// Returns each thing that a limit of 3 days could mean, on one side of today, which is 1 or -1.
fn meanings_of(order: Order, side: Int) -> List<List<Int>> {
  if order == :at_least { return [sample_days.filter(count => count * side >= 3)] }
  [
    sample_days.filter(count => count * side <= 3),
    sample_days.filter(count => 0 <= count * side <= 3),
  ]
}

test "each phrase that's offered for a count of days is something that the words could mean" {
  (words, sides): (Str, List<Int>) = each(
    ("in 3 days", [1]),
    ("in 3 days from now", [1]),
    ("in 3 days ago", [-1]),
    ("within 3 days", [1, -1]),
    ("within 3 days from now", [1]),
    ("within 3 days ago", [-1]),
  )

  endings = (number_limits + date_limits).filter(row => row.0.starts_with("#"))
  (ending, order) = each(endings + [("#", Order.at_most)])
  is_of_dates = date_limits.has((ending, order))
  var meanings = sides.flat_map(side => {
    // A later day in the past is a nearer one.
    turned: Order = if order == :at_least { :at_most } else { :at_least }
    meanings_of(if is_of_dates and side == -1 { turned } else { order }, side)
  })

  if ending == "#" and words.starts_with("in") { meanings.push([3 * sides[0]]) }
  test = ending.replace("#", words)
  offers = mended(diary, "created is {test}").map(sentence => days_let_in(sentence))
  expect not offers.is_empty()
  expect offers.filter(days => not meanings.has(days)) == []

  // Each side that the words could be about is offered, and a "not" covers each phrase.
  for side in sides { expect is_of_dates or offers.any(days => days.has(3 * side)) }
  expect mended(diary, "created is not {test}").map(sentence => days_let_in(sentence))
    == offers.map(days => sample_days.filter(count => not days.has(count)))
}
