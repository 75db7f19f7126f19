// A period after `the start of …` or `the end of …`, which it might share.

import conditions { Field, Refusal, parse }
import ./helpers/answers { answer, mended, outcome, pinned }
import ./helpers/phrasebook { date_limits, signs }
import ./helpers/records { admits_day }
import ./helpers/vocabularies { declare, diary }

test answer {
  diary, "due date is the end of this month or next month"            => "It isn't clear whether “next month” means a whole period, or just one end of it. Write “the end of next month” or “in next month”."
  diary, "due date is the end of this month or the end of next month" => "due date is one of (the end of this month, the end of next month)"
  diary, "due date is the end of this month or in next month"         => "due date is the end of this month or due date is between the start of next month and the end of next month inclusive"
  diary, "due date is not more than 30 days ago"                      => "due date is not before 30 days ago"
}

// Returns the words at fault, and the phrases that are offered in their place.
fn advice(test: Str) -> Text {
  _ = parse(diary, "due date is {test}") catch refusal {
    if refusal.problem is :unclear_period(offers) { return "{refusal.found}: {offers.join(" / ")}" }
  }

  "none"
}

test advice {
  "before the end of this week or next week"         => "next week: before the end of next week / in next week"
  "neither the start of this month nor next month"   => "next month: the start of next month / in next month"
  "the end of last month, this month or next month"  => "this month or next month: the end of this month or the end of next month / in this month or in next month"
  "from today to the end of this year, or Next Year" => "Next Year: between today and the end of next year / in next year"
  "not the end of this week or next week"            => "next week: the end of next week / in next week"
  "not after the end of this week or next week"      => "next week: after the end of next week / in next week"
  "in (the end of this week, next week)"             => "next week: the end of next week"
  "the end of this week or next week or later"       => "next week: the end of next week"
  "the end of this week or next week or banana"      => "next week: on the end of next week / in next week"
}

test "periods are mended together across commas, but not across an and" {
  run = "the end of this week, next week, next month"
  expect advice(run)
    == "next week, next month: "
      + "the end of next week, the end of next month / in next week, in next month"
  expect pinned(diary, mended(diary, "due date is {run}")[0])
    == "due date is one of (2027-01-10, 2027-01-17, 2027-02-28)"
  expect advice("the end of this week, next week and next month")
    == "next week: the end of next week / in next week"
}

test "a period is still accepted if it has a word of its own, or follows no typed edge" {
  test = each(
    "this week or next week",
    "in this week, next week or next month",
    "today or next week",
    "the end of this week or is next week",
    "the end of this week or it is next week",
    "the end of this week or due date next week",
    "the end of this week or in the next week",
    "the end of this week or not next week",
    "the end of this week, today or next week",
    "the end of this week or later or next year",
    "after the end of this week and next month",
    "(the end of this week) or next week",
    "between today and the end of this week inclusive or next month",
  )

  expect parse(diary, "due date is {test}") succeeds
}

// Each # is a typed edge, and each $ is a period.
const doubts: List<Text> = [
  "due date # or $",
  "due date is #, or $.",
  "due date is #,$ or $",
  "due date is #, $, $, or $",
  "due date is #, $ or after today",
  "due date is today or # or $ or verified",
  "due date is on # or $",
  "due date isn't # nor $",
  "due date is not (# or $)",
  "due date is either # or $",
  "verified and due date is either # or $ or in this week",
  "due date is neither # nor $",
  "due date is neither #, $ nor $",
  "due date is neither today nor # nor $",
  "due date is neither # nor $ nor after today",
  "due date is neither before # nor $",
  "either due date is # or $",
  "neither due date is # nor $",
  "due date is one of today and # or $",
  "due date in (#, $, $)",
  "due date is between 2027-01-01 and # or $",
  "due date is no later than # or $ or after today",
  "verified unless (due date is # or $)",
]

test "a period that might share an edge is refused, and each phrase that's offered is accepted" {
  (edge, period) =
    each(("the start of last year", "this week"), ("the end of this week", "next month"))
  limits = (date_limits + signs).filter(row => row.0.ends_with("#")).map(row => row.0)
  for doubt in doubts + limits.map(limit => "due date is {limit} or $") {
    sentence = doubt.replace("#", edge).replace("$", period)
    expect parse(diary, sentence) fails Refusal { problem: :unclear_period(_), .. }
    expect not mended(diary, sentence).is_empty()
    for offer in mended(diary, sentence) { expect parse(diary, offer) succeeds }
  }
}

fn filled(shape: Str) -> Text {
  shape.replace("#", "the end of this week").replace("$", "next week")
}

// Returns what becomes of each phrase that's offered.
fn outcomes(test: Str) -> Text {
  mended(diary, filled("due date is {test}"))
    .map(offer => outcome(diary, offer))
    .map(result => if result is :accepted(_) { "accepted" } else { result.in_brief() })
    .join(" / ")
}

// A phrase only says whether one day was meant, so these have another doubt to settle.
test outcomes {
  "#, $"                               => "accepted / unclear_comma"
  "#, $ and verified"                  => "accepted / unclear_comma"
  "one of #, $"                        => "accepted / unclear_comma"
  "on #, $ and verified"               => "unclear_comma / unclear_comma"
  "not # or $"                         => "accepted / unclear_not"
  "none of # or $"                     => "accepted / unclear_not"
  "after today but not # or $"         => "accepted / unclear_not"
  "not on # or $"                      => "unclear_not / unclear_not"
  "not from today to # or $"           => "unclear_not / unclear_not"
  "either not before # or $"           => "unclear_not / unclear_not"
  "neither today nor # or $"           => "unclear_not / unclear_not"
  "neither today nor #, $ or verified" => "accepted / limit_in_negated_list"
  "not # or $ or created is # or $"    => "unclear_period / unclear_not"
  "# or $ and this year"               => "joined_periods / joined_periods"
}

test "a bracket then settles the not" {
  (test, meant) = each(
    ("# or $", "one of (#, the end of $)"),
    ("on # or $", "on # or on the end of $"),
    ("before # or $", "before # or before the end of $"),
  )

  settled = mended(diary, filled("due date is not {test}"))
    .map(offer => parse(diary, offer.replace("not ", "not (") + ")"))
  expect settled == [meant, test.replace("$", "in $")].map(
    words => parse(diary, filled("not (due date is {words})"))
  )
}

test "the phrase for one day keeps the comparison" {
  (limit, _) = each((date_limits + signs).filter(row => row.0.ends_with("#")))
  (first, second) =
    (limit.replace("#", "the end of this week"), limit.replace("#", "the end of next week"))
  expect parse(diary, mended(diary, "due date is {first} or next week")[0])
    == parse(diary, "due date is {first} or due date is {second}")
}

test "a whole period is a test of its own, so a mixture with it is still shown both ways" {
  [day, period] = mended(
    diary,
    each(
      "due date is after today but is the end of this week or next week",
      "due date is the end of this week or next week and verified",
    ),
  ) else panic("both are offered")

  expect parse(diary, day) succeeds
  expect parse(diary, period) fails Refusal { problem: :ambiguous(_, _), .. }
}

test "a sentence with two doubts is mended in two steps" {
  sentence = each(
    "due date is the end of this week or next week or created is the end of last year or this year",
    "due date is before this week or next week",
  )

  expect parse(diary, each(mended(diary, each(mended(diary, sentence))))) succeeds
}

test "a field that's named like a period is still that field" {
  fields = diary.fields + [Field { key: "next month", kind: :flag }]
  restatement = "due date is the end of this month or next month is true"
  expect answer(declare(fields), restatement) == restatement
  expect answer(declare(fields), "due date is the end of this month or next month") == restatement
}

test "a phrase for the whole period leaves a not or a comma in doubt" {
  negated = "not the end of this month or next month"
  expect advice(negated) == "next month: the end of next month / in next month"
  expect pinned(diary, mended(diary, "due date is {negated}")[0])
    == "due date is neither 2027-01-31 nor 2027-02-28"
  expect parse(diary, mended(diary, "due date is {negated}")[1]) fails Refusal {
    problem: :unclear_not,
    ..,
  }

  listed = "the end of this week, next week and verified"
  expect advice(listed) == "next week: the end of next week / in next week"
  expect parse(diary, mended(diary, "due date is {listed}")[1]) fails Refusal {
    problem: :unclear_comma,
    ..,
  }
}

test "no phrase lets in a day that was being kept out" {
  (test, date) = each(
    ("not on the end of this week or next week", "2027-01-10"),
    ("none of the end of this week or next week", "2027-01-10"),
    ("none of the end of this week or next week", "2027-01-17"),
    ("not before the end of this week or next week", "2027-01-12"),
  )

  sentence = each(mended(diary, "due date is {test}"))
  is_admitted = admits_day(sentence, date) catch _ { false }
  expect not is_admitted
}

// Each # is the end of this week, and each $ is next week. What's in square brackets adds to the
// days that are let in, or else to those that are kept out.
const letting_in: List<Text> = [
  "due date is #[ or $]",
  "due date is #[, $] and verified",
  "due date is #[, $] or created is today",
  "due date is on #[ or $]",
  "due date is on #[, $] and verified",
  "due date is one of today, #[, $] and verified",
  "due date is before #[ or $]",
  "due date is no later than #[ or $]",
  "due date is from today to #[ or $]",
]

const keeping_out: List<Text> = [
  "due date is not #[ or $]",
  "due date is not #[, $] and verified",
  "due date isn't #[ nor $]",
  "due date != #[ or $ or $]",
  "due date is not on #[ or $]",
  "due date is not (on #[ or $])",
  "due date is not before #[ or $]",
  "due date is not after #[, $] and verified",
  "due date is not from today to #[ or $]",
  "due date is not in today, #[ or $]",
  "due date is none of #[ or $]",
  "due date is none of today and #[ or $]",
  "due date is neither today nor #[ or $]",
  "due date is neither today nor #[ nor $]",
  "due date is neither today nor before #[ nor $]",
  "not due date is #[ or $]",
]

test "a phrase that's offered never undoes what the words before it let in or keep out" {
  shape = each(letting_in + keeping_out)
  sentence = filled(shape)
  (start, rest) = sentence.cut('[')
  without = start + ((rest else "").cut(']').1 else "")
  offers = mended(diary, sentence.replace("[", "").replace("]", ""))
  expect not offers.is_empty()

  wanted = letting_in.has(shape)
  dates = List
    .filled_by(20, n => "2027-01-{(n + 1).zero_pad(2)}")
    .filter(date => admits_day(without, date) == wanted)
  for offer in offers {
    _ = parse(diary, offer) catch _ { continue }
    expect (offer, dates.filter(date => admits_day(offer, date) != wanted)) == (offer, [])
  }
}
