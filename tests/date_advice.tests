// Follows the advice that a doubtful date is refused with.

import conditions { Refusal }
import ./diary { parse }

// Returns the sentence with each phrase that its refusal offers, in place of the words at fault.
fn mended(sentence: Str) -> List<Text> {
  _ = parse(sentence) catch refusal {
    (_, advice) = "{refusal}".cut_text(" Write “")
    offers = (advice else return []).split_text("“").map(part => part.cut_text("”").0)
    return offers.map(
      offer => sentence[..refusal.span.start] + offer + sentence[refusal.span.end..]
    )
  }

  []
}

// Each # is a test of the created date, without its subject and verb.
const settings: List<Text> = [
  "created is #",
  "created #",
  "created is not #",
  "verified and created is (#)",
  "created is today or #",
  "created is after 2027-01-01 and #",
  "created is either # or before 2027-01-01",
  "created is # unless status is closed",
]

fn check_advice(test: Str) {
  for setting in settings {
    sentence = setting.replace("#", test)
    offers = mended(sentence)
    expect (sentence, offers.size) == (sentence, 2)
    expect parse(offers[0]).condition != parse(offers[1]).condition
  }
}

test "a period where one day is needed is refused, and its start or its end will do" {
  test = each(
    "before #",
    "on or after #",
    "on #",
    "exactly #",
    ">= #",
    "between # and today",
    "from 2027-01-01 to #",
    "one of #, today",
    "in (#, today)",
    "in (today, #)",
    "any of (today or #)",
  ).replace("#", "this month")

  expect parse("created is {test}") fails Refusal {
    problem: :needs_one_day(_),
    found: "this month",
    ..,
  }

  check_advice(test)
}

test "so is a period before an ending" {
  expect mended("created is {each("", "in ")}next week or later")
    == ["created is the start of next week or later", "created is the end of next week or later"]
}
