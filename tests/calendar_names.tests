// Fields and choices whose names are the words of moving dates.

import conditions { Field, Kind, Limits, Vocabulary, choices, parse }
import ./helpers/answers { answer }
import ./helpers/builders { day }
import ./helpers/vocabularies { declare, diary }

const clashing = declare(
  diary.fields + [
    Field { key: "today", kind: :flag },
    Field { key: "yesterday", kind: :flag },
    Field { key: "next", kind: :text },
    Field { key: "month", kind: :number(Limits {}) },
    Field { key: "delivery", kind: choices(["today", "next week"]) },
  ]
)

test answer {
  clashing, "due date is today or next week"                   => "due date is today or due date is between the start of next week and the end of next week inclusive"
  clashing, "due date is 2027-01-01 or today"                  => "due date is 2027-01-01 or today is true"
  clashing, "delivery is next week"                            => `delivery is "next week"`
  clashing, "due date is today"                                => "due date is today"
  clashing, "due date is tomorrow or today"                    => "due date is tomorrow or today is true"
  clashing, "due date is today or tomorrow"                    => "due date is one of (today, tomorrow)"
  clashing, "due date is either today or tomorrow"             => "due date is one of (today, tomorrow)"
  clashing, "due date is not tomorrow or a day ago"            => "due date is neither tomorrow nor yesterday"
  clashing, "due date is tomorrow or a month ago"              => "due date is one of (tomorrow, 1 month ago)"
  clashing, "created is today and neither today nor yesterday" => "created is today and not (today is true or yesterday is true)"
}

test "a nor before a flag still belongs to the neither that it did" {
  list = "created is neither 2027-01-01 nor 2027-01-02"
  expect answer(clashing, "neither {list} nor today") == "not ({list} or today is true)"
  expect answer(clashing, "{list} nor today") == "{list} nor today"
}

test "a restatement with a moving date keeps its meaning, whatever field is added" {
  date = each("today", "3 days ago", "the end of this week")
  name = each(date, date.words().first() else "", "{date} or age", "{date} nor {date}")
  kind = each(Kind.flag, Kind.date, Kind.text)
  vocabulary = Vocabulary.new(diary.fields + [Field { key: name, kind }]) catch _ {
    expect name == "3"
    return
  }

  for shape in [
    "is #",
    "is not before #",
    "is between # and # inclusive",
    "is one of (#, #)",
    "is one of (2027-01-01, #, #)",
    "is neither # nor #",
    "is neither 2027-01-01 nor #",
    "is neither 2027-01-01 nor 2027-01-02 nor #",
  ] {
    test = "created {shape.replace("#", date)}"
    for restatement in [test, "{test} or age is 5", "not ({test} and {test})"] {
      reading = parse(diary, restatement)
      expect reading.restatement == restatement
      expect parse(vocabulary, restatement) == reading
    }
  }
}

test "a choice that's named like a moving date pins to itself" {
  vocabulary = Vocabulary.new([Field { key: "delivery", kind: choices(["today", "next week"]) }])
  reading = parse(vocabulary, "delivery is {each("today", "next week")}")
  expect conditions.pin(vocabulary, reading.condition, day("2027-01-09")) == reading
}

test "a name that reads as a date field and a moving date keeps its meaning" {
  fields = [
    Field { key: "due", kind: :date },
    Field { key: "signed and sealed", kind: :date },
    Field { key: "signed", kind: :flag },
    Field { key: "sealed today", kind: :flag },
    Field { key: "due today", kind: :flag },
    Field { key: "state", kind: choices(["late", "due tomorrow"]) },
  ]

  expect answer(declare(fields), "due today") == "due today is true"
  expect answer(declare(fields), "due tomorrow") == "due is tomorrow"
  expect answer(declare(fields), "signed and sealed today")
    == "signed is true and sealed today is true"
  expect answer(declare(fields), "state is late or due tomorrow")
    == `state is one of ("late", "due tomorrow")`
}
