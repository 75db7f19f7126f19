// Restatements that callers may have saved. Each has to go on meaning what it does here, so add to
// these, and don't change them to suit the parser.

import conditions { Condition, Field, Limits, Period, Value, Vocabulary, choices }
import ./helpers/builders { day, number, test_of }

// These are like the words that the grammar or the splitting of a sentence treats specially.
const flag_names: List<Text> = [
  "over",
  "no show",
  "today",
  "due tomorrow",
  "1,000 club",
  "sizes 1,2,3",
  "o‘ahu‘s",
  "2027-01-01,2027-01-02",
  "open 2027-01-01,2027-01-02,2027-01-03 only",
  "batch 7,2027-01-01",
]

const texts: List<Text> = ["the “big” “one”", "“Ann“", "‘a ‘b’", "2027-01-01,2027-01-02", "1,2,3"]

fn meaning(restatement: Str) -> Condition {
  vocabulary = Vocabulary.new(
    flag_names.map(key => Field { key, kind: :flag }) + [
      Field { key: "age", kind: :number(Limits {}) },
      Field { key: "price", kind: :number(Limits { unit: :before("$") }) },
      Field { key: "weight", kind: :number(Limits { unit: :after("lb.") }) },
      Field { key: "due", kind: :date },
      Field { key: "name", kind: :text },
      Field { key: "tag", kind: choices(texts.map(text => text[..])) },
    ]
  )

  conditions.parse(vocabulary, restatement).condition
}

fn saved_tests() -> List<(Text, Condition)> {
  (first, second) = (Value.date(day("2027-01-01")), Value.date(day("2027-01-02")))
  var saved: List<(Text, Condition)> = [
    ("age is 1000", test_of("age", :equals(number(1000)))),
    ("age is at least 18", test_of("age", :ordered(:at_least, number(18)))),
    ("age is not more than 65", :not(test_of("age", :ordered(:greater, number(65))))),
    ("age is between -1 and 2 inclusive", test_of("age", :between(number(-1), number(2)))),
    ("age is neither 1 nor 2", :not(test_of("age", :one_of([number(1), number(2)])))),
    ("due is on or before 2027-01-01", test_of("due", :ordered(:at_most, first))),
    ("due is one of (2027-01-01, 2027-01-02)", test_of("due", :one_of([first, second]))),
    ("due is neither 2027-01-01 nor 2027-01-02", :not(test_of("due", :one_of([first, second])))),
    (`name is "say ""hi"" now"`, test_of("name", :equals(:text(`say "hi" now`)))),
  ]

  today = Value.moving(:today)
  month_end = Value.moving(:end_of(Period { shift: :next, unit: :month }))
  saved.extend([
    ("due is before 2 weeks ago", test_of("due", :ordered(:less, :moving(:ago(2, :week))))),
    ("due is neither 2027-01-01 nor today", :not(test_of("due", :one_of([first, today])))),
    (
      "due is between today and the end of next month inclusive",
      test_of("due", :between(today, month_end)),
    ),
  ])

  saved.extend([
    ("price is less than $-5", test_of("price", :ordered(:less, number(-5)))),
    ("weight is neither 1 lb. nor 2 lb.", :not(test_of("weight", :one_of([number(1), number(2)])))),
    // This was saved before the field had a unit.
    ("price is one of (1, 2)", test_of("price", :one_of([number(1), number(2)]))),
  ])

  for name in flag_names {
    saved.push(("{name} is true", test_of(name, :equals(:flag(true)))))
  }

  for text in texts {
    saved.push(("name contains \"{text}\"", test_of("name", :search(:contains, text))))
    saved.push(("tag is \"{text}\"", test_of("tag", :equals(:choice(text)))))
  }

  saved
}

test "a saved restatement keeps its meaning, whichever test follows it" {
  (first, a) = each(saved_tests())
  expect meaning(first) == a
  for (second, b) in saved_tests() {
    expect meaning("{first} or {second}") == :any([a, b])
    expect meaning("not ({first} and {second})") == :not(:all([a, b]))
  }
}
