// Runs very large sentences and vocabularies through the built parser, and prints how long each
// takes. None should take much more than a second.

import conditions { Choice, Field, Limits, Vocabulary, choices }
import time { Date }

const count = 100_000
const today = Date { year: 2027, month: 1, day: 9 }

fn vocabulary() -> Vocabulary {
  var fields = List.filled_by(count, n => Field { key: "flag {n}", kind: :flag })
  fields.push(Field { key: "age", kind: :number(Limits {}) })
  fields.push(Field { key: "price", kind: :number(Limits { unit: :before("$") }) })
  fields.push(Field { key: "area", kind: :number(Limits { unit: :after("sq ft") }) })
  fields.push(Field { key: "due", kind: :date })
  fields.push(Field { key: "name", kind: :text })
  fields.push(Field { key: "state", kind: choices(["CA", "OR"]) })
  fields.push(Field {
    key: "town",
    kind: :choice(List.filled_by(count, n => Choice { key: "t{n}" })),
  })

  Vocabulary.new(fields)
}

fn outcome(declared: Vocabulary, sentence: Str) -> Str {
  _ = conditions.parse(declared, sentence) catch refusal {
    return match refusal.problem {
      :ambiguous(_, _) => "ambiguous"
      :too_deep => "too deep"
      else => "refused"
    }
  }

  "accepted"
}

fn main() -> u8 {
  declared = vocabulary()
  cases: List<(Text, Str)> = [
    ("age is over 1" + " and under 9".repeat(count), "accepted"),
    ("age is over 1" + ", under 9".repeat(count) + " or flag 7", "accepted"),
    (List.filled_by(count, n => "flag {n}").join(" or "), "accepted"),
    ("town is " + List.filled_by(count, n => "t{n}").join(", "), "accepted"),
    ("neither flag 1" + " nor flag 2".repeat(count), "accepted"),
    ("flag 1" + " or either flag 2 or flag 3".repeat(count / 2), "accepted"),
    ("name contains any of \"a\"" + ", \"b\"".repeat(count), "accepted"),
    ("name is \"" + "é\"\"".repeat(10 * count) + "\"", "accepted"),
    ("age is " + "9".repeat(10 * count), "accepted"),
    ("due is 2027-01-01" + ",2027-01-02".repeat(count), "accepted"),
    ("due is today" + ", 3 days ago".repeat(count), "accepted"),
    ("due is neither today" + " nor the end of next year".repeat(count), "accepted"),
    ("due this week" + " or in the last 3 days".repeat(count), "accepted"),
    ("age is over 1" + " and under 9".repeat(count) + " and due tomorrow", "accepted"),
    ("age is 0" + " or not neither 1 nor 2".repeat(count), "accepted"),
    ("price is $1" + ", -$2".repeat(count), "accepted"),
    ("area is over 1" + " and under 9 sq ft".repeat(count), "accepted"),
    ("area is neither 1" + " nor 2".repeat(count), "accepted"),
    ("price is $" + "9".repeat(10 * count), "accepted"),
    ("due is this week" + ", next week".repeat(count) + " or flag 7", "accepted"),
    ("due is both this year" + " and this month".repeat(count), "accepted"),
    ("state is CA" + ", OR".repeat(count), "accepted"),
    ("state is CA, OR" + " or OR".repeat(count), "accepted"),
    ("flag 1" + " and flag 2 or flag 3".repeat(count), "ambiguous"),
    ("flag 1" + " unless flag 2".repeat(count), "too deep"),
    ("(".repeat(count) + "flag 1" + ")".repeat(count), "too deep"),
    ("town is t1 or " + "not ".repeat(count) + "t2", "too deep"),
    ("town is " + "either ".repeat(count) + "t2", "refused"),
    ("town is neither " + List.filled_by(count, n => "t{n}").join(", "), "refused"),
    ("due is " + "either ".repeat(count) + "today", "refused"),
    ("due is " + "9".repeat(10 * count) + " days ago", "refused"),
    ("area is 1 or" + " sq".repeat(count) + " 2" + " m".repeat(count), "refused"),
    ("due is not before the end of this week" + " or next week".repeat(count), "refused"),
    ("due is today" + " or the end of this week or next week".repeat(count), "refused"),
    ("due is this week" + ", next week".repeat(count) + " and flag 7", "refused"),
    ("age is neither 1" + " nor 2".repeat(count) + " nor over 65", "refused"),
    ("age in (1" + ",2".repeat(10 * count) + ")", "refused"),
    ("name is " + "“a".repeat(10 * count), "refused"),
    ("x".repeat(10 * count), "refused"),
  ]

  var code: u8 = 0
  for (sentence, expected) in cases {
    start = Clock.monotonic()
    actual = outcome(declared, sentence)
    Console.print("{sentence.first_bytes(30)}…: {actual} in {Clock.monotonic() - start}")
    if actual != expected { code = 1 }
  }

  reading =
    conditions.parse(declared, "due is today" + " or from 2027-02-01 to today".repeat(count))
  start = Clock.monotonic()
  pinned = conditions.pin(declared, reading.condition, today)
  Console.print("pinned in {Clock.monotonic() - start}")
  if pinned.restatement != "due is 2027-01-09" + " or due is before 0000-01-01".repeat(count) {
    code = 1
  }

  code
}
