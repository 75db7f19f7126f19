// Choices that are named as joiners are, such as Oregon's OR, Andorra's AND and Norway's NOR.

import conditions { Field, choices }
import ./sample { answer_with }

const names = ["WA", "OR", "AND", "NOR", "Or Akiva"]

fn answer(test: Str, declared: [Str] = names) -> Text {
  fields = [Field { key: "place", kind: choices(declared) }, Field { key: "verified", kind: :flag }]
  answer_with(fields, "place {test}")
}

const lists = [
  "is 1, 2",
  "is 1, 2, 3",
  "is 1, 2 or 3",
  "is 1, 2, or 3",
  "is 1, or 2, or 3",
  "is not 1, 2 nor 3",
  "is either 1, 2 or 3",
  "is neither 1, 2 nor 3",
  "is neither 1, nor 2, nor 3",
  "is one of 1, 2 and 3",
  "is none of 1, 2, and 3",
  "in (1, 2, 3)",
  "not in (1,2)",
]

const endings = ["", ".", " and verified", " or verified", ", and verified", ", or verified"]

test "a list means what it would with other names" {
  list = each(lists)
  picked = [each(names), each(names), each(names)]
  for ending in endings {
    var typed = list + ending, expected = answer(list + ending, ["1", "2", "3"])
    for at, name in picked {
      typed = typed.replace("{at + 1}", name)
      expected = expected.replace("{at + 1}", name)
    }

    expect (typed, answer(typed)) == (typed, expected)
  }
}
