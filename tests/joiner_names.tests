// Choices that are named as joiners are, such as Oregon's OR, Andorra's AND and Norway's NOR.

import conditions { Field, choices }
import ./sample { answer_with }

const names = ["WA", "OR", "AND", "NOR", "Or Akiva"]

fn answer(test: Str, declared: [Str] = names) -> Text {
  fields = [Field { key: "place", kind: choices(declared) }, Field { key: "verified", kind: :flag }]
  answer_with(fields, "place {test}")
}

// Each sign is a value, and can be declared as a choice itself.
const signs = ["#", "$", "%"]

const lists = [
  "is #, $",
  "is #, $, %",
  "is #, $ or %",
  "is #, $, or %",
  "is #, or $, or %",
  "is not #, $ nor %",
  "is either #, $ or %",
  "is neither #, $ nor %",
  "is neither #, nor $, nor %",
  "is one of #, $ and %",
  "is none of #, $, and %",
  "in (#, $, %)",
  "not in (#,$)",
]

const endings = ["", ".", " and verified", " or verified", ", and verified", ", or verified"]

test "a list means what it would with other names" {
  list = each(lists)
  picked = [each(names), each(names), each(names)]
  for ending in endings {
    var typed = list + ending, expected = answer(list + ending, signs)
    for at, name in picked {
      typed = typed.replace(signs[at], name)
      expected = expected.replace(signs[at], name)
    }

    expect (typed, answer(typed)) == (typed, expected)
  }
}

test "a word that can be read as the joiner still is, even if it starts a longer name" {
  rest = each("WA", "verified", "not WA", "is WA", "in WA", "exactly WA", "place is WA")
  expect answer("is CA, or {rest}", ["CA", "WA", "or {rest}"])
    == answer("is CA, or {rest}", ["CA", "WA"])
}

expect answer("is WA, or over", ["WA", "or over"]) == `place is one of ("WA", "or over")`

expect answer("is WA, and verified", ["WA", "and verified"])
  == `place is one of ("WA", "and verified")`
