// Choices that are named as joiners are, such as Oregon's OR, Andorra's AND and Norway's NOR.

import conditions { Field, Vocabulary, choices }
import ./helpers/answers { answer }
import ./helpers/vocabularies { declare }

const states = declare([
  Field { key: "state", kind: choices(["CA", "OR", "WA"]) },
  Field { key: "verified", kind: :flag },
])

test answer {
  states, "state in (CA, OR, WA)"      => `state is one of ("CA", "OR", "WA")`
  states, "state is CA, OR or WA"      => `state is one of ("CA", "OR", "WA")`
  states, "state is one of CA, OR, WA" => `state is one of ("CA", "OR", "WA")`
  states, "state in (CA, WA, OR)"      => `state is one of ("CA", "WA", "OR")`
  states, "state is CA, or WA"         => `state is one of ("CA", "WA")`
  states, "state is CA, or OR"         => `state is one of ("CA", "OR")`
  states, "state is CA, or verified"   => `state is "CA" or verified is true`
}

const names = ["WA", "OR", "AND", "NOR", "Or Akiva"]

fn places(declared: [Str]) -> Vocabulary {
  declare([Field { key: "place", kind: choices(declared) }, Field { key: "verified", kind: :flag }])
}

// Each sign is a value, and can be declared as a choice itself.
const signs = ["#", "$", "%"]

const lists = [
  "is #, $",
  "is #, $, %",
  "is #, $ or %",
  "is #, $, or %",
  "is #, or $, or %",
  "is not #, $ nor %",
  "is either #, $ or %",
  "is neither #, $ nor %",
  "is neither #, nor $, nor %",
  "is one of #, $ and %",
  "is none of #, $, and %",
  "in (#, $, %)",
  "not in (#,$)",
]

const endings = ["", ".", " and verified", " or verified", ", and verified", ", or verified"]

test "a list means what it would with other names" {
  list = each(lists)
  picked = [each(names), each(names), each(names)]
  for ending in endings {
    var typed = "place {list}{ending}"
    var expected = answer(places(signs), typed)
    for at, name in picked {
      typed = typed.replace(signs[at], name)
      expected = expected.replace(signs[at], name)
    }

    expect (typed, answer(places(names), typed)) == (typed, expected)
  }
}

test "a word that can be read as the joiner still is, even if it starts a longer name" {
  rest = each("WA", "verified", "not WA", "is WA", "in WA", "exactly WA", "place is WA")
  expect answer(places(["CA", "WA", "or {rest}"]), "place is CA, or {rest}")
    == answer(places(["CA", "WA"]), "place is CA, or {rest}")
}

expect answer(places(["WA", "or over"]), "place is WA, or over")
  == `place is one of ("WA", "or over")`

expect answer(places(["WA", "and verified"]), "place is WA, and verified")
  == `place is one of ("WA", "and verified")`
