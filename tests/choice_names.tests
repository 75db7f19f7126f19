import conditions { Field, choices }
import ./sample { answer_with }

fn answer(sentence: Str) -> Text {
  fields = [
    Field {
      key: "status",
      kind: choices(["not started", "in progress", "on hold", "over", "new"]),
    },
    Field { key: "state", kind: choices(["OR", "IN", "IT", "IS", "WA", "Korea, South"]) },
    Field { key: "team", kind: choices(["research", "research and design", "paid", "not paid"]) },
    Field { key: "role", kind: choices(["admin", "manager", "state", "team lead"]) },
    Field { key: "manager", kind: :flag },
  ]

  answer_with(fields, sentence)
}

test answer {
  "status is not started"               => `status is "not started"`
  "status is not not started"           => `status is not "not started"`
  "status is in progress or on hold"    => `status is one of ("in progress", "on hold")`
  "status is new or over"               => `status is one of ("new", "over")`
  "status is not new and not on hold"   => `status is not "new" and status is not "on hold"`
  "state is WA or OR or IN"             => `state is one of ("WA", "OR", "IN")`
  "state is in WA, IT"                  => `state is one of ("WA", "IT")`
  "state is WA or it is IS"             => `state is "WA" or state is "IS"`
  `state is "korea, south"`             => `state is "Korea, South"`
  "role is manager"                     => `role is "manager"`
  "role is admin and manager"           => `role is "admin" and manager is true`
  "role is admin or manager is true"    => `role is "admin" or manager is true`
  `role is admin or "manager"`          => `role is one of ("admin", "manager")`
  "role is admin or state or team lead" => `role is one of ("admin", "state", "team lead")`
  "role is admin or state is WA"        => `role is "admin" or state is "WA"`
  `team is not "paid"`                  => `team is not "paid"`
}

test "a name with a second reading needs quotes" {
  (sentence, name) = each(
    ("team is not paid", "not paid"),
    ("team is research and design", "research and design"),
    ("role is admin or manager", "manager"),
    ("role is not admin and not manager", "manager"),
    ("state is in OR", "in"),
  )

  expect answer(sentence).starts_with("“{name}” can be read in two ways.")
}

expect answer("state is WA or IT please").ends_with("but found “please”.")

expect answer("status is new or over there")
  .ends_with("one of \"not started\", \"in progress\", \"on hold\", \"over\", \"new\".")

fn in_states(test: Str) -> Text {
  fields = [
    Field { key: "state", kind: choices(["CA", "OR", "WA"]) },
    Field { key: "verified", kind: :flag },
  ]

  answer_with(fields, "state {test}")
}

test in_states {
  "in (CA, OR, WA)"      => `state is one of ("CA", "OR", "WA")`
  "is CA, OR or WA"      => `state is one of ("CA", "OR", "WA")`
  "is one of CA, OR, WA" => `state is one of ("CA", "OR", "WA")`
  "in (CA, WA, OR)"      => `state is one of ("CA", "WA", "OR")`
  "is CA, or WA"         => `state is one of ("CA", "WA")`
  "is CA, or OR"         => `state is one of ("CA", "OR")`
  "is CA, or verified"   => `state is "CA" or verified is true`
}
