import conditions { Field, choices }
import ./helpers/answers { answer }
import ./helpers/vocabularies { declare }

const office = declare([
  Field { key: "status", kind: choices(["not started", "in progress", "on hold", "over", "new"]) },
  Field { key: "state", kind: choices(["OR", "IN", "IT", "IS", "WA", "Korea, South"]) },
  Field { key: "team", kind: choices(["research", "research and design", "paid", "not paid"]) },
  Field { key: "role", kind: choices(["admin", "manager", "state", "team lead"]) },
  Field { key: "manager", kind: :flag },
])

test answer {
  office, "status is not started"               => `status is "not started"`
  office, "status is not not started"           => `status is not "not started"`
  office, "status is in progress or on hold"    => `status is one of ("in progress", "on hold")`
  office, "status is new or over"               => `status is one of ("new", "over")`
  office, "status is not new and not on hold"   => `status is not "new" and status is not "on hold"`
  office, "state is WA or OR or IN"             => `state is one of ("WA", "OR", "IN")`
  office, "state is in WA, IT"                  => `state is one of ("WA", "IT")`
  office, "state is WA or it is IS"             => `state is "WA" or state is "IS"`
  office, `state is "korea, south"`             => `state is "Korea, South"`
  office, "role is manager"                     => `role is "manager"`
  office, "role is admin and manager"           => `role is "admin" and manager is true`
  office, "role is admin or manager is true"    => `role is "admin" or manager is true`
  office, `role is admin or "manager"`          => `role is one of ("admin", "manager")`
  office, "role is admin or state or team lead" => `role is one of ("admin", "state", "team lead")`
  office, "role is admin or state is WA"        => `role is "admin" or state is "WA"`
  office, `team is not "paid"`                  => `team is not "paid"`
}

test "a name with a second reading needs quotes" {
  (sentence, name) = each(
    ("team is not paid", "not paid"),
    ("team is research and design", "research and design"),
    ("role is admin or manager", "manager"),
    ("role is not admin and not manager", "manager"),
    ("state is in OR", "in"),
  )

  expect answer(office, sentence).starts_with("“{name}” can be read in two ways.")
}

expect answer(office, "state is WA or IT please").ends_with("but found “please”.")

expect answer(office, "status is new or over there")
  .ends_with("one of \"not started\", \"in progress\", \"on hold\", \"over\", \"new\".")
