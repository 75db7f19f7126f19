// The fields that several files of tests use.

import conditions { Choice, Field, Limits, NumberUnit, Vocabulary, choices }

pub fn declare(fields: [Field]) -> Vocabulary {
  Vocabulary.new(fields) catch e { panic("{e}") }
}

const countries: List<Choice> = [
  Choice { key: "FR", names: ["France"] },
  Choice { key: "ES", names: ["Spain", "España"] },
  Choice { key: "IT", names: ["Italy"] },
  Choice { key: "US", names: ["United States", "U.S."] },
  Choice { key: "TT", names: ["Trinidad and Tobago"] },
]

// Most tests use this, which has a field of each kind.
pub const sample = declare([
  Field { key: "age", kind: :number(Limits { places: 0, min: 0, max: 150 }) },
  Field { key: "total", kind: :number(Limits { places: 2 }), names: ["total", "order value"] },
  Field { key: "joined_on", kind: :date, names: ["signup", "date of joining"] },
  Field { key: "name", kind: :text },
  Field { key: "country", kind: :choice(countries) },
  Field { key: "verified", kind: :flag },
  Field { key: "banned", kind: :flag },
])

// The tests of moving dates use this.
pub const diary = declare([
  Field { key: "created", kind: :date },
  Field { key: "due date", kind: :date },
  Field { key: "age", kind: :number(Limits { places: 0 }) },
  Field { key: "status", kind: choices(["open", "closed"]) },
  Field { key: "verified", kind: :flag },
])

// The tests of units use this.
pub const shop = declare([
  measured("order total", :before("$")),
  measured("fee", :before("USD")),
  measured("weight", :after("kg")),
  measured("discount", :after("%")),
  Field { key: "age", kind: :number(Limits {}) },
  Field { key: "due date", kind: :date },
  Field { key: "verified", kind: :flag },
])

pub fn measured(key: Str, unit: NumberUnit) -> Field {
  Field { key, kind: :number(Limits { unit }) }
}
