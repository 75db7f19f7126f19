// The fields that several files of tests use.

import conditions { Choice, Field, Limits, Vocabulary }

pub fn declare(fields: [Field]) -> Vocabulary {
  Vocabulary.new(fields) catch e { panic("{e}") }
}

const countries: List<Choice> = [
  Choice { key: "FR", names: ["France"] },
  Choice { key: "ES", names: ["Spain", "España"] },
  Choice { key: "IT", names: ["Italy"] },
  Choice { key: "US", names: ["United States", "U.S."] },
  Choice { key: "TT", names: ["Trinidad and Tobago"] },
]

// Most tests use this, which has a field of each kind.
pub const sample = declare([
  Field { key: "age", kind: :number(Limits { places: 0, min: 0, max: 150 }) },
  Field { key: "total", kind: :number(Limits { places: 2 }), names: ["total", "order value"] },
  Field { key: "joined_on", kind: :date, names: ["signup", "date of joining"] },
  Field { key: "name", kind: :text },
  Field { key: "country", kind: :choice(countries) },
  Field { key: "verified", kind: :flag },
  Field { key: "banned", kind: :flag },
])
