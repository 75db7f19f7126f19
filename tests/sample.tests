// The fields that most tests use.

import conditions { Choice, Field, Limits, Reading, Vocabulary }

pub fn vocabulary() -> Vocabulary {
  countries: List<Choice> = [
    Choice { key: "FR", names: ["France"] },
    Choice { key: "ES", names: ["Spain", "España"] },
    Choice { key: "IT", names: ["Italy"] },
    Choice { key: "US", names: ["United States", "U.S."] },
    Choice { key: "TT", names: ["Trinidad and Tobago"] },
  ]

  Vocabulary.new([
    Field { key: "age", kind: :number(Limits { places: 0, min: 0, max: 150 }) },
    Field { key: "total", kind: :number(Limits { places: 2 }), names: ["total", "order value"] },
    Field { key: "joined_on", kind: :date, names: ["signup", "date of joining"] },
    Field { key: "name", kind: :text },
    Field { key: "country", kind: :choice(countries) },
    Field { key: "verified", kind: :flag },
    Field { key: "banned", kind: :flag },
  ]) catch e {
    panic("{e}")
  }
}

pub fn parse(sentence: Str) -> Reading { conditions.parse(vocabulary(), sentence) }

// Returns the two restatements that an ambiguous sentence is refused with, or else an empty list.
pub fn readings(sentence: Str) -> List<Text> {
  _ = parse(sentence) catch refusal {
    if refusal.problem is :ambiguous(a, b) { return [a.restatement, b.restatement] }
  }

  []
}

pub fn answer_with(fields: [Field], sentence: Str) -> Text {
  declared = Vocabulary.new(fields) catch e { panic("{e}") }
  reading = conditions.parse(declared, sentence) catch refusal { return "{refusal}" }
  reading.restatement
}

// Returns the restatement, or the message of a refusal.
pub fn answer(sentence: Str) -> Text {
  reading = parse(sentence) catch refusal { return "{refusal}" }
  reading.restatement
}
